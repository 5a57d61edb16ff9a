// Where each press leaves the keyboard.
import random
import test_tabs { BrowserTab, css, open_tab, role, wait }
import ../rules/day { Record }
import ../rules/things { Thing }
import ./helpers/days { waits, whole_day }
import ./helpers/errands { errands }
import ./helpers/tabs { buy, card, open_day, save_in_another_tab, talk }

with test_tabs

test "picking a thing moves the focus to its card, and Escape brings it back" {
  tab = open_tab("/")
  tab.click("The quilt")
  expect tab.is_focused(css("#card"))
  tab.press("escape")
  expect tab.count(css("#card")) == 0 and tab.is_focused("The quilt")
}

test "on a phone the focus goes on to his answer, and Escape still puts the thing down" {
  tab = open_tab("/")
  tab.resize(360, 700)
  buy(tab, "The quilt")
  expect tab.is_focused(css("#talk"))

  // His answer comes just under the top bar, which leaves the most room for the card.
  expect 40.0 <= tab.bounding_box(css("#talk")).y <= 80.0
  tab.press("escape")
  expect tab.count(css("#card")) == 0 and tab.is_focused("The quilt")
}

test "the keyboard goes from the last wait to goodbye, and on to the next Saturday" {
  tab = open_tab("/")
  tab.focus("Wait 20 minutes")
  for _ in 0..18 { tab.press("enter") }
  expect tab.is_focused("Say goodbye")
  tab.press("enter")
  tab.press_in("Go home", "enter")
  tab.press_in("Try another Saturday", "enter")
  expect tab.is_focused(role(:region, "The sale"))
}

test "starting over puts the keyboard on the lawn" {
  tab = open_day(Record { moves: [:wait] })
  for label in ["Start the day over", "Start over"] { tab.press_in(label, "enter") }
  expect tab.is_focused(role(:region, "The sale"))
}

test "giving a thing back leaves the keyboard on its card" {
  tab = open_day(Record { moves: [:buy(:pot), :ask(:pot)] })
  for label in ["The soup pot", "Give it back to him", "Give it to him"] {
    tab.press_in(label, "enter")
  }

  expect tab.is_focused(css("#card"))
}

test "holding Enter on the last wait doesn't begin to end the day" {
  tab = open_day(Record { moves: waits(17) })
  tab.focus("Wait 20 minutes")
  tab.key_down("enter")
  for _ in 0..30 {
    wait(100ms)
    tab.key_repeat("enter")
  }

  tab.key_up("enter")
  expect tab.texts(css("#time")) == ["7:00 pm"] and tab.count(css("dialog[open], .ending")) == 0
  expect tab.is_focused("Say goodbye")
}

const new_day = Record { saturday: 2 }
const finished_day = Record { saturday: 2, moves: whole_day([]) }

// Something has the focus, and the top of it is in the window, with room for a line or a label.
fn shows_focus(tab: BrowserTab, height: Int) -> Bool {
  if tab.count(css(":focus")) != 1 { return false }
  box = tab.bounding_box(css(":focus"))
  box.y + box.height >= 24.0 and box.y + 24.0 <= F64(height)
}

test "after any press, something in the window has the focus" {
  set_time_limit(3m)
  (width, height) = each((1280, 720), (320, 568))
  seed = each(1..=3)
  var rng = random.new(seed)
  tab = open_day(Record { saturday: u32(seed), moves: waits(seed * 5) })
  tab.resize(width, height)
  for _ in 0..30 {
    is_asking = tab.count(css("dialog[open]")) > 0
    controls = if is_asking { "dialog button" } else { "button:enabled:not(.stall), summary" }
    var targets = tab.texts(css(controls)).map(text => css(controls, text: text))
    if not is_asking and tab.count(css(".stall")) > 0 {
      targets.extend(rng.sample(Thing.all, 3).map(thing => css("#stall-{thing.name}")))
    }

    tab.press_in(targets[rng.below(targets.size)], "enter")
    expect shows_focus(tab, height)
  }
}

test "each control that changes the day leaves the focus on what comes next" {
  set_time_limit(3m)
  (width, height) = each((1280, 720), (320, 568))
  errand = errands()[each(0..errands().size)]
  tab = errand.set_out()
  tab.resize(width, height)
  tab.press_in(errand.last, "enter")

  // On a phone, the page scrolls from the card to his answer.
  next = if errand.next == card and width == 320 { talk } else { errand.next }
  expect tab.is_focused(next) and shows_focus(tab, height)
}

test "a press that's dropped leaves the focus on the note that says so" {
  set_time_limit(3m)
  errand = errands()[each(0..errands().size)]
  tab = errand.set_out()
  is_heard = tab.count(css("dialog[open]")) > 0 and each(false, true)
  save_in_another_tab(tab, each(new_day, finished_day), is_heard: is_heard)
  tab.press_in(errand.last, "enter")
  expect tab.is_focused(talk)
}

test "a no leaves the focus on the button that asked, or on what Amos says if the day has changed" {
  set_time_limit(3m)
  errand =
    each(errands().filter(errand => errand.last is "Give it to him" | "Start over" | "Go home"))
  other = each(none, some(new_day), some(finished_day))
  tab = errand.set_out()
  if other is some(record) { save_in_another_tab(tab, record) }
  tab.press("escape")
  expect tab.is_focused(if other is none { errand.presses[errand.presses.size - 1] } else { talk })
}

test "closing the diary leaves the focus on its button, even if the day has changed" {
  tab = open_day(Record { moves: [:wait] })
  tab.press_in("Diary", "enter")
  save_in_another_tab(tab, each(new_day, finished_day))
  tab.press_in("Close", "enter")
  expect tab.is_focused("Diary")
}
