import json
import random
import test_tabs { BoundingBox, BrowserTab, css, open_tab }
import ./tests/helpers/days { random_day, record_of, until_sundown, waits, whole_day }
import ./tests/helpers/tabs { is_in_view, open_day, open_save, save_in_another_tab, wait_turns }

with test_tabs

// `presses` lead up to `last`, which changes the day that `moves` have reached. The focus then
// belongs on `next`.
data Errand { moves: List<Move>, presses: List<Text> = [], last: Text, next: Text }

const card = css("#card")
const talk = css("#talk")
const lawn = css(".yard")

const new_day = Record { saturday: 2 }
const finished_day = Record { saturday: 2, moves: whole_day([]) }

// There's one for each control that changes the day.
fn errands() -> List<Errand> {
  (sundown, ending) = (until_sundown([]), whole_day([]))
  [
    Errand { moves: [], last: "Wait 20 minutes", next: "Wait 20 minutes" },
    Errand { moves: waits(17), last: "Wait 20 minutes", next: "Say goodbye" },
    Errand { moves: [], presses: ["The soup pot"], last: css("#ask"), next: card },
    Errand { moves: [], presses: ["The soup pot"], last: "Boiling spaghetti", next: card },
    Errand { moves: [], presses: ["The soup pot"], last: css("#bid"), next: card },
    Errand { moves: [], presses: ["The soup pot"], last: css("#buy"), next: card },
    Errand {
      moves: [:buy(:pot), :ask(:pot)],
      presses: ["The soup pot", "Give it back to him"],
      last: "Give it to him",
      next: card,
    },
    Errand { moves: [:buy(:lamp)], presses: ["The floor lamp"], last: css("#deal"), next: card },
    Errand { moves: waits(3), presses: ["The floor lamp"], last: css("#deal"), next: card },
    Errand { moves: [:wait], presses: ["Start the day over"], last: "Start over", next: lawn },
    Errand { moves: sundown, presses: ["Say goodbye"], last: "Go home", next: css(".ending") },
    Errand { moves: ending, last: "Live this Saturday again", next: lawn },
    Errand { moves: ending, last: "Try another Saturday", next: lawn },
  ]
}

fn Errand.set_out(self) -> BrowserTab {
  tab = open_day(Record { moves: @moves })
  for target in @presses { tab.click(target) }
  tab
}

fn half_a_day(seed: u32) -> Record {
  turns = random_day(seed).turns
  record_of(seed, turns[..turns.size / 2])
}

fn saved_in(tab: BrowserTab) -> Record {
  json.decode<Record>(tab.stored(:local, "sundown") else panic("nothing is saved"))
}

test "each control changes the day that it was shown with" {
  errand = errands()[each(0..errands().size)]
  tab = errand.set_out()
  tab.click(errand.last)
  expect saved_in(tab) != Record { moves: errand.moves }
  expect tab.count(css("#dropped")) == 0
}

test "no control changes a day that the player hadn't seen, and the page then shows that day" {
  set_time_limit(3m)
  errand = errands()[each(0..errands().size)]
  other = each(
    Record { saturday: 2, moves: errand.moves },
    Record { moves: [Move.buy(:moon)] + errand.moves },
    half_a_day(1),
    half_a_day(2),
  )

  tab = errand.set_out()

  // A dialog stays open even if its tab hears of the other's move.
  is_heard = tab.count(css("dialog[open]")) > 0 and each(false, true)
  save_in_another_tab(tab, other, is_heard: is_heard)
  tab.click(errand.last)
  expect saved_in(tab) == other
  expect tab.texts(css("#purse")) == [dollars(other.replay().sale.purse())]
  expect tab.has_text(css("#dropped"), "so that wasn't done")
}

test "a press that was dropped works the second time, and the note goes" {
  tab = open_day(Record {})
  save_in_another_tab(tab, Record { moves: [:wait] }, is_heard: false)
  for (time, notes) in [("1:20 pm", 1), ("1:40 pm", 0)] {
    tab.click("Wait 20 minutes")
    expect tab.texts(css("#time")) == [time] and tab.count(css("#dropped")) == notes
  }
}

test "the day goes on when there's no room to save it, or the last save can't be read" {
  tab = open_day(Record {})
  if each(true, false) { tab.set_storage_full(true) } else { tab.store(:local, "sundown", "?") }
  wait_turns(tab, 3)
  expect tab.texts(css("#time")) == ["2:00 pm"]
}

fn losses(tab: BrowserTab) -> List<Text> { tab.texts(css("#talk #lost")) }

const unreadable = "Your saved day couldn't be read, so this is a fresh day."
const one_left_out = "1 move of your saved day was left out, because the rules don't allow it."

// This was a whole day while an insult still got a hold.
const old_save = `{"saturday":1,"moves":[{"bid":["lamp",1]},"wait","wait",{"buy":"lamp"}]}`

test "a saved move that's now refused is announced, until the next move" {
  tab = open_save(old_save)
  expect tab.texts(css("#time, #purse, #tag-lamp")) == ["1:50 pm", "$30", "Sold"]
  expect losses(tab) == [one_left_out]

  // Neither looking about nor a reload is a move.
  tab.click("The quilt")
  tab.reload()
  expect losses(tab) == [one_left_out]

  tab.click("Wait 20 minutes")
  expect losses(tab) == []
  tab.reload()
  expect tab.texts(css("#time")) == ["2:10 pm"] and losses(tab) == []
}

test "a day that was saved before buyers left names opens, without what they now get to first" {
  tab = open_save(
    `{"saturday":1,"moves":[{"bid":["lamp",35]},"wait","wait","wait",{"buy":"lamp"},{"buy":"pot"}]}`
  )
  expect tab.texts(css("#time, #tag-lamp, #tag-pot")) == ["2:10 pm", "Sold", "Yours"]
  expect losses(tab) == [one_left_out]
}

test "the note counts the moves left out, even on the ending, and any control takes it away" {
  set_time_limit(3m)
  errand = errands()[each(0..errands().size)]
  tab = Errand { ..errand, moves: [Move.buy(:bed), Move.say_goodbye] + errand.moves }.set_out()
  expect losses(tab)
    == ["2 moves of your saved day were left out, because the rules don't allow them."]
  tab.click(errand.last)
  expect losses(tab) == []
  tab.reload()
  expect losses(tab) == []
}

test "a save that can't be read is announced, until the next move" {
  tab = open_save(
    each(
      old_save[..old_save.size / 2],
      "",
      "null",
      `{"moves":["wait","dance"]}`,
      `{"saturday":1,"mover":["wait"]}`,
    )
  )
  expect tab.texts(css("#time, #purse")) == ["1:00 pm", "$30"] and losses(tab) == [unreadable]
  tab.reload()
  expect losses(tab) == [unreadable]

  tab.click("Wait 20 minutes")
  expect losses(tab) == []
  tab.reload()
  expect tab.texts(css("#time")) == ["1:20 pm"] and losses(tab) == []
}

test "a first visit, or a save that loads whole, gets no note" {
  expect losses(open_tab("/")) == []
  expect losses(open_day(each(Record {}, half_a_day(1), half_a_day(2)))) == []
}

test "the note goes at the next move even if there's no room to save that" {
  tab = open_save(each(old_save, "?"))
  tab.set_storage_full(true)
  expect losses(tab).size == 1
  tab.click("Wait 20 minutes")
  expect losses(tab) == []
}

test "a press that finds a day with a refused move in place of its own says both things" {
  tab = open_day(Record { moves: [:wait] })
  tab.store(:local, "sundown", old_save, is_heard: false)
  tab.click("Wait 20 minutes")
  expect tab.count(css("#dropped")) == 1 and losses(tab) == [one_left_out]
}

test "if the save is damaged while the page is open, its day goes on and isn't called fresh" {
  tab = open_day(Record { moves: [:wait] })
  tab.store(:local, "sundown", "?", is_heard: each(false, true))
  expect tab.texts(css("#time")) == ["1:20 pm"] and losses(tab) == []
  tab.click("Wait 20 minutes")
  tab.reload()
  expect tab.texts(css("#time")) == ["1:40 pm"] and losses(tab) == []
}

test "a move in one tab takes the note from the other" {
  (first, second) = (open_save(each(old_save, "?")), open_tab("/"))
  expect losses(first).size == 1 and losses(second).size == 1
  second.click("Wait 20 minutes")
  expect losses(first) == []
}

// Something has the focus, and the top of it is in the window, with room for a line or a label.
fn shows_focus(tab: BrowserTab, height: Int) -> Bool {
  if tab.count(css(":focus")) != 1 { return false }
  box = tab.bounding_box(css(":focus"))
  box.y + box.height >= 24.0 and box.y + 24.0 <= F64(height)
}

test "after any press, something in the window has the focus" {
  set_time_limit(3m)
  (width, height) = each((1280, 720), (320, 568))
  seed = each(1..=3)
  var rng = random.new(seed)
  tab = open_day(Record { saturday: u32(seed), moves: waits(seed * 5) })
  tab.resize(width, height)
  for _ in 0..30 {
    is_asking = tab.count(css("dialog[open]")) > 0
    controls = if is_asking { "dialog button" } else { "button:enabled:not(.stall), summary" }
    var targets = tab.texts(css(controls)).map(text => css(controls, text: text))
    if not is_asking and tab.count(css(".stall")) > 0 {
      targets.extend(rng.sample(Thing.all, 3).map(thing => css("#stall-{thing.name}")))
    }

    tab.press_in(targets[rng.below(targets.size)], "enter")
    expect shows_focus(tab, height)
  }
}

test "each control that changes the day leaves the focus on what comes next" {
  set_time_limit(3m)
  (width, height) = each((1280, 720), (320, 568))
  errand = errands()[each(0..errands().size)]
  tab = errand.set_out()
  tab.resize(width, height)
  tab.press_in(errand.last, "enter")

  // On a phone, the page scrolls from the card to his answer.
  next = if errand.next == card and width == 320 { talk } else { errand.next }
  expect tab.is_focused(next) and shows_focus(tab, height)
}

test "a press that's dropped leaves the focus on the note that says so" {
  set_time_limit(3m)
  errand = errands()[each(0..errands().size)]
  tab = errand.set_out()
  is_heard = tab.count(css("dialog[open]")) > 0 and each(false, true)
  save_in_another_tab(tab, each(new_day, finished_day), is_heard: is_heard)
  tab.press_in(errand.last, "enter")
  expect tab.is_focused(talk)
}

test "a no leaves the focus on the button that asked, or on what Amos says if the day has changed" {
  set_time_limit(3m)
  errand =
    each(errands().filter(errand => errand.last is "Give it to him" | "Start over" | "Go home"))
  other = each(none, some(new_day), some(finished_day))
  tab = errand.set_out()
  if other is some(record) { save_in_another_tab(tab, record) }
  tab.press("escape")
  expect tab.is_focused(if other is none { errand.presses[errand.presses.size - 1] } else { talk })
}

test "closing the diary leaves the focus on its button, even if the day has changed" {
  tab = open_day(Record { moves: [:wait] })
  tab.press_in("Diary", "enter")
  save_in_another_tab(tab, each(new_day, finished_day))
  tab.press_in("Close", "enter")
  expect tab.is_focused("Diary")
}

// These have one column and two, and each layout of the top bar. Most are shorter than a card.
const screens = [(320, 360), (667, 375), (844, 600), (960, 360), (1280, 480), (1920, 1080)]

// The top of the target is clear of the bar, with room below it for a name or a first line.
fn shows_start(tab: BrowserTab, target: Str, height: Int) -> Bool {
  is_in_view(tab, BoundingBox { ..tab.bounding_box(target), height: 64.0 }, height)
}

test "on any screen, a card and an answer show from the start, and a thing that's put down shows" {
  set_time_limit(5m)
  (width, height) = each(screens)
  tab = open_day(Record {})
  tab.resize(width, height)
  var rng = random.new(width)
  for thing in rng.sample(Thing.all, 8) {
    stall = css("#stall-{thing.name}")
    if rng.below(2) == 0 { tab.click(stall) } else { tab.press_in(stall, "enter") }
    expect shows_start(tab, card, height)

    // A story is the longest answer.
    tab.press_in(if tab.count(css("#ask")) == 1 { css("#ask") } else { "Wait 20 minutes" }, "enter")
    expect shows_start(tab, talk, height)

    tab.press_in("Put it down", "enter")
    expect is_in_view(tab, tab.bounding_box(stall), height)
  }
}

test "on a short screen, each control shows the start of its answer, or of the new day's lawn" {
  set_time_limit(5m)
  width = each(320, 960)
  errand = errands()[each(0..errands().size)]
  is_dropped = each(false, true)
  tab = errand.set_out()
  tab.resize(width, 360)
  if is_dropped { save_in_another_tab(tab, half_a_day(1), is_heard: false) }

  tab.press_in(errand.last, "enter")
  expect shows_start(tab, if errand.next == lawn and not is_dropped { lawn } else { talk }, 360)
}
