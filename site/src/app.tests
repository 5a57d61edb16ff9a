import test_tabs { css, open_tab, role, wait }
import ./tests/helpers/days { until_sundown, waits }
import ./tests/helpers/tabs {
  ask, buy, news_shown, open_day, save_in_another_tab, say_goodbye, wait_turns,
}
import ./rules/day { Record }

with test_tabs

test "the day opens at one, with everything on the lawn" {
  tab = open_tab("/")
  expect tab.texts(css("#time, #purse, #trust")) == ["1:00 pm", "$30", "2 of 20"]
  expect tab.count(css(".stall .drawing:has(.shape)")) == 18
  expect tab.texts(css("#tag-bed, #tag-percolator")) == ["$46", "$5.75"]
}

test "the sun goes down as the player waits, and the tags with it" {
  tab = open_tab("/")
  expect tab.attribute(css(".sun"), "transform") == "translate(520 34)"
  wait_turns(tab, 9)
  expect tab.attribute(css(".sun"), "transform") == "translate(720 65)"
  expect tab.texts(css("#time, #tag-bed")) == ["4:00 pm", "$32"]
}

test "the day outlasts a reload" {
  tab = open_tab("/")
  tab.click("Wait 20 minutes")
  tab.reload()
  expect tab.texts(css("#time")) == ["1:20 pm"]
}

test "two things for one need count once" {
  tab = open_tab("/")
  for name in ["The moon lamp", "The storm lantern", "The percolator"] { buy(tab, name) }
  expect tab.texts(css("#needs-title")) == ["Your apartment has 2 of the 6 things it needs"]
  expect tab.is_visible(role(:img, "Something for the kitchen: percolator"))
  expect tab.is_visible(role(:img, "Somewhere to sleep: nothing yet"))
}

test "the diary has each turn, with the latest first" {
  tab = open_tab("/")
  tab.click("Diary")
  expect tab.has_text(css("dialog"), "Nothing has happened yet")
  tab.click("Close")
  ask(tab, "The camp cot")
  buy(tab, "The percolator")
  tab.click("Diary")
  expect tab.texts(css("dialog b")) == ["1:20", "1:00"]
  expect tab.texts(css("dialog .deed"))
    == ["You pay $5.25 for the percolator.", "You ask about the camp cot."]
}

test "the sale fits a phone, and the figures stay in view beside a thing's card" {
  tab = open_tab("/")
  tab.resize(360, 700)
  ask(tab, "The record player")
  tab.click("The quilt")
  expect not tab.overflows_horizontally(css("html"))
  expect tab.bounding_box(css("#purse")).y >= 0.0
}

test "the clock and its button fit the narrowest phone" {
  tab = open_tab("/")
  tab.resize(320, 568)
  expect not tab.overflows_horizontally(css("html"))
}

test "a thing can be given back once its story is known, and only after a yes" {
  tab = open_tab("/")
  buy(tab, "The moon lamp")
  expect not tab.is_visible("Give it back to him")
  tab.click(css("#ask"))
  tab.click("Give it back to him")
  tab.press("escape")
  expect tab.texts(css("#tag-moon")) == ["Yours"]
  tab.click("Give it back to him")
  tab.click("Give it to him")
  expect tab.texts(css("#purse, #trust, #tag-moon")) == ["$22.50", "6 of 20", "His"]
  expect tab.is_visible("You bought it for $7.50 at 1:00, and gave it back.")
}

test "at sundown the player can still buy, even after starting to leave" {
  tab = open_tab("/")
  tab.click("The good china")
  tab.click("Having plates that match")
  wait_turns(tab, 17)
  tab.click("Wait 15 minutes")
  expect news_shown(tab).any(item => item.starts_with("It's sundown."))
  tab.click("Say goodbye")
  tab.click("Look again")
  expect tab.is_disabled(css("#ask")) and tab.count(css("#bid")) == 0
  tab.click("Buy for $8.25")
  expect tab.texts(css("#time, #purse")) == ["7:00 pm", "$21.75"]
}

test "the keyboard goes from the last wait to goodbye, and on to the next Saturday" {
  tab = open_tab("/")
  tab.focus("Wait 20 minutes")
  for _ in 0..18 { tab.press("enter") }
  expect tab.is_focused("Say goodbye")
  tab.press("enter")
  tab.press_in("Go home", "enter")
  tab.press_in("Try another Saturday", "enter")
  expect tab.is_focused(role(:region, "The sale"))
}

test "starting over puts the keyboard on the lawn" {
  tab = open_day(Record { moves: [:wait] })
  for label in ["Start the day over", "Start over"] { tab.press_in(label, "enter") }
  expect tab.is_focused(role(:region, "The sale"))
}

test "giving a thing back leaves the keyboard on its card" {
  tab = open_day(Record { moves: [:buy(:pot), :ask(:pot)] })
  for label in ["The soup pot", "Give it back to him", "Give it to him"] {
    tab.press_in(label, "enter")
  }

  expect tab.is_focused(css("#card"))
}

test "holding Enter on the last wait doesn't begin to end the day" {
  tab = open_day(Record { moves: waits(17) })
  tab.focus("Wait 20 minutes")
  tab.key_down("enter")
  for _ in 0..30 {
    wait(100ms)
    tab.key_repeat("enter")
  }

  tab.key_up("enter")
  expect tab.texts(css("#time")) == ["7:00 pm"] and tab.count(css("dialog[open], .ending")) == 0
  expect tab.is_focused("Say goodbye")
}

test "the day starts over only after a yes" {
  tab = open_tab("/")
  buy(tab, "The soup pot")
  tab.click("Start the day over")
  tab.click("Cancel")
  expect tab.texts(css("#purse")) == ["$18.50"]
  tab.click("Start the day over")
  tab.click("Start over")
  expect tab.texts(css("#purse, #tag-pot")) == ["$30", "$11.50"]
}

test "before the player leaves, they're told what they still have to spend" {
  tab = open_day(Record { moves: until_sundown([:buy(:pot)]) })
  tab.click("Say goodbye")
  expect tab.has_text(css("dialog"), "You still have $18.50, and")
}

test "starting over, or living a day again, keeps to the same Saturday" {
  is_over = each(false, true)
  tab = open_day(Record { saturday: 7 })
  opening = news_shown(tab)
  expect opening != ["Mrs. Vance is eyeing the floor lamp, and will decide at 1:50."]
  wait_turns(tab, if is_over { 18 } else { 1 })
  if is_over {
    say_goodbye(tab)
    tab.click("Live this Saturday again")
  } else {
    for label in ["Start the day over", "Start over"] { tab.click(label) }
  }

  expect news_shown(tab) == opening
}

test "two tabs share one purse, and can't both give one thing back" {
  (first, second) = (open_tab("/"), open_tab("/"))
  buy(first, "The soup pot")
  buy(second, "The percolator")
  ask(second, "The soup pot")
  expect first.texts(css("#time, #purse")) == ["1:20 pm", "$12.75"]
  for tab in [first, second] { tab.click("Give it back to him") }
  for tab in [first, second] { tab.click("Give it to him") }
  expect second.texts(css("#purse, #trust")) == ["$12.75", "6 of 20"]
}

test "a tab that has missed another's moves doesn't charge more than its button says" {
  tab = open_tab("/")
  tab.click("The soup pot")
  save_in_another_tab(tab, Record { moves: [:ask(:pot), :ask(:bed)] }, is_heard: false)
  tab.click("Buy for $11.50")
  expect tab.texts(css("#time, #purse, #buy")) == ["1:40 pm", "$30", "Buy for $14.25"]
}

test "a yes to starting one day over doesn't erase the next, which another tab has begun" {
  (first, second) = (open_day(Record { moves: until_sundown([]) }), open_tab("/"))
  first.click("Start the day over")
  say_goodbye(second)
  second.click("Try another Saturday")
  buy(second, "The soup pot")
  first.click("Start over")
  expect second.texts(css("#purse, #tag-pot")) == ["$18.50", "Yours"]
}

test "a saved day that's damaged, or that cheats, can't break the rules" {
  tab = open_tab("/")
  tab.store(
    :local,
    "sundown",
    `{"moves":[{"buy":"bed"},{"buy":"pot"},{"buy":"pot"},"say_goodbye"]}`,
  )
  tab.reload()
  expect tab.texts(css("#purse, #tag-bed, #tag-pot")) == ["$18.50", "$46", "Yours"]
  tab.store(:local, "sundown", `{"moves":[{"bid":["pot",-40]}]}`)
  tab.reload()
  expect tab.texts(css("#time, #purse")) == ["1:00 pm", "$30"]
}

test "clicking at random never breaks the page" {
  set_time_limit(5m)
  open_tab("/").run_random_steps(150)
}
