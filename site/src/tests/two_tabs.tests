// Two tabs share one day, and no press changes a day that the player had not seen.
import json
import test_tabs { BrowserTab, css, open_tab }
import ../rules/day { Record }
import ../rules/money { dollars }
import ../rules/moves { Move }
import ./helpers/days { half_a_day, until_sundown }
import ./helpers/errands { errands }
import ./helpers/tabs { ask, buy, open_day, save_in_another_tab, say_goodbye }

with test_tabs

test "two tabs share one purse, and can't both give one thing back" {
  (first, second) = (open_tab("/"), open_tab("/"))
  buy(first, "The soup pot")
  buy(second, "The percolator")
  ask(second, "The soup pot")
  expect first.texts(css("#time, #purse")) == ["1:20 pm", "$12.75"]
  for tab in [first, second] { tab.click("Give it back to him") }
  for tab in [first, second] { tab.click("Give it to him") }
  expect second.texts(css("#purse, #trust")) == ["$12.75", "6 of 20"]
}

test "a tab that has missed another's moves doesn't charge more than its button says" {
  tab = open_tab("/")
  tab.click("The soup pot")
  save_in_another_tab(tab, Record { moves: [:ask(:pot), :ask(:bed)] }, is_heard: false)
  tab.click("Buy for $11.50")
  expect tab.texts(css("#time, #purse, #buy")) == ["1:40 pm", "$30", "Buy for $14.25"]
}

test "a yes to starting one day over doesn't erase the next, which another tab has begun" {
  (first, second) = (open_day(Record { moves: until_sundown([]) }), open_tab("/"))
  first.click("Start the day over")
  say_goodbye(second)
  second.click("Try another Saturday")
  buy(second, "The soup pot")
  first.click("Start over")
  expect second.texts(css("#purse, #tag-pot")) == ["$18.50", "Yours"]
}

fn saved_in(tab: BrowserTab) -> Record {
  json.decode<Record>(tab.stored(:local, "sundown") else panic("nothing is saved"))
}

test "each control changes the day that it was shown with" {
  errand = errands()[each(0..errands().size)]
  tab = errand.set_out()
  tab.click(errand.last)
  expect saved_in(tab) != Record { moves: errand.moves }
  expect tab.count(css("#dropped")) == 0
}

test "no control changes a day that the player hadn't seen, and the page then shows that day" {
  set_time_limit(3m)
  errand = errands()[each(0..errands().size)]
  other = each(
    Record { saturday: 2, moves: errand.moves },
    Record { moves: [Move.buy(:moon)] + errand.moves },
    half_a_day(1),
    half_a_day(2),
  )

  tab = errand.set_out()

  // A dialog stays open even if its tab hears of the other's move.
  is_heard = tab.count(css("dialog[open]")) > 0 and each(false, true)
  save_in_another_tab(tab, other, is_heard: is_heard)
  tab.click(errand.last)
  expect saved_in(tab) == other
  expect tab.texts(css("#purse")) == [dollars(other.replay().sale.purse())]
  expect tab.has_text(css("#dropped"), "so that wasn't done")
}

test "a press that was dropped works the second time, and the note goes" {
  tab = open_day(Record {})
  save_in_another_tab(tab, Record { moves: [:wait] }, is_heard: false)
  for (time, notes) in [("1:20 pm", 1), ("1:40 pm", 0)] {
    tab.click("Wait 20 minutes")
    expect tab.texts(css("#time")) == [time] and tab.count(css("#dropped")) == notes
  }
}
