// Starting the day over, and going on to another Saturday.
import test_tabs { css, open_tab, role }
import ../rules/day { Record }
import ./helpers/tabs { buy, end_of_day, news_shown, open_day, say_goodbye, wait_turns }

with test_tabs

test "the day starts over only after a yes" {
  tab = open_tab("/")
  buy(tab, "The soup pot")
  tab.click("Start the day over")
  tab.click("Cancel")
  expect tab.texts(css("#purse")) == ["$18.50"]
  tab.click("Start the day over")
  tab.click("Start over")
  expect tab.texts(css("#purse, #tag-pot")) == ["$30", "$11.50"]
}

test "starting over, or living a day again, keeps to the same Saturday" {
  is_over = each(false, true)
  tab = open_day(Record { saturday: 7 })
  opening = news_shown(tab)
  expect opening != ["Mrs. Vance is eyeing the floor lamp, and will decide at 1:50."]
  wait_turns(tab, if is_over { 18 } else { 1 })
  if is_over {
    say_goodbye(tab)
    tab.click("Live this Saturday again")
  } else {
    for label in ["Start the day over", "Start over"] { tab.click(label) }
  }

  expect news_shown(tab) == opening
}

test "the same Saturday has the same buyers, and another has others" {
  is_same = each(true, false)
  tab = end_of_day([:buy(:pot)])
  tab.click(if is_same { "Live this Saturday again" } else { "Try another Saturday" })
  expect tab.texts(css("#time, #purse, #tag-pot")) == ["1:00 pm", "$30", "$11.50"]
  expect tab.is_visible(role(:img, "Mrs. Vance will decide on the floor lamp at 1:50")) == is_same
}
