// The opening, the sun going down, and what is still allowed once it has set.
import test_tabs { css, open_tab }
import ../words/news
import ../words/scenes
import ./helpers/days {
  after, first_saturday, last_turn, no_visits, random_day, until_sundown, whole_day,
}
import ./helpers/tabs { figures, news_shown, wait_turns }
import ./last_round { usual_round }

test "at sundown there is time to pay, but not to talk" {
  expect after(no_visits, [:tell(:bed, :plain)]).refusal(:say_goodbye) == :too_early
  sale = after(no_visits, until_sundown([:tell(:bed, :plain)]))
  expect sale.refusal(:ask(:pot)) == :too_late and sale.refusal(:wait) == :too_late
  expect sale.refusal(:buy(:pot)) is none
}

test "waiting never gets the same remark twice" (seed: u32) {
  remarks_made =
    random_day(seed).turns.filter(turn => turn.move == :wait).map(turn => scenes.scene(turn).speech)
  expect Set.of(remarks_made).size == remarks_made.size
}

test "the last call is made at sundown, and not once the player has left" {
  expect news.of(last_turn(first_saturday, until_sundown([]))) == [
    usual_round,
    "It's sundown. There's no more time to talk, but you can still buy before you say goodbye.",
  ]
  expect news.of(last_turn(first_saturday, whole_day([]))) == []
}

test "the day opens at one, with everything on the lawn" with test_tabs {
  tab = open_tab("/")
  expect figures(tab) == ["1:00 pm", "$30", "2 of 20"]
  expect tab.count(css(".stall .drawing:has(.shape)")) == 18
  expect tab.texts(css("#tag-bed, #tag-percolator")) == ["$46", "$5.75"]
}

test "the sun goes down as the player waits, and the tags with it" with test_tabs {
  tab = open_tab("/")
  expect tab.attribute(css(".sun"), "transform") == "translate(520 34)"
  wait_turns(tab, 9)
  expect tab.attribute(css(".sun"), "transform") == "translate(720 65)"
  expect tab.texts(css("#time, #tag-bed")) == ["4:00 pm", "$32"]
}

test "at sundown the player can still buy, even after starting to leave" with test_tabs {
  tab = open_tab("/")
  tab.click("The good china")
  tab.click("Having plates that match")
  wait_turns(tab, 17)
  tab.click("Wait 15 minutes")
  expect news_shown(tab).any(item => item.starts_with("It's sundown."))
  tab.click("Say goodbye")
  tab.click("Look again")
  expect tab.is_disabled(css("#ask")) and tab.count(css("#bid")) == 0
  tab.click("Buy for $8.25")
  expect tab.texts(css("#time, #purse")) == ["7:00 pm", "$21.75"]
}
