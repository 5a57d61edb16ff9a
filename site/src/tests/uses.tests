// Saying what a thing is for.
import test_tabs { css, open_tab }
import ../art/figures { Mood }
import ../rules/lot { Use }
import ../words/news
import ../words/scenes
import ./helpers/days { after, first_saturday, last_turn, no_visits }
import ./helpers/tabs { ask, news_shown }

test "a use can be named once, and moves his trust" {
  expect after(no_visits, [:tell(:bed, :fond)]).trust == 4
  expect after(no_visits, [:tell(:bed, :plain)]).trust == 2
  expect after(no_visits, [:tell(:bed, :sore)]).trust == 0
  expect after(no_visits, [:tell(:bed, :sore)]).refusal(:tell(:bed, :fond)) == :already_done
}

test "he answers the use that was named, and his face shows how he took it" {
  (use, reply, mood) = each(
    (Use.fond, "Till noon", Mood.easy),
    (Use.plain, "Well, it'll do that", Mood.guarded),
    (Use.sore, "Up and out", Mood.hurt),
  )
  said = scenes.scene(last_turn(first_saturday, [:tell(:bed, use)]))
  expect said.speech.starts_with(reply) and said.mood == mood
}

test "the news gives the trust that was really won or lost, where that stops at nothing" {
  expect news.of(last_turn(first_saturday, [:tell(:bed, :sore)])) == ["Trust −2."]
  expect news.of(last_turn(first_saturday, [:tell(:bed, :sore), :tell(:cot, :sore)])) == []
}

test "he likes the use that his story points to, and it can't be taken back" with test_tabs {
  tab = open_tab("/")
  tab.click("The good china")
  expect tab.count(css(".uses button")) == 3
  tab.click("Toast")
  expect tab.texts(css("#time, #trust")) == ["1:05 pm", "4 of 20"]
  expect tab.has_text(css("#talk .speech"), "Don't wait for good bread")
  expect tab.has_text(css(".said"), "That moved him") and tab.count(css(".uses button")) == 0
}

test "a use that stings costs trust, and shows in his face" with test_tabs {
  tab = open_tab("/")
  ask(tab, "The good china")
  tab.click("Special occasions")
  expect news_shown(tab) == ["Trust −3."]
  expect tab.attribute(css("#talk .portrait"), "data-mood") == "hurt"
}

test "the card repeats the use that was named, and says what it does to haggling until it's sold"
    with test_tabs {
  (use, unsold, sold) = each(
    ("Toast", "That moved him, so he'll bend further on the price.", "That moved him."),
    ("Having plates that match", "He didn't mind either way.", "He didn't mind either way."),
    ("Special occasions", "That stung, so he won't bend on the price.", "That stung."),
  )
  tab = open_tab("/")
  tab.click("The good china")
  tab.click(use)
  expect tab.texts(css(".said")) == ["You said: “{use}.” {unsold}"]
  tab.click(css("#buy"))
  expect tab.texts(css(".said")) == ["You said: “{use}.” {sold}"]
}
