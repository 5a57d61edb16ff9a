import test_tabs { css, open_tab, wait }
import ../tests/helpers/days { waits }
import ../tests/helpers/tabs { ask, buy, news_shown, open_day }
import ../rules/day { Record }
import ../rules/moves { Move }

with test_tabs

test "asking gets a story, and the card shows what that did to the price" {
  tab = open_tab("/")
  ask(tab, "The steamer trunk")
  expect tab.has_text(css("#talk .speech"), "Lisbon by Tuesday")
  expect news_shown(tab) == [
    "Trust +1.",
    "You've stirred “Over the bakery”, which adds to the price of the brass bed, step stool, "
      + "steamer trunk, floor lamp, soup pot and percolator.",
  ]

  // At 1:20 it's 3% off 72 quarters, then 6% off the 69 that are left, and then a fifth on 64.
  expect tab.texts(css(".working dd")) == ["$18", "−$0.75", "−$1.25", "+$3", "$19"]
  expect tab.texts(css("#tag-trunk, #tag-cot")) == ["$19", "$16"]
  expect tab.count(css("#ask")) == 0 and tab.is_visible("What he told you")
}

test "a story raises a price even where its own time and trust take off more than a fifth" {
  uses: List<Move> = [:tell(:bed, :fond), :tell(:cot, :plain)]
  tab = open_day(Record { moves: uses + waits(14) })
  expect tab.texts(css("#time, #tag-percolator")) == ["5:50 pm", "$2.75"]
  ask(tab, "The percolator")
  expect news_shown(tab)
    .any(item => item.contains("adds to the price of") and item.contains("percolator"))
  expect tab.texts(css("#tag-percolator")) == ["$3"]
  expect tab.texts(css(".working dd")) == ["$6", "−$3.25", "−$0.50", "+$0.75", "$3"]
}

test "buying takes what the button says, and then the purse runs short" {
  tab = open_tab("/")
  tab.click("The armchair")
  tab.click("Buy for $26.75")
  expect tab.texts(css("#time, #purse")) == ["1:00 pm", "$3.25"]
  expect tab.texts(css("#talk .deed")) == ["You pay $26.75 for the armchair."]
  tab.click("The percolator")
  expect tab.is_disabled("You're $2.50 short")
}

test "a second story makes related things too dear, but not one that's already bought" {
  tab = open_tab("/")
  buy(tab, "The moon lamp")
  ask(tab, "The step stool")
  ask(tab, "The rocking chair")
  expect news_shown(tab).has("Now too dear to part with: the quilt and rocking chair.")
  expect tab.is_disabled("He won't sell it")
}

test "he likes the use that his story points to, and it can't be taken back" {
  tab = open_tab("/")
  tab.click("The good china")
  expect tab.count(css(".uses button")) == 3
  tab.click("Toast")
  expect tab.texts(css("#time, #trust")) == ["1:05 pm", "4 of 20"]
  expect tab.has_text(css("#talk .speech"), "Don't wait for good bread")
  expect tab.has_text(css(".said"), "That moved him") and tab.count(css(".uses button")) == 0
}

test "a use that stings costs trust, and shows in his face" {
  tab = open_tab("/")
  ask(tab, "The good china")
  tab.click("Special occasions")
  expect news_shown(tab) == ["Trust −3."]
  expect tab.attribute(css("#talk .portrait"), "data-mood") == "hurt"
}

test "the card repeats the use that was named, and says what it does to haggling until it's sold" {
  (use, unsold, sold) = each(
    ("Toast", "That moved him, so he'll bend further on the price.", "That moved him."),
    ("Having plates that match", "He didn't mind either way.", "He didn't mind either way."),
    ("Special occasions", "That stung, so he won't bend on the price.", "That stung."),
  )
  tab = open_tab("/")
  tab.click("The good china")
  tab.click(use)
  expect tab.texts(css(".said")) == ["You said: “{use}.” {unsold}"]
  tab.click(css("#buy"))
  expect tab.texts(css(".said")) == ["You said: “{use}.” {sold}"]
}

test "the card says how long each move takes, and keeps the story that he told" {
  tab = open_tab("/")
  tab.click("The camp cot")
  expect tab.texts(css("#ask small, .uses small, .haggling small"))
    == ["20 min", "5 min, and only once", "10 min, 2 bids left"]
  tab.click(css("#ask"))
  tab.click("What he told you")
  expect tab.has_text(css(".story"), "Eleven weeks.")
  expect tab.texts(css(".story")) == tab.texts(css("#talk .speech"))
}
