import test_tabs { BrowserTab, css, open_tab }
import ../tests/helpers/days { uses_for, waits }
import ../tests/helpers/tabs { ask, bid, buy, news_shown, open_day, wait_turns }
import ../rules/day { Record }
import ../rules/lot { Use }
import ../rules/things { Thing }
import ../words/uses

with test_tabs

test "a fair bid is held until the time that he states, and then lapses" {
  tab = open_tab("/")
  bid(tab, "The soup pot", 40)
  expect tab.texts(css("#talk .speech"))
    == ["“Oh, go on, then. $10. I'll hold it for you until 1:50.”"]
  wait_turns(tab, 2)
  expect tab.texts(css("#time, #offer"))
    == ["1:50 pm", "He'll hold it for you at $10 until 1:50, whatever happens."]
  expect tab.is_visible("Buy for $10") and not news_shown(tab).any(item => item.contains("lapsed"))
  tab.click("Boiling spaghetti")
  expect news_shown(tab).has("His offer on the soup pot lapsed at 1:50.")
  expect tab.count(css("#offer")) == 0 and tab.is_visible("Buy for $10.25")
}

test "an offer near sundown ends there, as he, the card and the tag all say" {
  // Each use that's named takes five minutes, after the waits have brought the clock to six.
  (uses, now, deadline) =
    each((1, "6:05", "6:55"), (2, "6:10", "7:00"), (3, "6:15", "7:00"), (11, "6:55", "7:00"))
  unsold: List<Thing> = [
    :cot, :rocker, :stool, :dinette, :treadle, :trunk, :lantern, :percolator, :china, :pot,
    :records,
  ]
  moves = waits(15) + uses_for(unsold[..uses], :plain)
  tab = open_day(Record { moves })
  expect tab.texts(css("#time")) == ["{now} pm"]

  bid(tab, "The kitchen table", 40)
  expect tab.has_text(css("#talk .speech"), "I'll hold it for you until {deadline}.")
  expect tab.has_text(css("#offer"), " until {deadline}, whatever happens.")
  expect tab.texts(css("#tag-dinette small")) == ["till {deadline}"]
}

test "the card gives the offer's own amount, even once his price has fallen below it" {
  tab = open_tab("/")
  bid(tab, "The floor lamp", 68)
  wait_turns(tab, 1)

  // At 1:30 it's 5% off 72 quarters, and then 4% off the 68 that are left.
  expect tab.texts(css("#offer, #buy"))
    == ["He'll hold it for you at $17 until 1:50, whatever happens.", "Buy for $16.25"]

  // Its story lifts his price past the offer, which is then what the player pays.
  tab.click(css("#ask"))
  expect tab.texts(css("#time, .working .total dd, #buy")) == ["1:50 pm", "$18.50", "Buy for $17"]
}

test "a low bid is countered, and there are only two bids" {
  tab = open_tab("/")
  bid(tab, "The soup pot", 30)
  expect tab.has_text(css("#talk .speech"), "Call it $10.75.")
  expect tab.has_text(css(".haggling h3"), "1 bid left")
  bid(tab, "The soup pot", 39)
  expect tab.is_visible("Buy for $9.75") and tab.count(css(".haggling")) == 0
  expect tab.is_visible("You've had both your bids on this.")
}

test "the player is warned before a bid offends him" {
  tab = open_tab("/")
  tab.click("The soup pot")
  tab.type("Your bid", "23")
  expect tab.count(css(".caution")) == 0
  tab.type("Your bid", "22")
  expect tab.texts(css(".caution"))
    == ["That's under half his price. It will offend him, and won't get a hold."]
  tab.click("Bid $5.50")
  expect news_shown(tab) == ["Trust −2."]
}

// The floor lamp is 69 quarters at 1:00, and Mrs. Vance decides on it at 1:50.
test "an insult gets no hold, so another buyer takes the thing" {
  tab = open_tab("/")
  bid(tab, "The floor lamp", 34)
  expect tab.texts(css("#time, #trust, #tag-lamp")) == ["1:10 pm", "0 of 20", "$17.75"]
  expect tab.texts(css("#talk .speech"))
    == ["“I'm moving, not dead. You'll get no promises from me for that.”"]
  expect tab.count(css("#offer")) == 0 and tab.has_text(css(".haggling h3"), "1 bid left")
  wait_turns(tab, 2)
  expect news_shown(tab).has("Mrs. Vance bought the floor lamp for $16.50.")
}

test "a quarter more is no insult, and its hold makes the other buyer wait" {
  tab = open_tab("/")
  bid(tab, "The floor lamp", 35)
  expect tab.texts(css("#trust, #tag-lamp")) == ["2 of 20", "$16 till 1:50"]
  wait_turns(tab, 2)
  expect news_shown(tab).has(
    "Mrs. Vance found the floor lamp held for you, and left her name on it, to decide at 1:55."
  )
}

test "an insult neither withdraws an offer nor renews it" {
  tab = open_tab("/")
  for quarters in [60, 1] { bid(tab, "The floor lamp", quarters) }
  expect tab.texts(css("#time, #trust, #tag-lamp")) == ["1:20 pm", "0 of 20", "$15 till 1:50"]
  expect tab.texts(css("#talk .speech"))
    == ["“I'm moving, not dead. I said $15 until 1:50, and that stands.”"]
  wait_turns(tab, 1)
  for label in ["The soup pot", "Boiling spaghetti", "The good china", "Having plates that match"] {
    tab.click(label)
  }

  expect tab.texts(css("#time, #tag-lamp")) == ["1:50 pm", "$15 till 1:50"]
  tab.click("The brass bed")
  tab.click(uses.wording(:bed, :plain).said)
  expect tab.texts(css("#time, #tag-lamp")) == ["1:55 pm", "Sold"]
  expect news_shown(tab) == [
    "His offer on the floor lamp lapsed at 1:50.",
    "Mrs. Vance bought the floor lamp for $16.25.",
  ]
}

test "another buyer can take a thing in the middle of an insult" {
  tab = open_tab("/")
  wait_turns(tab, 2)
  bid(tab, "The floor lamp", 1)
  expect tab.texts(css("#time, #trust, #tag-lamp")) == ["1:50 pm", "0 of 20", "Sold"]
  expect news_shown(tab) == ["Trust −2.", "Mrs. Vance bought the floor lamp for $16.50."]
}

test "the slider stops at what the player has" {
  tab = open_tab("/")
  tab.click("The brass bed")
  expect tab.attribute("Your bid", "max") == "120" and tab.is_visible("Bid $30")
}

test "he keeps his word on a thing that has since become too dear" {
  tab = open_tab("/")
  bid(tab, "The moon lamp", 26)
  ask(tab, "The step stool")
  ask(tab, "The moon lamp")
  tab.click("Buy for $6.50")
  expect tab.has_text(css("#talk .speech"), "I gave you my word, and $6.50 it is")
  expect tab.texts(css("#purse")) == ["$23.50"]

  // It was taken in its last minute, so it didn't lapse.
  expect tab.texts(css("#time")) == ["1:50 pm"] and news_shown(tab) == []
}

test "a double click spends only one bid" {
  tab = open_tab("/")
  tab.click("The soup pot")
  tab.double_click(css("#bid"))
  expect tab.texts(css("#time")) == ["1:10 pm"]
}

test "the card says what it would take to buy a thing that's too dear" {
  tab = open_tab("/")
  ask(tab, "The step stool")
  tab.click("Reaching what I shouldn't")
  ask(tab, "The moon lamp")
  expect tab.has_text(css("#dear"), "unless its use moves him and his trust is 10 or more")
  tab.click("Me. I don't like the dark")
  expect tab.has_text(css("#dear"), "until his trust is 10") and tab.is_disabled(css("#buy"))
  tab.click("The good china")
  tab.click("Toast")
  tab.click("The moon lamp")
  expect tab.has_text(css("#dear"), "anyone but you") and not tab.is_disabled(css("#buy"))

  // At 1:55 and a trust of 10 it's 23 quarters, and two stories make that 32.
  expect tab.texts(css("#tag-moon, #tag-quilt")) == ["$8", "Too dear"]
}

test "the card gives no hope of a thing that's too dear, once the wrong use is named" {
  tab = open_day(Record {
    moves: [:ask(:stool), :ask(:moon), :tell(:moon, each(Use.plain, Use.sore))],
  })

  tab.click("The moon lamp")
  expect tab.texts(css("#dear, #buy"))
    == ["It's too dear to part with, for the use that you named.", "He won't sell it"]
}

test "the slider and the shortfall go by his offer, and not by his higher price" {
  tab = open_tab("/")
  bid(tab, "The armchair", 95)
  expect tab.attribute("Your bid", "max") == "94"
  buy(tab, "The soup pot")

  // The pot is $11.25 by then, which leaves $18.75 toward the $23.75.
  tab.click("The armchair")
  expect tab.texts(css("#purse, #buy")) == ["$18.75", "You're $5 short"]
}
