// Bids, offers and insults: their rules, his words, and then what the page shows.
import test_tabs { css, open_tab }
import ../art/figures { Mood }
import ../rules/claims/vocabulary { stated_sundown }
import ../rules/clock { time_of_day }
import ../rules/day { Record }
import ../rules/haggling { Bid, Offer }
import ../rules/money { dollars }
import ../rules/moves { Move }
import ../rules/things { Thing }
import ../words/news
import ../words/scenes
import ../words/uses
import ./helpers/days { after, first_saturday, last_turn, no_visits, random_day, uses_for, waits }
import ./helpers/tabs { ask, bid, buy, card, news_shown, open_day, wait_turns }

test "an offer is good at its deadline, and not after it" {
  var sale = after(no_visits, [:bid(:lamp, 60)])
  expect sale.offer(:lamp) == Offer { coins: 60, until: 50 }
  sale = after(sale, waits(2))
  expect sale.minute == 50 and sale.cost(:lamp) == 60
  sale.play(:tell(:bed, :plain))
  expect sale.offer(:lamp) is none and sale.cost(:lamp) == 62
}

test "he honors an offer on a thing that has since become too dear" {
  var sale = after(no_visits, [:bid(:rocker, 80), :ask(:rocker), :ask(:stool)])
  expect sale.is_dear(:rocker) and sale.price(:rocker).total > 100
  expect sale.refusal(:bid(:rocker, 70)) == :too_dear
  sale.play(:buy(:rocker))
  expect sale.purse() == 40
}

test "a second bid can't spoil the first offer, and there is no third" {
  sale = after(no_visits, [:bid(:lamp, 60), :bid(:lamp, 1)])
  expect sale.trust == 0
  expect sale.offer(:lamp) == Offer { coins: 60, until: 50 }
  expect sale.refusal(:bid(:lamp, 55)) == :already_done
}

test "a second bid that he counters renews the first offer, and doesn't raise it" {
  expect after(no_visits, [:bid(:lamp, 60), :bid(:lamp, 40)]).offer(:lamp)
    == Offer { coins: 60, until: 60 }
}

test "an insult uses up a bid and gets no offer, but a fair bid after it does" {
  var sale = after(no_visits, [:bid(:lamp, 34)])
  expect sale.minute == 10 and sale.trust == 0 and sale.offer(:lamp) is none
  sale.play(:bid(:lamp, 65))
  expect sale.offer(:lamp) == Offer { coins: 65, until: 60 }
  expect sale.refusal(:bid(:lamp, 60)) == :already_done
}

test "the player pays the tag if that has fallen below the offer" {
  var sale = after(no_visits, [:bid(:lamp, 69), :wait])
  expect sale.offer(:lamp)?.coins == 69
  sale.play(:buy(:lamp))
  expect sale.purse() == 120 - 65
}

test "nobody can bid more than they have" {
  expect no_visits.refusal(:bid(:bed, 121)) == :too_poor
  expect no_visits.refusal(:bid(:bed, 120)) is none
}

// The pot is 46 quarters, and he'll come down to 40.
test "he takes, counters or resents a bid" {
  said =
    [40, 39, 23, 22].map(bid => scenes.scene(last_turn(first_saturday, [:bid(:pot, Bid(bid))])))
  expect said.map(it => (it.speech.cut_text(" I'll hold").0, it.mood)) == [
    ("Oh, go on, then. $10.", Mood.easy),
    ("I can't go that low. Call it $10.75.", Mood.guarded),
    ("I can't go that low. Call it $10.75.", Mood.guarded),
    ("I'm moving, not dead. You'll get no promises from me for that.", Mood.hurt),
  ]
}

// The rules are proved to honor an offer, so this ties his words to the offer that's honored.
test "he states the amount and the deadline of the offer that he makes" (seed: u32) {
  for turn in random_day(seed).turns {
    :bid(thing, bid) = turn.move else continue
    said = scenes.scene(turn)
    expect said.deed == "You bid {dollars(bid)} for the {thing.noun}."
    if turn.before.reply(thing, bid) == :insulted { continue }

    offer = turn.after.offer(thing) else panic("no offer")
    deadline = time_of_day(min(turn.before.minute + 50, stated_sundown))
    expect said.speech.ends_with(" {dollars(offer.coins)}. I'll hold it for you until {deadline}.")
    expect said.speech.starts_with("Oh, go on") == (offer.coins <= bid)
  }
}

fn names_a_figure(speech: Str) -> Bool { speech.bytes.any(byte => byte.is_digit()) }

test "after an insult he repeats an offer that still stands, and otherwise names no figure" (
  seed: u32,
) {
  for turn in random_day(seed).turns {
    :bid(thing, bid) = turn.move else continue
    if turn.before.reply(thing, bid) != :insulted { continue }

    speech = scenes.scene(turn).speech
    if turn.before.offer(thing) is some(offer) and turn.after.minute <= offer.until {
      expect speech
        == "I'm moving, not dead. I said {dollars(offer.coins)} until {time_of_day(offer.until)}, and that stands."
    } else {
      expect speech.starts_with("I'm moving, not dead.") and not names_a_figure(speech)
    }
  }
}

test "he repeats an offer if the insult ends in its last minute, and not if it ends later" {
  to_twenty_to_two: List<Move> = [:bid(:pot, 40), :wait, :bid(:cot, 60)]
  in_time = scenes.scene(last_turn(first_saturday, to_twenty_to_two + [Move.bid(:pot, 1)]))
  expect in_time.speech == "I'm moving, not dead. I said $10 until 1:50, and that stands."

  too_late = scenes.scene(
    last_turn(first_saturday, to_twenty_to_two + [Move.tell(:bed, :plain), Move.bid(:pot, 1)])
  )
  expect not names_a_figure(too_late.speech)
  expect too_late.news.has("His offer on the soup pot lapsed at 1:50.")
}

test "an offer that a second bid renews isn't said to have lapsed" {
  expect news.of(last_turn(first_saturday, [:bid(:pot, 30), :wait, :wait, :bid(:pot, 30)])) == []
}

test "the news names each offer that lapses, and no other" (seed: u32) {
  for turn in random_day(seed).turns {
    lapsed = Thing.all.filter_map(thing => {
      offer = try turn.after.lot(thing).offer
      was_open = turn.before.place(thing) == :lawn and turn.before.minute <= offer.until
      if not was_open or turn.after.minute <= offer.until { return none }
      "His offer on the {thing.noun} lapsed at {time_of_day(offer.until)}."
    })

    expect news.of(turn).filter(item => item.contains("lapsed")) == lapsed
  }
}

test "a fair bid is held until the time that he states, and then lapses" with test_tabs {
  tab = open_tab("/")
  bid(tab, "The soup pot", 40)
  expect tab.texts(css("#talk .speech"))
    == ["“Oh, go on, then. $10. I'll hold it for you until 1:50.”"]
  wait_turns(tab, 2)
  expect tab.texts(css("#time, #offer"))
    == ["1:50 pm", "He'll hold it for you at $10 until 1:50, whatever happens."]
  expect tab.is_visible("Buy for $10") and not news_shown(tab).any(item => item.contains("lapsed"))
  tab.click("Boiling spaghetti")
  expect news_shown(tab).has("His offer on the soup pot lapsed at 1:50.")
  expect tab.count(css("#offer")) == 0 and tab.is_visible("Buy for $10.25")
}

test "an offer near sundown ends there, as he, the card and the tag all say" with test_tabs {
  // Each use that's named takes five minutes, after the waits have brought the clock to six.
  (uses, now, deadline) =
    each((1, "6:05", "6:55"), (2, "6:10", "7:00"), (3, "6:15", "7:00"), (11, "6:55", "7:00"))
  unsold: List<Thing> = [
    :cot, :rocker, :stool, :dinette, :treadle, :trunk, :lantern, :percolator, :china, :pot,
    :records,
  ]
  moves = waits(15) + uses_for(unsold[..uses], :plain)
  tab = open_day(Record { moves })
  expect tab.texts(css("#time")) == ["{now} pm"]

  bid(tab, "The kitchen table", 40)
  expect tab.has_text(css("#talk .speech"), "I'll hold it for you until {deadline}.")
  expect tab.has_text(css("#offer"), " until {deadline}, whatever happens.")
  expect tab.texts(css("#tag-dinette small")) == ["till {deadline}"]
}

test "the card gives the offer's own amount, even once his price has fallen below it"
    with test_tabs {
  tab = open_tab("/")
  bid(tab, "The floor lamp", 68)
  wait_turns(tab, 1)

  // At 1:30 it's 5% off 72 quarters, and then 4% off the 68 that are left.
  expect tab.texts(css("#offer, #buy"))
    == ["He'll hold it for you at $17 until 1:50, whatever happens.", "Buy for $16.25"]

  // Its story lifts his price past the offer, which is then what the player pays.
  tab.click(css("#ask"))
  expect tab.texts(css("#time, .working .total dd, #buy")) == ["1:50 pm", "$18.50", "Buy for $17"]
}

test "a low bid is countered, and there are only two bids" with test_tabs {
  tab = open_tab("/")
  bid(tab, "The soup pot", 30)
  expect tab.has_text(css("#talk .speech"), "Call it $10.75.")
  expect tab.has_text(css(".haggling h3"), "1 bid left")
  bid(tab, "The soup pot", 39)
  expect tab.is_visible("Buy for $9.75") and tab.count(css(".haggling")) == 0
  expect tab.is_visible("You've had both your bids on this.")
}

test "the player is warned before a bid offends him" with test_tabs {
  tab = open_tab("/")
  tab.click("The soup pot")
  tab.type("Your bid", "23")
  expect tab.count(css(".caution")) == 0
  tab.type("Your bid", "22")
  expect tab.texts(css(".caution"))
    == ["That's under half his price. It will offend him, and won't get a hold."]
  tab.click("Bid $5.50")
  expect news_shown(tab) == ["Trust −2."]
}

// The floor lamp is 69 quarters at 1:00, and Mrs. Vance decides on it at 1:50.
test "an insult gets no hold, so another buyer takes the thing" with test_tabs {
  tab = open_tab("/")
  bid(tab, "The floor lamp", 34)
  expect tab.texts(css("#time, #trust, #tag-lamp")) == ["1:10 pm", "0 of 20", "$17.75"]
  expect tab.texts(css("#talk .speech"))
    == ["“I'm moving, not dead. You'll get no promises from me for that.”"]
  expect tab.count(css("#offer")) == 0 and tab.has_text(css(".haggling h3"), "1 bid left")
  wait_turns(tab, 2)
  expect news_shown(tab).has("Mrs. Vance bought the floor lamp for $16.50.")
}

test "a quarter more is no insult, and its hold makes the other buyer wait" with test_tabs {
  tab = open_tab("/")
  bid(tab, "The floor lamp", 35)
  expect tab.texts(css("#trust, #tag-lamp")) == ["2 of 20", "$16 till 1:50"]
  wait_turns(tab, 2)
  expect news_shown(tab).has(
    "Mrs. Vance found the floor lamp held for you, and left her name on it, to decide at 1:55."
  )
}

test "an insult neither withdraws an offer nor renews it" with test_tabs {
  tab = open_tab("/")
  for quarters in [60, 1] { bid(tab, "The floor lamp", quarters) }
  expect tab.texts(css("#time, #trust, #tag-lamp")) == ["1:20 pm", "0 of 20", "$15 till 1:50"]
  expect tab.texts(css("#talk .speech"))
    == ["“I'm moving, not dead. I said $15 until 1:50, and that stands.”"]
  wait_turns(tab, 1)
  for label in ["The soup pot", "Boiling spaghetti", "The good china", "Having plates that match"] {
    tab.click(label)
  }

  expect tab.texts(css("#time, #tag-lamp")) == ["1:50 pm", "$15 till 1:50"]
  tab.click("The brass bed")
  tab.click(uses.wording(:bed, :plain).said)
  expect tab.texts(css("#time, #tag-lamp")) == ["1:55 pm", "Sold"]
  expect news_shown(tab) == [
    "His offer on the floor lamp lapsed at 1:50.",
    "Mrs. Vance bought the floor lamp for $16.25.",
  ]
}

test "another buyer can take a thing in the middle of an insult" with test_tabs {
  tab = open_tab("/")
  wait_turns(tab, 2)
  bid(tab, "The floor lamp", 1)
  expect tab.texts(css("#time, #trust, #tag-lamp")) == ["1:50 pm", "0 of 20", "Sold"]
  expect news_shown(tab) == ["Trust −2.", "Mrs. Vance bought the floor lamp for $16.50."]
}

test "the slider stops at what the player has" with test_tabs {
  tab = open_tab("/")
  tab.click("The brass bed")
  expect tab.attribute("Your bid", "max") == "120" and tab.is_visible("Bid $30")
}

test "he keeps his word on a thing that has since become too dear" with test_tabs {
  tab = open_tab("/")
  bid(tab, "The moon lamp", 26)
  ask(tab, "The step stool")
  ask(tab, "The moon lamp")
  tab.click("Buy for $6.50")
  expect tab.has_text(css("#talk .speech"), "I gave you my word, and $6.50 it is")
  expect tab.texts(css("#purse")) == ["$23.50"]

  // It was taken in its last minute, so it didn't lapse.
  expect tab.texts(css("#time")) == ["1:50 pm"] and news_shown(tab) == []
}

test "a double click spends only one bid" with test_tabs {
  tab = open_tab("/")
  tab.click("The soup pot")
  tab.double_click(css("#bid"))
  expect tab.texts(css("#time")) == ["1:10 pm"]
}

test "the slider and the shortfall go by his offer, and not by his higher price" with test_tabs {
  tab = open_tab("/")
  bid(tab, "The armchair", 95)
  expect tab.attribute("Your bid", "max") == "94"
  buy(tab, "The soup pot")

  // The pot is $11.25 by then, which leaves $18.75 toward the $23.75.
  tab.click("The armchair")
  expect tab.texts(css("#purse, #buy")) == ["$18.75", "You're $5 short"]
}

test "a tag puts a deadline only on an amount that he has promised" with test_tabs {
  tab = open_tab("/")
  bid(tab, "The floor lamp", 68)
  expect tab.texts(css("#tag-lamp")) == ["$17 till 1:50"]

  // His price falls below the offer, but that won't last until 1:50 if a story lifts it again.
  wait_turns(tab, 1)
  expect tab.texts(css("#tag-lamp")) == ["$16.25 held"]
  ask(tab, "The floor lamp")
  expect tab.texts(css("#time, #tag-lamp")) == ["1:50 pm", "$17 till 1:50"]
}

test "a tag says on a phone too how long its offer lasts, or that the thing is held"
    with test_tabs {
  tab = open_tab("/")
  tab.resize(360, 700)
  bid(tab, "The floor lamp", 68)
  expect tab.is_visible(css("#tag-lamp small", text: "till 1:50"))
  wait_turns(tab, 1)
  expect tab.is_visible(css("#tag-lamp small", text: "held"))
}

test "the slider starts at three quarters of the price, and starts over after a move"
    with test_tabs {
  tab = open_tab("/")
  tab.click("The floor lamp")
  expect tab.texts(css("#bid")) == ["Bid $12.75"]
  tab.click(css("#ask"))
  expect tab.texts(css("#bid, #buy")) == ["Bid $14.25", "Buy for $19"]
}

test "with an empty purse there's no slider, and no word of bids that are used up" with test_tabs {
  tab = open_tab("/")
  for label in ["The brass bed", "Resting up for an early start"] { tab.click(label) }
  buy(tab, "The record player")
  tab.click("The percolator")
  expect tab.texts(css("#time, #purse")) == ["1:05 pm", "$0"]
  expect tab.has_text(css("#ask"), "Ask about it")
  expect tab.count(css("#card input, .haggling")) == 0 and not tab.has_text(card, "bids")
  expect tab.texts(css("#card button")).last() == "You're $6 short"
  expect tab.is_disabled("You're $6 short")
}
