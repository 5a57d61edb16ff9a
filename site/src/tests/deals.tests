// Deals with the other buyers: their rules, their words, and then what the page shows.
import test_tabs { BrowserTab, css, open_tab }
import ../rules/claims/vocabulary { played, stated_sundown }
import ../rules/day { Record }
import ../rules/lot { Use }
import ../rules/money { dollars }
import ../rules/moves { Move }
import ../rules/people { Person }
import ../rules/sale { Sale }
import ../rules/things { Thing }
import ../rules/visits { Visit }
import ../views/labels { Slip }
import ../words/scenes
import ../words/voices
import ./helpers/days {
  after, first_saturday, random_day, until_sundown, uses_for, waits, whole_day,
}
import ./helpers/tabs { ask, bid, buy, figures, news_shown, open_day, wait_turns }

test "a buyer pays the player what Amos would charge them, and the tin gets none of it" {
  sale = after(first_saturday, [:bid(:lamp, 60), :buy(:lamp), :sell_to_other(:lamp)])
  expect sale.minute == 20 and sale.trust == 0 and sale.place(:lamp) == :home(:dealer)
  expect sale.purse() == 131 and sale.ledger.purse(:dealer) == 249 and sale.ledger.tin == 60
}

test "a buyer will have a thing from the minute that they come for it, and until sundown" {
  until_two = [Move.buy(:lemon)] + waits(3)
  expect after(first_saturday, until_two).refusal(:sell_to_other(:lemon)) == :unwanted

  // Theo comes at 2:10.
  fillers: List<Move> = [:tell(:bed, :plain), :tell(:cot, :plain)]
  expect after(first_saturday, until_two + fillers[..1]).refusal(:sell_to_other(:lemon))
    == :unwanted
  expect after(first_saturday, until_two + fillers).refusal(:sell_to_other(:lemon)) is none

  sale = after(first_saturday, until_two + [Move.wait, Move.sell_to_other(:lemon)])
  expect sale.minute == 90 and sale.trust == 0
  expect sale.purse() == 116 and sale.ledger.purse(:boy) == 22

  late = [Move.buy(:lamp), Move.tell(:bed, :plain), Move.bid(:cot, 40)] + waits(17)
  expect after(first_saturday, late).minute == 355
  expect after(first_saturday, late + [Move.sell_to_other(:lamp)]).minute == stated_sundown
  expect after(first_saturday, late + waits(1)).refusal(:sell_to_other(:lamp)) == :too_late
}

test "only what's the player's can be sold" {
  expect after(first_saturday, []).refusal(:sell_to_other(:lamp)) == :gone
  expect after(first_saturday, [:buy(:lamp), :ask(:lamp), :give_back(:lamp)])
      .refusal(:sell_to_other(:lamp))
    == :gone
  expect after(first_saturday, [:buy(:lamp), :sell_to_other(:lamp)]).refusal(:sell_to_other(:lamp))
    == :gone
}

// At 2:00 the lamp is 64 quarters to a stranger, and three stories add three fifths.
test "stories raise what a buyer pays, even for a thing that's too dear" {
  sale = after(first_saturday, [:buy(:lamp), :ask(:lamp), :ask(:quilt), :ask(:pot)])
  expect sale.is_dear(:lamp) and played(sale, :sell_to_other(:lamp)).purse() == sale.purse() + 102
}

// Theo has 56 quarters. The cot is 57 until 3:05, and 56 from 3:06.
test "a buyer must have all of the price" {
  start = Sale([Visit { buyer: :boy, thing: :cot, arrives: 0, decides: 50 }])
  sale = after(start, [Move.buy(:cot), Move.tell(:bed, :plain)] + waits(6))
  expect sale.minute == 125 and sale.refusal(:sell_to_other(:cot)) == :too_poor
  expect after(sale, [:tell(:pot, :plain), :sell_to_other(:cot)]).ledger.purse(:boy) == 0
}

test "selling costs 2 trust, or 6 and the player's word if its use moved him" {
  (use, lost) = each((Use.fond, 6), (Use.plain, 2), (Use.sore, 2))
  friendly = uses_for([:bed, :cot, :pot], :fond)
  sale = after(first_saturday, friendly + [Move.buy(:lamp), Move.tell(:lamp, use)])
  next = played(sale, :sell_to_other(:lamp))
  expect sale.broken_word() is none and next.trust == sale.trust - lost
  expect (next.broken_word() == :lamp) == (use == :fond)
}

test "he gives no present after a broken word, however high his trust climbs" (is_sold: Bool) {
  fond: List<Thing> = [
    :cot, :stool, :pot, :percolator, :lantern, :rocker, :treadle, :china, :records,
  ]
  var moves: List<Move> = [:tell(:lamp, :fond), :buy(:lamp)]
  var sale = after(first_saturday, moves)
  expect sale.trust == 4 and sale.purse() == 120 - 66
  if is_sold {
    moves.push(:sell_to_other(:lamp))
    sale = after(first_saturday, moves)
    expect sale.trust == 0 and sale.purse() == 120 - 66 + 72
  }

  sale = after(first_saturday, whole_day(moves + uses_for(fond, :fond)))
  expect sale.trust == if is_sold { 18 } else { 20 }
  expect sale.things_in(:home(:you)) == if is_sold { [] } else { [:lamp, :records] }
}

test "what another buyer has bought can be had for half as much again, and is then the player's" {
  expect after(first_saturday, waits(2)).refusal(:buy_from_other(:lamp)) == :gone

  var sale = after(first_saturday, waits(3) + [Move.buy_from_other(:lamp)])
  expect sale.minute == 70 and sale.trust == 2 and sale.needs_met() == [:light]
  expect sale.purse() == 21 and sale.ledger.purse(:dealer) == 353 and sale.ledger.tin == 66
  expect sale.refusal(:tell(:lamp, :fond)) is none

  sale = after(sale, [:ask(:lamp), :give_back(:lamp)])
  expect sale.trust == 6 and sale.place(:lamp) == :home(:amos)
  expect sale.refusal(:buy_from_other(:lamp)) == :gone
}

test "its story halves what Mr. Ortega and Theo ask, and does nothing to Mrs. Vance" {
  (first, thing, paid, asked) = each(
    (Move.ask(:lemon), Thing.lemon, 38, 19),
    (Move.wait, Thing.lemon, 32, 48),
    (Move.wait, Thing.armchair, 96, 144),
    (Move.ask(:armchair), Thing.armchair, 115, 57),
    (Move.ask(:lamp), Thing.lamp, 79, 118),
    (Move.ask(:rocker), Thing.armchair, 115, 172),  // That story is from one of its memories.
  )
  sale = after(first_saturday, [first] + waits(5))
  expect sale.ledger.payment_for(thing)?.coins == paid and sale.deal_on_offer(thing)?.coins == asked
  expect sale.refusal(:buy_from_other(thing)) == if asked > 120 { some(:too_poor) } else { none }
}

test "Theo takes in the half that he asks" {
  sale = after(first_saturday, [Move.ask(:lemon)] + waits(5) + [Move.buy_from_other(:lemon)])
  expect sale.purse() == 101 and sale.ledger.purse(:boy) == 37
}

test "a thing is in only one deal all day" {
  expect after(first_saturday, [:buy(:lamp), :sell_to_other(:lamp)]).refusal(:buy_from_other(:lamp))
    == :already_done
  expect after(first_saturday, waits(3) + [Move.buy_from_other(:lamp)])
      .refusal(:sell_to_other(:lamp))
    == :already_done
}

test "naming a use for what was bought from another buyer breaks no word" {
  sale = after(first_saturday, waits(3) + [Move.buy_from_other(:lamp), Move.tell(:lamp, :fond)])
  expect sale.trust == 4 and sale.broken_word() is none
}

// Theo has $1 left when he decides on the trunk at 6:30, which is then $8.
test "the money changes hands as a deal starts, so it counts for a decision during it" {
  sale = after(first_saturday, waits(16) + [Move.buy_from_other(:lemon)])
  expect sale.minute == 330 and sale.place(:trunk) == :home(:boy)
  expect sale.ledger.purse(:boy) == 4 + 48 - 32
}

test "a sale is told with its buyer and its price, and Amos is hurt only by a broken word" (
  seed: u32,
) {
  for turn in random_day(seed).turns {
    :sell_to_other(thing) = turn.move else continue
    :home(buyer) = turn.after.place(thing) else panic("it has no home")
    (said, amount) = (scenes.scene(turn), dollars(turn.after.purse() - turn.before.purse()))
    expect said.deed == "You sell the {thing.noun} to {buyer.title} for {amount}."
    expect said.speaker == buyer and said.speech.contains(amount) and said.reaction is not none
    expect (said.mood == :hurt) == (turn.before.lot(thing).use == :fond)
  }
}

test "buying from another buyer is told with its price, and with its story only if that was heard" (
  seed: u32,
) {
  for turn in random_day(seed).turns {
    :buy_from_other(thing) = turn.move else continue
    :home(seller) = turn.before.place(thing) else panic("it had no home")
    (said, amount) = (scenes.scene(turn), dollars(turn.before.purse() - turn.after.purse()))
    expect said.deed.ends_with("buy the {thing.noun} from {seller.title} for {amount}.")
    expect said.deed.contains("its story") == turn.before.told.has(thing)
    expect said.speaker == seller and said.speech.contains(amount) and said.reaction is none
  }
}

test "no two buyers, and no two kinds of deal, have the same words" {
  lines = [Person.dealer, Person.nurse, Person.boy].flat_map(person => {
    [
      voices.on_buying_from_player(person, "$1"),
      voices.on_selling_to_player(person, "$1", false),
      voices.on_selling_to_player(person, "$1", true),
    ]
  })

  expect Set.of(lines).size == 9
}

test "a slip marks just the deals that can be made, at the amount that changes hands" (seed: u32) {
  for turn in random_day(seed).turns {
    sale = turn.after
    for thing in Thing.all {
      sold_for = played(sale, :sell_to_other(thing)).purse() - sale.purse()
      bought_for = sale.purse() - played(sale, :buy_from_other(thing)).purse()
      shown = labels.slip(sale, thing)
      if sold_for > 0 {
        expect shown == Slip { title: "Sell", detail: dollars(sold_for), is_deal: true }
      } else if bought_for > 0 {
        expect shown == Slip { title: "Buy", detail: dollars(bought_for), is_deal: true }
      } else {
        expect shown?.title == sale.lot(thing).waiting.map(buyer => "{buyer.title}")
      }
    }
  }
}

const had_its_deal = "It has had its one deal for the day, so it can't be in another."

fn faces(tab: BrowserTab) -> List<Text> {
  ["dealer", "nurse", "boy", "amos"]
    .filter(name => tab.count(css("#talk .portrait[data-person={name}]")) == 1)
    .map(name => "{name}")
}

test "the player sells to Mrs. Vance after a warning, and can't buy the thing back" with test_tabs {
  tab = open_tab("/")
  bid(tab, "The floor lamp", 60)
  expect tab.count(css("#deal, #no-deal")) == 0
  tab.click("Buy for $15")
  expect tab.texts(css("#terms, #warning")) == [
    "Mrs. Vance would pay you $17.75, which is Amos's price to a stranger.",
    "Amos will see, and it costs 2 trust.",
  ]

  tab.click("Sell to Mrs. Vance for $17.75")
  expect figures(tab) == ["1:20 pm", "$32.75", "0 of 20"] and news_shown(tab) == ["Trust −2."]
  expect faces(tab) == ["dealer", "amos"]
  expect tab.texts(css("#talk .speech")).map(speech => speech.cut(':').0) == ["Mrs. Vance", "Amos"]
  expect tab.texts(css("#whereabouts, #deal, #no-deal")) == [
    "You bought it for $15 at 1:10. You sold it to Mrs. Vance for $17.75 at 1:10.",
    had_its_deal,
  ]
}

test "nobody will buy a thing until they've come for it" with test_tabs {
  tab = open_tab("/")
  buy(tab, "The lemon tree")
  wait_turns(tab, 3)
  expect tab.texts(css("#deal, #no-deal"))
    == ["No other buyer has come for it, so there's nobody to sell it to."]
  wait_turns(tab, 1)
  tab.click("Sell to Theo for $8.50")
  expect figures(tab) == ["2:30 pm", "$29", "0 of 20"] and faces(tab) == ["boy", "amos"]
}

test "the card warns of a broken word, and Amos is hurt by it" with test_tabs {
  tab = open_day(Record { moves: [:tell(:lamp, :fond)] })
  buy(tab, "The floor lamp")
  expect tab.texts(css("#warning")) == [
    "Amos will see, and it costs 6 trust. Its use moved him, so you'd be breaking your word, and he'll give you no present today.",
  ]
  tab.click("Sell to Mrs. Vance for $18")
  expect news_shown(tab) == ["Trust −4."]
  expect tab.attribute(css("#talk .reaction .portrait"), "data-mood") == "hurt"
}

test "the player buys from Mrs. Vance, and can't sell the thing back" with test_tabs {
  tab = open_day(Record { moves: waits(3) })
  tab.click("The floor lamp")
  expect tab.texts(css("#terms, #warning")) == ["Mrs. Vance asks $24.75."]
  tab.click("Buy from Mrs. Vance for $24.75")
  expect figures(tab) == ["2:10 pm", "$5.25", "2 of 20"] and faces(tab) == ["dealer"]
  expect tab.texts(css("#deal, #no-deal")) == [had_its_deal]
  expect tab.has_text(css("#needs-title"), "has 1 of the 6")

  for label in [css("#ask"), "Give it back to him", "Give it to him"] { tab.click(label) }
  expect tab.texts(css("#trust, #tag-lamp")) == ["6 of 20", "His"] and faces(tab) == ["amos"]
}

test "Theo asks half for a thing whose story is passed on, and a reload changes nothing"
    with test_tabs {
  tab = open_tab("/")
  ask(tab, "The lemon tree")
  wait_turns(tab, 5)
  expect tab.texts(css("#whereabouts, #terms")) == [
    "Theo bought it for $9.50 at 3:00.",
    "Theo asks $4.75, which is half of what he paid, since you can pass on its story.",
  ]
  tab.click("Buy from Theo for $4.75")
  expect figures(tab) == ["3:10 pm", "$25.25", "3 of 20"]

  shown = tab.texts(css(".yard, #talk, .needs"))
  tab.reload()
  expect figures(tab) == ["3:10 pm", "$25.25", "3 of 20"]
  expect tab.texts(css(".yard, #talk, .needs")) == shown
}

test "the card gives the price, and says whose purse is short or that it's too late"
    with test_tabs {
  moon_too_dear: List<Move> = [:buy(:moon), :ask(:moon), :ask(:stool), :ask(:lemon)]
  (moves, name, terms, button) = each(
    (waits(5), "The armchair", "Mr. Ortega asks $36.", "You're $6 short"),
    (
      [Move.ask(:lamp)] + waits(4),
      "The floor lamp",
      "Mrs. Vance asks $29.50, and its story won't move her.",
      "Buy from Mrs. Vance for $29.50",
    ),
    // Theo has $4.50 left after the lemon tree. At 4:00 the moon lamp is $5.50, and three stories
    // add $3.25.
    (
      moon_too_dear + waits(6),
      "The moon lamp",
      "Theo would pay you $8.75, which is Amos's price to a stranger.",
      "Theo is $4.25 short",
    ),
  )
  tab = open_day(Record { moves })
  tab.click(name)
  expect tab.texts(css("#terms, #deal")) == [terms, button]
  expect tab.is_disabled(css("#deal")) == button.ends_with("short")
}

test "no deal can start at sundown" with test_tabs {
  tab = open_day(Record { moves: until_sundown([:buy(:lemon)]) })
  tab.click(each("The lemon tree", "The moon lamp"))
  expect tab.texts(css("#deal, #no-deal")) == ["It's sundown, so there's no time for a deal."]
}

test "a double click on buying doesn't sell the thing too" with test_tabs {
  tab = open_tab("/")
  tab.click("The floor lamp")
  tab.double_click(css("#buy"))
  expect figures(tab) == ["1:00 pm", "$12.75", "2 of 20"]
}

test "the lawn marks what can be sold or bought in a deal, until that's done or it's sundown"
    with test_tabs {
  tab = open_day(Record { moves: [Move.buy(:lemon)] + waits(5) })

  // The $20.50 that's left won't buy the lamp or the armchair, until the lemon tree is sold.
  expect tab.texts(css(".slip")) == ["Sell $8.25"] and tab.count(css("#slip-lemon")) == 1
  for label in ["The lemon tree", "Sell to Theo for $8.25"] { tab.click(label) }
  expect tab.texts(css(".slip")) == ["Buy $24.75"] and tab.count(css("#slip-lamp")) == 1
  wait_turns(tab, 12)
  expect tab.count(css(".slip")) > 0
  tab.click("Wait 10 minutes")
  expect tab.count(css(".slip")) == 0
}

test "the player sells to Mr. Ortega, who speaks before Amos does" with test_tabs {
  tab = open_tab("/")
  buy(tab, "The armchair")
  wait_turns(tab, 2)
  expect tab.texts(css("#slip-armchair")) == ["Sell $26.25"]
  tab.click("Sell to Mr. Ortega for $26.25")
  expect figures(tab) == ["1:50 pm", "$29.50", "0 of 20"]
  expect tab.texts(css("#tag-armchair")) == ["Sold"]
  expect tab.texts(css("#talk .speech b")) == ["Mr. Ortega:", "Amos:"]
}

test "Mr. Ortega asks half for a thing whose story is passed on" with test_tabs {
  tab = open_tab("/")
  ask(tab, "The armchair")
  wait_turns(tab, 4)
  expect tab.texts(css("#whereabouts")) == ["Mr. Ortega bought it for $28.75 at 2:25."]
  tab.click("Buy from Mr. Ortega for $14.25")
  expect figures(tab) == ["2:50 pm", "$15.75", "3 of 20"]
  expect tab.texts(css("#talk .exchange > *")).first()
    == "You pass on its story, and buy the armchair from Mr. Ortega for $14.25."
}
