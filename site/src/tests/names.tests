// A buyer who finds their thing held leaves a name on it, and decides again later.
import test_tabs { css, open_tab }
import ../rules/claims/vocabulary { played, stated_sundown }
import ../rules/day { Record }
import ../rules/ledger { Payment }
import ../rules/moves { Move }
import ../rules/sale { Sale }
import ../rules/things { Thing }
import ../rules/visits { Name, Visit }
import ../words/news
import ./helpers/days {
  after, first_saturday, last_turn, until_sundown, uses_for, waits, whole_day,
}
import ./helpers/tabs { bid, news_shown, open_day, say_goodbye, wait_turns }

// It's 1:50, when Mrs. Vance decides on the lamp, and the last minute of his offer on it.
const lamp_held: List<Move> = [:bid(:lamp, 35), :wait, :wait]

test "a buyer who finds their thing held comes back five minutes after the deadline" {
  sale = after(first_saturday, lamp_held)
  expect sale.minute == 50 and sale.offer(:lamp)?.until == 50
  expect sale.name_on(:lamp) == Name { buyer: :dealer, decides: 55 }

  next = played(sale, :wait)
  expect next.ledger.payments == [Payment { payer: :dealer, thing: :lamp, coins: 65, minute: 55 }]
  expect next.name_on(:lamp) is none
}

test "a renewed offer puts them off, and an insult doesn't" {
  renewed = lamp_held + [Move.bid(:lamp, 35)]
  sale = after(first_saturday, renewed)
  expect sale.offer(:lamp)?.coins == 58 and sale.offer(:lamp)?.until == 100
  expect sale.name_on(:lamp) == Name { buyer: :dealer, decides: 105 }
  expect after(first_saturday, renewed + waits(2)).place(:lamp) == :lawn
  expect after(first_saturday, renewed + waits(3)).ledger.payment_for(:lamp)
    == Payment { payer: :dealer, thing: :lamp, coins: 59, minute: 105 }

  expect after(first_saturday, lamp_held + [Move.bid(:lamp, 1)]).ledger.payment_for(:lamp)?.minute
    == 55
}

test "the name goes when the player buys the thing" {
  sale = after(first_saturday, lamp_held + [Move.buy(:lamp)])
  expect sale.name_on(:lamp) is none and played(sale, :wait).place(:lamp) == :home(:you)
}

test "a buyer who has decided against it doesn't come back for a later offer" {
  start = Sale([Visit { buyer: :boy, thing: :cot, arrives: 0, decides: 50 }])
  sale = after(start, until_sundown([Move.bid(:cot, 60)] + waits(3) + [Move.bid(:cot, 50)]))
  expect sale.minute == stated_sundown and sale.place(:cot) == :lawn and sale.name_on(:cot) is none
}

test "a thing that has become too dear meanwhile stays his" {
  sale = after(first_saturday, [:bid(:lamp, 35), :ask(:lamp), :ask(:quilt), :ask(:pot)])
  expect sale.place(:lamp) == :lawn and sale.name_on(:lamp) is none
}

// Theo can pay for the lemon tree or the lantern, but not for both.
test "a buyer spends in the order that they decide, and in a tie their name goes first" {
  (decides, bought) = each((54, Thing.lantern), (55, Thing.lemon), (56, Thing.lemon))
  start = Sale([
    Visit { buyer: :boy, thing: :lemon, arrives: 0, decides: 50 },
    Visit { buyer: :boy, thing: :lantern, arrives: 0, decides },
  ])
  expect after(start, [Move.bid(:lemon, 30)] + waits(3)).things_in(:home(:boy)) == [bought]
}

test "a name on what's held until sundown waits for the goodbye" {
  held = [Move.buy(:lemon)] + waits(16) + [Move.bid(:trunk, 28)]
  expect after(first_saturday, held).minute == 330
  expect after(first_saturday, held).name_on(:trunk) == Name { buyer: :boy, decides: none }

  sale = after(first_saturday, until_sundown(held))
  expect sale.minute == stated_sundown and played(sale, :buy(:trunk)).place(:trunk) == :home(:you)
  expect played(sale, :say_goodbye).ledger.payment_for(:trunk)
    == Payment { payer: :boy, thing: :trunk, coins: 28, minute: stated_sundown }
}

test "a name on what's held until 6:55 is called as the sun sets" {
  moves = [Move.buy(:lemon), Move.tell(:cot, :plain)] + waits(15) + [Move.bid(:trunk, 28)]
  expect after(first_saturday, moves + waits(2)).name_on(:trunk)
    == Name { buyer: :boy, decides: stated_sundown }
  expect after(first_saturday, until_sundown(moves)).place(:trunk) == :home(:boy)
}

test "those who are waiting decide before he chooses his present" {
  fond: List<Thing> = [:trunk, :pot, :stool, :lantern, :percolator, :lemon, :moon, :painting]
  moves = until_sundown(uses_for(fond, :fond) + waits(14) + [Move.bid(:trunk, 20)])
  sale = after(Sale([Visit { buyer: :boy, thing: :trunk, arrives: 280, decides: 330 }]), moves)
  expect sale.present() == :trunk

  next = played(sale, :say_goodbye)
  expect next.place(:trunk) == :home(:boy) and next.present_given() == :painting
}

test "the news tells of a name that's left, put off, taken off or acted on" {
  left = "Mrs. Vance found the floor lamp held for you, and left her name on it, to decide at 1:55."
  (lapsed, bought) =
    ("His offer on the floor lamp lapsed at 1:50.", "Mrs. Vance bought the floor lamp for $16.25.")
  expect news.of(last_turn(first_saturday, lamp_held))
    == [left, "Mr. Ortega is eyeing the armchair, and will decide at 2:25."]
  expect news.of(last_turn(first_saturday, lamp_held + [Move.tell(:bed, :plain)]))
    == [lapsed, bought]
  expect news.of(last_turn(first_saturday, lamp_held + [Move.buy(:lamp)]))
    == ["Mrs. Vance's name comes off the floor lamp."]
  expect news.of(last_turn(first_saturday, lamp_held + [Move.bid(:lamp, 35)]))
    == ["Mrs. Vance will now decide on the floor lamp at 2:45."]
  expect news.of(last_turn(first_saturday, [:bid(:lamp, 35), :wait, :bid(:pot, 40), :wait]))
    == [lapsed, left, bought]
}

test "the news at goodbye tells what those who were waiting did" {
  (first, told) = each(
    (Move.buy(:lemon), "Theo bought the steamer trunk for $7."),
    (Move.buy(:pot), "Theo couldn't afford the steamer trunk."),
  )
  held = [first] + waits(16) + [Move.bid(:trunk, 28)]
  expect news.of(last_turn(first_saturday, held)) == [
    "Theo found the steamer trunk held for you, and left his name on it, to decide when you say goodbye.",
  ]
  expect news.of(last_turn(first_saturday, whole_day(held))) == [told]
}

test "the lawn and the card show a name until its buyer has decided" with test_tabs {
  tab = open_tab("/")
  bid(tab, "The floor lamp", 35)
  expect tab.count(css(".slip")) == 0
  wait_turns(tab, 2)
  expect tab.texts(css("#time, #tag-lamp, #slip-lamp, .rival")) == [
    "1:50 pm",
    "$15.75 held",  // His price has fallen below his offer of $16.
    "Mrs. Vance at 1:55",
    "Mrs. Vance's name is on it, to decide at 1:55.",
  ]

  is_renewed = each(false, true)
  if is_renewed {
    bid(tab, "The floor lamp", 35)
    expect tab.texts(css("#slip-lamp, .rival"))
      == ["Mrs. Vance at 2:45", "Mrs. Vance's name is on it, to decide at 2:45."]
    wait_turns(tab, 2)
  }

  wait_turns(tab, 1)
  expect not tab.has_text(css(".yard"), "Mrs. Vance") and tab.count(css(".rival")) == 0
  expect tab.texts(css("#whereabouts"))
    == ["Mrs. Vance bought it for {if is_renewed { "$14.75 at 2:45" } else { "$16.25 at 1:55" }}."]
}

test "a name on what's held until sundown says so, and its buyer takes the thing at goodbye"
    with test_tabs {
  tab = open_day(Record { moves: [Move.buy(:lemon)] + waits(16) })
  bid(tab, "The steamer trunk", 28)
  wait_turns(tab, 1)
  tab.click("Wait 10 minutes")
  expect tab.texts(css(".slip, .rival"))
    == ["Theo at goodbye", "Theo's name is on it, to decide when you say goodbye."]
  expect not tab.is_disabled(css("#buy"))
  say_goodbye(tab)
  expect news_shown(tab) == ["Theo bought the steamer trunk for $7."]
}
