import ../tests/helpers/days { after, first_saturday, until_sundown, uses_for, waits }
import ./ledger { Payment }
import ./visits { Name }

// It's 1:50, when Mrs. Vance decides on the lamp, and the last minute of his offer on it.
const lamp_held: List<Move> = [:bid(:lamp, 35), :wait, :wait]

test "a buyer who finds their thing held comes back five minutes after the deadline" {
  sale = after(first_saturday, lamp_held)
  expect sale.minute == 50 and sale.offer(:lamp)?.until == 50
  expect sale.name_on(:lamp) == Name { buyer: :dealer, decides: 55 }

  next = played(sale, :wait)
  expect next.ledger.payments == [Payment { payer: :dealer, thing: :lamp, coins: 65, minute: 55 }]
  expect next.name_on(:lamp) is none
}

test "a renewed offer puts them off, and an insult doesn't" {
  renewed = lamp_held + [Move.bid(:lamp, 35)]
  sale = after(first_saturday, renewed)
  expect sale.offer(:lamp)?.coins == 58 and sale.offer(:lamp)?.until == 100
  expect sale.name_on(:lamp) == Name { buyer: :dealer, decides: 105 }
  expect after(first_saturday, renewed + waits(2)).place(:lamp) == :lawn
  expect after(first_saturday, renewed + waits(3)).ledger.payment_for(:lamp)
    == Payment { payer: :dealer, thing: :lamp, coins: 59, minute: 105 }

  expect after(first_saturday, lamp_held + [Move.bid(:lamp, 1)]).ledger.payment_for(:lamp)?.minute
    == 55
}

test "the name goes when the player buys the thing" {
  sale = after(first_saturday, lamp_held + [Move.buy(:lamp)])
  expect sale.name_on(:lamp) is none and played(sale, :wait).place(:lamp) == :home(:you)
}

test "a buyer who has decided against it doesn't come back for a later offer" {
  start = Sale([Visit { buyer: :boy, thing: :cot, arrives: 0, decides: 50 }])
  sale = after(start, until_sundown([Move.bid(:cot, 60)] + waits(3) + [Move.bid(:cot, 50)]))
  expect sale.minute == 360 and sale.place(:cot) == :lawn and sale.name_on(:cot) is none
}

test "a thing that has become too dear meanwhile stays his" {
  sale = after(first_saturday, [:bid(:lamp, 35), :ask(:lamp), :ask(:quilt), :ask(:pot)])
  expect sale.place(:lamp) == :lawn and sale.name_on(:lamp) is none
}

// Theo can pay for the lemon tree or the lantern, but not for both.
test "a buyer spends in the order that they decide, and in a tie their name goes first" {
  (decides, bought) = each((54, Thing.lantern), (55, Thing.lemon), (56, Thing.lemon))
  start = Sale([
    Visit { buyer: :boy, thing: :lemon, arrives: 0, decides: 50 },
    Visit { buyer: :boy, thing: :lantern, arrives: 0, decides },
  ])
  expect after(start, [Move.bid(:lemon, 30)] + waits(3)).things_in(:home(:boy)) == [bought]
}

test "a name on what's held until sundown waits for the goodbye" {
  held = [Move.buy(:lemon)] + waits(16) + [Move.bid(:trunk, 28)]
  expect after(first_saturday, held).minute == 330
  expect after(first_saturday, held).name_on(:trunk) == Name { buyer: :boy, decides: none }

  sale = after(first_saturday, until_sundown(held))
  expect sale.minute == 360 and played(sale, :buy(:trunk)).place(:trunk) == :home(:you)
  expect played(sale, :say_goodbye).ledger.payment_for(:trunk)
    == Payment { payer: :boy, thing: :trunk, coins: 28, minute: 360 }
}

test "a name on what's held until 6:55 is called as the sun sets" {
  moves = [Move.buy(:lemon), Move.tell(:cot, :plain)] + waits(15) + [Move.bid(:trunk, 28)]
  expect after(first_saturday, moves + waits(2)).name_on(:trunk)
    == Name { buyer: :boy, decides: 360 }
  expect after(first_saturday, until_sundown(moves)).place(:trunk) == :home(:boy)
}

test "those who are waiting decide before he chooses his present" {
  fond: List<Thing> = [:trunk, :pot, :stool, :lantern, :percolator, :lemon, :moon, :painting]
  moves = until_sundown(uses_for(fond, :fond) + waits(14) + [Move.bid(:trunk, 20)])
  sale = after(Sale([Visit { buyer: :boy, thing: :trunk, arrives: 280, decides: 330 }]), moves)
  expect sale.present() == :trunk

  next = played(sale, :say_goodbye)
  expect next.place(:trunk) == :home(:boy) and next.present_given() == :painting
}
