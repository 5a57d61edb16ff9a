import ../tests/helpers/days { after, first_saturday, uses_for, waits, whole_day }
import ./lot { Use }
import ./visits { Visit }

test "a buyer pays the player what Amos would charge them, and the tin gets none of it" {
  sale = after(first_saturday, [:bid(:lamp, 60), :buy(:lamp), :sell_to_other(:lamp)])
  expect sale.minute == 20 and sale.trust == 0 and sale.place(:lamp) == :home(:dealer)
  expect sale.purse() == 131 and sale.ledger.purse(:dealer) == 249 and sale.ledger.tin == 60
}

test "a buyer will have a thing from the minute that they come for it, and until sundown" {
  until_two = [Move.buy(:lemon)] + waits(3)
  expect after(first_saturday, until_two).refusal(:sell_to_other(:lemon)) == :unwanted

  // Theo comes at 2:10.
  fillers: List<Move> = [:tell(:bed, :plain), :tell(:cot, :plain)]
  expect after(first_saturday, until_two + fillers[..1]).refusal(:sell_to_other(:lemon))
    == :unwanted
  expect after(first_saturday, until_two + fillers).refusal(:sell_to_other(:lemon)) is none

  sale = after(first_saturday, until_two + [Move.wait, Move.sell_to_other(:lemon)])
  expect sale.minute == 90 and sale.trust == 0
  expect sale.purse() == 116 and sale.ledger.purse(:boy) == 22

  late = [Move.buy(:lamp), Move.tell(:bed, :plain), Move.bid(:cot, 40)] + waits(17)
  expect after(first_saturday, late).minute == 355
  expect after(first_saturday, late + [Move.sell_to_other(:lamp)]).minute == 360
  expect after(first_saturday, late + waits(1)).refusal(:sell_to_other(:lamp)) == :too_late
}

test "only what's the player's can be sold" {
  expect after(first_saturday, []).refusal(:sell_to_other(:lamp)) == :gone
  expect after(first_saturday, [:buy(:lamp), :ask(:lamp), :give_back(:lamp)])
      .refusal(:sell_to_other(:lamp))
    == :gone
  expect after(first_saturday, [:buy(:lamp), :sell_to_other(:lamp)]).refusal(:sell_to_other(:lamp))
    == :gone
}

// At 2:00 the lamp is 64 quarters to a stranger, and three stories add three fifths.
test "stories raise what a buyer pays, even for a thing that's too dear" {
  sale = after(first_saturday, [:buy(:lamp), :ask(:lamp), :ask(:quilt), :ask(:pot)])
  expect sale.is_dear(:lamp) and played(sale, :sell_to_other(:lamp)).purse() == sale.purse() + 102
}

// Theo has 56 quarters. The cot is 57 until 3:05, and 56 from 3:06.
test "a buyer must have all of the price" {
  start = Sale([Visit { buyer: :boy, thing: :cot, arrives: 0, decides: 50 }])
  sale = after(start, [Move.buy(:cot), Move.tell(:bed, :plain)] + waits(6))
  expect sale.minute == 125 and sale.refusal(:sell_to_other(:cot)) == :too_poor
  expect after(sale, [:tell(:pot, :plain), :sell_to_other(:cot)]).ledger.purse(:boy) == 0
}

test "selling costs 2 trust, or 6 and the player's word if its use moved him" {
  (use, lost) = each((Use.fond, 6), (Use.plain, 2), (Use.sore, 2))
  friendly = uses_for([:bed, :cot, :pot], :fond)
  sale = after(first_saturday, friendly + [Move.buy(:lamp), Move.tell(:lamp, use)])
  next = played(sale, :sell_to_other(:lamp))
  expect sale.broken_word() is none and next.trust == sale.trust - lost
  expect (next.broken_word() == :lamp) == (use == :fond)
}

test "he gives no present after a broken word, however high his trust climbs" (is_sold: Bool) {
  fond: List<Thing> = [
    :cot, :stool, :pot, :percolator, :lantern, :rocker, :treadle, :china, :records,
  ]
  var moves: List<Move> = [:tell(:lamp, :fond), :buy(:lamp)]
  var sale = after(first_saturday, moves)
  expect sale.trust == 4 and sale.purse() == 120 - 66
  if is_sold {
    moves.push(:sell_to_other(:lamp))
    sale = after(first_saturday, moves)
    expect sale.trust == 0 and sale.purse() == 120 - 66 + 72
  }

  sale = after(first_saturday, whole_day(moves + uses_for(fond, :fond)))
  expect sale.trust == if is_sold { 18 } else { 20 }
  expect sale.things_in(:home(:you)) == if is_sold { [] } else { [:lamp, :records] }
}

test "what another buyer has bought can be had for half as much again, and is then the player's" {
  expect after(first_saturday, waits(2)).refusal(:buy_from_other(:lamp)) == :gone

  var sale = after(first_saturday, waits(3) + [Move.buy_from_other(:lamp)])
  expect sale.minute == 70 and sale.trust == 2 and sale.needs_met() == [:light]
  expect sale.purse() == 21 and sale.ledger.purse(:dealer) == 353 and sale.ledger.tin == 66
  expect sale.refusal(:tell(:lamp, :fond)) is none

  sale = after(sale, [:ask(:lamp), :give_back(:lamp)])
  expect sale.trust == 6 and sale.place(:lamp) == :home(:amos)
  expect sale.refusal(:buy_from_other(:lamp)) == :gone
}

test "its story halves what Mr. Ortega and Theo ask, and does nothing to Mrs. Vance" {
  (first, thing, paid, asked) = each(
    (Move.ask(:lemon), Thing.lemon, 38, 19),
    (Move.wait, Thing.lemon, 32, 48),
    (Move.wait, Thing.armchair, 96, 144),
    (Move.ask(:armchair), Thing.armchair, 115, 57),
    (Move.ask(:lamp), Thing.lamp, 79, 118),
    (Move.ask(:rocker), Thing.armchair, 115, 172),  // That story is from one of its memories.
  )
  sale = after(first_saturday, [first] + waits(5))
  expect sale.ledger.payment_for(thing)?.coins == paid and sale.deal_on_offer(thing)?.coins == asked
  expect sale.refusal(:buy_from_other(thing)) == if asked > 120 { some(:too_poor) } else { none }
}

test "Theo takes in the half that he asks" {
  sale = after(first_saturday, [Move.ask(:lemon)] + waits(5) + [Move.buy_from_other(:lemon)])
  expect sale.purse() == 101 and sale.ledger.purse(:boy) == 37
}

test "a thing is in only one deal all day" {
  expect after(first_saturday, [:buy(:lamp), :sell_to_other(:lamp)]).refusal(:buy_from_other(:lamp))
    == :already_done
  expect after(first_saturday, waits(3) + [Move.buy_from_other(:lamp)])
      .refusal(:sell_to_other(:lamp))
    == :already_done
}

test "naming a use for what was bought from another buyer breaks no word" {
  sale = after(first_saturday, waits(3) + [Move.buy_from_other(:lamp), Move.tell(:lamp, :fond)])
  expect sale.trust == 4 and sale.broken_word() is none
}

// Theo has $1 left when he decides on the trunk at 6:30, which is then $8.
test "the money changes hands as a deal starts, so it counts for a decision during it" {
  sale = after(first_saturday, waits(16) + [Move.buy_from_other(:lemon)])
  expect sale.minute == 330 and sale.place(:trunk) == :home(:boy)
  expect sale.ledger.purse(:boy) == 4 + 48 - 32
}
