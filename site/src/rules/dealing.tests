import ../helpers { first_saturday, waits }
import ./lot { Use }
import ./visits { Visit }

test "a buyer pays the player what Amos would charge them, and the tin gets none of it" {
  sale = first_saturday([:bid(:lamp, 60), :buy(:lamp), :sell_to_other(:lamp)])
  expect sale.minute == 20 and sale.trust == 0 and sale.place(:lamp) == :home(:dealer)
  expect sale.purse() == 131 and sale.ledger.purse(:dealer) == 249 and sale.ledger.tin == 60
}

test "a buyer will have a thing from the minute that they come for it, and until sundown" {
  until_two = [Move.buy(:lemon)] + waits(3)
  expect first_saturday(until_two).refusal(:sell_to_other(:lemon)) == :unwanted

  // Theo comes at 2:10.
  fillers: List<Move> = [:tell(:bed, :plain), :tell(:cot, :plain)]
  expect first_saturday(until_two + fillers[..1]).refusal(:sell_to_other(:lemon)) == :unwanted
  expect first_saturday(until_two + fillers).refusal(:sell_to_other(:lemon)) is none

  sale = first_saturday(until_two + [Move.wait, Move.sell_to_other(:lemon)])
  expect sale.minute == 90 and sale.trust == 0
  expect sale.purse() == 116 and sale.ledger.purse(:boy) == 22

  late = [Move.buy(:lamp), Move.tell(:bed, :plain), Move.bid(:cot, 40)] + waits(17)
  expect first_saturday(late).minute == 355
  expect first_saturday(late + [Move.sell_to_other(:lamp)]).minute == 360
  expect first_saturday(late + waits(1)).refusal(:sell_to_other(:lamp)) == :too_late
}

test "only what's the player's can be sold" {
  expect first_saturday([]).refusal(:sell_to_other(:lamp)) == :gone
  expect first_saturday([:buy(:lamp), :ask(:lamp), :give_back(:lamp)])
      .refusal(:sell_to_other(:lamp))
    == :gone
  expect first_saturday([:buy(:lamp), :sell_to_other(:lamp)]).refusal(:sell_to_other(:lamp))
    == :gone
}

// At 2:00 the lamp is 64 quarters to a stranger, and three stories add three fifths.
test "stories raise what a buyer pays, even for a thing that's too dear" {
  sale = first_saturday([:buy(:lamp), :ask(:lamp), :ask(:quilt), :ask(:pot)])
  expect sale.is_dear(:lamp) and played(sale, :sell_to_other(:lamp)).purse() == sale.purse() + 102
}

// Theo has 56 quarters. The cot is 57 until 3:05, and 56 from 3:06.
test "a buyer must have all of the price" {
  var sale = Sale([Visit { buyer: :boy, thing: :cot, arrives: 0, decides: 50 }])
  for move in [Move.buy(:cot), Move.tell(:bed, :plain)] + waits(6) { sale.play(move) }
  expect sale.minute == 125 and sale.refusal(:sell_to_other(:cot)) == :too_poor
  for move in [Move.tell(:pot, :plain), Move.sell_to_other(:cot)] { sale.play(move) }
  expect sale.ledger.purse(:boy) == 0
}

test "selling costs 2 trust, or 6 and the player's word if its use moved him" {
  (use, lost) = each((Use.fond, 6), (Use.plain, 2), (Use.sore, 2))
  friendly = [Thing.bed, Thing.cot, Thing.pot].map(thing => Move.tell(thing, :fond))
  sale = first_saturday(friendly + [Move.buy(:lamp), Move.tell(:lamp, use)])
  next = played(sale, :sell_to_other(:lamp))
  expect sale.broken_word() is none and next.trust == sale.trust - lost
  expect (next.broken_word() == :lamp) == (use == :fond)
}

test "he gives no present after a broken word, however high his trust climbs" (is_sold: Bool) {
  fond: List<Thing> = [
    :cot, :stool, :pot, :percolator, :lantern, :rocker, :treadle, :china, :records,
  ]
  var sale = first_saturday([:tell(:lamp, :fond), :buy(:lamp)])
  expect sale.trust == 4 and sale.purse() == 120 - 66
  if is_sold {
    sale.play(:sell_to_other(:lamp))
    expect sale.trust == 0 and sale.purse() == 120 - 66 + 72
  }

  for thing in fond { sale.play(:tell(thing, :fond)) }
  while sale.minute < 360 { sale.play(:wait) }
  sale.play(:say_goodbye)
  expect sale.trust == if is_sold { 18 } else { 20 }
  expect sale.things_in(:home(:you)) == if is_sold { [] } else { [:lamp, :records] }
}
