import ../tests/helpers/days { after, no_visits, until_sundown, uses_for, waits, whole_day }

test "a story earns trust, and raises the price of just the things that share its memory" {
  sale = after(no_visits, [:ask(:trunk)])
  expect sale.minute == 20 and sale.trust == 3
  raised = Thing.all.filter(thing => sale.price(thing).on_for_memories > 0)
  expect raised == [:bed, :stool, :trunk, :lamp, :pot, :percolator]
  expect sale.refusal(:ask(:trunk)) == :already_done
}

test "a use can be named once, and moves his trust" {
  expect after(no_visits, [:tell(:bed, :fond)]).trust == 4
  expect after(no_visits, [:tell(:bed, :plain)]).trust == 2
  expect after(no_visits, [:tell(:bed, :sore)]).trust == 0
  expect after(no_visits, [:tell(:bed, :sore)]).refusal(:tell(:bed, :fond)) == :already_done
}

test "buying takes the price from the purse" {
  sale = after(no_visits, [:buy(:lantern)])
  expect sale.purse() == 120 - 38 and sale.ledger.tin == 38
  expect sale.things_in(:home(:you)) == [:lantern]
  expect sale.refusal(:buy(:lantern)) == :gone
  expect sale.refusal(:buy(:bed)) == :too_poor
  expect sale.refusal(:ask(:lantern)) is none
}

test "each thing goes off the market after two to four stories from its memories" {
  for thing in Thing.all {
    related = Thing.all.filter(other => other.memory == thing.memory or other.memory == thing.echo)
    asks = related.map(other => Move.ask(other))
    expect after(no_visits, asks[..1]).refusal(:buy(thing)) != :too_dear
    expect after(no_visits, asks[..4]).refusal(:buy(thing)) == :too_dear
  }
}

test "what is too dear takes both a fond use and enough trust" {
  var sale = after(no_visits, [:ask(:rocker), :ask(:stool)])
  expect sale.refusal(:buy(:moon)) == :too_dear
  sale = after(sale, uses_for([:moon, :stool], :fond) + [Move.ask(:lantern)])
  expect sale.trust == 9 and sale.refusal(:buy(:moon)) == :too_dear
  sale.play(:ask(:trunk))
  expect sale.refusal(:buy(:moon)) is none
  expect sale.refusal(:buy(:rocker)) == :too_dear
}

test "at sundown there is time to pay, but not to talk" {
  expect after(no_visits, [:tell(:bed, :plain)]).refusal(:say_goodbye) == :too_early
  sale = after(no_visits, until_sundown([:tell(:bed, :plain)]))
  expect sale.refusal(:ask(:pot)) == :too_late and sale.refusal(:wait) == :too_late
  expect sale.refusal(:buy(:pot)) is none
}

test "he keeps what is too dear, and the rest goes to the curb" {
  sale = after(no_visits, whole_day([:ask(:rocker), :ask(:stool), :buy(:pot)]))
  expect sale.things_in(:home(:amos)) == [:quilt, :rocker, :moon]
  expect sale.things_in(:home(:you)) == [:pot]
  expect sale.things_in(:home(:dealer)) == [:lantern, :percolator, :lemon]
  expect sale.things_in(:curb).size == 11
  expect sale.refusal(:buy(:cot)) == :closed
}

test "an offer is good at its deadline, and not after it" {
  var sale = after(no_visits, [:bid(:lamp, 60)])
  expect sale.offer(:lamp) == Offer { coins: 60, until: 50 }
  sale = after(sale, waits(2))
  expect sale.minute == 50 and sale.cost(:lamp) == 60
  sale.play(:tell(:bed, :plain))
  expect sale.offer(:lamp) is none and sale.cost(:lamp) == 62
}

test "he honors an offer on a thing that has since become too dear" {
  var sale = after(no_visits, [:bid(:rocker, 80), :ask(:rocker), :ask(:stool)])
  expect sale.is_dear(:rocker) and sale.price(:rocker).total > 100
  expect sale.refusal(:bid(:rocker, 70)) == :too_dear
  sale.play(:buy(:rocker))
  expect sale.purse() == 40
}

test "a second bid can't spoil the first offer, and there is no third" {
  sale = after(no_visits, [:bid(:lamp, 60), :bid(:lamp, 1)])
  expect sale.trust == 0
  expect sale.offer(:lamp) == Offer { coins: 60, until: 50 }
  expect sale.refusal(:bid(:lamp, 55)) == :already_done
}

test "a second bid that he counters renews the first offer, and doesn't raise it" {
  expect after(no_visits, [:bid(:lamp, 60), :bid(:lamp, 40)]).offer(:lamp)
    == Offer { coins: 60, until: 60 }
}

test "an insult uses up a bid and gets no offer, but a fair bid after it does" {
  var sale = after(no_visits, [:bid(:lamp, 34)])
  expect sale.minute == 10 and sale.trust == 0 and sale.offer(:lamp) is none
  sale.play(:bid(:lamp, 65))
  expect sale.offer(:lamp) == Offer { coins: 65, until: 60 }
  expect sale.refusal(:bid(:lamp, 60)) == :already_done
}

test "the player pays the tag if that has fallen below the offer" {
  var sale = after(no_visits, [:bid(:lamp, 69), :wait])
  expect sale.offer(:lamp)?.coins == 69
  sale.play(:buy(:lamp))
  expect sale.purse() == 120 - 65
}

test "nobody can bid more than they have" {
  expect no_visits.refusal(:bid(:bed, 121)) == :too_poor
  expect no_visits.refusal(:bid(:bed, 120)) is none
}

test "the player can spend their last coin too" {
  sale = after(no_visits, [:tell(:bed, :sore), :buy(:records)])
  expect sale.place(:records) == :home(:you) and sale.purse() == 0
}

test "a thing can be given back once its story is known, and there is no refund" {
  var sale = after(no_visits, [:buy(:moon)])
  expect sale.refusal(:give_back(:moon)) == :unheard
  sale.play(:ask(:moon))
  sale.play(:give_back(:moon))
  expect sale.place(:moon) == :home(:amos) and sale.trust == 6 and sale.purse() == 90
  expect sale.refusal(:give_back(:moon)) == :gone
}

test "a friend gets the best unsold thing that they have a fond use for" (is_friend: Bool) {
  var moves: List<Move> = [:tell(:bed, :plain), :tell(:lamp, :fond), :buy(:lamp)]
  moves += uses_for([:stool, :trunk, :pot, :lantern, :moon, :lemon], :fond)
  if is_friend { moves.push(:ask(:bed)) }
  sale = after(no_visits, whole_day(moves))
  expect sale.things_in(:home(:you)) == if is_friend { [:trunk, :lamp] } else { [:lamp] }
}

// These earn 12 trust, and are all for things whose tags are $12 or less.
const small_confidences = uses_for([:stool, :lantern, :moon, :pot, :percolator, :lemon], :fond)

test "his present is the thing with the highest morning tag, whatever it costs by sundown" {
  stories: List<Move> = [:ask(:quilt), :ask(:records)]
  moves = small_confidences + stories + uses_for([:painting, :trunk], :fond)
  var sale = after(no_visits, until_sundown(moves))
  expect sale.price(:painting).total > sale.price(:trunk).total
  sale.play(:say_goodbye)
  expect sale.things_in(:home(:you)) == [:trunk] and sale.present_given() == :trunk
}

test "between equal tags, his present is the one that's first in the list of things" {
  sale = after(no_visits, whole_day(small_confidences + uses_for([:lamp, :cot], :fond)))
  expect sale.things_in(:home(:you)) == [:cot]
}
