import ../tests/helpers/days { after, no_visits, until_sundown, uses_for, whole_day }

test "he keeps what is too dear, and the rest goes to the curb" {
  sale = after(no_visits, whole_day([:ask(:rocker), :ask(:stool), :buy(:pot)]))
  expect sale.things_in(:home(:amos)) == [:quilt, :rocker, :moon]
  expect sale.things_in(:home(:you)) == [:pot]
  expect sale.things_in(:home(:dealer)) == [:lantern, :percolator, :lemon]
  expect sale.things_in(:curb).size == 11
  expect sale.refusal(:buy(:cot)) == :closed
}

test "a friend gets the best unsold thing that they have a fond use for" (is_friend: Bool) {
  var moves: List<Move> = [:tell(:bed, :plain), :tell(:lamp, :fond), :buy(:lamp)]
  moves += uses_for([:stool, :trunk, :pot, :lantern, :moon, :lemon], :fond)
  if is_friend { moves.push(:ask(:bed)) }
  sale = after(no_visits, whole_day(moves))
  expect sale.things_in(:home(:you)) == if is_friend { [:trunk, :lamp] } else { [:lamp] }
}

// These earn 12 trust, and are all for things whose tags are $12 or less.
const small_confidences = uses_for([:stool, :lantern, :moon, :pot, :percolator, :lemon], :fond)

test "his present is the thing with the highest morning tag, whatever it costs by sundown" {
  stories: List<Move> = [:ask(:quilt), :ask(:records)]
  moves = small_confidences + stories + uses_for([:painting, :trunk], :fond)
  var sale = after(no_visits, until_sundown(moves))
  expect sale.price(:painting).total > sale.price(:trunk).total
  sale.play(:say_goodbye)
  expect sale.things_in(:home(:you)) == [:trunk] and sale.present_given() == :trunk
}

test "between equal tags, his present is the one that's first in the list of things" {
  sale = after(no_visits, whole_day(small_confidences + uses_for([:lamp, :cot], :fond)))
  expect sale.things_in(:home(:you)) == [:cot]
}
