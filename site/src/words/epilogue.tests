import ../tests/helpers/days { quiet_day }
import ../rules/moves { Move }
import ../rules/things { Thing }

// There's one for each need, and at 6:40 the purse covers them all.
const bargains: List<Thing> = [:cot, :stool, :trunk, :moon, :percolator, :lemon]

test "your room is a home only once all six of its needs are met" {
  titles =
    [0, 1, 2, 3, 4, 5, 6].map(met => your_room(quiet_day([], last: bargains[..met]).sale).title)
  expect titles
    == ["Four walls", "A start", "A start", "A start", "Nearly a home", "Nearly a home", "A home"]
  expect your_room(quiet_day([], last: bargains).sale).text == "It has everything that it needs."
}

test "a room that lacks one thing says which" {
  (missing, text) = each(
    (Thing.cot, "You sleep on your coat."),
    (Thing.stool, "You sit on the floor."),
    (Thing.trunk, "You eat over the sink."),
    (Thing.moon, "You go to bed when it gets dark."),
    (Thing.percolator, "You live on things that come in their own bag."),
    (Thing.lemon, "There's nothing here that you'd run back in for."),
  )
  expect your_room(quiet_day([], last: bargains.filter(thing => thing != missing)).sale)
    == Summary { title: "Nearly a home", text }
}

test "six things don't make a home if two of them meet one need" {
  sale = quiet_day([], last: [:cot, :stool, :moon, :lantern, :percolator, :lemon]).sale
  expect your_room(sale) == Summary { title: "Nearly a home", text: "You eat over the sink." }
}

test "what was given back meets no need of yours, and furnishes his room" {
  sale = quiet_day([:buy(:moon), :ask(:moon), :give_back(:moon)]).sale
  expect your_room(sale).title == "Four walls" and his_room(sale).title == "Something to look at"
}

test "his room is named for how much he kept" {
  lake: List<Move> = [:ask(:lantern), :ask(:painting), :ask(:percolator)]
  winter: List<Move> = [:ask(:lemon), :ask(:cot), :ask(:china)]
  (moves, kept, title) = each(
    (lake[..1], 0, "A clean break"),
    (lake[..2], 1, "Something to look at"),
    ([Move.buy(:lemon)] + lake, 2, "Something to look at"),
    (lake, 3, "A room that knows him"),
    (winter, 5, "A room that knows him"),
    (winter + [Move.ask(:lamp), Move.ask(:quilt)], 6, "The whole house, in one room"),
  )
  sale = quiet_day(moves).sale
  expect sale.things_in(:home(:amos)).size == kept and his_room(sale).title == title
}
