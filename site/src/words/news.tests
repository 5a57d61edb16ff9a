import ../tests/helpers/days { first_saturday, last_turn, random_day, until_sundown, whole_day }
import ../tests/last_round { usual_round }

test "the news gives the trust that was really won or lost, where that stops at nothing" {
  expect of(last_turn(first_saturday, [:tell(:bed, :sore)])) == ["Trust −2."]
  expect of(last_turn(first_saturday, [:tell(:bed, :sore), :tell(:cot, :sore)])) == []
}

test "an offer that a second bid renews isn't said to have lapsed" {
  expect of(last_turn(first_saturday, [:bid(:pot, 30), :wait, :wait, :bid(:pot, 30)])) == []
}

test "the news names each offer that lapses, and no other" (seed: u32) {
  for turn in random_day(seed).turns {
    lapsed = Thing.all.filter_map(thing => {
      offer = try turn.after.lot(thing).offer
      was_open = turn.before.place(thing) == :lawn and turn.before.minute <= offer.until
      if not was_open or turn.after.minute <= offer.until { return none }
      "His offer on the {thing.noun} lapsed at {time_of_day(offer.until)}."
    })

    expect of(turn).filter(item => item.contains("lapsed")) == lapsed
  }
}

test "a story's news leaves out what's sold, and what was too dear already" {
  expect of(last_turn(first_saturday, [
    :buy(:stool), :ask(:rocker), :ask(:stool), :ask(:moon),
  ]))[..3]
    == [
      "Trust +1.",
      "You've stirred “When Josie was small”, which adds to the price of the quilt, armchair, "
        + "rocking chair, kitchen table and moon lamp.",
      "Now too dear to part with: the armchair.",
    ]
}

test "the last call is made at sundown, and not once the player has left" {
  expect of(last_turn(first_saturday, until_sundown([]))) == [
    usual_round,
    "It's sundown. There's no more time to talk, but you can still buy before you say goodbye.",
  ]
  expect of(last_turn(first_saturday, whole_day([]))) == []
}
