import ../helpers { quiet_day, random_day }
import ../rules/moves { Move }

// The rules are proved to honor an offer, so this ties his words to the offer that's honored.
test "he states the amount and the deadline of the offer that he makes" (seed: u32) {
  for turn in random_day(seed).turns {
    :bid(thing, bid) = turn.move else continue
    offer = turn.after.offer(thing) else panic("no offer")
    deadline = time_of_day(min(turn.before.minute + 50, 360))
    said = scene(turn)
    expect said.deed == "You bid {dollars(bid)} for the {thing.noun}."
    expect said.speech.ends_with(" {dollars(offer.coins)}. I'll hold it for you until {deadline}.")
    expect said.speech.starts_with("Oh, go on") == (offer.coins <= bid)
  }
}

test "the amount that the player is said to pay is what left the purse" (seed: u32) {
  for turn in random_day(seed).turns {
    :buy(thing) = turn.move else continue
    spent = turn.before.purse() - turn.after.purse()
    expect scene(turn).deed == "You pay {dollars(spent)} for the {thing.noun}."
  }
}

test "he answers the use that was named, and his face shows how he took it" {
  (use, reply, mood) = each(
    (Use.fond, "Till noon", Mood.easy),
    (Use.plain, "Well, it'll do that", Mood.guarded),
    (Use.sore, "Up and out", Mood.hurt),
  )
  before = Sale([])
  var after = copy before
  after.play(:tell(:bed, use))
  said = scene(Turn { before, move: :tell(:bed, use), after })
  expect said.speech.starts_with(reply) and said.mood == mood
}

test "his goodbye is warm only once he has told a story, and his trust is 10" {
  fond: List<Move> = [:tell(:bed, :fond), :tell(:cot, :fond), :tell(:pot, :fond)]
  expect farewell(quiet_day(fond + [Move.tell(:lamp, :fond)])).speech.starts_with("That's that")
  expect farewell(quiet_day(fond + [Move.ask(:lamp)])).speech.starts_with("I went on a bit")
  expect farewell(quiet_day(fond + [Move.ask(:lamp), Move.ask(:pot)])).speech
    .starts_with("I hadn't said her name")
}
