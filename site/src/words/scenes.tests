import ../tests/helpers/days {
  first_saturday, last_turn, no_visits, random_day, uses_for, waits, whole_day,
}
import ../rules/day { Record }
import ../rules/moves { Move }

// The rules are proved to honor an offer, so this ties his words to the offer that's honored.
test "he states the amount and the deadline of the offer that he makes" (seed: u32) {
  for turn in random_day(seed).turns {
    :bid(thing, bid) = turn.move else continue
    said = scene(turn)
    expect said.deed == "You bid {dollars(bid)} for the {thing.noun}."
    if turn.before.reply(thing, bid) == :insulted { continue }

    offer = turn.after.offer(thing) else panic("no offer")
    deadline = time_of_day(min(turn.before.minute + 50, 360))
    expect said.speech.ends_with(" {dollars(offer.coins)}. I'll hold it for you until {deadline}.")
    expect said.speech.starts_with("Oh, go on") == (offer.coins <= bid)
  }
}

fn names_a_figure(speech: Str) -> Bool { speech.bytes.any(byte => byte.is_digit()) }

test "after an insult he repeats an offer that still stands, and otherwise names no figure" (
  seed: u32,
) {
  for turn in random_day(seed).turns {
    :bid(thing, bid) = turn.move else continue
    if turn.before.reply(thing, bid) != :insulted { continue }

    speech = scene(turn).speech
    if turn.before.offer(thing) is some(offer) and turn.after.minute <= offer.until {
      expect speech
        == "I'm moving, not dead. I said {dollars(offer.coins)} until {time_of_day(offer.until)}, and that stands."
    } else {
      expect speech.starts_with("I'm moving, not dead.") and not names_a_figure(speech)
    }
  }
}

test "he repeats an offer if the insult ends in its last minute, and not if it ends later" {
  to_twenty_to_two: List<Move> = [:bid(:pot, 40), :wait, :bid(:cot, 60)]
  in_time = scene(last_turn(first_saturday, to_twenty_to_two + [Move.bid(:pot, 1)]))
  expect in_time.speech == "I'm moving, not dead. I said $10 until 1:50, and that stands."

  too_late = scene(
    last_turn(first_saturday, to_twenty_to_two + [Move.tell(:bed, :plain), Move.bid(:pot, 1)])
  )
  expect not names_a_figure(too_late.speech)
  expect too_late.news.has("His offer on the soup pot lapsed at 1:50.")
}

test "the amount that the player is said to pay is what left the purse" (seed: u32) {
  for turn in random_day(seed).turns {
    :buy(thing) = turn.move else continue
    spent = turn.before.purse() - turn.after.purse()
    expect scene(turn).deed == "You pay {dollars(spent)} for the {thing.noun}."
  }
}

test "he answers the use that was named, and his face shows how he took it" {
  (use, reply, mood) = each(
    (Use.fond, "Till noon", Mood.easy),
    (Use.plain, "Well, it'll do that", Mood.guarded),
    (Use.sore, "Up and out", Mood.hurt),
  )
  said = scene(last_turn(first_saturday, [:tell(:bed, use)]))
  expect said.speech.starts_with(reply) and said.mood == mood
}

test "his goodbye is warm only once he has told a story, and his trust is 10" {
  cases: List<(List<Move>, Text)> = [
    ([:tell(:lamp, :fond)], "That's that"),
    ([:ask(:lamp)], "I went on a bit"),
    ([:ask(:lamp), :ask(:pot)], "It did me good"),
    ([:ask(:lamp), :ask(:trunk)], "I hadn't said her name"),
  ]
  for (last, first_words) in cases {
    moves = whole_day(uses_for([:bed, :cot, :pot], :fond) + last)
    expect scene(last_turn(no_visits, moves)).speech.starts_with(first_words)
  }
}

// This goes by the words that the player was shown, and not by what the sale has recorded.
fn expect_true_goodbye(turns: [Turn]) {
  heard = turns.filter(turn => turn.move is :ask(_)).map(turn => scene(turn).speech)
  last = turns[turns.size - 1]
  goodbye = scene(last)
  betrayed = turns.filter_map(turn => {
    :sell_to_other(thing) = turn.move else return none
    if turns.any(other => other.move == :tell(thing, :fond)) { thing } else { none }
  })

  expect (goodbye.mood == :hurt) == not betrayed.is_empty()
  if betrayed.first() is some(thing) {
    expect goodbye.speech.starts_with("You told me what the {thing.noun} was for")
  }

  is_warm = betrayed.is_empty()
    and last.after.present_given() is none
    and last.after.trust >= 10
    and not heard.is_empty()
  expect (goodbye.mood == :easy) == is_warm
  expect goodbye.speech.contains("her name")
    == (is_warm and heard.any(story => story.contains("Ida")))
  if ["went on a bit", "somebody to tell"].any(words => goodbye.speech.contains(words)) {
    expect not heard.is_empty()
  }
}

test "his goodbye recalls only what happened, whichever one or two stories he told" {
  fond = uses_for([:stool, :pot, :cot, :lamp], :fond)
  asks = [Move.ask(each(Thing.all)), Move.ask(each(Thing.all))]

  // The rules leave out a question that's repeated, and any waits that there is no time for.
  moves = asks + fond + whole_day([])
  expect_true_goodbye(Record { moves }.replay().turns)
}

test "his goodbye recalls only what happened, on any day" (seed: u32) {
  expect_true_goodbye(random_day(seed).turns)
}

// The pot is 46 quarters, and he'll come down to 40.
test "he takes, counters or resents a bid" {
  said = [40, 39, 23, 22].map(bid => scene(last_turn(first_saturday, [:bid(:pot, Bid(bid))])))
  expect said.map(it => (it.speech.cut_text(" I'll hold").0, it.mood)) == [
    ("Oh, go on, then. $10.", Mood.easy),
    ("I can't go that low. Call it $10.75.", Mood.guarded),
    ("I can't go that low. Call it $10.75.", Mood.guarded),
    ("I'm moving, not dead. You'll get no promises from me for that.", Mood.hurt),
  ]
}

test "what he says on selling depends on what the thing has come to mean" {
  friendship: List<Move> = [:tell(:moon, :fond), :tell(:pot, :fond), :tell(:cot, :fond)]
  stirring: List<Move> = [:ask(:moon), :ask(:stool), :buy(:moon)]
  expect scene(last_turn(first_saturday, [:buy(:moon)])).speech.starts_with("Sold.")
  expect scene(last_turn(first_saturday, [:ask(:moon), :buy(:moon)])).speech
    .starts_with("Well, you know what it is")
  expect scene(last_turn(first_saturday, friendship + stirring)).speech
    .starts_with("I didn't think I could.")
}

test "each question gets that thing's own story" {
  for thing in Thing.all {
    expect scene(last_turn(first_saturday, [:ask(thing)])).speech == stories.story(thing)
  }
}

test "waiting never gets the same remark twice" (seed: u32) {
  remarks_made =
    random_day(seed).turns.filter(turn => turn.move == :wait).map(turn => scene(turn).speech)
  expect Set.of(remarks_made).size == remarks_made.size
}

test "his goodbye names the first thing that was sold against the player's word" {
  (first, second) = each((Thing.lamp, Thing.lemon), (Thing.lemon, Thing.lamp))
  bought: List<Move> = [:buy(:lamp), :buy(:lemon), :tell(:lamp, :fond), :tell(:lemon, :fond)]
  sales: List<Move> = [:sell_to_other(first), :sell_to_other(second)]
  goodbye = scene(last_turn(first_saturday, whole_day(bought + waits(3) + sales)))
  expect goodbye.speech.contains(first.noun) and not goodbye.speech.contains(second.noun)
}
