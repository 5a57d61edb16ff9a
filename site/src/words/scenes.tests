import ../tests/helpers/days {
  first_saturday, last_turn, no_visits, random_day, uses_for, waits, whole_day,
}
import ../rules/day { Record }
import ../rules/moves { Move }

test "his goodbye is warm only once he has told a story, and his trust is 10" {
  cases: List<(List<Move>, Text)> = [
    ([:tell(:lamp, :fond)], "That's that"),
    ([:ask(:lamp)], "I went on a bit"),
    ([:ask(:lamp), :ask(:pot)], "It did me good"),
    ([:ask(:lamp), :ask(:trunk)], "I hadn't said her name"),
  ]
  for (last, first_words) in cases {
    moves = whole_day(uses_for([:bed, :cot, :pot], :fond) + last)
    expect scene(last_turn(no_visits, moves)).speech.starts_with(first_words)
  }
}

// This goes by the words that the player was shown, and not by what the sale has recorded.
fn expect_true_goodbye(turns: [Turn]) {
  heard = turns.filter(turn => turn.move is :ask(_)).map(turn => scene(turn).speech)
  last = turns[turns.size - 1]
  goodbye = scene(last)
  betrayed = turns.filter_map(turn => {
    :sell_to_other(thing) = turn.move else return none
    if turns.any(other => other.move == :tell(thing, :fond)) { thing } else { none }
  })

  expect (goodbye.mood == :hurt) == not betrayed.is_empty()
  if betrayed.first() is some(thing) {
    expect goodbye.speech.starts_with("You told me what the {thing.noun} was for")
  }

  is_warm = betrayed.is_empty()
    and last.after.present_given() is none
    and last.after.trust >= 10
    and not heard.is_empty()
  expect (goodbye.mood == :easy) == is_warm
  expect goodbye.speech.contains("her name")
    == (is_warm and heard.any(story => story.contains("Ida")))
  if ["went on a bit", "somebody to tell"].any(words => goodbye.speech.contains(words)) {
    expect not heard.is_empty()
  }
}

test "his goodbye recalls only what happened, whichever one or two stories he told" {
  fond = uses_for([:stool, :pot, :cot, :lamp], :fond)
  asks = [Move.ask(each(Thing.all)), Move.ask(each(Thing.all))]

  // The rules leave out a question that's repeated, and any waits that there is no time for.
  moves = asks + fond + whole_day([])
  expect_true_goodbye(Record { moves }.replay().turns)
}

test "his goodbye recalls only what happened, on any day" (seed: u32) {
  expect_true_goodbye(random_day(seed).turns)
}

test "his goodbye names the first thing that was sold against the player's word" {
  (first, second) = each((Thing.lamp, Thing.lemon), (Thing.lemon, Thing.lamp))
  bought: List<Move> = [:buy(:lamp), :buy(:lemon), :tell(:lamp, :fond), :tell(:lemon, :fond)]
  sales: List<Move> = [:sell_to_other(first), :sell_to_other(second)]
  goodbye = scene(last_turn(first_saturday, whole_day(bought + waits(3) + sales)))
  expect goodbye.speech.contains(first.noun) and not goodbye.speech.contains(second.noun)
}
