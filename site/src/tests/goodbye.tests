// The goodbye: where the last things go, his present, and what he says.
import test_tabs { css }
import ../rules/day { Record, Turn }
import ../rules/moves { Move }
import ../rules/things { Thing }
import ../words/scenes
import ./helpers/days {
  after, first_saturday, last_turn, no_visits, random_day, until_sundown, uses_for, waits,
  whole_day,
}
import ./helpers/tabs { end_of_day, open_day }

test "he keeps what is too dear, and the rest goes to the curb" {
  sale = after(no_visits, whole_day([:ask(:rocker), :ask(:stool), :buy(:pot)]))
  expect sale.things_in(:home(:amos)) == [:quilt, :rocker, :moon]
  expect sale.things_in(:home(:you)) == [:pot]
  expect sale.things_in(:home(:dealer)) == [:lantern, :percolator, :lemon]
  expect sale.things_in(:curb).size == 11
  expect sale.refusal(:buy(:cot)) == :closed
}

test "a friend gets the best unsold thing that they have a fond use for" (is_friend: Bool) {
  var moves: List<Move> = [:tell(:bed, :plain), :tell(:lamp, :fond), :buy(:lamp)]
  moves += uses_for([:stool, :trunk, :pot, :lantern, :moon, :lemon], :fond)
  if is_friend { moves.push(:ask(:bed)) }
  sale = after(no_visits, whole_day(moves))
  expect sale.things_in(:home(:you)) == if is_friend { [:trunk, :lamp] } else { [:lamp] }
}

// These earn 12 trust, and are all for things whose tags are $12 or less.
const small_confidences = uses_for([:stool, :lantern, :moon, :pot, :percolator, :lemon], :fond)

test "his present is the thing with the highest morning tag, whatever it costs by sundown" {
  stories: List<Move> = [:ask(:quilt), :ask(:records)]
  moves = small_confidences + stories + uses_for([:painting, :trunk], :fond)
  var sale = after(no_visits, until_sundown(moves))
  expect sale.price(:painting).total > sale.price(:trunk).total
  sale.play(:say_goodbye)
  expect sale.things_in(:home(:you)) == [:trunk] and sale.present_given() == :trunk
}

test "between equal tags, his present is the one that's first in the list of things" {
  sale = after(no_visits, whole_day(small_confidences + uses_for([:lamp, :cot], :fond)))
  expect sale.things_in(:home(:you)) == [:cot]
}

test "his goodbye is warm only once he has told a story, and his trust is 10" {
  cases: List<(List<Move>, Text)> = [
    ([:tell(:lamp, :fond)], "That's that"),
    ([:ask(:lamp)], "I went on a bit"),
    ([:ask(:lamp), :ask(:pot)], "It did me good"),
    ([:ask(:lamp), :ask(:trunk)], "I hadn't said her name"),
  ]
  for (last, first_words) in cases {
    moves = whole_day(uses_for([:bed, :cot, :pot], :fond) + last)
    expect scenes.scene(last_turn(no_visits, moves)).speech.starts_with(first_words)
  }
}

// This goes by the words that the player was shown, and not by what the sale has recorded.
fn expect_true_goodbye(turns: [Turn]) {
  heard = turns.filter(turn => turn.move is :ask(_)).map(turn => scenes.scene(turn).speech)
  last = turns[turns.size - 1]
  goodbye = scenes.scene(last)
  betrayed = turns.filter_map(turn => {
    :sell_to_other(thing) = turn.move else return none
    if turns.any(other => other.move == :tell(thing, :fond)) { thing } else { none }
  })

  expect (goodbye.mood == :hurt) == not betrayed.is_empty()
  if betrayed.first() is some(thing) {
    expect goodbye.speech.starts_with("You told me what the {thing.noun} was for")
  }

  is_warm = betrayed.is_empty()
    and last.after.present_given() is none
    and last.after.trust >= 10
    and not heard.is_empty()
  expect (goodbye.mood == :easy) == is_warm
  expect goodbye.speech.contains("her name")
    == (is_warm and heard.any(story => story.contains("Ida")))
  if ["went on a bit", "somebody to tell"].any(words => goodbye.speech.contains(words)) {
    expect not heard.is_empty()
  }
}

test "his goodbye recalls only what happened, whichever one or two stories he told" {
  fond = uses_for([:stool, :pot, :cot, :lamp], :fond)
  asks = [Move.ask(each(Thing.all)), Move.ask(each(Thing.all))]

  // The rules leave out a question that's repeated, and any waits that there is no time for.
  moves = asks + fond + whole_day([])
  expect_true_goodbye(Record { moves }.replay().turns)
}

test "his goodbye recalls only what happened, on any day" (seed: u32) {
  expect_true_goodbye(random_day(seed).turns)
}

test "his goodbye names the first thing that was sold against the player's word" {
  (first, second) = each((Thing.lamp, Thing.lemon), (Thing.lemon, Thing.lamp))
  bought: List<Move> = [:buy(:lamp), :buy(:lemon), :tell(:lamp, :fond), :tell(:lemon, :fond)]
  sales: List<Move> = [:sell_to_other(first), :sell_to_other(second)]
  goodbye = scenes.scene(last_turn(first_saturday, whole_day(bought + waits(3) + sales)))
  expect goodbye.speech.contains(first.noun) and not goodbye.speech.contains(second.noun)
}

test "before the player leaves, they're told what they still have to spend" with test_tabs {
  tab = open_day(Record { moves: until_sundown([:buy(:pot)]) })
  tab.click("Say goodbye")
  expect tab.has_text(css("dialog"), "You still have $18.50, and")
}

test "a friend is given a present" with test_tabs {
  fond: List<Thing> = [:cot, :stool, :treadle, :china, :pot, :records, :lantern, :percolator]
  tab = end_of_day(uses_for(fond, :fond))
  expect tab.has_text(css("#talk"), "Take the record player.")
  expect tab.texts(css("#room-you .arrival, #purse")) == ["$30", "His present to you, at sundown"]
}

test "his warm goodbye recalls saying her name only if he did" with test_tabs {
  (asked, goodbye) = each(
    (Thing.percolator, "“It did me good to have somebody to tell. "),
    (Thing.trunk, "“I hadn't said her name out loud since Tuesday. "),
  )
  fond = uses_for([:percolator, :pot, :cot, :lamp], :fond)
  tab = end_of_day([Move.ask(asked)] + fond)
  expect tab.texts(css("#trust, #talk .speech"))
    == ["11 of 20", "{goodbye}It's been a better day than I'd planned on. Mind how you go.”"]
  expect tab.attribute(css("#talk .portrait"), "data-mood") == "easy"
}
