// Builds lists of moves, and plays them without a page.
import random
import ../../rules/claims/vocabulary { played, stated_round_minute, stated_sundown }
import ../../rules/clock { Minute }
import ../../rules/day { Day, Record, Turn }
import ../../rules/haggling { Bid }
import ../../rules/lot { Use }
import ../../rules/moves { Move, minutes_for, minutes_to_wait }
import ../../rules/sale { Sale }
import ../../rules/things { Thing }
import ../../rules/visits { plan }

// Mrs. Vance is at the floor lamp until 1:50, and Mr. Ortega is at the armchair from 1:35 to 2:25.
// Theo is at the lemon tree from 2:10 to 3:00.
pub const first_saturday = saturday(1)

// Nobody comes for any one thing, though Mrs. Vance still makes her last round.
pub const no_visits = Sale([])

pub fn saturday(number: u32) -> Sale { Sale(plan(number)) }

// Plays these moves, and fails the test if one is refused.
pub fn play(start: Sale, moves: [Move]) -> Day {
  var sale = copy start, turns = List<Turn>()
  for move in moves {
    before = copy sale
    sale.play(move)
    turns.push(Turn { before, move, after: sale })
  }

  Day { sale, turns, left_out: 0 }
}

pub fn after(start: Sale, moves: [Move]) -> Sale { play(start, moves).sale }

pub fn last_turn(start: Sale, moves: [Move]) -> Turn { play(start, moves).turns[moves.size - 1] }

pub fn waits(count: Size) -> List<Move> { List.filled(count, Move.wait) }

// These moves from one o'clock, and then as many waits as it takes to reach that minute.
fn until(minute: Minute, moves: [Move]) -> List<Move> {
  left = max(minute - moves.sum(minutes_for), 0)
  moves + waits(left.ceil_div(minutes_to_wait))
}

pub fn until_sundown(moves: [Move]) -> List<Move> { until(stated_sundown, moves) }

pub fn whole_day(moves: [Move]) -> List<Move> { until_sundown(moves) + [Move.say_goodbye] }

pub fn uses_for(things: [Thing], use: Use) -> List<Move> {
  things.map(thing => Move.tell(thing, use))
}

pub fn purchases(things: [Thing]) -> List<Move> { things.map(thing => Move.buy(thing)) }

// A whole day with no visits. It plays these moves, and buys `last` just before Mrs. Vance's round.
pub fn quiet_day(moves: [Move], last: [Thing] = []) -> Day {
  play(no_visits, whole_day(until(stated_round_minute - minutes_to_wait, moves) + purchases(last)))
}

// These make the purse and the trust in the top bar as long as they get.
pub const longest_figures = uses_for([:bed, :cot, :pot, :moon], :fond) + [Move.buy(:moon)]

// A whole day of random moves. They keep to a few things, so that they often meet on the same one,
// and now and then there's a deal, or a fair bid for what another buyer is after.
pub fn random_day(seed: u32) -> Day {
  var rng = random.new(seed), record = Record { saturday: seed }
  var sale = record.replay().sale
  favorites = rng.sample(Thing.all, 9)
  for _ in 0..70 {
    thing = favorites[rng.below(9)]
    wanted = sale.visits.filter(
      visit => visit.is_under_way(sale.minute) or sale.name_on(visit.thing) is not none
    )
    deals = Thing.all
      .flat_map(it => [Move.sell_to_other(it), Move.buy_from_other(it)])
      .filter(deal => sale.refusal(deal) is none)
    move: Move = match rng.below(13) {
      0 | 1 => :ask(thing)
      2 | 3 => :tell(thing, :fond)
      4 => :tell(thing, Use.all[rng.below(3)])
      5 | 6 => :bid(thing, Bid(1 + rng.below(80)))
      7 => :buy(thing)
      8 => :give_back(thing)
      9 if rng.choice(wanted) is some(visit) =>
        :bid(visit.thing, Bid(1 + sale.price(visit.thing).total / 2))
      10 => rng.choice(deals) else :sell_to_other(thing)
      11 => rng.choice(deals) else :buy_from_other(thing)
      else => :wait
    }

    record.moves.push(move)
    sale = played(sale, move)
  }

  // The rules leave out any waits that there is no time for.
  record.moves += whole_day([])
  record.replay()
}

// What's saved once these turns of that Saturday have been played.
pub fn record_of(saturday: u32, turns: [Turn]) -> Record {
  Record { saturday, moves: turns.map(turn => turn.move) }
}

pub fn half_a_day(seed: u32) -> Record {
  turns = random_day(seed).turns
  record_of(seed, turns[..turns.size / 2])
}
