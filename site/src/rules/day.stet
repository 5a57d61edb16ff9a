// A day is saved as its moves, and everything else is worked out by playing them again. So nothing
// that's loaded can break a rule of the sale.
import json { Json }
import ./claims/vocabulary { played }
import ./moves { Move }
import ./sale { Sale }
import ./visits

pub data Record { saturday: u32 = 1, moves: List<Move> = [] }
pub Record is Json

// A field with an unknown name makes the text unreadable, since it may be the day's moves.
pub fn Record.read(text: Str) -> Record? {
  json.decode_saved<Record>(text) catch _ { none }
}

pub data Turn { before: Sale, move: Move, after: Sale }

// `left_out` is how many of the record's moves were refused.
pub data Day { sale: Sale, turns: List<Turn>, left_out: Size }

// A move that's refused is left out. A record can have one if it was saved under older rules.
pub fn Record.replay(self) -> Day {
  // Each turn is a move that the rules allowed, and starts where the one before it ended.
  claim every turn in result.turns { turn.before.refusal(turn.move) is none }
  claim every i in 1..result.turns.size { result.turns[i].before == result.turns[i - 1].after }
  claim if result.turns.last() is some(turn) { turn.after == result.sale }

  // The day starts as its Saturday opens, and nothing but those moves changes it.
  claim (result.turns.first()?.before else result.sale) == Sale(visits.plan(@saturday))
  claim every turn in result.turns { turn.after == played(turn.before, turn.move) }

  // Every move is either played or counted as left out.
  claim result.turns.size + result.left_out == @moves.size
  claim if result.left_out == 0 { result.turns.map(turn => turn.move) == @moves }

  var sale = Sale(visits.plan(@saturday))
  var turns = List<Turn>()
  for move in @moves {
    before = copy sale
    sale.play(move) catch _ { continue }
    turns.push(Turn { before, move, after: sale })
  }

  Day { sale, turns, left_out: @moves.size - turns.size }
}

// Adds the move if the rules allow it, and then forgets any that were left out.
pub fn Record.add(edit self, move: Move) {
  day = @replay()
  if day.sale.refusal(move) is none { @moves = day.turns.map(turn => turn.move) + [move] }
}
