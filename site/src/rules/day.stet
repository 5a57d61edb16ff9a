// A day is saved as its moves, and everything else is worked out by playing them again. So nothing
// that's loaded can break a rule of the sale.
import json { Json }
import ./moves { Move }
import ./sale { Sale }
import ./visits

pub data Record { saturday: u32 = 1, moves: List<Move> = [] }
pub Record is Json

pub data Turn { before: Sale, move: Move, after: Sale }
pub data Day { sale: Sale, turns: List<Turn> }

// A move that's refused is skipped. Only a record that was edited by hand has one.
pub fn Record.replay(self) -> Day {
  var sale = Sale(visits.plan(@saturday))
  var turns = List<Turn>()
  for move in @moves {
    before = copy sale
    sale.play(move) catch _ { continue }
    turns.push(Turn { before, move, after: sale })
  }

  Day { sale, turns }
}

// Adds the move if the rules allow it.
pub fn Record.add(edit self, move: Move) {
  if @replay().sale.refusal(move) is none { @moves.push(move) }
}

test "a refused move isn't recorded" {
  var record = Record {}
  for move in [Move.ask(:bed), Move.ask(:bed), Move.say_goodbye] { record.add(move) }
  expect record.moves == [:ask(:bed)]
  expect record.replay().sale.minute == 20
}
