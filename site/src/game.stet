// The page's state: the day that's being played, and what the player is looking at.
import storage
import ./rules/day { Record }
import ./rules/moves { Move }
import ./rules/things { Thing }

live saved = storage.slot("sundown", Record {})

pub live day = @saved.value.replay()
pub live sale = @day.sale

pub var chosen: Thing? = none

pub fn choose(thing: Thing?) { @chosen = thing }

pub fn can(move: Move) -> Bool { @sale.refusal(move) is none }

pub fn play(move: Move) { @saved.change(record => record.add(move)) }
