// How things stand with one thing in the sale.
import ./haggling { Offer }
import ./people { Person }

pub type Place = lawn | home(Person) | curb

// For each thing, the player can name one use that moves Amos, one that doesn't and one that hurts.
pub table Use | trust: Int {
  fond        | 2
  plain       | 0
  sore        | -3
}

pub data Lot {
  place: Place = :lawn,
  use: Use? = none,
  bids: Size = 0,
  offer: Offer? = none,
  waiting: Person? = none,  // This buyer found it held for the player, and left their name on it.
}

// What the player has bought stays by the gate until sundown, so it can still be talked about.
pub fn Lot.is_at_hand(self) -> Bool { @place is :lawn | :home(:you) }
