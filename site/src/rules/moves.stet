// What the player can do, how long it takes, and why it might be refused.
import ./haggling { Bid }
import ./ledger { Deal }
import ./lot { Use }
import ./things { Thing }

pub type Move =
  | ask(Thing)
  | tell(Thing, Use)
  | bid(Thing, Bid)
  | buy(Thing)
  | give_back(Thing)
  | wait
  | say_goodbye
  | sell_to_other(Thing)
  | buy_from_other(Thing)

pub fn move_for(deal: Deal) -> Move {
  if deal.seller == :you { :sell_to_other(deal.thing) } else { :buy_from_other(deal.thing) }
}

pub type Refusal =
  | closed
  | too_late
  | too_early
  | gone
  | already_done
  | too_dear
  | too_poor
  | unheard
  | unwanted

pub const minutes_to_ask = 20
pub const minutes_to_tell = 5
pub const minutes_to_bid = 10
pub const minutes_to_deal = 10
pub const minutes_to_wait = 20

// Paying Amos takes no time, so the price that the player sees is the price that they pay.
pub table minutes_for(move: Move) -> Size {
  :ask(_)                                  => minutes_to_ask
  :tell(_, _)                              => minutes_to_tell
  :bid(_, _)                               => minutes_to_bid
  :sell_to_other(_) or :buy_from_other(_)  => minutes_to_deal
  :wait                                    => minutes_to_wait
  :buy(_) or :give_back(_) or :say_goodbye => 0
}
