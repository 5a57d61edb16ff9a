// How Amos answers a bid. Any amount that he names is an offer, which he holds until a deadline.
import ./clock { Minute }
import ./lot { Use }
import ./money { Coins }

pub const bids_per_thing = 2
pub const minutes_held = 40
pub const trust_for_an_insult = -2

pub type Bid = Int where it >= 1

pub data Offer { coins: Coins, until: Minute }

pub type Reply = accepted(Coins) | countered(Coins) | insulted

pub table offered(reply: Reply) -> Coins? {
  :accepted(coins) or :countered(coins) => coins
  :insulted                             => none
}

// How far he will come down depends on what he was told that the thing is for.
table percent_of_give(use: Use?) -> Int {
  some(:fond)          => 30
  some(:plain) or none => 15
  some(:sore)          => 0
}

pub fn reply(asking: Coins, use: Use?, bid: Bid) -> Reply {
  // Haggling never makes a thing dearer, and he never takes less than seven tenths of his price.
  claim if offered(result) is some(coins) {
    asking * 7 <= coins * 10 and coins <= asking and (result is :accepted(_)) == (coins <= bid)
  }

  claim (result == :insulted) == (bid * 2 < asking)

  lowest = asking - asking * percent_of_give(use) / 100
  if bid >= lowest { return :accepted(min(bid, asking)) }
  if bid * 2 < asking { return :insulted }
  :countered((lowest + asking) / 2)
}

expect reply(100, none, 85) == :accepted(85)
expect reply(100, :plain, 84) == :countered(92)
expect reply(100, :fond, 70) == :accepted(70)
expect reply(100, :fond, 50) == :countered(85)
expect reply(100, :fond, 49) == :insulted
expect reply(100, :sore, 99) == :countered(100)
expect reply(100, none, 120) == :accepted(100)
