// How Amos answers a bid. Whatever he answers is an offer, which he holds until a deadline.
import ./clock { Minute }
import ./lot { Use }
import ./money { Coins }

pub const bids_per_thing = 2
pub const minutes_held = 40

pub type Bid = Int where it >= 1

pub data Offer { coins: Coins, until: Minute }

pub table Answer | trust: Int {
  accepted       | 0
  countered      | 0
  insulted       | -2
}

pub data Reply { answer: Answer, coins: Coins }

// How far he will come down depends on what he was told that the thing is for.
table percent_of_give(use: Use?) -> Int {
  some(:fond)          => 30
  some(:plain) or none => 15
  some(:sore)          => 0
}

pub fn reply(asking: Coins, use: Use?, bid: Bid) -> Reply {
  // Haggling never makes a thing dearer, and he never takes less than seven tenths of his price.
  claim asking * 7 <= result.coins * 10 and result.coins <= asking
  claim (result.answer == :accepted) == (result.coins <= bid)
  claim (result.answer == :insulted) == (bid * 2 < asking)

  lowest = asking - asking * percent_of_give(use) / 100
  if bid >= lowest { return Reply { answer: :accepted, coins: min(bid, asking) } }
  if bid * 2 < asking { return Reply { answer: :insulted, coins: asking } }
  Reply { answer: :countered, coins: (lowest + asking) / 2 }
}

expect reply(100, none, 85) == Reply { answer: :accepted, coins: 85 }
expect reply(100, :plain, 84) == Reply { answer: :countered, coins: 92 }
expect reply(100, :fond, 70) == Reply { answer: :accepted, coins: 70 }
expect reply(100, :fond, 50) == Reply { answer: :countered, coins: 85 }
expect reply(100, :fond, 49) == Reply { answer: :insulted, coins: 100 }
expect reply(100, :sore, 99) == Reply { answer: :countered, coins: 100 }
expect reply(100, none, 120) == Reply { answer: :accepted, coins: 100 }
