// The only coin at the sale is the quarter, so any amount can be paid exactly.

pub const coins_per_dollar = 4

pub type Coins = Int where it >= 0

pub fn dollars(coins: Coins) -> Text {
  whole = coins / coins_per_dollar
  cents = coins % coins_per_dollar * 25
  if cents == 0 { "${whole}" } else { "${whole}.{cents}" }
}

expect dollars(0) == "$0"
expect dollars(3) == "$0.75"
expect dollars(50) == "$12.50"
expect dollars(180) == "$45"
