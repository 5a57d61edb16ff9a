// What Amos asks for a thing. It depends on the hour, his trust and the memories that were stirred,
// and on nothing else.
import ./claims/stated_price { more_stories_cost_more, never_rises_by_itself, stated_price }
import ./clock { Minute }
import ./money { Coins, coins_per_dollar }
import ./moves { minutes_to_ask }
import ./things { Tag }

pub const full_trust = 20
pub const trust_for_asking = 1

pub type Trust = Int where 0 <= it <= full_trust

const minutes_per_percent_off = 6
const percent_off_per_trust = 2
const percent_on_per_story = 20

// A price with its working, so that the page can show why it is what it is.
pub data Price {
  morning: Coins,
  off_for_hour: Coins,
  off_for_trust: Coins,
  on_for_memories: Coins,
  total: Coins,
}

pub fn price(tag: Tag, minute: Minute, trust: Trust, feeling: Size) -> Price {
  claim terminates
  claim result.morning == tag * coins_per_dollar
  claim result.total == stated_price(tag, minute, trust, feeling)
  claim result.total
    == result.morning - result.off_for_hour - result.off_for_trust + result.on_for_memories

  // He never asks for nothing, and never goes above the morning's tag without a memory to blame.
  claim result.total > 0
  claim if feeling == 0 { result.total <= result.morning }

  morning = tag * coins_per_dollar
  by_hour = morning * (100 - minute / minutes_per_percent_off) / 100
  by_trust = by_hour * (100 - trust * percent_off_per_trust) / 100
  var total = by_trust + by_trust * feeling * percent_on_per_story / 100

  // A question takes time and earns trust, which can take off more than its story adds. So he
  // always asks a coin more than he would have before such a question.
  if feeling > 0 {
    unasked =
      price(tag, max(minute - minutes_to_ask, 0), max(trust - trust_for_asking, 0), feeling - 1)
    total = max(total, unasked.total + 1)
  }

  Price {
    morning,
    off_for_hour: morning - by_hour,
    off_for_trust: by_hour - by_trust,
    on_for_memories: total - by_trust,
    total,
  }
}

pub proof fn falls_with_the_sun(
  tag: Tag,
  early: Minute,
  late: Minute,
  trust: Trust,
  feeling: Size,
) {
  require early <= late
  claim price(tag, late, trust, feeling).total <= price(tag, early, trust, feeling).total

  never_rises_by_itself(tag, early, late, trust, trust, feeling)
}

pub proof fn falls_with_trust(tag: Tag, minute: Minute, low: Trust, high: Trust, feeling: Size) {
  require low <= high
  claim price(tag, minute, high, feeling).total <= price(tag, minute, low, feeling).total

  never_rises_by_itself(tag, minute, minute, low, high, feeling)
}

pub proof fn rises_with_memories(tag: Tag, minute: Minute, trust: Trust, few: Size, many: Size) {
  require few < many
  claim price(tag, minute, trust, few).total < price(tag, minute, trust, many).total

  more_stories_cost_more(tag, minute, trust, few, many)
}

expect price(48, 0, 0, 0).total == 192
expect price(10, 360, 0, 0).total == 16
expect price(6, 360, 20, 0).total == 5

// $30 is $24 by three o'clock, a tenth off leaves $21.50, and two stories add two fifths of that.
expect price(30, 120, 5, 2)
  == Price { morning: 120, off_for_hour: 24, off_for_trust: 10, on_for_memories: 34, total: 120 }
