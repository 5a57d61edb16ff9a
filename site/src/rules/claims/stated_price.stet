// The price as README.md gives it, which the code is proved to match. Its figures are written out
// here, and not imported, so that a slip in one of the code's constants can't change both.
import ./vocabulary { stated_sundown }

// The price in quarters. Each step rounds down, and it's at least a quarter above the price with
// one story, 20 minutes and 1 trust fewer.
pub spec fn stated_price(tag: Int, minute: Int, trust: Int, stories: Int) -> Int {
  by_hour = tag * 4 * (100 - minute / 6) / 100
  by_trust = by_hour * (100 - 2 * trust) / 100
  if stories <= 0 { return by_trust }

  least = stated_price(tag, max(minute - 20, 0), max(trust - 1, 0), stories - 1) + 1
  max(by_trust + by_trust * stories * 20 / 100, least)
}

// Neither a later hour nor more trust raises it.
pub proof fn never_rises_by_itself(
  tag: Int,
  early: Int,
  late: Int,
  low: Int,
  high: Int,
  stories: Int,
) {
  require tag >= 0
    and 0 <= early <= late <= stated_sundown
    and 0 <= low <= high <= 20
    and stories >= 0
  claim stated_price(tag, late, high, stories) <= stated_price(tag, early, low, stories)

  if stories > 0 {
    never_rises_by_itself(
      tag,
      max(early - 20, 0),
      max(late - 20, 0),
      max(low - 1, 0),
      max(high - 1, 0),
      stories - 1,
    )
  }
}

// A story outweighs the 20 minutes and the point of trust that come with it.
pub proof fn a_story_outweighs(
  tag: Int,
  minute: Int,
  later: Int,
  trust: Int,
  more: Int,
  stories: Int,
) {
  require tag >= 0 and 0 <= minute <= stated_sundown and 0 <= trust <= 20 and stories >= 0
  require later <= minute + 20 and more <= trust + 1
  claim stated_price(tag, later, more, stories + 1) > stated_price(tag, minute, trust, stories)

  never_rises_by_itself(tag, max(later - 20, 0), minute, max(more - 1, 0), trust, stories)
}

pub proof fn more_stories_cost_more(tag: Int, minute: Int, trust: Int, few: Int, many: Int) {
  require tag >= 0 and 0 <= minute <= stated_sundown and 0 <= trust <= 20 and 0 <= few < many
  claim stated_price(tag, minute, trust, few) < stated_price(tag, minute, trust, many)

  a_story_outweighs(tag, minute, minute, trust, trust, many - 1)
  if few < many - 1 { more_stories_cost_more(tag, minute, trust, few, many - 1) }
}
