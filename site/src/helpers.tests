import json
import random
import test_tabs { BoundingBox, BrowserTab, css, open_blank_tab }
import ./rules/day { Day, Record }
import ./rules/haggling { Bid }
import ./rules/lot { Use }
import ./rules/moves { Move }
import ./rules/promises { played }
import ./rules/sale { Sale }
import ./rules/things { Thing }

// On a day with no visits, plays these moves, buys `last` just before Mrs. Vance's round, waits for
// sundown, and says goodbye.
pub fn quiet_day(moves: [Move], last: [Thing] = []) -> Sale {
  var sale = Sale([])
  for move in moves { sale.play(move) }
  while sale.minute + 20 < 345 { sale.play(:wait) }
  for thing in last { sale.play(:buy(thing)) }
  while sale.refusal(:wait) is none { sale.play(:wait) }
  sale.play(:say_goodbye)
  sale
}

// The first Saturday after these moves, all of which have to be allowed.
pub fn first_saturday(moves: List<Move>) -> Sale {
  day = Record { moves }.replay()
  expect day.left_out == 0
  day.sale
}

pub fn waits(count: Size) -> List<Move> { List.filled(count, Move.wait) }

// A whole day of random moves. They keep to a few things, so that they often meet on the same one,
// and now and then there's a deal, or a fair bid for what another buyer is after.
pub fn random_day(seed: u32) -> Day {
  var rng = random.new(seed), record = Record { saturday: seed }
  var sale = record.replay().sale
  favorites = rng.sample(Thing.all, 9)
  for _ in 0..70 {
    thing = favorites[rng.below(9)]
    wanted = sale.visits.filter(
      visit => visit.is_under_way(sale.minute) or sale.name_on(visit.thing) is not none
    )
    deals = Thing.all
      .flat_map(it => [Move.sell_to_other(it), Move.buy_from_other(it)])
      .filter(deal => sale.refusal(deal) is none)
    move: Move = match rng.below(13) {
      0 | 1 => :ask(thing)
      2 | 3 => :tell(thing, :fond)
      4 => :tell(thing, Use.all[rng.below(3)])
      5 | 6 => :bid(thing, Bid(1 + rng.below(80)))
      7 => :buy(thing)
      8 => :give_back(thing)
      9 if rng.choice(wanted) is some(visit) =>
        :bid(visit.thing, Bid(1 + sale.price(visit.thing).total / 2))
      10 => rng.choice(deals) else :sell_to_other(thing)
      11 => rng.choice(deals) else :buy_from_other(thing)
      else => :wait
    }

    record.moves.push(move)
    sale = played(sale, move)
  }

  record.moves += List.filled(18, Move.wait) + [Move.say_goodbye]
  record.replay()
}

// Opens the page on a day that has been played this far.
pub fn open_day(record: Record, is_touch: Bool = false) -> BrowserTab {
  open_save(json.encode(record), is_touch: is_touch)
}

pub fn open_save(text: Str, is_touch: Bool = false) -> BrowserTab {
  tab = open_blank_tab()
  if is_touch { tab.add_touch_screen() }
  tab.store(:local, "sundown", text)
  tab.visit("/")
  tab
}

pub fn ask(tab: BrowserTab, name: Str) {
  tab.click(name)
  tab.click(css("#ask"))
}

pub fn buy(tab: BrowserTab, name: Str) {
  tab.click(name)
  tab.click(css("#buy"))
}

pub fn bid(tab: BrowserTab, name: Str, quarters: Int) {
  tab.click(name)
  tab.type("Your bid", "{quarters}")
  tab.click(css("#bid"))
}

pub fn wait_turns(tab: BrowserTab, turns: Int) {
  for _ in 0..turns { tab.click("Wait 20 minutes") }
}

pub fn news(tab: BrowserTab) -> List<Text> { tab.texts(css("#talk .news li")) }

pub const top_bar = css("#top > header")

// All of the box is below the top bar, in a window of this height. A page scrolls by whole pixels.
pub fn is_in_view(tab: BrowserTab, box: BoundingBox, height: Int) -> Bool {
  bar = tab.bounding_box(top_bar)
  bar.y + bar.height <= box.y and box.y + box.height < F64(height) + 1.0
}
