// The page fits every screen, and nothing on the lawn is hidden. test/crowded_lawn.mjs has more.
import test_tabs { BoundingBox, BrowserTab, css, open_tab, wait }
import ../rules/day { Record }
import ../rules/moves { Move }
import ../rules/things { Thing }
import ./helpers/days { longest_figures, random_day, record_of, waits }
import ./helpers/tabs { ask, open_day, wait_turns }

with test_tabs

test "the sale fits a phone, and the figures stay in view beside a thing's card" {
  tab = open_tab("/")
  tab.resize(360, 700)
  ask(tab, "The record player")
  tab.click("The quilt")
  expect not tab.overflows_horizontally(css("html"))
  expect tab.bounding_box(css("#purse")).y >= 0.0
}

test "the clock and its button fit the narrowest phone" {
  tab = open_tab("/")
  tab.resize(320, 568)
  expect not tab.overflows_horizontally(css("html"))
}

// These days stop when the most things are held, since those have the largest tags.
fn busiest_moment(seed: u32) -> Record {
  turns = random_day(seed).turns
  held = turns.map(turn => Thing.all.count(thing => turn.after.offer(thing) is not none))
  last = held.find(held.max() else 0) else panic("a day has turns")
  record_of(seed, turns[..=last])
}

test "every screen fits the page, and shows all of each tag and slip clear of the others, and no slip hides a thing" {
  set_time_limit(3m)
  neighbors: List<Move> = [
    :bid(:trunk, 65), :bid(:records, 105), :bid(:dinette, 109), :bid(:lemon, 33),
  ]

  // On Saturday 223, these put the two longest names side by side, among things that can be dealt
  // in.
  names = waits(14)
    + [Move.bid(:cot, 20), Move.bid(:bed, 80), Move.wait, Move.bid(:lamp, 27), Move.bid(:bed, 75)]
  record = each(
    Record { moves: neighbors },
    Record { moves: longest_figures + [Move.bid(:bed, 80)] },
    Record { saturday: 223, moves: names },
    // On Saturday 261, Mr. Ortega stands between the bed and the name on the lamp.
    Record { saturday: 261, moves: waits(14) + [Move.bid(:lamp, 30), Move.wait] },
    Record { moves: waits(5) + [Move.bid(:lemon, 20), Move.wait] },
    // These leave a name in the last row, among the deals from Mrs. Vance's round.
    Record { moves: waits(16) + [Move.bid(:trunk, 28), Move.wait] },
    busiest_moment(1),
    busiest_moment(12),
    busiest_moment(3),
  )
  tab = open_day(record)
  tab.resize(1280, 720)
  in_full = tab.texts(css(".tag"))
  expect in_full.any(text => text.contains("till"))

  for width in [320, 360, 414, 568, 600, 768, 1024, 1280] {
    tab.resize(width, 720)
    expect not tab.overflows_horizontally(css("html"))
    expect tab.texts(css(".tag")) == in_full

    yard = tab.bounding_box(css(".yard"))
    tags = tab.bounding_boxes(css(".tag, .slip"))
    for i, tag in tags {
      expect yard.x <= tag.x and tag.x + tag.width <= yard.x + yard.width
      expect tag.y + tag.height <= yard.y + yard.height
      expect not tags[..i].any(other => other.overlaps(tag))
    }

    if tab.count(css(".slip")) == 0 { continue }
    sights = tab.bounding_boxes(css(".stall .drawing, .buyer-time"))
    for slip in tab.bounding_boxes(css(".slip")) {
      expect sights.filter(sight => sight.overlaps(slip)) == []
    }
  }
}

// Presses a label in its middle, this far down it. The step fails if something else is on top
// there.
fn press_label(tab: BrowserTab, label: Str, down: F64) {
  box = tab.bounding_box(label)
  tab.point_at(label, box.width / 2.0, box.height * down)
  tab.pointer_down()
  tab.pointer_up()
}

test "a click on the lemon tree's slip picks it, though the trunk below is picked" {
  set_time_limit(3m)
  tab = open_day(Record { moves: waits(6) })
  tab.resize(each(1280, 390, 600, 768, 1920), 720)
  tab.click("The steamer trunk")
  for down in [0.1, 0.5, 0.9] {
    wait(1s)
    press_label(tab, css("#slip-lemon"), down)
    expect tab.texts(css("#time, #purse, #card-title, #deal"))
      == ["3:00 pm", "$30", "The lemon tree", "Buy from Theo for $12"]
    tab.click("The steamer trunk")
    expect tab.texts(css("#card-title, #buy")) == ["The steamer trunk", "Buy for $13.50"]
  }
}

test "a click on the lemon tree's slip picks it, when the mouse has come up from the trunk" {
  tab = open_day(Record { moves: waits(6) })
  tab.resize(1280, 720)
  tab.hover("The steamer trunk")
  wait(1s)
  press_label(tab, css("#slip-lemon"), 0.75)
  expect tab.texts(css("#card-title")) == ["The lemon tree"]
}

test "a buyer's time is just over their head, and they don't stand on it" {
  set_time_limit(3m)
  tab = open_tab("/")
  tab.set_reduced_motion(each(false, true))
  for time in ["‹ 1:50", "‹ 3:35"] {
    wait(1s)
    for width in [1280, 390, 768, 1440, 1920] {
      tab.resize(width, 720)
      expect tab.texts(css(".buyer-time")) == [time]
      buyer_time = tab.bounding_box(css(".buyer-time"))
      expect tab.bounding_boxes(css(".visitor svg > *")).filter(part => part.overlaps(buyer_time))
        == []
      expect tab.bounding_box(css(".visitor svg"))
        .overlaps(BoundingBox { ..buyer_time, height: buyer_time.height + 4.0 })
    }

    wait_turns(tab, 6)
  }
}

test "a buyer's time and an offer's deadline can both be read, and the time is by its own thing" {
  set_time_limit(3m)
  tab = open_day(Record { moves: [:wait, :bid(:lamp, 59)] })
  wait(1s)
  for (width, height) in [(1024, 768), (320, 568), (600, 800), (640, 800), (1280, 720)] {
    tab.resize(width, height)
    expect tab.texts(css("#time, #tag-lamp, .buyer-time"))
      == ["1:30 pm", "$14.75 till 2:10", "‹ 1:50"]
    buyer_time = tab.bounding_box(css(".buyer-time"))
    expect tab.bounding_boxes(css(".tag")).filter(tag => tag.overlaps(buyer_time)) == []

    lamp = tab.bounding_box(css("#stall-lamp"))
    expect lamp.x + lamp.width / 4.0 < buyer_time.x < lamp.x + lamp.width
  }
}
