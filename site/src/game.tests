import json
import test_tabs { BrowserTab, css }
import ./helpers { open_day, random_day }

with test_tabs

// `presses` lead up to `last`, which changes the day that `moves` have reached.
data Errand { moves: List<Move>, presses: List<Text> = [], last: Text }

// There's one for each control that changes the day.
fn errands() -> List<Errand> {
  sundown = List.filled(18, Move.wait)
  ending = sundown + [Move.say_goodbye]
  [
    Errand { moves: [], last: "Wait 20 minutes" },
    Errand { moves: [], presses: ["The soup pot"], last: css("#ask") },
    Errand { moves: [], presses: ["The soup pot"], last: "Boiling spaghetti" },
    Errand { moves: [], presses: ["The soup pot"], last: css("#bid") },
    Errand { moves: [], presses: ["The soup pot"], last: css("#buy") },
    Errand {
      moves: [:buy(:pot), :ask(:pot)],
      presses: ["The soup pot", "Give it back to him"],
      last: "Give it to him",
    },
    Errand { moves: [:wait], presses: ["Start the day over"], last: "Start over" },
    Errand { moves: sundown, presses: ["Say goodbye"], last: "Go home" },
    Errand { moves: ending, last: "Live this Saturday again" },
    Errand { moves: ending, last: "Try another Saturday" },
  ]
}

fn Errand.set_out(self) -> BrowserTab {
  tab = open_day(Record { moves: @moves })
  for target in @presses { tab.click(target) }
  tab
}

fn half_a_day(seed: u32) -> Record {
  moves = random_day(seed).turns.map(turn => turn.move)
  Record { moves: moves[..moves.size / 2] }
}

fn saved_in(tab: BrowserTab) -> Record {
  json.decode<Record>(tab.stored(:local, "sundown") else panic("nothing is saved"))
}

test "each control changes the day that it was shown with" {
  errand = errands()[each(0..errands().size)]
  tab = errand.set_out()
  tab.click(errand.last)
  expect saved_in(tab) != Record { moves: errand.moves }
  expect tab.count(css("#dropped")) == 0
}

test "no control changes a day that the player hadn't seen, and the page then shows that day" {
  set_time_limit(3m)
  errand = errands()[each(0..errands().size)]
  other = each(
    Record { saturday: 2, moves: errand.moves },
    Record { moves: [Move.buy(:moon)] + errand.moves },
    half_a_day(1),
    half_a_day(2),
  )

  tab = errand.set_out()

  // A dialog stays open even if its tab hears of the other's move.
  is_heard = tab.count(css("dialog[open]")) > 0 and each(false, true)
  tab.store(:local, "sundown", json.encode(other), is_heard: is_heard)
  tab.click(errand.last)
  expect saved_in(tab) == other
  expect tab.texts(css("#purse")) == [dollars(other.replay().sale.purse())]
  expect tab.has_text(css("#dropped"), "so that wasn't done")
}

test "a press that was dropped works the second time, and the note goes" {
  tab = open_day(Record {})
  tab.store(:local, "sundown", `{"moves":["wait"]}`, is_heard: false)
  for (time, notes) in [("1:20 pm", 1), ("1:40 pm", 0)] {
    tab.click("Wait 20 minutes")
    expect tab.texts(css("#time")) == [time] and tab.count(css("#dropped")) == notes
  }
}

test "the day goes on when there's no room to save it, or the last save can't be read" {
  tab = open_day(Record {})
  if each(true, false) { tab.set_storage_full(true) } else { tab.store(:local, "sundown", "?") }
  for _ in 0..3 { tab.click("Wait 20 minutes") }
  expect tab.texts(css("#time")) == ["2:00 pm"]
}
