import json
import test_tabs { BrowserTab, css }
import ./helpers { open_day, random_day }

with test_tabs

// `presses` lead up to `last`, which changes the day that `moves` have reached.
data Errand { moves: List<Move>, presses: List<Text> = [], last: Text }

// There's one for each control that changes the day.
fn errands() -> List<Errand> {
  sundown = List.filled(18, Move.wait)
  ending = sundown + [Move.say_goodbye]
  [
    Errand { moves: [], last: "Wait 20 minutes" },
    Errand { moves: [], presses: ["The soup pot"], last: css("#ask") },
    Errand { moves: [], presses: ["The soup pot"], last: "Boiling spaghetti" },
    Errand { moves: [], presses: ["The soup pot"], last: css("#bid") },
    Errand { moves: [], presses: ["The soup pot"], last: css("#buy") },
    Errand {
      moves: [:buy(:pot), :ask(:pot)],
      presses: ["The soup pot", "Give it back to him"],
      last: "Give it to him",
    },
    Errand { moves: [:wait], presses: ["Start the day over"], last: "Start over" },
    Errand { moves: sundown, presses: ["Say goodbye"], last: "Go home" },
    Errand { moves: ending, last: "Live this Saturday again" },
    Errand { moves: ending, last: "Try another Saturday" },
  ]
}

fn Errand.set_out(self) -> BrowserTab {
  tab = open_day(Record { moves: @moves })
  for target in @presses { tab.click(target) }
  tab
}

fn saved_in(tab: BrowserTab) -> Record {
  json.decode<Record>(tab.stored(:local, "sundown") else panic("nothing is saved"))
}

test "each control changes the day that it was shown with" {
  errand = errands()[each(0..errands().size)]
  tab = errand.set_out()
  tab.click(errand.last)
  expect saved_in(tab) != Record { moves: errand.moves }
}

test "no control changes a day that the player hadn't seen, and the page then shows that day" {
  errand = errands()[each(0..errands().size)]
  elsewhere = random_day(u32(each(1..=2))).turns.map(turn => turn.move)
  other = each(
    Record { saturday: 2, moves: errand.moves },
    Record { moves: [Move.buy(:moon)] + errand.moves },
    Record { moves: elsewhere[..elsewhere.size / 2] },
  )

  tab = errand.set_out()

  // A dialog stays open even if its tab hears of the other's move.
  is_heard = tab.count(css("dialog[open]")) > 0 and each(false, true)
  tab.store(:local, "sundown", json.encode(other), is_heard: is_heard)
  tab.click(errand.last)
  expect saved_in(tab) == other
  expect tab.texts(css("#purse")) == [dollars(other.replay().sale.purse())]
}
