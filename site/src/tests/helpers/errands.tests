// The controls that change the day, for tests that hold of every one of them.
import test_tabs { BrowserTab, css }
import ../../rules/day { Record }
import ../../rules/moves { Move }
import ./days { until_sundown, waits, whole_day }
import ./tabs { card, lawn, open_day }

// `presses` lead up to `last`, which changes the day that `moves` have reached. The focus then
// belongs on `next`.
pub data Errand { moves: List<Move>, presses: List<Text> = [], last: Text, next: Text }

// There's one for each control that changes the day.
pub fn errands() -> List<Errand> {
  [
    Errand { moves: [], last: "Wait 20 minutes", next: "Wait 20 minutes" },
    Errand { moves: waits(17), last: "Wait 20 minutes", next: "Say goodbye" },
    Errand { moves: [], presses: ["The soup pot"], last: css("#ask"), next: card },
    Errand { moves: [], presses: ["The soup pot"], last: "Boiling spaghetti", next: card },
    Errand { moves: [], presses: ["The soup pot"], last: css("#bid"), next: card },
    Errand { moves: [], presses: ["The soup pot"], last: css("#buy"), next: card },
    Errand {
      moves: [:buy(:pot), :ask(:pot)],
      presses: ["The soup pot", "Give it back to him"],
      last: "Give it to him",
      next: card,
    },
    Errand { moves: [:buy(:lamp)], presses: ["The floor lamp"], last: css("#deal"), next: card },
    Errand { moves: waits(3), presses: ["The floor lamp"], last: css("#deal"), next: card },
    Errand { moves: [:wait], presses: ["Start the day over"], last: "Start over", next: lawn },
    Errand {
      moves: until_sundown([]),
      presses: ["Say goodbye"],
      last: "Go home",
      next: css(".ending"),
    },
    Errand { moves: whole_day([]), last: "Live this Saturday again", next: lawn },
    Errand { moves: whole_day([]), last: "Try another Saturday", next: lawn },
  ]
}

pub fn Errand.set_out(self) -> BrowserTab {
  tab = open_day(Record { moves: @moves })
  for target in @presses { tab.click(target) }
  tab
}
