import test_tabs { css, open_tab }
import ./rules/day { Record }
import ./tests/helpers/days { until_sundown }
import ./tests/helpers/tabs { open_day }

with test_tabs

test "before the player leaves, they're told what they still have to spend" {
  tab = open_day(Record { moves: until_sundown([:buy(:pot)]) })
  tab.click("Say goodbye")
  expect tab.has_text(css("dialog"), "You still have $18.50, and")
}

test "clicking at random never breaks the page" {
  set_time_limit(5m)
  open_tab("/").run_random_steps(150)
}
