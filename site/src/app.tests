// This is about the page as a whole. Every other test is in tests/, in the file for its subject.
import test_tabs { open_tab }

with test_tabs

test "clicking at random never breaks the page" {
  set_time_limit(5m)
  open_tab("/").run_random_steps(150)
}
