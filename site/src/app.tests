import test_tabs { open_tab }

with test_tabs

test "no run of random steps makes the page panic" {
  set_time_limit(120s)
  open_tab("/").run_random_steps(60)
}
