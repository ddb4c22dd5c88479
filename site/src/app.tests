import test_tabs { css, open_tab, wait }
import ./player { is_resi_singing, report, sing, written_call }

with test_tabs

test "the first call goes as README.md shows" {
  set_time_limit(120s)
  tab = open_tab("/")
  tab.click("Listen")
  expect is_resi_singing(tab) and written_call(tab) == "yo C4, lo E4, ho C5"
  wait(3s)
  sing(tab, [300, 500, 1000], holds: [500ms])
  expect tab.name_of(css(".report .stars")) == "3 of 3 stars"
  expect report(tab) == ["100 / 100", "Notes 3 of 3 in tune 100%", "Cracks 1 of 1 landed 100%"]
}

test "no run of random steps makes the page panic" {
  set_time_limit(120s)
  open_tab("/").run_random_steps(60)
}
