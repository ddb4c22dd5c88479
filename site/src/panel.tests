import test_tabs { css }
import ./player { open_page, speech, switch_to }

with test_tabs

test "the words above the title say what kind of place it is" {
  tab = open_page()
  for (place, words) in [
    ("First crack", "Lesson 1, with Resi"),
    ("Yo-hee", "Lesson 4, with Resi"),
    ("Village fair", "With Resi and the band"),
    ("Echo valley", "After class"),
  ] {
    switch_to(tab, place)
    expect tab.texts(css("hgroup > *")) == [words, place]
  }

  expect speech(tab).starts_with("No calls and no scores here.")
}

test "the steps only say to switch in a lesson that needs the keys" {
  tab = open_page()
  expect tab.texts(css(".how b")) == ["Listen", "Press and hold", "Crack", "Let go,"]
  switch_to(tab, "Yo-hee")
  expect tab.texts(css(".how b")) == ["Listen", "Press and hold", "Switch", "Crack", "Let go,"]
}
