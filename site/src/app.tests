import test_tabs { css, open_blank_tab, role }
import ./visits { open_club, open_sample, small_club }

with test_tabs

test "the sample club can be tried, and then cleared away" {
  tab = open_sample()
  expect tab.texts(css(".turnout")) == ["21 of 26 · 2 keepers"]
  tab.click("Clear it and start my own")
  expect tab.is_visible("Try it with a sample club")
}

test "ticks are counted, and outlast a reload" {
  tab = open_club(small_club())
  expect tab.texts(css(".tick .name")) == ["Ann", "Bo", "Cy", "Di", "Ed", "Fay", "Gil"]
  tab.click("Ed")
  tab.reload()
  expect tab.texts(css(".turnout")) == ["5 of 7 · 1 keeper"]
  expect tab.is_checked("Fay") and not tab.is_checked("Ed")
  tab.click("Tick all")
  expect tab.texts(css(".turnout")) == ["7 of 7 · 2 keepers"]
  tab.click("Clear")
  expect tab.texts(css(".turnout")) == ["0 of 7 · 0 keepers"]
}

test "damaged saved data is reported" {
  tab = open_blank_tab()
  tab.store(:local, "matchday", "not JSON")
  tab.visit("/")
  expect tab.has_text(role(:alert), "can't be read")
}
