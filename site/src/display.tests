import test_tabs { css, open_tab, role }
import ./visits { names_on, open_sample, open_teams }

with test_tabs

test "the display has names in alphabetical order, shirt colors, and nothing else" {
  tab = open_teams(red: ["Fay", "Di", "Ann"], blue: ["Ed", "Cy", "Bo"])
  tab.click("Lock Di")
  tab.click("Play these teams")
  tab.click("Show everyone")
  expect tab.screen().lines()[1] == "[Organizer] Today's teams [Copy for the group chat]"
  expect tab.screen().lines()[2..].join(" ") == "Red Ann Di Fay Blue Bo Cy Ed"
  tab.click("Copy for the group chat")
  expect tab.copied() == "🔴 Red: Ann, Di, Fay\n\n🔵 Blue: Bo, Cy, Ed"
}

test "a display in another tab waits for the choice, and then follows the latecomers" {
  tab = open_teams(red: ["Fay", "Di", "Ann"], blue: ["Ed", "Bo"])
  wall = open_tab("/display")
  expect wall.is_visible("The teams haven't been picked yet.")
  tab.click("Play these teams")
  tab.click("Cy")
  expect wall.texts(css(".shirt-blue li")) == ["Bo", "Cy", "Ed"]
}

test "three or four teams reach the display and the history as they were chosen" {
  count = each(3, 4)
  shirts = ["yellow", "blue", "red", "white"][..count]
  tab = open_sample()
  for step in ["{count} teams", "Deal teams", "Change Red shirts"] { tab.click(step) }
  tab.click(role(:menuitemradio, "Yellow"))
  tab.click(css(".letter", text: "Split C"))
  chosen = shirts.map(shirt => names_on(tab, shirt))
  expect chosen.sum(names => names.size) == 21

  for step in ["Play these teams", "Show everyone"] { tab.click(step) }
  expect shirts.map(shirt => tab.texts(css(".lineup.shirt-{shirt} li"))) == chosen
  for step in ["Organizer", "Finish game", "History"] { tab.click(step) }
  expect shirts.map(shirt => tab.texts(css(".past-side.shirt-{shirt} > span"))[0])
    == chosen.map(names => names.join(", "))
}
