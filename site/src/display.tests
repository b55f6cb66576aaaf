import test_tabs { css, open_tab }
import ./visits { open_teams }

with test_tabs

test "the display has names in alphabetical order, shirt colors, and nothing else" {
  tab = open_teams(red: ["Fay", "Di", "Ann"], blue: ["Ed", "Cy", "Bo"])
  tab.click("Lock Di")
  tab.click("Play these teams")
  tab.click("Show everyone")
  expect tab.screen().lines()[1] == "[Organizer] Today's teams [Copy for the group chat]"
  expect tab.screen().lines()[2..].join(" ") == "Red Ann Di Fay Blue Bo Cy Ed"
  tab.click("Copy for the group chat")
  expect tab.copied() == "🔴 Red: Ann, Di, Fay\n\n🔵 Blue: Bo, Cy, Ed"
}

test "a display in another tab waits for the choice, and then follows the latecomers" {
  tab = open_teams(red: ["Fay", "Di", "Ann"], blue: ["Ed", "Bo"])
  wall = open_tab("/display")
  expect wall.is_visible("The teams haven't been picked yet.")
  tab.click("Play these teams")
  tab.click("Cy")
  expect wall.texts(css(".shirt-blue li")) == ["Bo", "Cy", "Ed"]
}
