// What becomes of a form or a tap that's about a player of a club that has since been replaced.
import json
import test_tabs { BrowserTab, css, open_tab, role }
import ./rules/club { Club }
import ./rules/matchday { Matchday }
import ./rules/player { Player }
import ./visits { choose_file, open_equals, saved_day }

with test_tabs

fn restore(tab: BrowserTab, day: Matchday) {
  tab.click("Roster")
  choose_file(tab, "\{\"fair_team_picker\": {json.encode(day)}}")
  tab.click("Replace")
}

test "a form that's open while another tab restores a different club changes nobody" {
  var club = Club()
  for name in ["Zoe", "Yan"] { club.roster.add(Player { id: 0, name }) }
  tab = open_equals()
  for step in ["Roster", "Edit Ann", role(:button, "Keeper")] { tab.click(step) }
  button = each("Save", "Remove")
  expect tab.is_visible(button)
  restore(open_tab("/"), Matchday(club))
  if tab.is_visible(button) { tab.click(button) }
  expect saved_day(tab).club.roster == club.roster
  expect tab.texts(css(".player")) == ["Yan", "Zoe"]
}
