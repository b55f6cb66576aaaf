import test_tabs { css, open_tab, wait }
import ../visits { add_player, choose_file, open_club, open_teams, saved_day, small_club }

with test_tabs

test "a backup carries the club to another browser, once that's confirmed" {
  tab = open_club(small_club(), path: "/roster")
  tab.click("Save a backup")
  phone = open_tab("/roster", browser: "phone")
  text = tab.downloads()[0].text()
  choose_file(phone, text)
  phone.click("Cancel")
  expect phone.count(css(".player")) == 0
  choose_file(phone, text)
  phone.click("Replace")
  expect phone.count(css(".player")) == 7

  // A restored club differs only in its stamp.
  var restored = saved_day(phone)
  restored.restamp(saved_day(tab).club.stamp)
  expect json.encode(restored) == tab.stored(:local, "matchday")
}

test "any other file is refused" {
  tab = open_club(small_club(), path: "/roster")
  choose_file(tab, `{"club": {}}`)
  expect tab.is_visible("That isn't a backup from this page, so nothing has changed.")
  expect tab.count(css(".player")) == 7
}

test "a restore can still be undone later, if the backup was made during a game" {
  tab = open_teams(red: ["Di", "Ann"], blue: ["Bo"])
  for step in ["Play these teams", "Roster", "Save a backup"] { tab.click(step) }
  wait(13h)
  if each(false, true) { _ = open_tab("/display") }
  add_player(tab, "Hal")
  choose_file(tab, tab.downloads()[0].text())
  tab.click("Replace")
  wait(2m)
  expect not tab.is_visible("Edit Hal") and not tab.is_disabled("Undo")
  tab.click("Undo")
  expect tab.is_visible("Edit Hal")
}
