import test_tabs { BrowserTab, css, open_tab }
import ../visits { open_club, small_club }

with test_tabs

fn choose_file(tab: BrowserTab, text: Str) {
  tab.add_file("club.json", "application/json", text.bytes)
  tab.type(css("input[type=file]"), "club.json")
}

test "a backup carries the club to another browser, once that's confirmed" {
  tab = open_club(small_club(), path: "/roster")
  tab.click("Save a backup")
  phone = open_tab("/roster", browser: "phone")
  text = tab.downloads()[0].text()
  choose_file(phone, text)
  phone.click("Cancel")
  expect phone.count(css(".player")) == 0
  choose_file(phone, text)
  phone.click("Replace")
  expect phone.count(css(".player")) == 7
  expect phone.stored(:local, "matchday") == tab.stored(:local, "matchday")
}

test "any other file is refused" {
  tab = open_club(small_club(), path: "/roster")
  choose_file(tab, `{"club": {}}`)
  expect tab.is_visible("That isn't a backup from this page, so nothing has changed.")
  expect tab.count(css(".player")) == 7
}
