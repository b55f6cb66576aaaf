import json
import test_tabs { BrowserTab, css, open_blank_tab, open_tab, role }
import ../rules/matchday { Matchday }
import ../visits { small_club }

with test_tabs

fn open_on(saved: Str) -> BrowserTab {
  tab = open_blank_tab()
  tab.store(:local, "matchday", saved)
  tab.visit("/")
  tab
}

fn cut_save() -> Text {
  whole = json.encode(Matchday(small_club()))
  whole[..whole.size - 1]
}

// Downloads the file that each warning offers.
fn offered(tab: BrowserTab) -> List<Text> {
  earlier = tab.downloads().size
  for at in 1..=tab.count(css(".unreadable")) {
    tab.click(css(".unreadable:nth-of-type({at}) button", text: "Save it as a file"))
  }

  tab.downloads()[earlier..].map(file => file.text())
}

fn add_hal(tab: BrowserTab) {
  for step in ["Roster", "Add player"] { tab.click(step) }
  tab.type("Name", "Hal")
  tab.click("Save")
}

test "an unreadable save is offered as a file, through changes and reloads, until it's discarded" {
  tab = open_on(cut_save())
  expect tab.has_text(role(:alert), "can't be read") and offered(tab) == [cut_save()]
  add_hal(tab)
  expect offered(tab) == [cut_save()]
  tab.reload()
  expect tab.is_visible("Edit Hal") and offered(tab) == [cut_save()]
  wall = open_tab("/display")
  expect wall.texts(css("main > :not(header)")) == ["The teams haven't been picked yet."]
  expect not wall.screen().contains("can't be read")

  for step in ["Discard", "Cancel"] { tab.click(step) }
  expect offered(tab) == [cut_save()]
  for step in ["Discard", "Discard it"] { tab.click(step) }
  expect tab.count(role(:alert)) == 0
  tab.reload()
  expect tab.count(role(:alert)) == 0 and tab.is_visible("Edit Hal")
}
