import test_tabs { css, open_tab, wait }
import ./visits {
  choose_file, history_after_finish, history_in, names_on, open_club, open_saved, open_teams,
  small_club, toggle,
}

with test_tabs

const earlier_save: Str = embed "earlier_save.json"
const unsaved = "Your changes couldn't be saved on this device."

test "with the storage full, the page says so, and the game goes on" {
  tab = open_teams(red: ["Di", "Ann"], blue: ["Bo"])
  tab.set_storage_full(true)
  tab.click("Play these teams")
  tab.click("Cy")
  expect tab.is_visible(unsaved)
  tab.click("Show everyone")
  expect tab.texts(css(".shirt-red li")) == ["Ann", "Di"]
  expect tab.texts(css(".shirt-blue li")) == ["Bo", "Cy"]
}

test "a save that fails leaves what was saved before" {
  tab = open_teams(red: ["Di", "Ann"], blue: ["Bo"])
  tab.click("Play these teams")
  before = tab.stored(:local, "matchday")
  tab.set_storage_full(true)
  tab.click(each("Cy", "Finish game"))
  expect tab.is_visible(unsaved) and tab.stored(:local, "matchday") == before
  tab.reload()
  expect tab.is_visible("Game on") and names_on(tab, "blue") == ["Bo"]
}

test "the page says that a game is in the history only if it's been saved there" {
  is_full = each(false, true)
  tab = open_teams(red: ["Di", "Ann"], blue: ["Bo"])
  tab.click("Play these teams")
  tab.set_storage_full(is_full)
  tab.click("Finish game")
  was_promised = tab.is_visible("The game is in the history, and the ticks are cleared.")
  tab.reload()
  tab.click("History")
  expect tab.count(css(".game")) == Int(not is_full)
  expect was_promised == not is_full
}

test "every change that can't be saved is warned of, and none is called a success" {
  taps = [
    "Gil", "3 teams", "Deal teams", "Lock Di", "Deal again", "Unlock all", "Is a rolling sub",
    "Play these teams", "Back to splits", "Undo", "Finish game", "Undo", "Redo",
  ]
  tab = open_club(small_club())
  tab.set_storage_full(true)
  for step in taps {
    tab.click(step)
    expect tab.is_visible(unsaved) and tab.count(css("[data-kind=success]")) == 0
  }

  tab.set_storage_full(false)
  for step in ["Undo", "Finish game"] { tab.click(step) }
  expect not tab.is_visible(unsaved) and tab.count(css("[data-kind=success]")) == 1
}

test "once there's room again, the next change saves those that were missed" {
  tab = open_teams(red: ["Di", "Ann"], blue: ["Bo"])
  tab.click("Play these teams")
  wall = open_tab("/display")
  tab.set_storage_full(true)
  tab.click("Cy")
  expect tab.is_visible(unsaved) and wall.texts(css(".shirt-blue li")) == ["Bo"]
  tab.set_storage_full(false)
  tab.click("Lock Di")
  expect not tab.is_visible(unsaved) and wall.texts(css(".shirt-blue li")) == ["Bo", "Cy"]
  tab.reload()
  expect names_on(tab, "blue") == ["Bo", "Cy"] and tab.texts(css(".locked .name")) == ["Di"]
}

test "a backup has the changes that couldn't be saved" {
  tab = open_club(small_club())
  tab.set_storage_full(true)
  for step in ["Gil", "Roster", "Save a backup"] { tab.click(step) }
  expect tab.is_visible(unsaved)

  phone = open_tab("/roster", browser: "phone")
  phone.add_file("club.json", "application/json", tab.downloads()[0].text().bytes)
  phone.type(css("input[type=file]"), "club.json")
  for step in ["Replace", "Match day"] { phone.click(step) }
  expect phone.texts(css(".turnout")) == ["7 of 7 · 2 keepers"]
}

test "a game that an earlier version saved goes on where it was" {
  tab = open_saved(earlier_save)
  expect tab.is_visible("Game on") and tab.texts(css(".locked .name")) == ["Di"]
  expect names_on(tab, "white") == ["Ann", "Di"] and names_on(tab, "blue") == ["Bo"]
}

test "a game that an earlier version saved or backed up is recorded with whoever leaves it" {
  tab = open_tab("/roster")
  if each(false, true) {
    choose_file(tab, "\{\"fair_team_picker\": {earlier_save}}")
    tab.click("Replace")
  } else {
    tab.store(:local, "matchday", earlier_save)
  }

  tab.click("Match day")
  toggle(tab, ["Bo"])
  expect history_after_finish(tab) == ["Ann, Di", "Bo"]
}

test "a name that the old paste saved with its ratings stays as it is" {
  tab = open_saved(earlier_save.replace("Ann", "Ann 8 3 6"), path: "/roster")
  for step in ["Edit Ann 8 3 6", "Defender", "Save", "Match day"] { tab.click(step) }
  expect tab.texts(css(".shirt-white .line.defender .name")) == ["Di", "Ann 8 3 6"]
}

// The timer looks once a minute, so it won't see this game for another twenty seconds.
test "a tick can't rewrite a game that's over, even before the timer has filed it" {
  tab = open_teams(red: ["Di", "Ann"], blue: ["Bo"])
  wait(30s)
  tab.click("Play these teams")
  wait(12h + 10s)
  expect tab.is_visible("Game on")
  tab.click("Cy")
  expect tab.texts(css(".turnout")) == ["1 of 7 · 0 keepers"]
  expect history_in(tab) == ["Ann, Di", "Bo"]
}
