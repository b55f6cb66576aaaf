// What the history says of a game that people left before it was over.
import test_tabs { BrowserTab, css, open_tab, wait }
import ./visits {
  change_unheard, choose_file, history_after_finish, history_in, move, names_on, open_equals,
  saved_day, start_game, toggle,
}

with test_tabs

const starting_teams: List<Text> = ["Ann, Bo, Cy, Di", "Ed, Flo, Gus, Hal"]
const too_few = "Too few players are left, so the game is finished."

fn remove(tab: BrowserTab, name: Str) {
  for step in ["Roster", "Edit {name}", "Remove", "Match day"] { tab.click(step) }
}

test "those who go home leave the pitches and the display, but not the history" {
  tab = start_game(open_equals())
  toggle(tab, ["Ann", "Bo"])
  (reds, blues) = (names_on(tab, "red"), names_on(tab, "blue"))
  expect reds[..2] == ["Cy", "Di"] and (reds[2..] + blues).sorted() == ["Ed", "Flo", "Gus", "Hal"]
  expect (reds.size, blues.size) == (3, 3)
  wall = open_tab("/display")
  expect wall.texts(css(".shirt-red li")) == reds and wall.texts(css(".shirt-blue li")) == blues
  tab.reload()
  expect history_after_finish(tab) == starting_teams
}

test "the record outlasts the twelve-hour finish" {
  tab = start_game(open_equals())
  toggle(tab, ["Ann", "Bo"])
  wait(13h)
  expect history_in(tab) == starting_teams
}

test "the record goes with a backup to another browser" {
  tab = start_game(open_equals())
  toggle(tab, ["Ann", "Bo"])
  for step in ["Roster", "Save a backup"] { tab.click(step) }
  phone = open_tab("/roster", browser: "phone")
  choose_file(phone, tab.downloads()[0].text())
  for step in ["Replace", "Match day"] { phone.click(step) }
  expect history_after_finish(phone) == starting_teams
}

test "two tabs keep one record" {
  tab = start_game(open_equals())
  other = open_tab("/")
  toggle(tab, ["Ann"])
  toggle(other, ["Bo"])
  change_unheard(tab, third => toggle(third, ["Cy"]))
  expect history_after_finish(tab) == starting_teams and history_in(other) == starting_teams
}

test "a tab that starts the same game late doesn't wipe its record" {
  tab = open_equals()
  change_unheard(tab, other => toggle(start_game(other), ["Ann"]))
  tab.click("Play these teams")
  expect history_after_finish(tab) == starting_teams
}

test "with too few left, the game is finished, and Undo brings it back" {
  tab = start_game(open_equals())
  toggle(tab, ["Ann", "Bo", "Cy", "Di", "Ed", "Flo"])
  expect tab.is_visible("Game on") and not tab.is_visible(too_few)
  toggle(tab, ["Gus"])
  expect tab.is_visible(too_few) and tab.texts(css(".turnout")) == ["0 of 9 · 0 keepers"]
  expect tab.is_visible("Save a backup")
  expect history_in(tab) == starting_teams

  tab.click("Undo")
  expect history_in(tab) == []
  tab.click("Match day")
  expect (names_on(tab, "red") + names_on(tab, "blue")).sorted() == ["Gus", "Hal"]
  expect history_after_finish(tab) == starting_teams
}

test "a game that a removal ends is said to be in the history only if it's been saved there" {
  is_full = each(false, true)
  tab = open_equals(red: ["Ann"], blue: ["Bo"])
  tab.click("Play these teams")
  tab.set_storage_full(is_full)
  remove(tab, "Bo")
  expect tab.is_visible(too_few)
  expect tab.is_visible("The game is in the history, and the ticks are cleared.") == not is_full
  expect history_in(tab) == ["Ann", "Bo"] and saved_day(tab).is_playing() == is_full
}

test "too few before the kickoff drops the deal, and no game is said to be finished" {
  tab = open_equals(red: ["Ann"], blue: ["Bo"])
  toggle(tab, ["Bo"])
  expect not tab.is_visible(too_few) and tab.is_checked("Ann") and history_in(tab) == []
}

test "a latecomer is recorded beside someone unticked and someone removed" {
  tab = start_game(open_equals())
  toggle(tab, ["Ann", "Ivy"])
  remove(tab, "Hal")
  expect history_after_finish(tab) == ["Ann, Bo, Cy, Di, Ivy", "Ed, Flo, Gus, Hal"]
}

test "someone who comes back is recorded once" {
  tab = start_game(open_equals())
  toggle(tab, ["Ann", "Ann"])
  expect history_after_finish(tab) == starting_teams
}

test "someone who's renamed and removed is recorded by their last name" {
  tab = start_game(open_equals())
  toggle(tab, ["Ann"])
  for step in ["Roster", "Edit Ann"] { tab.click(step) }
  tab.type("Name", "Anna")
  tab.click("Save")
  remove(tab, "Anna")
  expect history_after_finish(tab) == ["Anna, Bo, Cy, Di", "Ed, Flo, Gus, Hal"]
}

test "Undo takes a mistaken tick out of the record, but unticking doesn't" {
  is_undone = each(true, false)
  tab = start_game(open_equals())
  toggle(tab, ["Ivy"])
  if is_undone { tab.click("Undo") } else { toggle(tab, ["Ivy"]) }
  expect history_after_finish(tab)
    == if is_undone { starting_teams } else { ["Ann, Bo, Cy, Di, Ivy", "Ed, Flo, Gus, Hal"] }
}

test "going back to the splits forgets who left" {
  tab = start_game(open_equals())
  toggle(tab, ["Ann"])
  for step in ["Back to splits", "Play these teams"] { tab.click(step) }
  expect history_after_finish(tab) == ["Bo, Cy, Di", "Ed, Flo, Gus, Hal"]
}

test "a move by hand counts, and so does the one that makes room for it" {
  tab = start_game(open_equals())
  for name in ["Bo", "Cy", "Di", "Flo", "Gus", "Hal"] { tab.click("Lock {name}") }
  move(tab, "Ann", "Blue")
  toggle(tab, ["Ann"])
  expect history_after_finish(tab) == ["Bo, Cy, Di, Ed", "Ann, Flo, Gus, Hal"]
}

test "locking someone where a leaver sent them isn't a move" {
  tab = start_game(open_equals())
  toggle(tab, ["Ann", "Bo"])
  tab.click("Lock {names_on(tab, "red")[2]}")
  expect history_after_finish(tab) == starting_teams
}

// Hal leaves a game of five against four, and Ann is the only one on Red who's free to replace him.
fn open_game_without_hal() -> BrowserTab {
  tab = open_equals(red: ["Ann", "Bo", "Cy", "Di", "Ivy"], away: ["Jo"])
  for name in ["Bo", "Cy", "Di", "Ivy"] { tab.click("Lock {name}") }
  tab.click("Play these teams")
  toggle(tab, ["Hal"])
  expect names_on(tab, "blue") == ["Ann", "Ed", "Flo", "Gus"]
  tab
}

test "once a leaver is back, the move that he forced counts" {
  tab = open_game_without_hal()
  toggle(tab, ["Hal"])
  expect names_on(tab, "red").has("Hal")
  tab.reload()
  if each(false, true) {
    toggle(tab, ["Ed", "Flo"])
    expect names_on(tab, "blue").has("Hal")
  }

  expect history_after_finish(tab) == ["Bo, Cy, Di, Hal, Ivy", "Ann, Ed, Flo, Gus"]
}

test "a latecomer makes a forced move count too, and the leaver stays where he was" {
  tab = open_game_without_hal()
  toggle(tab, ["Jo"])
  expect history_after_finish(tab) == ["Bo, Cy, Di, Ivy, Jo", "Ann, Ed, Flo, Gus, Hal"]
}

test "a forced move doesn't count if nobody joins, or if their tick is undone" {
  tab = open_game_without_hal()
  if each(false, true) {
    toggle(tab, ["Jo"])
    tab.click("Undo")
  }

  expect history_after_finish(tab) == ["Ann, Bo, Cy, Di, Ivy", "Ed, Flo, Gus, Hal"]
}
