import test_tabs { BrowserTab, css, open_tab, role }
import ../visits { names_on, open_club, open_teams, small_club }

with test_tabs

fn slider(label: Str) -> Text { css("input[aria-label={label}]") }

fn listed(tab: BrowserTab) -> Text { tab.texts(css(".player")).join(" ") }

test "a new player is listed in order, with their ratings" {
  tab = open_club(small_club(), path: "/roster")
  tab.click("Add player")
  tab.type("Name", " Abe ")
  tab.click(role(:button, "Defender"))
  tab.type(slider("Attack"), "2")
  tab.type(slider("Defense"), "7")
  tab.type(slider("Stamina"), "10")
  tab.click("Save")
  expect listed(tab) == "Abe Ann Bo Cy Di Ed Fay Gil"
  expect tab.texts(css(".figure"))[..6] == ["2", "7", "10", "10", "3", "9"]
  expect tab.count(css(".fill[style*='100%']")) == 3  // Abe, Ann and Gil each have a 10.
  expect tab.texts(css(".badge .wide-only"))[..2] == ["Defender", "Forward"]
}

test "a blank or repeated name is refused, and Cancel changes nothing" {
  tab = open_club(small_club(), path: "/roster")
  tab.click("Edit Bo")
  tab.type("Name", " ")
  tab.click("Save")
  expect tab.is_visible("Give the player a name.")
  tab.type("Name", "ann")
  tab.click("Save")
  expect tab.screen().contains("Someone already has that name.")
  tab.click("Cancel")
  expect listed(tab) == "Ann Bo Cy Di Ed Fay Gil"
}

test "a stray tap outside a form doesn't lose what's been typed in it" {
  (opener, field) =
    each(("Add player", "Name"), ("Edit Bo", "Name"), ("Paste a list", "One to a line"))
  tab = open_club(small_club(), path: "/roster")
  tab.click(opener)
  tab.type(field, "Hal")
  tab.point_at(css("dialog"), -50.0, -20.0)
  tab.pointer_down()
  tab.pointer_up()
  expect tab.count(css("dialog")) == 1 and tab.value(field) == "Hal"
  tab.press("escape")
  expect tab.count(css("dialog")) == 0
}

test "changes to the roster during a game keep its teams to the rules" {
  tab = open_teams(red: ["Fay", "Di", "Ann"], blue: ["Gil", "Cy", "Bo"])
  tab.click("Play these teams")
  tab.click("Roster")
  tab.click("Edit Di")
  tab.click(role(:button, "Keeper"))
  tab.click("Save")
  tab.click("Edit Ann")
  tab.click("Remove")
  tab.click("Match day")
  expect (names_on(tab, "red") + names_on(tab, "blue")).sorted() == ["Bo", "Cy", "Di", "Fay", "Gil"]
  expect tab.count(css(".no-keeper")) == 0
}

test "a new face at the game is ticked and given a team" {
  tab = open_teams(red: ["Di", "Ann"], blue: ["Bo"])
  tab.click("Someone new")
  tab.type("Name", "Hal")
  tab.press("enter")
  expect names_on(tab, "blue") == ["Bo", "Hal"]
}

test "an edit closes if another tab removes its player" {
  tab = open_club(small_club(), path: "/roster")
  tab.click("Edit Bo")
  other = open_tab("/roster")
  other.click("Edit Bo")
  other.click("Remove")
  expect tab.count(css("dialog")) == 0 and listed(tab) == "Ann Cy Di Ed Fay Gil"
}

test "a new name doesn't take back a rating that another tab has saved meanwhile" {
  tab = open_club(small_club(), path: "/roster")
  tab.click("Edit Ann")
  other = open_tab("/roster")
  other.click("Edit Ann")
  other.type(slider("Attack"), "1")
  other.click("Save")
  tab.type("Name", "Anna")
  tab.click("Save")
  expect tab.texts(css(".player, .figure"))[..4] == ["Anna", "1", "3", "9"]
}

fn change_and_save(tab: BrowserTab, field: Size) {
  match field {
    0 => tab.type("Name", "Anna")
    1 => tab.click(role(:button, "Keeper"))
    else => tab.type(slider(Skill.all[field - 2].label), "1")
  }

  tab.click("Save")
}

test "two tabs that edit one player at once keep both changes, and make no other" {
  (mine, theirs) = (each(0..5), each(0..5))
  tab = open_club(small_club(), path: "/roster")
  other = open_tab("/roster")
  tab.click("Edit Ann")
  other.click("Edit Ann")
  change_and_save(other, theirs)
  change_and_save(tab, mine)

  row = tab.texts(css(".player, .badge .wide-only, .figure"))
  before = ["Ann", "Forward", "10", "3", "9"]
  for field, changed in ["Anna", "Keeper", "1", "1", "1"] {
    expect row[field] == if field == mine or field == theirs { changed } else { before[field] }
  }
}

test "a new club starts from a pasted list" {
  tab = open_tab("/")
  tab.click("Add my own players")
  tab.click("Paste a list")
  tab.type("One to a line", "Cy\nAnn, fwd, 9, 2")
  expect tab.is_disabled("Add 1 player")
    and tab.screen().contains("“Ann, fwd, 9, 2” can't be added")
  tab.type("One to a line", "Cy\nAnn, fwd, 9, 2, 7\nCY")
  expect tab.is_visible("Already listed: CY.")
  tab.click("Add 2 players")
  expect listed(tab) == "Ann Cy" and tab.texts(css(".figure")).join(" ") == "9 2 7 5 5 5"
}
