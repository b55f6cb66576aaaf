import test_tabs { BrowserTab, css, open_tab }
import ../visits { add_player, change_unheard, club_with, open_halves }

with test_tabs

// Opens the dialog on an empty roster, with this in it.
fn open_with_pasted(text: Str) -> BrowserTab {
  tab = open_tab("/roster")
  tab.click("Paste a list")
  tab.type("One to a line", text)
  tab
}

test "a line with a digit in its name is quoted and refused" {
  line = each("Ann 8 3 6", "Bo, fwd 8 3 6", "Cy;def;2;9;5", "Di, 8/3/6", "Ed 7, keeper", "Sam 2")
  tab = open_with_pasted(line)
  expect tab.has_text(css(".refusal"), "“{line}”") and tab.is_disabled("Add 0 players")
}

test "ratings from a Chinese, Arabic or Hindi keyboard aren't taken for a name" {
  line = each("Ann，８，３，６", "Bo، ٨، ٣، ٦", "Cy ८ ३ ६")
  tab = open_with_pasted(line)
  expect tab.count(css(".refusal")) == 1
  expect tab.has_text(css(".refusal"), "“{line}”") and tab.is_disabled("Add 0 players")
}

test "a name with a digit can still be typed, and outlasts a reload" {
  tab = open_tab("/roster")
  tab.click("Add player")
  tab.type("Name", "Sam 2")
  tab.click("Save")
  tab.reload()
  expect tab.texts(css(".player")) == ["Sam 2"]
}

// A list that's copied from a chat may have an invisible word joiner after each marker.
test "a name that looks like an earlier one is a repeat, and an invisible one is passed over" {
  tab = open_with_pasted("1. Cy\n2. \u{2060}Cy\n3. Mary Jo\n4. Mary  Jo\n5. \u{2060}")
  tab.click(css("form .primary"))
  expect tab.texts(css(".player")) == ["Cy", "Mary Jo"]
}

test "a line with an unknown position or several names is quoted and refused" {
  line = each("Bo, winger", "Ann, Bo, Cy")
  tab = open_with_pasted(line)
  expect tab.has_text(css(".refusal"), "“{line}”") and tab.is_disabled("Add 0 players")
}

test "nobody is added from a spreadsheet until its heading row is deleted" {
  row = "Ann\tForward\t8\t3\t6"
  tab = open_with_pasted("Name\tPosition\tAttack\tDefense\tStamina\n{row}")
  expect tab.has_text(css(".refusal"), "“Name Position Attack Defense Stamina”")
  expect tab.is_disabled("Add 1 player")
  for keys in ["enter", "ctrl+enter", "meta+enter"] { tab.press_in("One to a line", keys) }
  expect tab.count(css(".player")) == 0
  tab.type("One to a line", row)
  tab.click("Add 1 player")
  expect tab.texts(css(".player, .badge .wide-only, .figure")).join(" ") == "Ann Forward 8 3 6"
}

test "the first refused line is quoted, with what's wrong and a good line" {
  (line, problem) = each(
    ("2. Ann 8 3 6", "A pasted name can't have a digit, and ratings need commas."),
    ("Bo, winger", "“winger” is neither a known position nor a rating from 1 to 10."),
    ("Di, 8, 3", "A name takes at most one position, and then three ratings or none."),
  )

  tab = open_with_pasted("Fay\n{line}\nEd 7")
  expect tab.texts(css(".refusal")) == [
    "“{line}” can't be added. {problem} A good line has one player, like “Cy, forward, 8, 3, 6”.",
  ]
  expect tab.has_text(css("form small"), "with commas or tabs between them all")
  tab.type("One to a line", good_line)
  expect tab.count(css(".refusal")) == 0 and not tab.is_disabled("Add 1 player")
}

test "a long refused line fits a phone" {
  tab = open_with_pasted(
    "Maximiliana;Featherstonehaugh;midfielder;10;10;10;maximiliana@example.com"
  )
  tab.resize(360, 740)
  expect not tab.overflows_horizontally(css(".refusal"))
  expect not tab.overflows_horizontally(css("form"))
}

test "a list's ratings reach the roster, and only its names reach the display" {
  tab = open_with_pasted("1. Ann\n2) Bo, GK\n\n- Mary Jo O'Neil, fwd, 8, 3, 6\n10. Di, 4, 9, 10")
  tab.click("Add 4 players")
  names: List<Text> = ["Ann", "Bo", "Di", "Mary Jo O'Neil"]
  expect tab.texts(css(".player")) == names
  expect tab.texts(css(".badge .wide-only")) == ["Midfielder", "Keeper", "Midfielder", "Forward"]
  expect tab.texts(css(".figure")).join(" ") == "5 5 5 5 5 5 4 9 10 8 3 6"
  for step in ["Match day", "Tick all", "Deal teams", "Play these teams", "Show everyone"] {
    tab.click(step)
  }

  expect tab.texts(css(".lineup li")).sorted() == names
  tab.click("Copy for the group chat")
  message = tab.copied() else panic("nothing was copied")
  for shown in [tab.texts(css(".display"))[0], message] {
    expect names.all(name => shown.contains(name)) and not shown.bytes.any(byte => byte.is_digit())
  }
}

test "nobody on a list is added if another tab has just added one of them" {
  tab = open_halves(club_with([]))
  for step in ["Roster", "Paste a list"] { tab.click(step) }
  tab.type("One to a line", "Kim\nLee")
  change_unheard(tab, other => add_player(other, "Lee"))
  tab.click("Add 2 players")
  expect tab.texts(css(".player")).join(" ") == "Ann Bo Cy Di Ed Flo Gus Hal Ivy Jo Lee"
  expect tab.is_visible("Nobody was added, since the roster has just changed in another tab.")
}
