import test_tabs { BrowserTab, css, open_tab }

with test_tabs

// Opens the dialog on an empty roster, with this in it.
fn open_list(text: Str) -> BrowserTab {
  tab = open_tab("/roster")
  tab.click("Paste a list")
  tab.type("One to a line", text)
  tab
}

test "a line with a digit in its name is quoted and refused" {
  line = each("Ann 8 3 6", "Bo, fwd 8 3 6", "Cy;def;2;9;5", "Di, 8/3/6", "Ed 7, keeper", "Sam 2")
  tab = open_list(line)
  expect tab.has_text(css("form"), "“{line}”") and tab.is_disabled("Add 0 players")
}

test "a name with a digit can still be typed, and outlasts a reload" {
  tab = open_tab("/roster")
  tab.click("Add player")
  tab.type("Name", "Sam 2")
  tab.click("Save")
  tab.reload()
  expect tab.texts(css(".player")) == ["Sam 2"]
}

test "a line with an unknown position or several names is quoted and refused" {
  line = each("Bo, winger", "Ann, Bo, Cy")
  tab = open_list(line)
  expect tab.has_text(css("form"), "“{line}”") and tab.is_disabled("Add 0 players")
}

test "nobody is added from a spreadsheet until its heading row is deleted" {
  row = "Ann\tForward\t8\t3\t6"
  tab = open_list("Name\tPosition\tAttack\tDefense\tStamina\n{row}")
  expect tab.has_text(css("form"), "“Name Position Attack Defense Stamina”")
  expect tab.is_disabled("Add 1 player")
  for keys in ["enter", "ctrl+enter", "meta+enter"] { tab.press_in("One to a line", keys) }
  expect tab.count(css(".player")) == 0
  tab.type("One to a line", row)
  tab.click("Add 1 player")
  expect tab.texts(css(".player, .badge .wide-only, .figure")).join(" ") == "Ann Forward 8 3 6"
}
