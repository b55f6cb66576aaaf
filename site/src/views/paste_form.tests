import test_tabs { BrowserTab, css, open_tab }

with test_tabs

// Opens the dialog on an empty roster, with this in it.
fn open_list(text: Str) -> BrowserTab {
  tab = open_tab("/roster")
  tab.click("Paste a list")
  tab.type("One to a line", text)
  tab
}

test "a line with a digit in its name is quoted and refused" {
  line = each("Ann 8 3 6", "Bo, fwd 8 3 6", "Cy;def;2;9;5", "Di, 8/3/6", "Ed 7, keeper", "Sam 2")
  tab = open_list(line)
  expect tab.has_text(css("form"), "“{line}”") and tab.is_disabled("Add 0 players")
}

test "a name with a digit can still be typed, and outlasts a reload" {
  tab = open_tab("/roster")
  tab.click("Add player")
  tab.type("Name", "Sam 2")
  tab.click("Save")
  tab.reload()
  expect tab.texts(css(".player")) == ["Sam 2"]
}
