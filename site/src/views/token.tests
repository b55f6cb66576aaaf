import test_tabs { BrowserTab, css }
import ../visits { move, names_on, open_sample, open_teams }

with test_tabs

fn locked_on(tab: BrowserTab, shirt: Str) -> List<Text> {
  tab.texts(css(".pitch.shirt-{shirt} .locked .name")).sorted()
}

test "locked players stay put in every split of the next deal" {
  set_time_limit(120s)
  tab = open_sample()
  tab.click("Deal teams")
  (reds, blues) = (names_on(tab, "red"), names_on(tab, "blue"))
  for name in reds[..3] + blues[..1] { tab.click("Lock {name}") }
  expect names_on(tab, "red") == reds and tab.has_text(css(".locks"), "4 players are locked")

  tab.click("Deal again")
  for letter in ["A", "B", "C"] {
    tab.click(css(".letter", text: "Split {letter}"))
    expect locked_on(tab, "red") == reds[..3] and locked_on(tab, "blue") == blues[..1]
  }

  tab.click("Lock {blues[0]}")
  expect locked_on(tab, "blue") == []
}

test "two keepers share a team only while both are locked there" {
  tab = open_teams(red: ["Fay", "Di", "Ann"], blue: ["Ed", "Cy", "Bo"])
  move(tab, "Ed", "Red")
  expect names_on(tab, "red") == ["Ann", "Di", "Ed"]
  move(tab, "Fay", "Red")
  expect locked_on(tab, "red") == ["Ed", "Fay"] and tab.count(css(".no-keeper")) == 1
  expect tab.texts(css(".head-count")) == ["3 players", "3 players"]
  tab.click("Unlock all")
  expect tab.count(css(".locked")) == 0 and tab.count(css(".no-keeper")) == 0
}

test "a move to a team that's full of locked players is refused" {
  tab = open_teams(red: ["Di", "Ann"], blue: ["Cy", "Bo"])
  tab.click("Lock Di")
  tab.click("Lock Ann")
  move(tab, "Bo", "Red")
  expect tab.is_visible("The locks leave no room on Red. Unlock someone first.")
  expect names_on(tab, "red") == ["Ann", "Di"]
}

test "someone who isn't playing is unticked" {
  tab = open_teams(red: ["Di", "Ann"], blue: ["Cy", "Bo"])
  tab.click("Move Bo")
  tab.click("Not playing")
  expect names_on(tab, "blue") == ["Cy"] and not tab.is_checked("Bo")
}
