import test_tabs { css, open_tab, role }
import ./rules/club { Club }
import ./rules/fixtures { game_of }
import ./visits {
  move, names_on, news_on, open_club, open_sample, open_saved, open_teams, small_club,
}

with test_tabs

test "README.md's example runs as shown" {
  tab = open_tab("/")
  for step in ["Add my own players", "Paste a list"] { tab.click(step) }
  tab.type(
    "One to a line",
    """
      Ann, GK, 2, 8, 5
      Bo, GK, 2, 6, 5
      Cy, def, 3, 8, 7
      Di, def, 5, 6, 6
      Ed, fwd, 9, 3, 7
      Flo, fwd, 7, 3, 8
      """,
  )
  for step in ["Add 6 players", "Match day", "Tick all", "Deal teams"] { tab.click(step) }
  expect tab.count(css(".offer")) == 3 and tab.texts(css(".verdict"))[0] == "Dead even 0% gap"
  for step in ["Play these teams", "Show everyone"] { tab.click(step) }
  expect ["red", "blue"].map(shirt => tab.texts(css(".lineup.shirt-{shirt} li"))).sorted()
    == [["Ann", "Di", "Flo"], ["Bo", "Cy", "Ed"]]
}

test "the sample club can be tried, and then cleared away" {
  tab = open_sample()
  expect tab.texts(css(".turnout")) == ["21 of 26 · 2 keepers"]
  tab.click("Start my own")
  tab.click("Clear it")
  expect tab.address() == "/roster"
  tab.click("Match day")
  expect tab.is_visible("Try it with a sample club")
}

test "the sample club doesn't replace a history without asking, even if the roster is empty" {
  var emptied = Club()
  emptied.games = [game_of([[1], [2]])]
  tab = open_club(emptied)
  before = tab.stored(:local, "matchday")
  tab.click("Try it with a sample club")
  expect tab.stored(:local, "matchday") == before
  tab.click("Cancel")
  expect tab.stored(:local, "matchday") == before
  tab.click("Try it with a sample club")
  tab.click("Replace")
  expect tab.texts(css(".turnout")) == ["21 of 26 · 2 keepers"]
}

test "ticks are counted, and outlast a reload" {
  tab = open_club(small_club())
  expect tab.texts(css(".tick .name")) == ["Ann", "Bo", "Cy", "Di", "Ed", "Fay", "Gil"]
  tab.click("Ed")
  tab.reload()
  expect tab.texts(css(".turnout")) == ["5 of 7 · 1 keeper"]
  expect tab.is_checked("Fay") and not tab.is_checked("Ed")
  tab.click("Tick all")
  expect tab.texts(css(".turnout")) == ["7 of 7 · 2 keepers"]
  tab.click("Clear")
  expect tab.texts(css(".turnout")) == ["0 of 7 · 0 keepers"]
}

test "damaged saved data is reported" {
  tab = open_saved("not JSON")
  expect tab.has_text(role(:alert), "can't be read")
}

test "Undo brings back the deal before, and Redo the one after" {
  tab = open_sample()
  tab.click("Deal teams")
  first = names_on(tab, "red")
  tab.click("Deal again")
  second = names_on(tab, "red")
  expect second != first
  tab.press("ctrl+z")
  expect names_on(tab, "red") == first
  tab.click("Redo")
  expect names_on(tab, "red") == second and tab.is_disabled("Redo")
}

test "an Undo during a game says who goes back" {
  tab = open_teams(red: ["Di", "Ann"], blue: ["Bo"])
  tab.click("Play these teams")
  move(tab, "Di", "Blue")
  tab.click("Undo")
  expect news_on(tab) == ["Di moves to Blue", "Di moves to Red"]
}

test "two tabs keep each other's ticks, and neither can undo the other's" {
  tab = open_club(small_club())
  other = open_tab("/")
  tab.click("Ann")
  other.click("Bo")
  expect tab.texts(css(".turnout")) == ["4 of 7 · 2 keepers"]
  expect tab.is_disabled("Undo") and not other.is_disabled("Undo")
}

test "every screen fits a phone, even with a very long name" {
  set_time_limit(120s)
  tab = open_tab("/")
  tab.resize(360, 740)
  expect not tab.overflows_horizontally(css("html"))
  tab.click("Try it with a sample club")
  tab.click("Someone new")
  tab.type("Name", "Maximiliana Featherstonehaugh-Cholmondeley")
  tab.click("Save")
  for step in [
    "Roster", "History", "Match day", "Deal teams", "Play these teams", "Zoe", "Show everyone",
  ] {
    tab.click(step)
    expect not tab.overflows_horizontally(css("html"))
  }
}

test "random clicking and typing never breaks the page" {
  set_time_limit(120s)
  tab = open_teams(red: ["Fay", "Di", "Ann"], blue: ["Ed", "Cy", "Bo"])
  tab.run_random_steps(150)
}
