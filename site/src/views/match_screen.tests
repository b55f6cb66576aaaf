import json
import test_tabs { css, role, wait }
import ../rules/matchday { Matchday }
import ../visits {
  change_unheard, names_on, open_club, open_equals, open_sample, open_teams, saved_day, small_club,
}

with test_tabs

test "the sizes are shown before the deal, which needs a player for each team" {
  tab = open_club(small_club())
  tab.click("4 teams")
  expect tab.texts(css(".line-up")) == ["2 v 2 v 1 v 1"]
  for name in ["Ann", "Bo", "Cy"] { tab.click(name) }
  expect tab.is_visible("Tick at least 4 players") and tab.is_disabled("Deal teams")
}

test "a deal draws everyone who's here once, in their own line" {
  tab = open_club(small_club())
  tab.click("Deal teams")
  expect (names_on(tab, "red") + names_on(tab, "blue")).sorted()
    == ["Ann", "Bo", "Cy", "Di", "Ed", "Fay"]
  expect tab.texts(css(".head-count")) == ["3 players", "3 players"]
  expect tab.texts(css(".line.forward .name")).sorted() == ["Ann", "Bo"]
  expect tab.count(css(".no-keeper")) == 0
  tab.click("3 teams")
  expect tab.texts(css(".head-count")) == ["2 players", "2 players", "2 players"]
  expect tab.count(css(".no-keeper")) == 1
}

// Fay, Cy and Bo have 14 to the others' 15 in attack, 17 to 18 in defense and 19 to 20 in stamina.
// The next best is Fay, Cy and Ann, with 15 to 14, 18 to 17 and 21 to 18.
test "the best split comes first, and each card gives its own gap" {
  tab = open_club(small_club())
  tab.click("Deal teams")
  expect [names_on(tab, "red"), names_on(tab, "blue")].sorted()
    == [["Ann", "Di", "Ed"], ["Bo", "Cy", "Fay"]]
  expect tab.texts(css(".offer .verdict"))[..2] == ["Slight edge 7% gap", "Uneven 15% gap"]
}

test "a card says how many players differ from the split that's shown" {
  tab = open_sample()
  tab.click("Deal teams")
  before = names_on(tab, "red")
  said = tab.texts(css(".distance"))[2]
  tab.click(css(".letter", text: "Split C"))
  after = names_on(tab, "red")
  changed = before.count(name => not after.has(name)) + after.count(name => not before.has(name))
  differing = min(changed, 21 - changed)
  expect differing >= 6 and said == "{differing} players differ from A"
}

test "two players have only one split, and the page says so" {
  tab = open_club(small_club())
  for name in ["Ann", "Bo", "Cy", "Di"] { tab.click(name) }
  tab.click("Deal teams")
  expect tab.count(css(".offer")) == 1 and tab.screen().contains("No other split turned up")
}

test "taking another team's shirts trades with them" {
  tab = open_sample()
  tab.click("Deal teams")
  (reds, blues) = (names_on(tab, "red"), names_on(tab, "blue"))
  tab.click("Change Red shirts")
  tab.click(role(:menuitemradio, "Blue"))
  expect (names_on(tab, "blue"), names_on(tab, "red")) == (reds, blues)
}

test "the chosen split is the one that's played, and it's still there on going back" {
  tab = open_sample()
  tab.click("Deal teams")
  tab.click(css(".letter", text: "Split B"))
  reds = names_on(tab, "red")
  tab.click("Play these teams")
  tab.reload()
  expect tab.is_visible("Game on") and names_on(tab, "red") == reds
  tab.click("Back to splits")
  expect tab.count(css(".offer")) == 3 and names_on(tab, "red") == reds
}

test "finishing a game clears the ticks" {
  tab = open_teams(red: ["Ann"], blue: ["Bo"])
  tab.click("Play these teams")
  tab.click("Finish game")
  expect tab.texts(css(".turnout")) == ["0 of 7 · 0 keepers"] and tab.is_disabled("Deal teams")
}

test "a game that nobody finishes is over after twelve hours" {
  tab = open_teams(red: ["Ann"], blue: ["Bo"])
  tab.click("Play these teams")
  wait(11h)
  expect tab.is_visible("Game on")
  expect tab.screen().contains("The game finishes by itself after twelve hours.")
  wait(61m)
  expect tab.texts(css(".turnout")) == ["0 of 7 · 0 keepers"]
}

test "a new number of teams doesn't disturb a game that another tab has started" {
  tab = open_equals()
  change_unheard(tab, other => other.click("Play these teams"))
  tab.click("3 teams")
  expect tab.is_visible("Game on") and tab.count(css(".pitch")) == 2
  expect names_on(tab, "red") == ["Ann", "Bo", "Cy", "Di"]
  expect names_on(tab, "blue") == ["Ed", "Flo", "Gus", "Hal"]
}

test "however a game is finished, a backup is offered until someone is ticked again" {
  tab = open_teams(red: ["Ann"], blue: ["Bo"])
  tab.click("Play these teams")
  expect not tab.is_visible("Save a backup")
  if each(some("Finish game"), some(css("input[aria-label=Bo]")), none) is some(step) {
    tab.click(step)
  } else {
    wait(13h)
  }

  expect tab.has_text(css(".reminder"), "A browser may clear what it keeps")
  tab.click("Save a backup")
  backup = json.parse(tab.downloads()[0].text()).at("fair_team_picker").decode<Matchday>()
  expect backup == saved_day(tab) and backup.club.games.size == 1
  tab.click("Cy")
  expect not tab.is_visible("Save a backup")
}

test "no backup is offered before the first game" {
  tab = open_club(small_club())
  tab.click("Clear")
  expect not tab.is_visible("Save a backup")
}
