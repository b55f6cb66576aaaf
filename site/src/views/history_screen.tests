import json
import test_tabs { css, open_tab, wait }
import ../rules/fixtures { game_of }
import ../rules/matchday { Matchday }
import ../visits {
  choose_file, club_with, history_in, open_club, open_halves, open_sample, open_teams, saved_day,
  small_club,
}

with test_tabs

test "a game is remembered as it ended, and can be forgotten" {
  tab = open_teams(red: ["Di", "Ann"], blue: ["Bo"])
  tab.click("Play these teams")
  tab.click("Cy")
  tab.click("Finish game")
  tab.click("History")
  expect tab.texts(css(".game h2")) == ["Monday, March 1, 2027"]
  expect tab.texts(css(".past-side strong, .past-side span"))
    == ["Red", "Ann, Di", "Blue", "Bo, Cy"]
  tab.click("Forget the game of Mar 1, 2027")
  expect tab.screen().contains("No games yet.")
}

test "a game that's left open in two tabs is filed once, under the day that it began" {
  set_time_limit(120s)
  tab = open_teams(red: ["Ann"], blue: ["Bo"])
  tab.click("Play these teams")
  other = open_tab("/history")
  wait(16h)
  expect other.texts(css(".game h2")) == ["Monday, March 1, 2027"]
}

// Split A has Fay, Cy and Bo against Ed, Di and Ann, and in B it's Fay, Cy and Ann against the
// rest.
test "regular pairs are listed, and each split says how many it parts" {
  var club = small_club()
  club.games = List.filled(3, game_of([[0, 2], [1, 4]])) + [game_of([[1, 4], [0]])]
  for at in 0..club.games.size { club.games[at].id = at }
  tab = open_club(club, path: "/history")
  expect tab.texts(css(".pairs strong, .pairs .badge"))
    == ["Ed & Bo", "4 games", "Fay & Di", "3 games"]
  tab.click("Match day")
  tab.click("Deal teams")
  expect tab.texts(css(".parted"))[..2]
    == ["Parts 2 of 2 regular pairs", "Parts 1 of 2 regular pairs"]
}

test "nine regular pairs are listed, and the rest are counted" {
  var club = club_with([])
  club.games = List.filled(3, game_of([[0, 1, 2, 3], [4, 5, 6, 7]]))
  tab = open_halves(club)
  tab.click("History")
  expect tab.count(css(".pairs li")) == 9 and tab.is_visible("And 3 more.")
}

test "a past game follows a rename, and has the old name again once that player is removed" {
  tab = open_halves(club_with([]))
  for step in ["Play these teams", "Finish game", "Roster", "Edit Ann"] { tab.click(step) }
  tab.type("Name", "Zed")
  tab.click("Save")
  expect history_in(tab)[0] == "Bo, Cy, Di, Zed"
  for step in ["Roster", "Edit Zed", "Remove"] { tab.click(step) }
  expect history_in(tab)[0] == "Ann, Bo, Cy, Di"
}

test "the newest game comes first, and Forget takes only its own" {
  tab = open_sample()
  for step in ["Deal teams", "Play these teams", "Finish game", "History"] { tab.click(step) }
  tab.click("Forget the game of Feb 15, 2027")
  days = ["March 1", "February 22", "February 8", "February 1", "January 25"]
  expect tab.texts(css(".game h2")) == days.map(day => "Monday, {day}, 2027")
}

test "of two games that share an id, Forget takes only the one that's tapped" {
  games = ["2027-01-07", "2026-12-31"].map(day => "\{\"id\": 1, \"day\": \"{day}\", \"sides\": []}")
  tab = open_tab("/roster")
  choose_file(tab, "\{\"fair_team_picker\": \{\"club\": \{\"games\": [{games.join(", ")}]}}}")
  for step in ["Replace", "History", "Forget the game of Dec 31, 2026"] { tab.click(step) }
  expect tab.texts(css(".game h2")) == ["Thursday, January 7, 2027"]
  tab.reload()
  expect tab.texts(css(".game h2")) == ["Thursday, January 7, 2027"]
}

// Games may share an id, their players or both, and another may be filed just before the tap.
test "whatever the history, Forget leaves every other game as it was" {
  set_time_limit(120s)
  kinds = [game_of([[0], [1]]), game_of([[2], [3]]), Game { ..game_of([[0], [1]]), id: 1 }]
  (tapped, is_stale) = (each(0..3), each(false, true))
  var club = small_club()
  club.games = [kinds[0], kinds[each(0..3)], kinds[each(0..3)]]
  tab = open_club(club, path: "/history")
  if is_stale {
    club.games.insert(0, game_of([[4], [5]]))
    tab.store(:local, "matchday", json.encode(Matchday(club)), is_heard: false)
  }

  tab.click(css(".game:nth-of-type({tapped + 1}) button"))
  _ = club.games.remove(tapped + Int(is_stale))
  expect saved_day(tab).club == club
}
