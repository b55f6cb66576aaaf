// How even a deal is once some players are locked.
import test_tabs { BrowserTab, css }
import ./rules/fixtures { game_of }
import ./rules/player { Rating }
import ./visits { club_with, names_on, open_split, saved_day }

with test_tabs

const keepers: [Str] = ["Kit", "Lee"]

fn lock(tab: BrowserTab, names: [Str]) {
  for name in names { tab.click("Lock {name}") }
}

// The names on Red in each split.
fn reds_in(tab: BrowserTab) -> List<Text> {
  saved_day(tab).offers.map(offer => offer.members(0).map(seat => seat.player.name).join(" "))
}

test "a strong keeper joins the two weak players who are locked" {
  set_time_limit(120s)
  more: [Str] = ["Al", "Bea", "Cal", "Dot", "Eve", "Fin", "Gia", "Hy", "Ida", "Jan", "Kay", "Lou"]
  half = each(0, 6)
  red: List<Str> = ["Ann", "Bo", "Cy", "Di", "Ivy"] + more[..half]
  blue: List<Str> = ["Ed", "Flo", "Gus", "Hal", "Kit"] + more[half..2 * half]
  ratings: [(Str, Rating)] = [("Ann", 3), ("Bo", 3), ("Kit", 9)]
  tab = open_split(club_with([], names: red + blue, keepers: keepers, ratings: ratings), red, blue)
  lock(tab, ["Ann", "Bo"])
  for _ in 0..10 {
    tab.click("Deal again")
    expect tab.texts(css(".offer .verdict span")) == ["0% gap", "0% gap", "0% gap"]
    expect reds_in(tab).all(names => names.contains("Kit"))
  }
}

test "with three teams and two keepers, a lock doesn't cost its team a keeper" {
  set_time_limit(120s)
  red: List<Str> = ["Ann", "Bo", "Cy"]
  blue: List<Str> = ["Di", "Ed", "Kit"]
  yellow: List<Str> = ["Flo", "Gus", "Lee"]
  ratings: [(Str, Rating)] = [("Ann", 1), ("Kit", 9)]
  club = club_with([], names: red + blue + yellow, keepers: keepers, ratings: ratings)
  tab = open_split(club, red, blue, yellow: yellow)
  lock(tab, ["Ann"])
  for _ in 0..10 {
    tab.click("Deal again")
    expect names_on(tab, "red").has("Kit") and tab.texts(css(".offer .verdict span"))[0] == "0% gap"
  }
}

const eight: [Str] = ["Ann", "Bo", "Cy", "Di", "Ed", "Flo", "Gus", "Kit"]

test "the last place on a team can go to the keeper, which makes a third split" {
  club = club_with([], names: eight, keepers: keepers)
  tab = open_split(club, ["Ann", "Bo", "Cy", "Flo"], ["Di", "Ed", "Gus", "Kit"])
  lock(tab, ["Ann", "Bo", "Cy", "Di", "Ed"])
  tab.click("Deal again")
  expect reds_in(tab).sorted() == ["Ann Bo Cy Flo", "Ann Bo Cy Gus", "Ann Bo Cy Kit"]
}

test "a keeper is parted from a regular teammate who's locked" {
  var club = club_with([], names: eight, keepers: keepers)
  club.games = List.filled(6, game_of([[0, 2], [1, 7]]))
  tab = open_split(club, ["Ann", "Cy", "Di", "Ed"], ["Bo", "Flo", "Gus", "Kit"])
  lock(tab, ["Ann", "Cy", "Bo"])
  tab.click("Deal again")
  expect names_on(tab, "red").has("Kit")
  expect tab.texts(css(".parted"))[0] == "Parts 1 of 2 regular pairs"
}
