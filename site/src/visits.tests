// What the page tests share: clubs to start from, and ways to open, work and read the page.
import json
import test_tabs { BrowserTab, css, open_blank_tab, open_tab, role }
import ./rules/club { Club }
import ./rules/fixtures { apart, split_of, together }
import ./rules/matchday { Matchday }
import ./rules/player { Player, Position, Rating }
import ./rules/seating { Seat }

// Six are here and Gil isn't. The ratings are few enough to add up by hand.
pub fn small_club() -> Club {
  players = [
    Player { id: 0, name: "Fay", position: :keeper, attack: 1, defense: 8, stamina: 4 },
    Player { id: 1, name: "Ed", position: :keeper, attack: 2, defense: 6, stamina: 5 },
    Player { id: 2, name: "Di", position: :defender, attack: 3, defense: 9, stamina: 6 },
    Player { id: 3, name: "Cy", position: :defender, attack: 4, defense: 7, stamina: 8 },
    Player { id: 4, name: "Bo", position: :forward, attack: 9, defense: 2, stamina: 7 },
    Player { id: 5, name: "Ann", position: :forward, attack: 10, defense: 3, stamina: 9 },
    Player { id: 6, name: "Gil", position: :midfielder, attack: 6, defense: 5, stamina: 10 },
  ]

  var club = Club()
  for player in players {
    club.roster.add(Player { ..player, is_present: player.name != "Gil" }) catch _ {
      panic("the names differ")
    }
  }

  club
}

const usual_names: [Str] = ["Ann", "Bo", "Cy", "Di", "Ed", "Flo", "Gus", "Hal", "Ivy", "Jo"]

// A club of midfielders with 5 in each rating, unless they're named in `keepers` or `ratings`. The
// first eight are here. Each request is "Ann + Bo" for together, or "Ann / Bo" for apart.
pub fn club_with(
  requests: [Str],
  names: [Str] = usual_names,
  keepers: [Str] = [],
  ratings: [(Str, Rating)] = [],
) -> Club {
  var club = Club()
  for id, name in names {
    rating = ratings.first_where(rated => rated.0 == name)?.1 else 5
    position: Position = if keepers.has(name) { :keeper } else { :midfielder }
    player = fixtures.rated(id, position, rating, rating, rating)
    club.roster.add(Player { ..player, name, is_present: id < 8 }) catch _ {
      panic("the names differ")
    }
  }

  for text in requests {
    words = text.split(' ').list()
    ids = [words[0], words[2]].filter_map(name => names.find(name))
    request = if words[1] == "+" { together(ids[0], ids[1]) } else { apart(ids[0], ids[1]) }
    club.roster.add_request(request) catch _ { panic("the request is allowed") }
  }

  club
}

// Opens the page with this text as its save, which needn't be readable.
pub fn open_saved(saved: Str, path: Str = "/") -> BrowserTab {
  tab = open_blank_tab()
  tab.store(:local, "matchday", saved)
  tab.visit(path)
  tab
}

pub fn open_club(club: Club, path: Str = "/") -> BrowserTab {
  open_saved(json.encode(Matchday(club)), path: path)
}

// Opens a club with just these players here, and this split on offer.
pub fn open_split(take club: Club, red: [Str], blue: [Str], yellow: [Str] = []) -> BrowserTab {
  for player in copy club.roster.players {
    club.roster.set_present([player.id], (red + blue + yellow).has(player.name))
  }

  if not yellow.is_empty() { club.team_count = 3 }
  seats = club.roster.present().map(player => Seat {
    player,
    team: if yellow.has(player.name) { 2 } else { Int(blue.has(player.name)) },
  })

  teams = split_of(seats, team_count: club.team_count)
  open_saved("\{\"club\": {json.encode(club)}, \"offers\": [{json.encode(teams)}]}")
}

// Opens a split with Ann, Bo, Cy and Di on Red, against Ed, Flo, Gus and Hal.
pub fn open_halves(club: Club) -> BrowserTab {
  open_split(club, usual_names[..4], usual_names[4..8])
}

// Opens a split of the small club.
pub fn open_teams(red: [Str] = [], blue: [Str] = []) -> BrowserTab {
  open_split(small_club(), red, blue)
}

// Opens a split of a club of just these players, who are all alike.
pub fn open_equals(
  red: [Str] = ["Ann", "Bo", "Cy", "Di"],
  blue: [Str] = ["Ed", "Flo", "Gus", "Hal"],
  away: [Str] = ["Ivy"],
) -> BrowserTab {
  open_split(club_with([], names: red + blue + away), red, blue)
}

pub fn open_sample() -> BrowserTab {
  tab = open_tab("/")
  tab.click("Try it with a sample club")
  tab
}

// Plays the chosen split, and hands back the tab.
pub fn start_game(take tab: BrowserTab) -> BrowserTab {
  tab.click("Play these teams")
  tab
}

// The names on a team's pitch, in alphabetical order.
pub fn names_on(tab: BrowserTab, shirt: Str) -> List<Text> {
  tab.texts(css(".pitch.shirt-{shirt} .name")).sorted()
}

pub fn news_on(tab: BrowserTab) -> List<Text> { tab.texts(css(".news li")) }

// Goes to History, and reads the sides of every past game, with Red's first.
pub fn history_in(tab: BrowserTab) -> List<Text> {
  tab.click("History")
  tab.texts(css(".past-side span"))
}

pub fn history_after_finish(tab: BrowserTab) -> List<Text> {
  tab.click("Finish game")
  history_in(tab)
}

// Ticks each of these players in turn, or unticks one who's ticked.
pub fn toggle(tab: BrowserTab, names: [Str]) {
  for name in names { tab.click(css("input[aria-label={name}]")) }
}

pub fn add_player(tab: BrowserTab, name: Str) {
  for step in ["Roster", "Add player"] { tab.click(step) }
  tab.type("Name", name)
  tab.click("Save")
}

// Adds a request such as "Ann + Bo" on the roster's screen.
pub fn ask(tab: BrowserTab, request: Str) {
  words = request.split(' ').list()
  tab.click("Add request")
  tab.click(role(:button, if words[1] == "+" { "Keep together" } else { "Keep apart" }))
  tab.type("First player", words[0])
  tab.type("Second player", words[2])
  tab.click("Save")
}

pub fn move(tab: BrowserTab, name: Str, shirt: Str) {
  tab.click("Move {name}")
  tab.click("Move to {shirt} and lock")
}

// Gives a file to the roster's Restore button.
pub fn choose_file(tab: BrowserTab, text: Str) {
  tab.add_file("club.json", "application/json", text.bytes)
  tab.type(css("input[type=file]"), "club.json")
}

pub fn restore(tab: BrowserTab, day: Matchday) {
  tab.click("Roster")
  choose_file(tab, "\{\"fair_team_picker\": {json.encode(day)}}")
  tab.click("Replace")
}

pub fn saved_day(tab: BrowserTab) -> Matchday {
  json.decode<Matchday>(tab.stored(:local, "matchday") else panic("a club is saved"))
}

// Has another tab, which starts on Match day, change the club. This one hasn't heard of that yet,
// and still has its Undo.
pub fn change_unheard(tab: BrowserTab, make_change: fn(BrowserTab)) {
  other = open_blank_tab(browser: "elsewhere")
  other.store(:local, "matchday", tab.stored(:local, "matchday"))
  other.visit("/")
  make_change(other)
  tab.store(:local, "matchday", other.stored(:local, "matchday"), is_heard: false)
  other.close()
}
