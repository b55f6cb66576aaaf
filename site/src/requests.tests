// What requests do to Match day.
import test_tabs { BrowserTab, css }
import ./rules/club { Club }
import ./rules/fixtures { game_of }
import ./rules/player { Player, Rating }
import ./visits {
  ask, club_with, history_after_finish, move, names_on, news_on, open_club, open_halves, saved_day,
  start_game, toggle,
}

with test_tabs

fn broken_in(tab: BrowserTab) -> List<Text> { tab.texts(css(".broken li")) }

test "a split counts the requests that apply, and those that it breaks are named in order" {
  tab = open_halves(club_with([
    "Di + Ed", "Ivy + Ann", "Ann + Bo", "Jo / Ivy", "Bo / Cy", "Cy / Hal",
  ]))
  expect tab.texts(css(".keeps")) == ["Keeps 2 of 4 requests"]
  expect broken_in(tab) == ["Keep together Di and Ed", "Keep apart Bo and Cy"]
  tab.click("Play these teams")
  expect broken_in(tab) == ["Keep together Di and Ed", "Keep apart Bo and Cy"]
  toggle(tab, ["Di"])
  expect broken_in(tab) == ["Keep apart Bo and Cy"]
}

test "Match day says nothing of requests when none applies" {
  tab = open_halves(club_with(["Ivy + Ann"]))
  expect tab.screen() == open_halves(club_with([])).screen()
}

test "a new request moves nobody, and is named as broken even after a reload" {
  tab = open_halves(club_with([]))
  if each(false, true) { tab.click("Play these teams") }
  tab.click("Roster")
  ask(tab, "Ann / Bo")
  tab.click("Match day")
  expect names_on(tab, "red") == ["Ann", "Bo", "Cy", "Di"] and news_on(tab) == []
  tab.reload()
  expect broken_in(tab) == ["Keep apart Ann and Bo"]
}

// Who's here, the display and the group chat's message.
fn public_parts(requests: [Str]) -> List<Text> {
  tab = start_game(open_halves(club_with(requests)))
  ticks = tab.texts(css(".attendance"))
  for step in ["Show everyone", "Copy for the group chat"] { tab.click(step) }
  ticks + [tab.screen(), tab.copied() else panic("it was copied")]
}

test "the players see nothing of the requests" {
  expect public_parts(["Ann + Bo", "Cy / Di", "Di + Hal"]) == public_parts([])
}

fn deal_for(club: Club) -> BrowserTab {
  tab = open_club(club)
  tab.click("Deal teams")
  tab
}

// The player's team in each split on offer, as its names in the roster's order.
fn teams_of(tab: BrowserTab, name: Str) -> List<List<Text>> {
  saved_day(tab).offers.map(offer => {
    own = offer.seats.first_where(seat => seat.player.name == name) else panic("they're here")
    offer.members(own.team).map(seat => seat.player.name)
  })
}

fn are_always_together(tab: BrowserTab, one: Str, other: Str) -> Bool {
  teams_of(tab, one).all(team => team.has(other))
}

fn are_always_apart(tab: BrowserTab, one: Str, other: Str) -> Bool {
  teams_of(tab, one).all(team => not team.has(other))
}

test "every deal keeps the requests, from week to week and through a rename" {
  tab = open_club(club_with(["Ann + Bo", "Cy / Di"]))
  for deal in 0..6 {
    tab.click(if deal == 0 { "Deal teams" } else { "Deal again" })
    expect tab.texts(css(".keeps")) == List.filled(3, "Keeps 2 of 2 requests")
    expect are_always_together(tab, "Ann", "Bo") and are_always_apart(tab, "Cy", "Di")
  }

  for step in ["Play these teams", "Finish game"] { tab.click(step) }
  tab.reload()
  for step in ["Roster", "Edit Ann"] { tab.click(step) }
  tab.type("Name", "Anna")
  for step in ["Save", "Match day"] { tab.click(step) }
  toggle(tab, ["Anna", "Bo", "Cy", "Ed", "Flo", "Gus", "Hal"])
  tab.click("Deal teams")
  expect tab.texts(css(".keeps")) == List.filled(3, "Keeps 1 of 1 request")
  expect are_always_together(tab, "Anna", "Bo")
}

test "of requests that contradict each other, the lowest gives way" {
  tab = deal_for(club_with(["Ann + Bo", "Bo + Cy", "Ann / Cy"]))
  expect are_always_together(tab, "Ann", "Bo") and are_always_together(tab, "Ann", "Cy")
  expect broken_in(tab) == ["Keep apart Ann and Cy"]

  before = saved_day(tab).offers
  for step in ["Roster", "Move Keep apart: Ann and Cy"] { tab.click(step) }
  for key in ["up", "up", "enter"] { tab.press(key) }
  expect tab.texts(css(".request"))[0] == "Keep apart Ann and Cy"
    and saved_day(tab).offers == before

  for step in ["Match day", "Deal again"] { tab.click(step) }
  expect are_always_together(tab, "Ann", "Bo") and are_always_apart(tab, "Ann", "Cy")
  expect broken_in(tab) == ["Keep together Bo and Cy"]
}

test "even sizes come before a request, even if that leaves one split to offer" {
  tab = deal_for(club_with(["Ann + Bo", "Bo + Cy", "Cy + Di", "Di + Ed"]))
  expect teams_of(tab, "Ann") == [["Ann", "Bo", "Cy", "Di"]]
  expect tab.texts(css(".keeps")) == ["Keeps 3 of 4 requests"]
  expect tab.has_text(css(".teams"), "That takes more players, or fewer locks or requests.")
  toggle(tab, ["Ivy"])
  tab.click("Deal again")
  expect teams_of(tab, "Ann") == [["Ann", "Bo", "Cy", "Di", "Ed"]]
  expect tab.texts(css(".keeps")) == ["Keeps 4 of 4 requests"]
}

test "three teams have room for three of four pairs, whether they're chosen before or after a deal" {
  tab = open_club(club_with(["Ann + Bo", "Cy + Di", "Ed + Flo", "Gus + Hal"]))
  for step in each(["3 teams", "Deal teams"], ["Deal teams", "3 teams"]) { tab.click(step) }
  expect tab.texts(css(".keeps")) == List.filled(3, "Keeps 3 of 4 requests")
  expect are_always_apart(tab, "Gus", "Hal")
}

test "the only two keepers are parted in spite of a request, until they're locked" {
  tab = deal_for(club_with(["Ann + Bo"], keepers: ["Ann", "Bo"]))
  expect are_always_apart(tab, "Ann", "Bo") and broken_in(tab) == ["Keep together Ann and Bo"]
  expect tab.count(css(".suggestion")) == 0
  (on_red, on_blue) = if names_on(tab, "red").has("Ann") { ("Ann", "Bo") } else { ("Bo", "Ann") }
  tab.click("Lock {on_red}")
  move(tab, on_blue, "Red")
  expect tab.texts(css(".keeps")) == List.filled(3, "Keeps 1 of 1 request") and broken_in(tab) == []
}

test "two keepers stay together if there's a third for the other goal" {
  tab = deal_for(club_with(["Ann + Bo"], keepers: ["Ann", "Bo", "Cy"]))
  expect are_always_together(tab, "Ann", "Bo") and are_always_apart(tab, "Ann", "Cy")
}

test "a request comes before strength, and its two are a regular pair only once it's removed" {
  var club = club_with(["Ann + Bo"], ratings: [("Ann", 9), ("Bo", 9)])
  club.games = List.filled(3, game_of([[0, 1], []]))
  tab = deal_for(club)
  expect are_always_together(tab, "Ann", "Bo") and tab.count(css(".parted")) == 0
  expect tab.texts(css(".verdict")) == List.filled(3, "Uneven 29% gap")

  for step in ["Play these teams", "Finish game", "History"] { tab.click(step) }
  expect tab.texts(css(".pairs li")) == []
  for step in ["Roster", "Remove the request for Ann and Bo", "History"] { tab.click(step) }
  expect tab.texts(css(".pairs strong, .pairs .badge")) == ["Ann & Bo", "4 games"]
}

test "the requests choose who makes room for a move, and nobody follows a partner until a deal" {
  tab = start_game(open_halves(club_with(["Ann + Bo", "Ed + Flo", "Flo + Gus"])))
  move(tab, "Ann", "Blue")
  expect news_on(tab) == ["Ann moves to Blue", "Hal moves to Red"]
  expect broken_in(tab) == ["Keep together Ann and Bo"] and tab.count(css(".suggestion")) == 0

  for step in ["Back to splits", "Deal again"] { tab.click(step) }
  for offer in saved_day(tab).offers {
    expect [0, 1, 4, 5, 6].map(id => offer.seats[id].team) == [1, 1, 0, 0, 0]
  }
}

test "the requests choose who makes up for leavers, and the record has them where they were" {
  tab = start_game(open_halves(club_with(["Ann + Bo", "Ed + Flo", "Flo + Gus"])))
  toggle(tab, ["Cy", "Di"])
  expect news_on(tab) == ["Cy leaves Red", "Di leaves Red", "Hal moves to Red"]
  expect history_after_finish(tab) == ["Ann, Bo, Cy, Di", "Ed, Flo, Gus, Hal"]
}

// The two in the swap that's offered for a request, and what's said of it.
fn remedy_in(tab: BrowserTab) -> List<Text> {
  tab.texts(css("[aria-label='Broken requests'] :is(.who, .gain)"))
}

test "a latecomer joins a partner if that moves nobody, and otherwise a swap is offered" {
  tab = start_game(open_halves(club_with(["Ivy + Ed", "Jo + Ed"], ratings: [
    ("Gus", 7), ("Hal", 7),
  ])))
  toggle(tab, ["Ivy"])
  expect tab.texts(css(".verdict")) == ["Uneven 32% gap"] and broken_in(tab) == []
  suggested = tab.texts(css(".swap .who"))
  expect suggested != [] and not suggested.has("Ivy") and not suggested.has("Ed")
  toggle(tab, ["Jo"])
  expect news_on(tab) == ["Ivy joins Blue", "Jo joins Red"]
  expect broken_in(tab) == ["Keep together Jo and Ed"]
  expect remedy_in(tab) == ["Gus", "Jo", "Mends “Keep together: Jo and Ed”, and leaves a gap of 0%"]
  tab.click("Make this swap")
  expect broken_in(tab) == [] and tab.texts(css(".verdict")) == ["Dead even 0% gap"]
}

test "a swap that mends a request is offered though it widens the gap, in a game or before one" {
  ratings: [(Str, Rating)] = [("Ann", 7), ("Bo", 7), ("Ed", 8), ("Gus", 8), ("Flo", 4), ("Hal", 4)]
  tab = open_halves(club_with([], ratings: ratings))
  if each(false, true) { tab.click("Play these teams") }
  tab.click("Roster")
  ask(tab, "Ann / Bo")
  tab.click("Match day")
  tab.reload()
  expect tab.texts(css(".verdict"))[0] == "Dead even 0% gap"
  expect remedy_in(tab) == ["Ann", "Ed", "Mends “Keep apart: Ann and Bo”, and leaves a gap of 8%"]
  tab.click("Make this swap")
  expect broken_in(tab) == [] and tab.texts(css(".verdict"))[0] == "Slight edge 8% gap"
}

test "a swap that mends two requests names both" {
  tab = open_halves(club_with(["Ann / Bo", "Ann + Ed"]))
  for name in ["Bo", "Ed", "Gus", "Hal"] { tab.click("Lock {name}") }
  expect remedy_in(tab) == [
    "Ann",
    "Flo",
    "Mends “Keep apart: Ann and Bo” and “Keep together: Ann and Ed”, and leaves a gap of 0%",
  ]
  tab.click("Make this swap")
  expect names_on(tab, "red") == ["Bo", "Cy", "Di", "Flo"] and broken_in(tab) == []
}

test "a swap that both mends a request and cuts the gap is offered once" {
  tab = start_game(open_halves(club_with(["Ann / Bo"], ratings: [("Ann", 9), ("Bo", 9)])))
  expect tab.texts(css(".gain")) == ["Mends “Keep apart: Ann and Bo”, and leaves a gap of 0%"]
}

test "ten requests about very long names fit a phone" {
  set_time_limit(120s)
  var club = club_with([
    "Ann + Bo", "Ann + Ed", "Ann / Cy", "Ann / Di", "Ann + Flo", "Bo + Gus", "Cy + Hal", "Ed / Flo",
    "Gus / Hal", "Di + Ed",
  ])

  for id in [0, 1] {
    club.roster.update(Player { id, name: "Featherstonehaugh{id}".repeat(3) })
  }

  tab = open_halves(club)
  tab.resize(360, 740)
  for step in [
    "Roster", "Add request", "Cancel", "Match day", "Play these teams", "Make this swap",
  ] {
    tab.click(step)
    expect not tab.overflows_horizontally(css("html"))
  }
}

test "random clicking and typing never breaks a page that has requests" {
  set_time_limit(120s)
  tab = open_halves(club_with(["Ann + Ed", "Bo / Cy", "Ivy + Ann", "Ed / Ivy"], keepers: [
    "Ann", "Hal",
  ]))
  tab.run_random_steps(100)
}
