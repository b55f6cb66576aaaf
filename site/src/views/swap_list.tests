import test_tabs { BrowserTab, css, open_blank_tab, open_tab }
import ../rules/player { Player }
import ../visits {
  change_unheard, club_with, history_after_finish, names_on, news_on, open_equals, open_halves,
  open_split, open_teams, saved_day, toggle,
}

with test_tabs

fn open_swap_list(tab: BrowserTab, name: Str) {
  tab.click("Move {name}")
  tab.click("Swap with…")
}

fn swap(tab: BrowserTab, one: Str, other: Str) {
  open_swap_list(tab, one)
  tab.click("Swap with {other}")
}

fn listed_under(tab: BrowserTab, shirt: Str) -> List<Text> {
  tab.texts(css("dialog section[aria-label={shirt}] button"))
}

fn is_list_open(tab: BrowserTab) -> Bool { tab.count(css("dialog.swap-list")) == 1 }

fn locked_in(tab: BrowserTab) -> List<Text> { tab.texts(css(".locked .name")).sorted() }

test "a swap may widen the gap, locks nobody, is saved, and is undone in one step" {
  tab = open_halves(club_with([], ratings: [("Ann", 9), ("Ed", 7)]))
  expect tab.texts(css(".verdict"))[0] == "Slight edge 9% gap"
  swap(tab, "Ann", "Flo")
  expect names_on(tab, "red") == ["Bo", "Cy", "Di", "Flo"] and not is_list_open(tab)
  expect tab.texts(css(".verdict"))[0] == "Uneven 24% gap" and locked_in(tab) == []
  expect news_on(tab) == ["Ann moves to Blue", "Flo moves to Red"]

  tab.click("Undo")
  expect names_on(tab, "red") == ["Ann", "Bo", "Cy", "Di"] and tab.is_disabled("Undo")
  expect tab.texts(css(".verdict"))[0] == "Slight edge 9% gap"
  tab.click("Redo")
  tab.reload()
  expect names_on(tab, "red") == ["Bo", "Cy", "Di", "Flo"]
}

test "the list has everyone on the other teams, and closing it changes nothing" {
  tab = open_split(club_with([]), ["Ann", "Bo", "Cy"], ["Di", "Ed", "Flo"], yellow: ["Gus", "Hal"])
  before = (tab.screen(), tab.stored(:local, "matchday"))
  open_swap_list(tab, "Ann")
  expect tab.texts(css("dialog :is(h2, h3, button)"))
    == ["Swap Ann with…", "Cancel", "Blue", "Di", "Ed", "Flo", "Yellow", "Gus", "Hal"]
  if each(false, true) { tab.click("Cancel") } else { tab.press("escape") }
  expect (tab.screen(), tab.stored(:local, "matchday")) == before and tab.is_focused("Move Ann")

  swap(tab, "Ann", "Hal")
  expect names_on(tab, "red") == ["Bo", "Cy", "Hal"] and names_on(tab, "yellow") == ["Ann", "Gus"]
  expect names_on(tab, "blue") == ["Di", "Ed", "Flo"]
}

test "the list is in order of name, and shows nothing else of the players" {
  tab = open_teams(red: ["Fay", "Di", "Ann"], blue: ["Ed", "Cy", "Bo"])
  open_swap_list(tab, "Cy")
  expect listed_under(tab, "Red") == ["Ann", "Di", "Fay"]
  expect tab.texts(css("dialog")).map(text => text.replace(" ", ""))
    == ["SwapCywith…CancelRedAnnDiFay"]
}

test "a locked player doesn't swap, and others swap around the locks" {
  tab = open_equals()
  for name in ["Ann", "Ed"] { tab.click("Lock {name}") }
  before = saved_day(tab)
  for (one, other, locked) in [("Ann", "Flo", "Ann"), ("Bo", "Ed", "Ed")] {
    swap(tab, one, other)
    expect tab.is_visible("{locked} is locked, and can't swap. Tap their shirt to unlock them.")
    expect tab.texts(css("[aria-description=Locked]")) == ["Ed"]
    tab.click("Cancel")
    expect saved_day(tab) == before and news_on(tab) == []
  }

  swap(tab, "Bo", "Flo")
  expect names_on(tab, "red") == ["Ann", "Cy", "Di", "Flo"] and locked_in(tab) == ["Ann", "Ed"]
}

test "the only keeper swaps with a forward, and a defender does too" {
  var club = club_with([], keepers: ["Ann"])
  club.roster.update(Player { id: 1, name: "Bo", position: :defender })
  club.roster.update(Player { id: 4, name: "Ed", position: :forward })
  club.roster.update(Player { id: 5, name: "Flo", position: :forward })
  tab = open_halves(club)
  expect tab.count(css(".shirt-blue .no-keeper")) == 1
  swap(tab, "Ann", "Ed")
  expect tab.texts(css(".shirt-blue .line.keeper .name")) == ["Ann"]
  expect tab.texts(css(".shirt-red .line.forward .name")) == ["Ed"]
  expect tab.texts(css(".shirt-red .line.keeper li")) == ["No keeper, so take turns"]

  swap(tab, "Bo", "Flo")
  expect tab.texts(css(".shirt-blue .line.defender .name")) == ["Bo"]
  expect tab.texts(css(".shirt-red .line.forward .name")) == ["Ed", "Flo"]
}

test "a swap doesn't put both keepers on one team, and another can be picked instead" {
  tab = open_halves(club_with([], keepers: ["Ann", "Ed"]))
  before = saved_day(tab)
  swap(tab, "Ann", "Flo")
  expect tab.is_visible(
    "They can't swap, since Ann is Red's only keeper, and Blue has one already."
  )
  expect saved_day(tab) == before and tab.is_disabled("Undo")
  tab.click("Swap with Ed")
  expect names_on(tab, "red") == ["Bo", "Cy", "Di", "Ed"]
}

test "a swap may break a request, and another may mend it" {
  tab = open_halves(club_with(["Ann + Bo", "Cy / Gus"]))
  swap(tab, "Ann", "Ed")
  expect tab.texts(css(".keeps"))[0] == "Keeps 1 of 2 requests"
  expect tab.texts(css(".broken li")) == ["Keep together Ann and Bo"]
  swap(tab, "Bo", "Flo")
  expect names_on(tab, "red") == ["Cy", "Di", "Ed", "Flo"]
  expect tab.texts(css(".keeps"))[0] == "Keeps 2 of 2 requests"
}

test "in a game, the display, the message and the record follow a swap" {
  tab = open_equals()
  tab.click("Play these teams")
  wall = open_tab("/display")
  toggle(tab, ["Hal"])
  swap(tab, "Ann", "Ed")
  expect wall.texts(css(".shirt-red li")) == ["Bo", "Cy", "Di", "Ed"]
  expect wall.texts(css(".shirt-blue li")) == ["Ann", "Flo", "Gus"]
  wall.click("Copy for the group chat")
  expect wall.copied() == "🔴 Red: Bo, Cy, Di, Ed\n\n🔵 Blue: Ann, Flo, Gus"
  expect history_after_finish(tab) == ["Bo, Cy, Di, Ed", "Ann, Flo, Gus, Hal"]
}

test "someone whom leavers sent across counts for the side that a swap then gives them" {
  tab = open_split(club_with([]), ["Ann", "Bo"], ["Cy", "Di", "Ed"], yellow: ["Flo", "Gus"])
  tab.click("Play these teams")
  for name in ["Cy", "Di"] { tab.click("Lock {name}") }
  toggle(tab, ["Bo"])
  expect names_on(tab, "red") == ["Ann", "Ed"]
  swap(tab, "Ed", "Gus")
  expect history_after_finish(tab) == ["Ann, Bo, Gus", "Cy, Di", "Ed, Flo"]
}

test "an open list follows another tab" {
  tab = open_equals()
  tab.click("Play these teams")
  open_swap_list(tab, "Ann")
  other = open_tab("/")
  toggle(other, ["Flo"])
  expect listed_under(tab, "Blue") == ["Ed", "Gus", "Hal"]
  expect names_on(tab, "red").has("Ann") and names_on(tab, "blue") == ["Ed", "Gus", "Hal"]

  // It doesn't come back with a player who has been away.
  toggle(other, ["Ann", "Ann"])
  expect tab.is_visible("Move Ann") and not is_list_open(tab)
}

const gone = "They can't swap, since they're no longer both playing."

test "a tab that's behind is refused, and catches up with the other tab" {
  cases: [(List<Text>, Str)] = [
    ([css("input[aria-label=Flo]")], gone),
    ([css("input[aria-label=Ann]")], gone),
    (["Finish game"], gone),
    (["Lock Flo"], "Flo is locked, and can't swap. Tap their shirt to unlock them."),
    (
      ["Move Bo", "Swap with…", "Swap with Flo"],
      "They can't swap, since they're now on the same team.",
    ),
  ]
  (steps, reason) = cases[each(0..5)]
  tab = open_equals()
  tab.click("Play these teams")
  change_unheard(tab, other => for step in steps { other.click(step) })
  before = saved_day(tab)
  swap(tab, "Ann", "Flo")
  expect tab.is_visible(reason) and saved_day(tab) == before
  expect tab.count(css("[aria-label='Swap with Flo']:not([aria-description])")) == 0
}

test "undoing a swap in a tab that was behind leaves the other tab's change" {
  tab = open_equals()
  change_unheard(tab, other => toggle(other, ["Hal"]))
  swap(tab, "Ann", "Flo")
  tab.click("Undo")
  expect names_on(tab, "red") == ["Ann", "Bo", "Cy", "Di"]
  expect names_on(tab, "blue") == ["Ed", "Flo", "Gus"]
}

test "with the storage full, one swap builds on another" {
  tab = open_equals()
  tab.set_storage_full(true)
  swap(tab, "Ann", "Ed")
  swap(tab, "Bo", "Flo")
  expect names_on(tab, "red") == ["Cy", "Di", "Ed", "Flo"]
}

test "a long list with a long name fits a phone, and works by touch" {
  set_time_limit(120s)
  tab = open_blank_tab()
  tab.add_touch_screen()
  tab.resize(360, 640)
  tab.visit("/")
  for step in ["Try it with a sample club", "Someone new"] { tab.tap(step) }
  long_name = "Zuleika-Maximiliana Featherstonehaughcholmondeley"
  tab.type("Name", long_name)
  for step in ["Save", "Tick all", "4 teams", "Deal teams", "Play these teams"] { tab.tap(step) }
  shirt = if names_on(tab, "red").has(long_name) { "blue" } else { "red" }
  name = names_on(tab, shirt).first_where(name => not ["Dev", "Jo", "Vik"].has(name))
    else panic("there's an outfield player")
  for step in ["Move {name}", "Swap with…"] { tab.tap(step) }
  box = tab.bounding_box(css("dialog"))
  expect box.x >= 0 and box.x + box.width <= 360 and box.y >= 0 and box.y + box.height <= 640
  expect not tab.overflows_horizontally(css("dialog"))
  tab.tap("Swap with {long_name}")
  expect names_on(tab, shirt).has(long_name) and not is_list_open(tab)
}
