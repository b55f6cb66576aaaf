// What becomes of a form or a tap that's about a player of a club that has since been replaced.
import json
import test_tabs { css, open_tab, role }
import ./rules/matchday { Matchday }
import ./visits {
  add_player, change_unheard, club_with, open_equals, open_halves, restore, saved_day,
}

with test_tabs

test "a form closes when another tab restores a different club, and changes nobody" {
  club = club_with([], names: ["Zoe", "Yan"])
  tab = open_equals()
  for step in ["Roster", "Edit Ann", role(:button, "Keeper")] { tab.click(step) }
  expect tab.count(css("dialog")) == 1
  restore(open_tab("/"), Matchday(club))
  expect tab.count(css("dialog")) == 0
  expect saved_day(tab).club.roster == club.roster
  expect tab.texts(css(".player")) == ["Yan", "Zoe"]
}

test "a form for a new player outlasts a restore, and adds them only if this tab has heard of it" {
  is_heard = each(true, false)
  club = club_with([], names: ["Zoe", "Yan"])
  tab = open_halves(club_with([]))
  for step in ["Roster", "Add player"] { tab.click(step) }
  tab.type("Name", "Kim")
  if is_heard {
    restore(open_tab("/"), Matchday(club))
  } else {
    change_unheard(tab, other => restore(other, Matchday(club)))
  }

  tab.click("Save")
  expect tab.texts(css(".player")).join(" ") == if is_heard { "Kim Yan Zoe" } else { "Yan Zoe" }
  expect tab.is_visible("Nothing was changed, since another tab has replaced the club.")
    == not is_heard
}

// Each way to act on a player: the taps that lead up to it, and the one that makes the change.
// The first four leave a form open.
const errands: List<(List<Text>, Text)> = [
  (["Roster", "Edit Ann", role(:button, "Keeper")], "Save"),
  (["Roster", "Edit Ann"], "Remove"),
  (["Roster", "Add request"], "Save"),
  (["Move Ann", "Swap with…"], "Swap with Flo"),
  (["Roster"], "Remove the request for Cy and Di"),
  (["Move Ann"], "Move to Blue and lock"),
  (["Move Ann"], "Not playing"),
  ([], "Hal"),
]

type Replacement = heard | unheard | undone

// The other club has the same ids, teams and request, so every errand would work on it.
test "however the club is replaced, nothing that was begun before it changes anyone" {
  set_time_limit(120s)
  (at, replacement) = (each(0..errands.size), each(Replacement.heard, :unheard, :undone))
  if at >= 4 and replacement != :unheard { return }
  (steps, last) = errands[at]
  tab = open_halves(club_with(["Cy + Di"]))
  own = saved_day(tab)
  other = json.decode<Matchday>(json.encode(own).replace("Ann", "Zoe"))
  second = open_tab("/")
  if replacement == :undone {
    for day in [other, own] { restore(second, day) }
  }

  for step in steps { tab.click(step) }
  if steps.has("Add request") {
    tab.type("First player", "Ann")
    tab.type("Second player", "Bo")
  }

  expect tab.is_visible(last)
  match replacement {
    :heard => restore(second, other)
    :unheard => change_unheard(tab, elsewhere => restore(elsewhere, other))
    :undone => second.click("Undo")
  }

  replaced = saved_day(tab)
  expect replaced.club.roster == other.club.roster
  if replacement == :unheard { tab.click(last) }
  expect tab.count(css("dialog")) == 0
  expect saved_day(tab) == replaced
  expect tab.is_visible("Nothing was changed, since another tab has replaced the club.")
    == (replacement == :unheard)
}

test "a form for a player whom Undo took away doesn't change the next one who's added" {
  tab = open_equals()
  add_player(tab, "Jo")
  with_jo = tab.stored(:local, "matchday")
  tab.click("Undo")
  add_player(tab, "Kim")
  with_kim = tab.stored(:local, "matchday")

  // Now it's a tab that heard of Jo, and of nothing since.
  tab.store(:local, "matchday", with_jo)
  for step in ["Edit Jo", role(:button, "Keeper")] { tab.click(step) }
  tab.store(:local, "matchday", with_kim, is_heard: false)
  tab.click(each("Save", "Remove"))
  expect tab.stored(:local, "matchday") == with_kim
}
