// What Undo and Redo have to leave alone.
import random
import test_tabs { BrowserTab, css, role, wait }
import ./rules/matchday { Matchday }
import ./visits {
  change_unheard, club_with, history_in, names_on, open_equals, open_halves, open_sample, restore,
  saved_day, toggle,
}

with test_tabs

fn is_away(tab: BrowserTab, name: Str) -> Bool {
  not tab.is_checked(css("input[aria-label={name}]"))
    and not (names_on(tab, "red") + names_on(tab, "blue")).has(name)
}

test "Undo goes back a hundred steps, and no further" {
  set_time_limit(120s)
  tab = open_halves(club_with([]))
  tab.click("Play these teams")
  for _ in 0..101 { toggle(tab, ["Ivy"]) }
  for _ in 0..100 {
    expect not tab.is_disabled("Undo")
    tab.click("Undo")
  }

  expect tab.is_disabled("Undo") and tab.is_visible("Game on")
  expect (names_on(tab, "red") + names_on(tab, "blue")).has("Ivy")
}

test "in a tab that was behind, Undo takes back just its own step" {
  tab = open_equals()
  change_unheard(tab, other => toggle(other, ["Hal"]))
  tab.click("Lock Ann")
  expect tab.texts(css(".locked .name")) == ["Ann"]
  tab.click("Undo")
  expect tab.count(css(".locked")) == 0 and is_away(tab, "Hal") and not is_away(tab, "Gus")
}

test "in a tab that's behind, neither Undo nor Redo erases the change that it missed" {
  button = each("Undo", "Redo")
  tab = open_equals()
  tab.click("Lock Ann")
  if button == "Redo" { tab.click("Undo") }
  change_unheard(tab, other => toggle(other, ["Hal"]))
  tab.click(button)
  expect is_away(tab, "Hal")
  tab.reload()
  expect is_away(tab, "Hal")
}

test "a tab whose last save failed doesn't erase a change that it missed either" {
  tab = open_equals()
  tab.set_storage_full(true)
  toggle(tab, ["Ivy"])
  tab.set_storage_full(false)
  change_unheard(tab, other => toggle(other, ["Hal"]))
  if each(false, true) { toggle(tab, ["Gus"]) }
  tab.click("Undo")
  tab.reload()
  expect is_away(tab, "Hal") and not is_away(tab, "Gus")
}

// Makes one of the changes that Match day has on offer.
fn change_something(tab: BrowserTab, choice: Size) {
  buttons: [Str] = ["Deal again", "3 teams", "Play these teams", "Back to splits", "Finish game"]
  if buttons.get(choice) is some(button) and tab.is_visible(button) {
    tab.click(button)
  } else {
    toggle(tab, [if choice % 2 == 0 { "Hal" } else { "Ivy" }])
  }
}

type Turn = change | undo | redo

test "Undo and Redo go through just this tab's steps since the last change that it missed" {
  set_time_limit(120s)
  tab = open_equals()
  var rng = random.new(each(0..16)), versions: List<Matchday> = [saved_day(tab)], at = 0
  for _ in 0..14 {
    if rng.below(4) == 0 {
      change_unheard(tab, other => change_something(other, rng.below(7)))
    }

    if saved_day(tab) != versions[at] { (versions, at) = ([saved_day(tab)], 0) }
    match Turn.all[rng.below(Turn.all.size)] {
      :change => {
        change_something(tab, rng.below(7))
        if saved_day(tab) != versions[at] {
          versions = versions[..at + 1] + [saved_day(tab)]
          at += 1
        }
      }
      :undo => {
        tab.press("ctrl+z")
        at = max(at - 1, 0)
      }
      :redo => {
        tab.press("ctrl+shift+z")
        at = min(at + 1, versions.size - 1)
      }
    }

    expect saved_day(tab) == versions[at]
  }
}

test "Undo takes back a later step, but not last week's game" {
  tab = open_equals()
  tab.click("Play these teams")
  if each(false, true) { tab.click("Finish game") }
  wait(13h)
  toggle(tab, ["Ivy"])
  expect not is_away(tab, "Ivy")
  tab.click("Undo")
  expect is_away(tab, "Ivy")
  for _ in 0..4 {
    tab.press("ctrl+z")
    expect history_in(tab) == ["Ann, Bo, Cy, Di", "Ed, Flo, Gus, Hal"]
  }
}

test "where Undo stops, the page says why, and Redo still works" {
  tab = open_equals()
  for step in ["Play these teams", "Finish game"] { tab.click(step) }
  toggle(tab, ["Ivy"])
  wait(12h)
  for _ in 0..2 { tab.click("Undo") }
  expect tab.screen().contains("Undo stops here") and tab.is_disabled("Undo")
  tab.click("Redo")
  expect not is_away(tab, "Ivy") and not tab.is_disabled("Undo")
}

test "Undo goes gray only on the press that it refuses, each time that it gets there" {
  tab = open_equals()
  for step in ["Play these teams", "Finish game"] { tab.click(step) }
  wait(12h)
  for _ in 0..2 {
    toggle(tab, ["Ivy"])
    tab.click("Undo")
    expect is_away(tab, "Ivy") and not tab.is_disabled("Undo")
    tab.click("Undo")
    expect tab.is_disabled("Undo")
  }
}

test "Redo can't call off a game that has finished by itself" {
  tab = open_equals()
  for step in ["Play these teams", "Back to splits", "Undo"] { tab.click(step) }
  wait(13h)
  tab.press("ctrl+shift+z")
  expect history_in(tab) == ["Ann, Bo, Cy, Di", "Ed, Flo, Gus, Hal"]
}

test "the sample club can be undone, old games and all" {
  tab = open_sample()
  wait(13h)
  tab.click("Undo")
  expect history_in(tab) == []
}

test "Undo takes back the finish of today's game" {
  tab = open_equals()
  for step in ["Play these teams", "Finish game"] { tab.click(step) }
  wait(each(0s, 11h + 59m))
  tab.click("Undo")
  expect tab.is_visible("Game on") and history_in(tab) == []
}

// `began` has the kickoff of each game in the day's history, which the page itself doesn't keep.
data Version { day: Matchday, began: List<Moment> = [], is_restored: Bool = false }

// A plain model of Undo, in which the page is showing `versions[at]`.
data Timeline { versions: List<Version>, at: Int = 0 }

fn is_old(kickoff: Moment) -> Bool { Clock.now() - kickoff >= 12h }

fn Timeline.add(edit self, day: Matchday) {
  last = copy @versions[@at]
  if day == last.day { return }

  // The only game that's ever forgotten here is the newest.
  var began = copy last.began
  if day.club.games.size < began.size { _ = began.remove(0) }
  if day.club.games.size > began.size and last.day.kickoff is some(kickoff) {
    began.insert(0, kickoff.at)
  }

  @push(Version { day, began })
}

// The backup has no history.
fn Timeline.add_restored(edit self, take backup: Matchday, stamp: Int) {
  backup.restamp(stamp)
  @push(Version { day: backup, is_restored: true })
  @file_old_game()
}

fn Timeline.push(edit self, take version: Version) {
  @versions.truncate(@at + 1)
  @versions.push(version)
  @at += 1
}

// Returns whether there was an old game to file.
fn Timeline.file_old_game(edit self) -> ignorable Bool {
  edit version = @versions[@at]
  kickoff = version.day.kickoff?.at else return false
  if not is_old(kickoff) { return false }
  version.day.finish()
  version.began.insert(0, kickoff)
  true
}

fn Timeline.undo(edit self) {
  if @at == 0 { return }
  (now, earlier) = (@versions[@at], @versions[@at - 1])
  if now.is_restored or now.began.filter(is_old).all(kickoff => earlier.began.has(kickoff)) {
    @at -= 1
    @file_old_game()
  }
}

fn Timeline.redo(edit self) {
  @at = min(@at + 1, @versions.size - 1)
  @file_old_game()
}

type Errand = go_on | call_off | tick | forget | restore | undo | redo | sleep

// Takes the next step of an evening.
fn go_on(tab: BrowserTab) {
  for button in ["Finish game", "Play these teams", "Deal teams", "Tick all"] {
    if tab.is_visible(role(:button, button)) and not tab.is_disabled(button) {
      tab.click(button)
      return
    }
  }
}

test "however much time passes, Undo and Redo take every step but one that would lose an old game" {
  set_time_limit(120s)
  tab = open_equals(red: ["Ann", "Bo"], blue: ["Cy"])
  var model = Timeline { versions: [Version { day: saved_day(tab) }] }
  tab.click("Play these teams")
  backup = saved_day(tab)
  model.add(backup)

  var rng = random.new(each(0..30))
  likely: List<Errand> = [:go_on, :go_on, :go_on, :undo, :undo, :redo, :sleep, :sleep] + Errand.all
  drawn = List.filled_by(12, _ => likely[rng.below(likely.size)])
  for errand in drawn + List.filled(8, Errand.undo) + List.filled(8, Errand.redo) {
    match errand {
      :go_on => go_on(tab)
      :call_off => if tab.is_visible("Back to splits") { tab.click("Back to splits") }
      :tick => toggle(tab, ["Ivy"])
      :forget => if not history_in(tab).is_empty() { tab.click(css(".game:first-of-type button")) }
      :restore => restore(tab, backup)
      :undo => tab.press("ctrl+z")
      :redo => tab.press("ctrl+shift+z")
      :sleep => wait(7h)
    }

    if errand is :forget | :restore { tab.click("Match day") }
    match errand {
      :undo => model.undo()
      :redo => model.redo()
      :sleep => if model.file_old_game() { model.versions.truncate(model.at + 1) }
      :restore => model.add_restored(backup, saved_day(tab).club.stamp)
      else => model.add(saved_day(tab))
    }

    wait(2m)
    expect saved_day(tab) == model.versions[model.at].day
  }
}
