// What Undo and Redo have to leave alone.
import random
import test_tabs { BrowserTab, css, wait }
import ./rules/matchday { Matchday }
import ./visits { change_unheard, names_on, open_equals, saved_day }

with test_tabs

fn toggle(tab: BrowserTab, name: Str) { tab.click(css("input[aria-label={name}]")) }

fn is_away(tab: BrowserTab, name: Str) -> Bool {
  not tab.is_checked(css("input[aria-label={name}]"))
    and not (names_on(tab, "red") + names_on(tab, "blue")).has(name)
}

test "in a tab that was behind, Undo takes back just its own step" {
  tab = open_equals()
  change_unheard(tab, other => toggle(other, "Hal"))
  tab.click("Lock Ann")
  expect tab.texts(css(".locked .name")) == ["Ann"]
  tab.click("Undo")
  expect tab.count(css(".locked")) == 0 and is_away(tab, "Hal") and not is_away(tab, "Gus")
}

test "in a tab that's behind, neither Undo nor Redo erases the change that it missed" {
  button = each("Undo", "Redo")
  tab = open_equals()
  tab.click("Lock Ann")
  if button == "Redo" { tab.click("Undo") }
  change_unheard(tab, other => toggle(other, "Hal"))
  tab.click(button)
  expect is_away(tab, "Hal")
  tab.reload()
  expect is_away(tab, "Hal")
}

test "a tab whose last save failed doesn't erase a change that it missed either" {
  tab = open_equals()
  tab.set_storage_full(true)
  toggle(tab, "Ivy")
  tab.set_storage_full(false)
  change_unheard(tab, other => toggle(other, "Hal"))
  if each(false, true) { toggle(tab, "Gus") }
  tab.click("Undo")
  tab.reload()
  expect is_away(tab, "Hal") and not is_away(tab, "Gus")
}

// Makes one of the changes that Match day has on offer.
fn change_something(tab: BrowserTab, choice: Size) {
  buttons: [Str] = ["Deal again", "3 teams", "Play these teams", "Back to splits", "Finish game"]
  if buttons.get(choice) is some(button) and tab.is_visible(button) {
    tab.click(button)
  } else {
    toggle(tab, if choice % 2 == 0 { "Hal" } else { "Ivy" })
  }
}

type Turn = change | undo | redo

test "Undo and Redo go through just this tab's steps since the last change that it missed" {
  set_time_limit(120s)
  tab = open_equals()
  var rng = random.new(each(0..16)), versions: List<Matchday> = [saved_day(tab)], at = 0
  for _ in 0..14 {
    if rng.below(4) == 0 {
      change_unheard(tab, other => change_something(other, rng.below(7)))
    }

    if saved_day(tab) != versions[at] { (versions, at) = ([saved_day(tab)], 0) }
    match Turn.all[rng.below(Turn.all.size)] {
      :change => {
        change_something(tab, rng.below(7))
        if saved_day(tab) != versions[at] {
          versions = versions[..at + 1] + [saved_day(tab)]
          at += 1
        }
      }
      :undo => {
        tab.press("ctrl+z")
        at = max(at - 1, 0)
      }
      :redo => {
        tab.press("ctrl+shift+z")
        at = min(at + 1, versions.size - 1)
      }
    }

    expect saved_day(tab) == versions[at]
  }
}

fn history_in(tab: BrowserTab) -> List<Text> {
  tab.click("History")
  tab.texts(css(".past-side span"))
}

test "Undo takes back a later step, but not last week's game" {
  tab = open_equals()
  tab.click("Play these teams")
  if each(false, true) { tab.click("Finish game") }
  wait(13h)
  toggle(tab, "Ivy")
  expect not is_away(tab, "Ivy")
  tab.click("Undo")
  expect is_away(tab, "Ivy")
  for _ in 0..4 {
    tab.press("ctrl+z")
    expect history_in(tab) == ["Ann, Bo, Cy, Di", "Ed, Flo, Gus, Hal"]
  }
}

test "Undo takes back the finish of today's game" {
  tab = open_equals()
  for step in ["Play these teams", "Finish game"] { tab.click(step) }
  wait(each(0s, 11h + 59m))
  tab.click("Undo")
  expect tab.is_visible("Game on") and history_in(tab) == []
}
