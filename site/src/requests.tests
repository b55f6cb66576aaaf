// What requests do to Match day.
import test_tabs { BrowserTab, css }
import ./rules/club { Club }
import ./visits { ask, club_with, names_on, open_halves }

with test_tabs

fn start_game(club: Club) -> BrowserTab {
  tab = open_halves(club)
  tab.click("Play these teams")
  tab
}

fn broken_in(tab: BrowserTab) -> List<Text> { tab.texts(css(".broken li")) }

fn tick(tab: BrowserTab, name: Str) { tab.click(css("input[aria-label={name}]")) }

test "a split counts the requests that apply, and those that it breaks are named in order" {
  tab = open_halves(club_with([
    "Di + Ed", "Ivy + Ann", "Ann + Bo", "Jo / Ivy", "Bo / Cy", "Cy / Hal",
  ]))
  expect tab.texts(css(".keeps")) == ["Keeps 2 of 4 requests"]
  expect broken_in(tab) == ["Keep together Di and Ed", "Keep apart Bo and Cy"]
  tab.click("Play these teams")
  expect broken_in(tab) == ["Keep together Di and Ed", "Keep apart Bo and Cy"]
  tick(tab, "Di")
  expect broken_in(tab) == ["Keep apart Bo and Cy"]
}

test "Match day says nothing of requests when none applies" {
  tab = open_halves(club_with(["Ivy + Ann"]))
  expect tab.screen() == open_halves(club_with([])).screen()
}

test "a new request moves nobody, and is named as broken even after a reload" {
  tab = if each(false, true) { start_game(club_with([])) } else { open_halves(club_with([])) }
  tab.click("Roster")
  ask(tab, "Ann / Bo")
  tab.click("Match day")
  expect names_on(tab, "red") == ["Ann", "Bo", "Cy", "Di"] and tab.count(css(".news li")) == 0
  tab.reload()
  expect broken_in(tab) == ["Keep apart Ann and Bo"]
}

// Who's here, the display and the group chat's message.
fn public_parts(requests: [Str]) -> List<Text> {
  tab = start_game(club_with(requests))
  ticks = tab.texts(css(".attendance"))
  for step in ["Show everyone", "Copy for the group chat"] { tab.click(step) }
  ticks + [tab.screen(), tab.copied() else panic("it was copied")]
}

test "the players see nothing of the requests" {
  expect public_parts(["Ann + Bo", "Cy / Di", "Di + Hal"]) == public_parts([])
}
