import test_tabs { BrowserTab, css, open_blank_tab, open_tab, role }
import time
import ../rules/fixtures { apart }
import ../rules/sample
import ../visits { ask, change_unheard, choose_file, club_with, open_club }

with test_tabs

const earlier_save: Str = embed "../earlier_save.json"
const three: [Str] = ["Ann + Bo", "Cy / Di", "Bo / Ed"]
const ann_bo = "Keep together Ann and Bo"
const cy_di = "Keep apart Cy and Di"
const bo_ed = "Keep apart Bo and Ed"

fn open_requests(requests: [Str]) -> BrowserTab { open_club(club_with(requests), path: "/roster") }

fn list_in(tab: BrowserTab) -> List<Text> { tab.texts(css(".request")) }

test "a new request goes last, and the list outlasts a reload and a rename" {
  tab = open_requests([])
  for request in three { ask(tab, request) }
  tab.reload()
  expect list_in(tab) == [ann_bo, cy_di, bo_ed]
  tab.click("Remove the request for Cy and Di")
  tab.click("Edit Ann")
  tab.type("Name", "Anna")
  tab.click("Save")
  expect list_in(tab) == ["Keep together Anna and Bo", bo_ed]
}

test "a request that's refused says why, and changes nothing" {
  ten = three + ["Jo / Cy", "Jo / Di", "Jo / Ed", "Jo / Flo", "Jo / Gus", "Jo / Hal", "Jo / Ivy"]
  (size, request, reason) = each(
    (3, "Ann + Ann", "A player can't be paired with themselves. Choose two different players."),
    (3, "Bo / Ann", "There's already a request about these two. Remove it first."),
    (10, "Gus + Hal", "The list is full, at 10 requests. Remove one first."),
  )
  tab = open_requests(ten[..size])
  before = tab.stored(:local, "matchday")
  ask(tab, request)
  expect tab.texts(role(:alert)) == [reason] and tab.stored(:local, "matchday") == before
}

test "a request needs both of its players chosen" {
  tab = open_requests([])
  tab.click("Add request")
  tab.type("Second player", "Bo")
  tab.click("Save")
  expect tab.texts(role(:alert)) == ["Choose two players who are on the roster."]
}

test "removing a player takes their requests, and Undo and a backup bring them back in order" {
  tab = open_requests(three)
  for step in ["Edit Bo", "Remove"] { tab.click(step) }
  expect list_in(tab) == [cy_di]
  for step in ["Undo", "Save a backup"] { tab.click(step) }
  expect list_in(tab) == [ann_bo, cy_di, bo_ed]

  phone = open_tab("/roster", browser: "phone")
  choose_file(phone, tab.downloads()[0].text())
  phone.click("Replace")
  expect list_in(phone) == [ann_bo, cy_di, bo_ed]
}

test "a backup whose request names a stranger, or has no known kind, is refused" {
  (good, bad) =
    each((`"second":4`, `"second":10`), (`"together"`, `"near"`), (`,"kind":"apart"`, ""))
  tab = open_requests(three)
  before = tab.stored(:local, "matchday")
  tab.click("Save a backup")
  choose_file(tab, tab.downloads()[0].text().replace(good, bad))
  expect tab.is_visible("That isn't a backup from this page, so nothing has changed.")
  expect tab.stored(:local, "matchday") == before
}

test "an earlier version's backup or save loads with no requests" {
  tab = open_requests(three)
  if each(false, true) {
    choose_file(tab, "\{\"fair_team_picker\": {earlier_save}}")
    tab.click("Replace")
  } else {
    tab.store(:local, "matchday", earlier_save)
  }

  expect tab.is_visible("Edit Fay") and list_in(tab) == []
}

test "two tabs keep each other's requests" {
  tab = open_requests(["Ann + Bo"])
  other = open_tab("/roster")
  ask(tab, "Cy / Di")
  ask(other, "Bo / Ed")
  expect list_in(tab) == [ann_bo, cy_di, bo_ed] and list_in(other) == list_in(tab)
}

test "a tab that's behind removes just the request that's tapped" {
  tab = open_requests(three)
  change_unheard(
    tab,
    other => for step in ["Roster", "Remove the request for Ann and Bo"] { other.click(step) },
  )
  tab.click("Remove the request for Cy and Di")
  expect list_in(tab) == [bo_ed]
}

test "a tab that's behind can't ask about a player who has gone" {
  tab = open_requests([])
  change_unheard(tab, other => for step in ["Roster", "Edit Bo", "Remove"] { other.click(step) })
  ask(tab, "Ann + Bo")
  expect tab.texts(role(:alert)) == ["Choose two players who are on the roster."]
  expect list_in(tab) == []
}

test "a request is moved by two taps on a phone, and Undo puts it back" {
  set_time_limit(120s)
  tab = open_blank_tab()
  tab.add_touch_screen()
  tab.resize(360, 740)
  _ = open_requests(three)
  tab.visit("/roster")
  expect not tab.overflows_horizontally(css("html"))
  tab.tap("Move Keep apart: Bo and Ed")
  tab.tap(css(".request", text: ann_bo))
  expect list_in(tab) == [bo_ed, ann_bo, cy_di]
  tab.tap("Undo")
  expect list_in(tab) == [ann_bo, cy_di, bo_ed]
}

// Whether it's all between the phone's bars, at the top and the bottom of the window.
fn is_in_sight(tab: BrowserTab, target: Str) -> Bool {
  (box, top, bottom) = (
    tab.bounding_box(target),
    tab.bounding_box(css(".shell > header")),
    tab.bounding_box(css(".shell > header nav")),
  )
  box.y >= top.y + top.height and box.y + box.height <= bottom.y
}

test "on a phone, a link at the top of a long roster leads to the requests, each time" {
  set_time_limit(120s)
  tab = open_blank_tab()
  tab.add_touch_screen()
  tab.resize(360, 640)

  // A full list is long enough to be scrolled right up to the top bar.
  var club = sample.club_on(time.date(Clock.now()))
  for id in 0..each(0, 10) { club.roster.add_request(apart(id, id + 1)) }
  _ = open_club(club)
  tab.visit("/")
  tab.tap("Roster")
  link = role(:link, "Requests")
  for _ in 0..2 {
    expect is_in_sight(tab, link) and not is_in_sight(tab, "Add request")
    tab.tap(link)
    expect is_in_sight(tab, "Add request")
    tab.scroll_by(css("html"), 0, -5000)
  }
}

test "a link leads to the requests only if there are players to ask about" {
  tab = open_requests([])
  expect tab.is_visible(role(:link, "Requests"))
  empty = open_tab("/roster", browser: "phone")
  expect empty.is_visible("Add player") and not empty.is_visible(role(:link, "Requests"))
}
