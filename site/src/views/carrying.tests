import json
import test_tabs { BrowserTab, css, wait }
import ../visits { names_on, open_teams, saved_day }

with test_tabs

test "a shirt that's dragged to another pitch is locked there" {
  tab = open_teams(red: ["Di", "Ann"], blue: ["Bo"])
  tab.drag("Lock Di", css(".pitch.shirt-blue"))
  expect names_on(tab, "blue") == ["Bo", "Di"] and tab.texts(css(".locked .name")) == ["Di"]
}

test "a drag does nothing if it's canceled, or ends on its own pitch or off the grass" {
  (ending, is_canceled) =
    each((".pitch.shirt-blue", true), (".pitch.shirt-red", false), ("h1", false))
  tab = open_teams(red: ["Di", "Ann"], blue: ["Bo"])
  tab.hover("Lock Di")
  tab.pointer_down()
  tab.point_at(css(".pitch.shirt-blue"), 30.0, 90.0)
  tab.point_at(css(".pitch.shirt-blue"), 40.0, 90.0)
  expect tab.count(css(".in-hand")) == 1 and tab.count(css(".pitch.target")) == 1
  tab.point_at(css(ending), 20.0, 20.0)
  if is_canceled { tab.press("escape") }
  tab.pointer_up()
  expect names_on(tab, "blue") == ["Bo"] and tab.count(css(".locked, .in-hand, .target")) == 0
}

test "a drag ends if the club is replaced" {
  tab = open_teams(red: ["Di", "Ann"], blue: ["Bo"])
  tab.hover("Lock Di")
  tab.pointer_down()
  for x in [30.0, 40.0] { tab.point_at(css(".pitch.shirt-blue"), x, 90.0) }
  expect tab.count(css(".in-hand")) == 1
  var other = saved_day(tab)
  other.restamp(1)
  tab.store(:local, "matchday", json.encode(other))
  tab.pointer_up()
  expect saved_day(tab) == other and tab.count(css(".in-hand, .target")) == 0
}

// Puts a finger on Di's shirt, on a phone's screen that has room to scroll.
fn touch_di() -> BrowserTab {
  tab = open_teams(red: ["Di", "Ann"], blue: ["Bo"])
  tab.resize(390, 800)
  tab.finger_down("Lock Di", 15.0, 15.0)
  tab
}

fn pitch_top(tab: BrowserTab) -> F64 { tab.bounding_box(css(".pitch.shirt-red")).y }

test "a finger that rests on a shirt drags it to another pitch, and the page doesn't scroll" {
  tab = touch_di()
  top = pitch_top(tab)
  wait(1s)
  tab.finger_move(css(".pitch.shirt-blue"), 40.0, 60.0)
  expect tab.texts(css(".in-hand")) == ["Di"] and tab.count(css(".pitch.shirt-blue.target")) == 1
  expect pitch_top(tab) == top
  tab.finger_up()
  expect names_on(tab, "blue") == ["Bo", "Di"] and tab.texts(css(".locked .name")) == ["Di"]
  expect tab.count(css(".in-hand, .target")) == 0
}

test "a finger that moves at once scrolls the page, and moves nobody" {
  tab = touch_di()
  top = pitch_top(tab)
  tab.finger_move(css(".pitch.shirt-blue"), 10.0, 10.0)
  tab.finger_up()
  expect pitch_top(tab) < top
  expect names_on(tab, "blue") == ["Bo"] and tab.count(css(".locked, .in-hand, .target")) == 0
}

test "a drag by finger does nothing if it's interrupted" {
  tab = touch_di()
  wait(1s)
  tab.finger_move(css(".pitch.shirt-blue"), 40.0, 60.0)
  expect tab.count(css(".in-hand")) == 1
  tab.cancel_touch()
  expect names_on(tab, "blue") == ["Bo"] and tab.count(css(".locked, .in-hand, .target")) == 0
}

test "a tap locks a player where they are, and another unlocks them" {
  tab = touch_di()
  tab.finger_up()
  expect tab.texts(css(".pitch.shirt-red .locked .name")) == ["Di"]
  tab.tap("Lock Di")
  expect tab.count(css(".locked, .in-hand")) == 0
}

test "Escape still closes a dialog while nobody is being dragged" {
  tab = open_teams(red: ["Ann"], blue: ["Bo"])
  tab.click("Someone new")
  tab.press("escape")
  expect tab.count(css("dialog")) == 0
}
