import test_tabs { css }
import ../visits { names_on, open_teams }

with test_tabs

test "a shirt that's dragged to another pitch is locked there" {
  tab = open_teams(red: ["Di", "Ann"], blue: ["Bo"])
  tab.drag("Lock Di", css(".pitch.shirt-blue"))
  expect names_on(tab, "blue") == ["Bo", "Di"] and tab.texts(css(".locked .name")) == ["Di"]
}

test "a drag does nothing if it's canceled, or ends on its own pitch or off the grass" {
  (ending, is_canceled) =
    each((".pitch.shirt-blue", true), (".pitch.shirt-red", false), ("h1", false))
  tab = open_teams(red: ["Di", "Ann"], blue: ["Bo"])
  tab.hover("Lock Di")
  tab.pointer_down()
  tab.point_at(css(".pitch.shirt-blue"), 30.0, 90.0)
  tab.point_at(css(".pitch.shirt-blue"), 40.0, 90.0)
  expect tab.count(css(".in-hand")) == 1 and tab.count(css(".pitch.target")) == 1
  tab.point_at(css(ending), 20.0, 20.0)
  if is_canceled { tab.press("escape") }
  tab.pointer_up()
  expect names_on(tab, "blue") == ["Bo"] and tab.count(css(".locked, .in-hand, .target")) == 0
}

test "Escape still closes a dialog while nobody is being dragged" {
  tab = open_teams(red: ["Ann"], blue: ["Bo"])
  tab.click("Someone new")
  tab.press("escape")
  expect tab.count(css("dialog")) == 0
}
