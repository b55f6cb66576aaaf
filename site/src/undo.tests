// What Undo and Redo have to leave alone.
import test_tabs { BrowserTab, css }
import ./visits { change_unheard, names_on, open_equals }

with test_tabs

fn toggle(tab: BrowserTab, name: Str) { tab.click(css("input[aria-label={name}]")) }

fn is_away(tab: BrowserTab, name: Str) -> Bool {
  not tab.is_checked(css("input[aria-label={name}]"))
    and not (names_on(tab, "red") + names_on(tab, "blue")).has(name)
}

test "in a tab that was behind, Undo takes back just its own step" {
  tab = open_equals()
  change_unheard(tab, other => toggle(other, "Hal"))
  tab.click("Lock Ann")
  expect tab.texts(css(".locked .name")) == ["Ann"]
  tab.click("Undo")
  expect tab.count(css(".locked")) == 0 and is_away(tab, "Hal") and not is_away(tab, "Gus")
}

test "in a tab that's behind, neither Undo nor Redo erases the change that it missed" {
  button = each("Undo", "Redo")
  tab = open_equals()
  tab.click("Lock Ann")
  if button == "Redo" { tab.click("Undo") }
  change_unheard(tab, other => toggle(other, "Hal"))
  tab.click(button)
  expect is_away(tab, "Hal")
  tab.reload()
  expect is_away(tab, "Hal")
}
