import json
import random
import test_tabs { BrowserTab, css, open_tab, role, wait }
import ../rules/matchday { Matchday }
import ../visits { add_player, choose_file, open_club, open_saved, small_club }

with test_tabs

fn cut_save() -> Text {
  whole = json.encode(Matchday(small_club()))
  whole[..whole.size - 1]
}

// Downloads the file that each warning offers.
fn offered(tab: BrowserTab) -> List<Text> {
  wait(2s)  // A browser drops downloads after ten in quick succession.
  earlier = tab.downloads().size
  for at in 1..=tab.count(css(".unreadable")) {
    tab.click(css(".unreadable:nth-of-type({at}) button", text: "Save it as a file"))
  }

  tab.downloads()[earlier..].map(file => file.text())
}

test "an unreadable save is offered as a file, through changes and reloads, until it's discarded" {
  tab = open_saved(cut_save())
  expect tab.has_text(role(:alert), "can't be read") and offered(tab) == [cut_save()]
  add_player(tab, "Hal")
  expect offered(tab) == [cut_save()]
  tab.reload()
  expect tab.is_visible("Edit Hal") and offered(tab) == [cut_save()]
  wall = open_tab("/display")
  expect wall.texts(css("main > :not(header)")) == ["The teams haven't been picked yet."]
  expect not wall.screen().contains("can't be read")

  for step in ["Discard", "Cancel"] { tab.click(step) }
  expect offered(tab) == [cut_save()]
  for step in ["Discard", "Discard it"] { tab.click(step) }
  expect tab.count(role(:alert)) == 0
  tab.reload()
  expect tab.count(role(:alert)) == 0 and tab.is_visible("Edit Hal")
}

type Mishap = damage | change | undo | restore | reload | fill_or_free | discard

test "whatever happens in two tabs, both offer just the unreadable saves that weren't discarded" {
  set_time_limit(120s)
  tabs = [open_saved(cut_save()), open_tab("/")]
  var rng = random.new(each(0..12)), kept: List<Text> = [cut_save()], is_full = false
  for turn in 0..12 {
    tab = tabs[rng.below(2)]
    match Mishap.all[rng.below(Mishap.all.size)] {
      // Damage that overwrote an unreadable save would lose it before the page could act.
      :damage => if not kept.has(tab.stored(:local, "matchday") else "none") and not is_full {
        text = if turn == 5 { "" } else { " Zoë\r\n\"{turn}\n" }
        tab.store(:local, "matchday", text)
        kept.push(text)
      }
      :change => add_player(tab, "P{turn}")
      :undo => tab.press("ctrl+z")
      :restore => {
        tab.click("Roster")
        choose_file(tab, `{"fair_team_picker": {}}`)
        tab.click("Replace")
      }
      :reload => tab.reload()
      :fill_or_free => {
        is_full = not is_full
        for other in tabs { other.set_storage_full(is_full) }
      }
      :discard => if offered(tab).last() is some(gone) {
        tab.click(css(".unreadable:last-of-type button", text: "Discard"))
        tab.click("Discard it")
        kept.retain(text => text != gone)
      }
    }

    for other in tabs { expect offered(other).sorted() == kept.sorted() }
  }
}

test "a save that's discarded before any change stays gone" {
  tab = open_saved(cut_save())
  for step in ["Discard", "Discard it"] { tab.click(step) }
  add_player(tab, "Hal")
  tab.reload()
  expect tab.count(role(:alert)) == 0 and tab.is_visible("Edit Hal")
}

test "discarding keeps the changes that couldn't be saved meanwhile" {
  is_still_full = each(false, true)
  tab = open_saved(cut_save())
  tab.set_storage_full(true)
  add_player(tab, "Hal")
  tab.set_storage_full(is_still_full)
  for step in ["Discard", "Discard it"] { tab.click(step) }
  expect offered(tab) == [] and tab.is_visible("Edit Hal") and not tab.is_disabled("Undo")
  tab.reload()
  expect offered(tab) == [] and tab.is_visible("Edit Hal") == not is_still_full
}

test "a save that an earlier version set aside is offered too" {
  tab = open_club(small_club())
  tab.store(:local, "matchday.unread", cut_save(), is_heard: false)
  tab.reload()
  expect offered(tab) == [cut_save()] and tab.count(css(".tick")) == 7
}

// The check of the layout moves this to Chromium, whose storage has no room for a second copy.
test "a save that's too large to set aside isn't saved over" {
  set_time_limit(120s)
  large = "x".repeat(3_000_000)
  tab = open_saved(large)
  tab.resize(360, 740)
  expect not tab.overflows_horizontally(css("html"))
  add_player(tab, "Hal")
  expect tab.is_visible("Your changes couldn't be saved on this device.")
  tab.reload()
  expect offered(tab) == [large]
}

test "a tab whose last save failed still notices damage, and doesn't save over it" {
  tab = open_club(small_club())
  tab.set_storage_full(true)
  tab.click("Ann")
  tab.set_storage_full(false)
  tab.store(:local, "matchday", cut_save())
  expect offered(tab) == [cut_save()]
  tab.click(each("Bo", "Undo"))
  tab.reload()
  expect offered(tab) == [cut_save()]
}
