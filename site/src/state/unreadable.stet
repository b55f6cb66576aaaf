// Saves that can't be read, each of which is kept until it's discarded.
part of state

// The text of each save that can't be read.
pub var unreadable = unreadable_texts()
live other_tabs = storage.watch(slot_key, on.outside_change: @unreadable = unreadable_texts())

fn unreadable_texts() -> List<Text> {
  Set.of(unreadable_keys().filter_map(key => Storage.get(:local, key))).keys()
}

// Before the slot saves over such a text, it copies it to "matchday.unread", or if that's taken, to
// "matchday.unread.2" and so on. If there's no room for the copy, the save fails.
fn unreadable_keys() -> List<Text> {
  var keys = Storage.keys(:local).filter(key => key.starts_with("{slot_key}.unread"))

  // The slot's own is_unreadable can miss this, in a tab whose last save failed.
  if Storage.get(:local, slot_key) is some(text) and json.try_decode<Matchday>(text) is none {
    keys.push(slot_key)
  }

  keys
}

pub fn discard_unreadable(text: Text) {
  current = copy @day
  for key in unreadable_keys() {
    if Storage.get(:local, key) != text { continue }
    _ = Storage.set(:local, key, none)

    // The page may have a club that it hasn't been able to save there.
    if key == slot_key { @saved.set(current) }
  }

  @unreadable = unreadable_texts()
}
