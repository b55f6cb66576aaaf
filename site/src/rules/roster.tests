fn roster_of(names: [Str]) -> Roster {
  var roster = Roster()
  for name in names { roster.add(Player { id: 0, name }) }
  roster
}

test "a name is trimmed, and can't be blank or someone else's" {
  expect roster_of([" Zoë ", "Zoe"]).players.map(player => player.name) == ["Zoë", "Zoe"]
  expect roster_of(["\u{a0} "]) fails :blank
  expect roster_of(["Zoë", "ZOË "]) fails :taken
}

test "an edit may keep its own name, and leaves the tick alone" {
  var roster = roster_of(["Ann", "Bo"])
  roster.set_present([1], true)
  roster.update(Player { id: 1, name: "BO", attack: 9 })
  expect roster.present() == [Player { id: 1, name: "BO", attack: 9, is_present: true }]
  expect roster.update(Player { id: 1, name: "ann" }) fails :taken
}

test "the id of someone who has left isn't given out again" {
  var roster = roster_of(["Ann", "Bo"])
  roster.remove(1)
  roster.add(Player { id: 0, name: "Cy" })
  expect roster.players.map(player => player.id) == [0, 2]
}

test "a saved roster that has a name twice isn't loaded" {
  saved = json.encode(roster_of(["Ann", "Bo"]))
  expect json.try_decode<Roster>(saved.replace("Bo", "Cy")) == roster_of(["Ann", "Cy"])
  expect json.try_decode<Roster>(saved.replace("Bo", "Ann")) is none
}
