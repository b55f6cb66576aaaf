import ./fixtures { apart, together }

fn roster_of(names: [Str]) -> Roster {
  var roster = Roster()
  for name in names { roster.add(Player { id: 0, name }) }
  roster
}

test "a name is trimmed, and can't be blank or someone else's" {
  expect roster_of([" Zoë ", "Zoe"]).players.map(player => player.name) == ["Zoë", "Zoe"]
  expect roster_of(["\u{a0} "]) fails :blank
  expect roster_of(["Zoë", "ZOË "]) fails :taken
}

test "an edit may keep its own name, and leaves the tick alone" {
  var roster = roster_of(["Ann", "Bo"])
  roster.set_present([1], true)
  roster.update(Player { id: 1, name: "BO", attack: 9 })
  expect roster.present() == [Player { id: 1, name: "BO", attack: 9, is_present: true }]
  expect roster.update(Player { id: 1, name: "ann" }) fails :taken
}

test "the id of someone who has left isn't given out again" {
  var roster = roster_of(["Ann", "Bo"])
  roster.remove(1)
  roster.add(Player { id: 0, name: "Cy" })
  expect roster.players.map(player => player.id) == [0, 2]
}

test "a saved roster that has a name twice isn't loaded" {
  saved = json.encode(roster_of(["Ann", "Bo"]))
  expect json.try_decode<Roster>(saved.replace("Bo", "Cy")) == roster_of(["Ann", "Cy"])
  expect json.try_decode<Roster>(saved.replace("Bo", "Ann")) is none
}

fn roster_with(requests: [Request]) -> Roster {
  var roster = roster_of(["Ann", "Bo", "Cy", "Di", "Ed", "Flo"])
  for request in requests { roster.add_request(request) }
  roster
}

fn ten_requests() -> List<Request> {
  List.filled_by(5, at => together(0, at + 1))
    + List.filled_by(4, at => apart(1, at + 2))
    + [apart(2, 3)]
}

test "a request needs two players whom no other is about, and there's room for ten" {
  expect roster_with(ten_requests()).requests == ten_requests()
  expect roster_with(ten_requests() + [apart(4, 5)]) fails :full
  expect roster_with([together(0, 0)]) fails :same_player
  expect roster_with([together(0, 6)]) fails :unknown_player
  expect roster_with([together(0, 1), each(together(0, 1), apart(1, 0))]) fails :repeated
}

test "a request goes when either of its players does" {
  var roster = roster_with([together(0, 1), apart(2, 3), apart(1, 4)])
  roster.remove(1)
  expect roster.requests == [apart(2, 3)]
}

test "a request is moved above another or to the end, unless either has gone" {
  (a, b, c, gone) = (together(0, 1), apart(2, 3), apart(1, 4), apart(0, 1))
  last: Request? = none
  for (moved, above, wanted) in [
    (c, some(a), [c, a, b]), (a, some(c), [b, a, c]), (a, last, [b, c, a]),
    (gone, some(a), [a, b, c]), (a, some(gone), [a, b, c]),
  ] {
    var roster = roster_with([a, b, c])
    roster.move_request(moved, above)
    expect roster.requests == wanted
  }
}

fn loaded_with(requests: [Request]) -> Roster? {
  saved = json.encode(roster_with([]))
  json.try_decode<Roster>(saved.replace(`"requests":[]`, "\"requests\":{json.encode(requests)}"))
}

test "a saved roster is loaded only with a list that could have been made" {
  expect loaded_with(ten_requests())?.requests == ten_requests()
  expect loaded_with(ten_requests() + [apart(4, 5)]) is none
  expect loaded_with([together(0, 0)]) is none
  expect loaded_with([each(together(0, 6), together(6, 0))]) is none
  expect loaded_with([together(0, 1), each(together(0, 1), apart(1, 0))]) is none
}
