fn names_in(text: Str) -> List<Text> {
  reading = read_list(text, Roster())
  expect reading.unclear_lines.is_empty()
  reading.players.map(player => player.name)
}

test "list markers, blank lines and empty cells are passed over" {
  expect names_in("1. Ann\r\n2) Bo B.\n\n- Mary-Jo\n• Nan\n, Ed ,\n\t,\n12.")
    == ["Ann", "Bo B.", "Mary-Jo", "Nan", "Ed"]
}

test "a position and ratings may follow a name" {
  expect read_list("Ann, GK\nBo\tStriker\t9\t2\t7\nCy, 1, 10, 3", Roster()).players == [
    Player { id: 0, name: "Ann", position: :keeper },
    Player { id: 0, name: "Bo", position: :forward, attack: 9, defense: 2, stamina: 7 },
    Player { id: 0, name: "Cy", attack: 1, defense: 10, stamina: 3 },
  ]
}

test "a line that could be misread is set aside" {
  line = each("Ann, 7", "Ann, GK, 1, 2, 11", "Ann, 1, 2.5, 3", "Ann, wing, 1, 2, 3", "7")
  expect read_list(line, Roster()) == Reading { unclear_lines: [line] }
}

test "the roster takes whoever is read" (text: Text) {
  var roster = Roster()
  for player in read_list(text, Roster()).players { roster.add(player) }
}
