fn names_in(text: Str) -> List<Text> {
  reading = read_list(text, Roster())
  expect reading.refusals.is_empty()
  reading.players.map(player => player.name)
}

test "list markers, blank lines and empty cells are passed over" {
  expect names_in("1. Ann\r\n2) Bo B.\n\n- Mary-Jo\n• Nan\n, Ed ,\n\t,\n12.")
    == ["Ann", "Bo B.", "Mary-Jo", "Nan", "Ed"]
}

test "a row whose name cell is empty is named by its next cell" {
  expect read_list(", GK, 8, 3, 6", Roster()).players
    == [Player { id: 0, name: "GK", attack: 8, defense: 3, stamina: 6 }]
}

test "a position and ratings may follow a name" {
  expect read_list("Ann, GK\nBo\tStriker\t9\t2\t7\nCy, 1, 10, 3", Roster()).players == [
    Player { id: 0, name: "Ann", position: :keeper },
    Player { id: 0, name: "Bo", position: :forward, attack: 9, defense: 2, stamina: 7 },
    Player { id: 0, name: "Cy", attack: 1, defense: 10, stamina: 3 },
  ]
}

test "any other line is refused, with what's wrong" {
  (line, problem) = each(
    ("7", Problem.digit_in_name),
    ("1. 2. Ann", Problem.digit_in_name),
    ("8-3-6 Ann", Problem.digit_in_name),
    ("Ann, GK, 1, 2, 11", Problem.unknown_cell("11")),
    ("Ann, 0, 2, 3", Problem.unknown_cell("0")),
    ("Ann, 1, 2.5, 3", Problem.unknown_cell("2.5")),
    ("Ann, wing, 1, 2, 3", Problem.unknown_cell("wing")),
    ("Ann, GK, 1, 2, 3, Bo", Problem.unknown_cell("Bo")),
    ("Ann, 7", Problem.wrong_count_or_order),
    ("Ann, 1, 2, 3, 4", Problem.wrong_count_or_order),
    ("Ann, 1, 2, 3, GK", Problem.wrong_count_or_order),
    ("Ann, GK, def", Problem.wrong_count_or_order),
  )

  expect read_list(line, Roster()) == Reading { refusals: [Refusal { line, problem }] }
}

test "the roster takes whoever is read" (text: Text) {
  var roster = Roster()
  for player in read_list(text, Roster()).players { roster.add(player) }
}

test "one refused line keeps the good ones out too" {
  var roster = Roster()
  read_list("Ann\nBo, winger\nCy", roster).add_to(edit roster)
  expect roster == Roster()
  read_list("Ann\nCy", roster).add_to(edit roster)
  expect roster.players.map(player => player.name) == ["Ann", "Cy"]
}

test "every form of a good line is read as its player" (
  position: Position?,
  ratings: (Rating, Rating, Rating)?,
) {
  var player = Player { id: 0, name: "Zoë O'Neil-Li (GK)" }
  var cells: List<Text> = [player.name]
  if position is some(named) {
    player.position = named
    cells.push(named.label)
  }

  if ratings is some((attack, defense, stamina)) {
    player = Player { ..player, attack, defense, stamina }
    cells.extend(["{attack}", "{defense}", "{stamina}"])
  }

  for marker in ["", "10. ", "2)", " - ", "•\t"] {
    for gap in [",", " , ", "\t", ",\t,"] {
      expect read_list("{marker}{cells.join(gap)}", Roster()) == Reading { players: [player] }
    }
  }
}

table Unseen  | text: Str {
  word_joiner | "\u{2060}"
  zero_width  | "\u{200b}"
  direction   | "\u{200e}"
  soft_hyphen | "\u{ad}"
  order_mark  | "\u{feff}"
  space       | " "
  no_break    | "\u{a0}"
  thin_space  | "\u{2009}"
}

fn spelled(run: [Unseen]) -> Text { run.map(unseen => unseen.text).join("") }

test "what can't be seen doesn't make a name, whether it's typed, edited or pasted" (
  before: List<Unseen>,
  between: List<Unseen>,
  after: List<Unseen>,
) {
  var roster = Roster()
  read_list("Mary Jo\nMaryjo", roster).add_to(edit roster)
  expect roster.players.size == 2

  double = "{spelled(before)}Mary {spelled(between)}Jo{spelled(after)}"
  expect roster.add(Player { id: 0, name: double }) fails :taken
  expect roster.update(Player { id: 1, name: double }) fails :taken
  expect read_list(double, roster).repeated.size == 1
  expect read_list("{double}\nMary Jo", Roster()).repeated == ["Mary Jo"]

  expect roster.add(Player { id: 0, name: spelled(before) }) fails :blank
  expect read_list("1. {spelled(before)}", roster) == Reading {}
}
