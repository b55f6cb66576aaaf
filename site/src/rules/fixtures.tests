// Short ways for tests to write teams.
import ./player { Player, Position, Rating }
import ./seating { Seat, Team, TeamCount }
import ./split { Split }

// Reads a sketch such as "Ko oo", which has a word for each team. A "k" is a keeper and an "o" is
// an outfield player, and a capital means that they're locked.
pub fn sketch(text: Str) -> List<Seat> {
  var seats = List<Seat>()
  for team, word in text.split(' ').list() {
    for letter in word.bytes {
      position: Position = if letter is 'k' | 'K' { :keeper } else { :midfielder }
      player = Player { id: seats.size, name: "P{seats.size}", position, is_present: true }
      seats.push(Seat { player, team, is_locked: letter is 'K' | 'O' })
    }
  }

  seats
}

pub fn split_of(seats: [Seat], team_count: TeamCount = 2) -> Split {
  Split.from_draft(seats, team_count, _ => 0)
}

pub fn rated(
  id: Int,
  position: Position,
  attack: Rating,
  defense: Rating,
  stamina: Rating,
) -> Player {
  Player { id, name: "P{id}", position, attack, defense, stamina, is_present: true }
}
