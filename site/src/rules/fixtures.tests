// Short ways for tests to write teams.
import time
import ./history { Game, Member, Side }
import ./player { Player, Position, Rating }
import ./request { Request }
import ./seating { Seat, Team, TeamCount }
import ./shirt { Shirt }
import ./split { Split }

// Reads a sketch such as "Ko oo", which has a word for each team. A "k" is a keeper and an "o" is
// an outfield player, and a capital means that they're locked.
pub fn sketch(text: Str) -> List<Seat> {
  var seats = List<Seat>()
  for team, word in text.split(' ').list() {
    for letter in word.bytes {
      position: Position = if letter is 'k' | 'K' { :keeper } else { :midfielder }
      player = Player { id: seats.size, name: "P{seats.size}", position, is_present: true }
      seats.push(Seat { player, team, is_locked: letter is 'K' | 'O' })
    }
  }

  seats
}

pub fn split_of(seats: [Seat], team_count: TeamCount = 2) -> Split {
  Split.from_draft(seats, team_count, _ => 0)
}

pub fn rated(
  id: Int,
  position: Position,
  attack: Rating,
  defense: Rating,
  stamina: Rating,
) -> Player {
  Player { id, name: "P{id}", position, attack, defense, stamina, is_present: true }
}

// A past game whose sides had the players with these ids.
pub fn game_of(sides: [List<Int>]) -> Game {
  Game {
    id: 0,
    day: time.date(Moment.epoch()),
    sides: List.filled_by(sides.size, team => Side {
      shirt: Shirt.all[team],
      members: sides[team].map(id => Member { id, name: "P{id}" }),
    }),
  }
}

pub fn together(first: Int, second: Int) -> Request { Request { first, second, kind: :together } }
pub fn apart(first: Int, second: Int) -> Request { Request { first, second, kind: :apart } }
