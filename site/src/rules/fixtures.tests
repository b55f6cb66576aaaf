// Short ways for tests to write teams.
import random { Rng }
import time
import ./history { Game, Member, Side }
import ./player { Player, Position, Rating }
import ./request { Request }
import ./seating { Seat, Team, TeamCount }
import ./shirt { Shirt }
import ./split { Split }

// Reads a sketch such as "Ko oo", which has a word for each team. A "k" is a keeper and an "o" is
// an outfield player, and a capital means that they're locked.
pub fn sketch(text: Str) -> List<Seat> {
  var seats = List<Seat>()
  for team, word in text.split(' ').list() {
    for letter in word.bytes {
      position: Position = if letter is 'k' | 'K' { :keeper } else { :midfielder }
      player = Player { id: seats.size, name: "P{seats.size}", position, is_present: true }
      seats.push(Seat { player, team, is_locked: letter is 'K' | 'O' })
    }
  }

  seats
}

pub fn split_of(seats: [Seat], team_count: TeamCount = 2) -> Split {
  Split.from_draft(seats, team_count)
}

pub fn rated(
  id: Int,
  position: Position,
  attack: Rating,
  defense: Rating,
  stamina: Rating,
) -> Player {
  Player { id, name: "P{id}", position, attack, defense, stamina, is_present: true }
}

// A past game whose sides had the players with these ids.
pub fn game_of(sides: [List<Int>]) -> Game {
  Game {
    id: 0,
    day: time.date(Moment.epoch()),
    sides: List.filled_by(sides.size, team => Side {
      shirt: Shirt.all[team],
      members: sides[team].map(id => Member { id, name: "P{id}" }),
    }),
  }
}

pub fn together(first: Int, second: Int) -> Request { Request { first, second, kind: :together } }
pub fn apart(first: Int, second: Int) -> Request { Request { first, second, kind: :apart } }

// Teams of `count` players, with so many keepers and locks that the rules often collide.
pub fn random_split(count: Size, team_count: TeamCount, edit rng: Rng) -> Split {
  (keepers_in_ten, locks_in_ten) = (rng.below(6), rng.below(5))
  var seats = List<Seat>()
  for id in 0..count {
    position: Position = if rng.below(10) < keepers_in_ten { :keeper } else { :forward }
    player = rated(id, position, 1 + rng.below(10), 1 + rng.below(10), 5)
    seats.push(Seat {
      player,
      team: rng.below(team_count),
      is_locked: rng.below(10) < locks_in_ten,
    })
  }

  split_of(seats, team_count: team_count)
}

// Up to ten requests about players whose ids are below `ids`.
pub fn random_requests(ids: Size, edit rng: Rng) -> List<Request> {
  (tries, together_in_four) = (rng.between(1, 14), rng.below(5))
  var found = List<Request>()
  for _ in 0..tries {
    (one, other) = (rng.below(ids), rng.below(ids))
    if one == other or found.size == 10 or found.any(it => it.is_about(one, other)) { continue }
    found.push(
      if rng.below(4) < together_in_four { together(one, other) } else { apart(one, other) }
    )
  }

  found
}

// A "k" for each request that's kept, a "x" for each that's broken, and a "-" for each that doesn't
// apply. So of two ways to seat the same players, the one whose marks sort first is the better.
pub fn marks(seats: [Seat], requests: [Request]) -> Text {
  var text = ""
  for request in requests {
    own = seats.filter(seat => seat.player.id == request.first or seat.player.id == request.second)
    text.add(match (own.size, request.kind) {
      (2, :together) => if own[0].team == own[1].team { "k" } else { "x" }
      (2, :apart) => if own[0].team != own[1].team { "k" } else { "x" }
      else => "-"
    })
  }

  text
}

// Every way to deal these teams' unlocked players that keeps the rules.
pub fn every_deal(base: Split) -> List<List<Seat>> {
  free = List.filled_by(base.seats.size, at => at).filter(at => not base.seats[at].is_locked)
  var found = List<List<Seat>>(), seats = copy base.seats
  for number in 0..base.team_count.pow(free.size) {
    for digit, at in free {
      seats[at].team = number / base.team_count.pow(digit) % base.team_count
    }

    if seating.keeps_rules(seats, base.team_count) { found.push(seats) }
  }

  found
}
