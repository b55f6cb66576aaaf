// A standing wish that two players be on the same team, or on different ones.
import json { Json }
import ./seating { Seat }

pub const max_requests = 10

pub table Kind | label: Str {
  together     | "Keep together"
  apart        | "Keep apart"
}

// Whether two players with such a request could be on these teams.
pub fn Kind.allows(self, team: Int, other_team: Int) -> Bool {
  (team == other_team) == (self == :together)
}

// `first` and `second` are the players' ids, so a request follows a rename.
pub data Request { first: Int, second: Int, kind: Kind }

pub Request is Json

pub fn Request.names(self, id: Int) -> Bool { @first == id or @second == id }

pub fn Request.partner_of(self, id: Int) -> Int {
  if id == @first { @second } else { @first }
}

pub fn Request.is_about(self, one: Int, other: Int) -> Bool {
  (@first == one and @second == other) or (@first == other and @second == one)
}

pub fn Request.applies(self, seats: [Seat]) -> Bool {
  seats.any(seat => seat.player.id == @first) and seats.any(seat => seat.player.id == @second)
}

// A request that doesn't apply isn't broken.
pub fn Request.is_broken(self, seats: [Seat]) -> Bool {
  seats.any(
    one => one.player.id == @first
      and seats.any(other => other.player.id == @second and not @kind.allows(one.team, other.team))
  )
}

pub fn keeps_all(seats: [Seat], requests: [Request]) -> Bool {
  requests.all(request => not request.is_broken(seats))
}
