// A standing wish that two players be on the same team, or on different ones.
import json { Json }
import ./seating { Seat }

pub const max_requests = 10

pub table Kind | label: Str {
  together     | "Keep together"
  apart        | "Keep apart"
}

// `first` and `second` are the players' ids, so a request follows a rename.
pub data Request { first: Int, second: Int, kind: Kind }

pub Request is Json

pub fn Request.names(self, id: Int) -> Bool { @first == id or @second == id }

pub fn Request.is_about(self, one: Int, other: Int) -> Bool {
  (@first == one and @second == other) or (@first == other and @second == one)
}

pub fn Request.applies(self, seats: [Seat]) -> Bool {
  seats.any(seat => seat.player.id == @first) and seats.any(seat => seat.player.id == @second)
}

// Whether its two players could be on these teams.
pub fn Request.allows(self, team: Int, other_team: Int) -> Bool {
  (team == other_team) == (@kind == :together)
}

// A request that doesn't apply isn't broken.
pub fn Request.is_broken(self, seats: [Seat]) -> Bool {
  seats.any(one => one.player.id == @first
    and seats.any(other => other.player.id == @second and not @allows(one.team, other.team)))
}
