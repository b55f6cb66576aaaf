// A standing wish that two players be on the same team, or on different ones.
import json { Json }

pub const max_requests = 10

pub table Kind | label: Str {
  together     | "Keep together"
  apart        | "Keep apart"
}

// `first` and `second` are the players' ids, so a request follows a rename.
pub data Request { first: Int, second: Int, kind: Kind }

pub Request is Json

pub fn Request.names(self, id: Int) -> Bool { @first == id or @second == id }

pub fn Request.is_about(self, one: Int, other: Int) -> Bool {
  (@first == one and @second == other) or (@first == other and @second == one)
}
