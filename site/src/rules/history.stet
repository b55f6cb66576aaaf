// Past games, and who keeps ending up with whom.
import json { Json }
import time
import ./player { Player }
import ./request { Request }
import ./shirt { Shirt }

// Older games stay in the history, but have no say in a deal.
pub const games_remembered = 12

// Teammates for this many games running are a regular pair.
pub const regular_streak = 3

// A name is kept beside its id, so that a game still reads well once someone has left the roster.
pub data Member { key id: Int, name: Text }
pub data Side { shirt: Shirt, members: List<Member> }

// Ids may repeat, and so may whole games, since a backup can be edited by hand.
pub data Game { id: Int, day: time.Date, sides: List<Side> }

pub Game is Json

// How many games before this one in the list are just the same.
pub fn newer_copies(games: [Game], at: Size) -> Size {
  require at < games.size

  games[..at].count(newer => newer == games[at])
}

// Two players, by their places in a list, who have been teammates for `streak` games running.
pub data Pair { first: Size, second: Size, streak: Int }

pub fn Pair.is_regular(self) -> Bool { @streak >= regular_streak }

// Two who are meant to be together aren't a regular pair, however long their streak.
pub fn Pair.is_requested(self, players: [Player], requests: [Request]) -> Bool {
  requests.any(
    request => request.kind == :together
      and request.is_about(players[@first].id, players[@second].id)
  )
}

// Every two of these players who were teammates when they last both played. The newest game is
// first in `games`.
pub fn pairs(players: [Player], games: [Game]) -> List<Pair> {
  recent = games[..min(games.size, games_remembered)]
  sides = players.map(player => recent.map(game => game.side_of(player.id)))

  var found = List<Pair>()
  for first in 0..players.size {
    for second in first + 1..players.size {
      streak = streak_of(sides[first], sides[second])
      if streak > 0 { found.push(Pair { first, second, streak }) }
    }
  }

  found
}

fn Game.side_of(self, id: Int) -> Size? {
  @sides.find_where(side => side.members.any(member => member.id == id))
}

// A game that either of them missed neither adds to a streak nor ends it.
fn streak_of(sides: [Size?], other_sides: [Size?]) -> Int {
  var streak = 0
  for game, side in sides {
    if side is none or other_sides[game] is none { continue }
    if side != other_sides[game] { break }
    streak += 1
  }

  streak
}
