// A made-up club, for someone who wants to try the page before typing in their own.
import random { Rng }
import time
import ./club { Club }
import ./player { Player, Position, Rating }
import ./record
import ./seating { Seat }
import ./split { Split }

const weeks_played = 5
const away_today: [Str] = ["Gus", "Marco", "Vik", "Xavi", "Zoe"]

const roster: [(Str, Position, Rating, Rating, Rating)] = [
  ("Aisha", :midfielder, 8, 6, 9),
  ("Ben", :defender, 3, 8, 5),
  ("Carla", :forward, 9, 3, 7),
  ("Dev", :keeper, 2, 9, 4),
  ("Elena", :midfielder, 6, 6, 8),
  ("Femi", :forward, 10, 4, 8),
  ("Gus", :defender, 2, 6, 3),
  ("Hana", :midfielder, 7, 5, 6),
  ("Ivo", :defender, 4, 9, 7),
  ("Jo", :keeper, 3, 7, 5),
  ("Kofi", :midfielder, 5, 7, 10),
  ("Lena", :forward, 7, 2, 5),
  ("Marco", :midfielder, 4, 4, 4),
  ("Nadia", :defender, 5, 7, 8),
  ("Omar", :forward, 6, 3, 3),
  ("Priya", :midfielder, 9, 7, 7),
  ("Quinn", :defender, 3, 5, 6),
  ("Rosa", :forward, 8, 4, 9),
  ("Sam", :midfielder, 3, 5, 7),
  ("Tariq", :defender, 6, 10, 6),
  ("Uma", :midfielder, 6, 4, 5),
  ("Vik", :keeper, 2, 6, 6),
  ("Wen", :defender, 4, 6, 9),
  ("Xavi", :forward, 5, 2, 6),
  ("Yuki", :defender, 2, 7, 4),
  ("Zoe", :forward, 9, 5, 8),
]

pub fn players() -> List<Player> {
  List.filled_by(roster.size, id => {
    (name, position, attack, defense, stamina) = roster[id]
    Player { id, name, position, attack, defense, stamina }
  })
}

pub fn club_on(today: time.Date) -> Club {
  var club = Club(is_sample: true), rng = random.new(7)
  for player in players() {
    club.roster.add(Player { ..player, is_present: not away_today.has(player.name) }) catch _ {
      panic("the sample's names all differ")
    }
  }

  for weeks_ago in reverse 1..=weeks_played {
    places = record.whole([], random_teams(edit rng))
    club.remember(places, today.plus_days(-7 * weeks_ago) else today)
  }

  club
}

fn random_teams(edit rng: Rng) -> Split {
  turnout = rng.between(20, 23)
  present = rng.sample(players(), turnout)
  draft = List.filled_by(present.size, at => Seat { player: present[at], team: at % 2 })
  Split.from_draft(draft, 2)
}
