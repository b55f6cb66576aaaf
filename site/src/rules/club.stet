// What lasts from week to week: the players, the past games, and how the club likes to play.
import json { Json }
import time
import ./history { Game, Member, Side }
import ./judge { Judge }
import ./record { Place }
import ./roster { Roster }
import ./seating { Team, TeamCount, max_teams }
import ./shirt { Shirt }
import ./strength { ExtraPlayer }

pub type Club {
  pub roster: Roster = Roster(),
  pub games: List<Game> = [],  // The newest is first.
  pub team_count: TeamCount = 2,
  pub readonly shirts: [Shirt; max_teams] = [:red, :blue, :yellow, :white],
  pub extra_player: ExtraPlayer = :plays,
  pub is_sample: Bool = false,
  pub stamp: Int = 0,  // It's new whenever the club is replaced. See matchday/stamp.stet.
}
  // No two teams share a shirt, even if more teams are added.
  claim every later in 0..max_teams {
    every earlier in 0..later { @shirts[earlier] != @shirts[later] }
  }

pub Club is Json

pub fn Club.new(is_sample: Bool = false) -> Club { Club { is_sample } }

pub spec fn Club.with_team_count(self, team_count: TeamCount) -> Club {
  Club { ..self, team_count }
}

// A judge for splits of the players who are here.
pub fn Club.judge(self) -> Judge {
  Judge(@roster.present(), @team_count, @extra_player, @games, requests: @roster.requests)
}

// If another team has that shirt, the two trade.
pub fn Club.set_shirt(edit self, team: Team, shirt: Shirt) {
  spec before = old @shirts
  claim @shirts[team] == shirt
  claim every other, worn in before {
    other == team or @shirts[other] == if worn == shirt { before[team] } else { worn }
  }

  if @shirts.find(shirt) is some(other) { @shirts[other] = @shirts[team] }
  @shirts[team] = shirt
}

// Whether the game has each of the club's teams, in its shirt, with these players and no others.
pub spec fn is_record_of(game: Game, places: [Place], club: Club) -> Bool {
  game.sides.size == club.team_count and every team, side in game.sides {
    own = places.filter(place => place.team == team)
    side.shirt == club.shirts[team]
      and side.members == own.map(place => Member { id: place.id, name: place.name })
  }
}

pub fn Club.remember(edit self, places: [Place], day: time.Date) {
  claim identical(self, Club { ..old self, games: @games })
  claim @games.size > 0 and @games[1..] == old @games
  claim @games[0].day == day and is_record_of(@games[0], places, self)

  sides = List.filled_by(@team_count, team => Side {
    shirt: @shirts[team],
    members: places
      .filter(place => place.team == team)
      .map(place => Member { id: place.id, name: place.name }),
  })

  @games.insert(0, Game { id: 1 + (@games.first()?.id else 0), day, sides })
}

// Forgets the copy of this game that has `newer_copies` of it above. Its place in the list wouldn't
// do, since another tab may have filed or forgotten a game.
pub fn Club.forget(edit self, game: Game, newer_copies: Size) {
  spec before = old @games
  claim identical(self, Club { ..old self, games: @games })
  claim @games == before
    or any at, gone in before { gone == game and @games == before[..at] + before[at + 1..] }

  claim every at, other in before {
    if other == game and history.newer_copies(before, at) == newer_copies {
      @games.size == before.size - 1
    }
  }

  for at in 0..@games.size {
    if @games[at] == game and history.newer_copies(@games, at) == newer_copies {
      _ = @games.remove(at)
      return
    }
  }
}
