// What's proved of any day: SPEC.md's rules, what the display is given, and a game's record.
// Nothing here runs.
part of matchday

// Everyone who's here is on exactly one team, and nobody else is on any.
pub proof fn everyone_plays_once(day: Matchday, offer: Size, at: Size) {
  require offer < day.offers.size, at < day.club.roster.players.size

  spec player = day.club.roster.players[at]
  claim day.offers[offer].seats.count(seat => seat.player.id == player.id) == Int(player.is_present)
  claim every seat in day.offers[offer].seats { seat.team < day.club.team_count }
}

// SPEC.md's rules for any two teams. The code goes by seating.stet, so this counts for itself.
pub proof fn sizes_and_keepers_are_even(day: Matchday, offer: Size, one: Team, other: Team) {
  require offer < day.offers.size, one < day.club.team_count, other < day.club.team_count

  spec seats = day.offers[offer].seats
  claim seats.count(seat => seat.team == one) <= seats.count(seat => seat.team == other) + 1
  claim if every seat in seats { not seat.is_locked } {
    seats.count(seat => seat.team == one and seat.player.position == :keeper) < 2
      or any seat in seats { seat.team == other and seat.player.position == :keeper }
  }

  prove team_size(seats, one) <= team_size(seats, other) + 1
  if every seat in seats { not seat.is_locked } {
    forcing.keepers_spread_without_locks(seats, day.club.team_count, one, other)
  }
}

// During a game, each player's name is shown once under their team's shirt, and under no other.
pub proof fn everyone_is_shown_once(day: Matchday, at: Size) {
  require day.kickoff is not none, at < day.club.roster.present().size

  spec player = day.club.roster.present()[at]
  spec seats = day.offers[day.chosen].seats
  spec shirt = day.club.shirts[seats[at].team]
  claim seats[at].player == player and day.lineups()[seats[at].team].shirt == shirt
  claim every lineup in day.lineups() {
    lineup.names.count_of(player.name) == Int(lineup.shirt == shirt)
  }

  prove every other, seat in seats { other == at or seat.player.name != player.name }
  prove every team in 0..day.club.team_count {
    poster.names_on(seats, team).count_of(player.name) == Int(team == seats[at].team)
  }
}

pub proof fn nobody_else_is_shown(day: Matchday) {
  claim every lineup in day.lineups() {
    every name in lineup.names {
      any player in day.club.roster.players { player.is_present and player.name == name }
    }
  }
}

// The same teams give the same display and message, whatever the requests.
pub proof fn requests_never_show(one: Matchday, other: Matchday) {
  require one.teams() == other.teams(), one.club.shirts == other.club.shirts
  require one.is_playing() == other.is_playing()
  claim one.lineups() == other.lineups()
  claim poster.message(one.lineups()) == poster.message(other.lineups())
}

// The record has everyone who's here or has left, and each is filed on just the side that they
// count for.
pub proof fn everyone_is_filed_once(day: Matchday, club: Club) {
  require day.kickoff is not none, is_newest_game(club, day)

  claim every player in day.club.roster.present() {
    any place in day.places() { place.id == player.id }
  }

  claim every id: Int {
    every team: Team {
      record.is_placed_on(team, id, day.places())
        == record.counts_for(team, id, day.earlier_places, day.offers[0])
    }
  }

  claim every place in day.places() {
    place.team < club.games[0].sides.size and every team, side in club.games[0].sides {
      side.members.count(member => member.id == place.id) == Int(team == place.team)
    }
  }

  ids_are_distinct(day.offers[day.chosen], day.club)
}
