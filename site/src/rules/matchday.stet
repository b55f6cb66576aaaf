// The club and today's teams, which is everything that the page saves. Only this module can change
// it, so the teams can never be out of step with who's present. This file has the type, its rules
// and the ways to read it.
import json { Json }
import random { Rng }
import time
import ./club { Club, is_record_of }
import ./dealing
import ./fitting
import ./forcing { has_same_locks, is_alternative }
import ./granting { keeps_all_it_can }
import ./hand_swap { Refusal }
import ./locks { can_keep_locks, has_distinct_ids, is_unlocking, keeps_locks }
import ./player { Player }
import ./poster { Lineup }
import ./record { Place }
import ./request { Request }
import ./seating { Seat, Team, team_size }
import ./split { Split }
import ./staying { can_all_stay, has_one_latecomer_at_most, moves_nobody }
import ./swapping { Swap }

part matchday/changes, matchday/proofs, matchday/stamp

// A game that nobody finished is over after this long, or next week's ticks would rewrite it.
pub const longest_game = 12h

pub data Kickoff { at: Moment, day: time.Date }
pub data NoRoom {}

// There are no offers until the first deal, and after the kickoff there's only the one being
// played. `earlier_places` has the part of that game's record that its teams no longer show: those
// who have left, and those whom that has forced to move since anyone last joined.
pub type Matchday {
  pub readonly club: Club = Club(),
  pub readonly offers: List<Split> = [],
  pub readonly chosen: Size = 0,
  pub readonly kickoff: Kickoff? = none,
  pub readonly earlier_places: List<Place> = [],
}
  claim every offer in @offers { is_for(offer, @club) }
  claim if @offers.is_empty() { @kickoff is none } else { @chosen < @offers.size }
  claim @kickoff is none or @offers.size == 1
  claim @kickoff is not none or @earlier_places.is_empty()
  claim every place in @earlier_places { place.team < @club.team_count }
  // allow(slow-guard): a game has dozens of players, and not thousands.
  claim record.has_each_once(@earlier_places)
  // Unless it's called off, a game goes on with its record up to date, or goes into the history.
  claim every pub method except [reopen] {
    if old @kickoff is not none {
      goes_on(self, old self) or (@kickoff is none and is_newest_game(@club, old self))
    }
  }
  // Just after anyone joins a game, its record has everyone present on the team that they're on.
  claim every pub method {
    if @kickoff is not none and has_latecomer(@club, old @club) { is_recorded_as_it_stands(self) }
  }
  // A split that appears beside the chosen one is newly dealt, and so keeps all the requests it
  // can.
  claim every pub method {
    every at, offer in @offers {
      at == @chosen or (old @offers).has(offer) or keeps_all_it_can(offer, @club.roster.requests)
    }
  }

pub Matchday is Json

fn is_for(teams: Split, club: Club) -> Bool {
  teams.players() == club.roster.present() and teams.team_count == club.team_count
}

spec fn has_latecomer(after: Club, before: Club) -> Bool {
  any player in after.roster.present() {
    every earlier in before.roster.present() { earlier.id != player.id }
  }
}

spec fn is_recorded_as_it_stands(day: Matchday) -> Bool {
  day.teams() is some(teams) and every seat in teams.seats {
    record.counts_for(seat.team, seat.player.id, day.earlier_places, teams)
  }
}

spec fn goes_on(after: Matchday, before: Matchday) -> Bool {
  after.kickoff == before.kickoff
    and after.teams() is some(now)
    and before.teams() is some(was)
    and record.is_up_to_date(after.earlier_places, now, before.earlier_places, was)
}

spec fn is_newest_game(club: Club, played: Matchday) -> Bool {
  club.games.first() is some(game)
    and game.day == played.kickoff?.day
    and club.team_count == played.club.team_count
    and is_record_of(game, played.places(), club)
}

proof fn ids_are_distinct(teams: Split, club: Club) {
  require is_for(teams, club)
  claim has_distinct_ids(teams.seats)
}

pub fn Matchday.new(take club: Club) -> Matchday { Matchday { club } }

pub fn Matchday.teams(self) -> read Split? { @offers.get(@chosen) }

pub fn Matchday.is_playing(self) -> Bool { @kickoff is not none }

pub fn Matchday.is_overdue(self, now: Moment) -> Bool {
  @kickoff is some(kickoff) and now - kickoff.at >= longest_game
}

// Everyone who has played in the game so far.
fn Matchday.places(self) -> List<Place> { record.whole(@earlier_places, @teams() else return []) }

pub fn Matchday.can_deal(self) -> Bool { not @is_playing() and has_enough_players(@club) }

fn has_enough_players(club: Club) -> Bool { club.roster.present().size >= club.team_count }

// What the display is given. Splits that are still being chosen from are never shown.
pub fn Matchday.lineups(self) -> List<Lineup> {
  claim if @kickoff is none { result.is_empty() }
  claim if @kickoff is not none { result == poster.lineups(@offers[@chosen], @club.shirts) }

  if @is_playing() and @teams() is some(teams) { poster.lineups(teams, @club.shirts) } else { [] }
}

// The requests that the chosen teams break, from the top.
pub fn Matchday.broken_requests(self) -> List<Request> {
  claim if @teams() is none { result.is_empty() }
  claim if @teams() is some(teams) {
    result == @club.roster.requests.filter(request => goes_against(request, teams))
  }

  teams = @teams() else return []
  proof ids_are_distinct(teams, @club)
  prove every request in @club.roster.requests {
    request.is_broken(teams.seats) == goes_against(request, teams)
  }

  @club.roster.requests.filter(request => request.is_broken(teams.seats))
}

// A request is broken if both players are here, and are apart though they should be together, or
// the reverse. This doesn't use Request.is_broken, so that a slip there can't hide here.
spec fn goes_against(request: Request, teams: Split) -> Bool {
  one = teams.team_of(request.first) else return false
  other = teams.team_of(request.second) else return false
  match request.kind {
    :together => one != other
    :apart => one == other
  }
}
