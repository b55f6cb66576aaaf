// The club and today's teams, which is everything that the page saves. Every change goes through
// here, so the teams can never be out of step with who's present.
import json { Json }
import random { Rng }
import time
import ./club { Club, is_record_of }
import ./dealing
import ./fitting
import ./forcing { has_same_locks, is_alternative }
import ./granting { keeps_all_it_can }
import ./hand_swap { Refusal }
import ./locks { can_keep_locks, has_distinct_ids, is_unlocking, keeps_locks }
import ./player { Player }
import ./poster { Lineup }
import ./record { Place }
import ./request { Request }
import ./seating { Seat, Team, team_size }
import ./split { Split }
import ./staying { can_all_stay, has_one_latecomer_at_most, moves_nobody }
import ./swapping { Swap }

part matchday/stamp

// A game that nobody finished is over after this long, or next week's ticks would rewrite it.
pub const longest_game = 12h

pub data Kickoff { at: Moment, day: time.Date }
pub data NoRoom {}

// There are no offers until the first deal, and after the kickoff there's only the one being
// played. `earlier_places` has the part of that game's record that its teams no longer show: those
// who have left, and those whom that has forced to move since anyone last joined.
pub type Matchday {
  pub readonly club: Club = Club(),
  pub readonly offers: List<Split> = [],
  pub readonly chosen: Size = 0,
  pub readonly kickoff: Kickoff? = none,
  pub readonly earlier_places: List<Place> = [],
}
  claim every offer in @offers { is_for(offer, @club) }
  claim if @offers.is_empty() { @kickoff is none } else { @chosen < @offers.size }
  claim @kickoff is none or @offers.size == 1
  claim @kickoff is not none or @earlier_places.is_empty()
  claim every place in @earlier_places { place.team < @club.team_count }
  // allow(slow-guard): a game has dozens of players, and not thousands.
  claim record.has_each_once(@earlier_places)
  // Unless it's called off, a game goes on with its record up to date, or goes into the history.
  claim every pub method except [reopen] {
    if old @kickoff is not none {
      goes_on(self, old self) or (@kickoff is none and is_newest_game(@club, old self))
    }
  }
  // Just after anyone joins a game, its record has everyone present on the team that they're on.
  claim every pub method {
    if @kickoff is not none and has_latecomer(@club, old @club) { is_recorded_as_it_stands(self) }
  }
  // A split that appears beside the chosen one is newly dealt, and so keeps all the requests it
  // can.
  claim every pub method {
    every at, offer in @offers {
      at == @chosen or (old @offers).has(offer) or keeps_all_it_can(offer, @club.roster.requests)
    }
  }

pub Matchday is Json

fn is_for(teams: Split, club: Club) -> Bool {
  teams.players() == club.roster.present() and teams.team_count == club.team_count
}

spec fn has_latecomer(after: Club, before: Club) -> Bool {
  any player in after.roster.present() {
    every earlier in before.roster.present() { earlier.id != player.id }
  }
}

spec fn is_recorded_as_it_stands(day: Matchday) -> Bool {
  day.teams() is some(teams) and every seat in teams.seats {
    record.counts_for(seat.team, seat.player.id, day.earlier_places, teams)
  }
}

spec fn goes_on(after: Matchday, before: Matchday) -> Bool {
  after.kickoff == before.kickoff
    and after.teams() is some(now)
    and before.teams() is some(was)
    and record.is_up_to_date(after.earlier_places, now, before.earlier_places, was)
}

spec fn is_newest_game(club: Club, played: Matchday) -> Bool {
  club.games.first() is some(game)
    and game.day == played.kickoff?.day
    and club.team_count == played.club.team_count
    and is_record_of(game, played.places(), club)
}

// Whether the game has been added to this club's history. It can't be filed twice, and nobody is
// lost from the roster or left ticked.
spec fn is_filed(after: Matchday, played: Matchday, club: Club) -> Bool {
  is_newest_game(after.club, played)
    and after.club.games[1..] == club.games
    and after.club.shirts == club.shirts
    and after.offers.is_empty()
    and after.club.roster.players
      == club.roster.players.map(player => Player { ..player, is_present: false })
}

// The record has everyone who's here or has left, and each is filed on just the side that they
// count for.
pub proof fn everyone_is_filed_once(day: Matchday, club: Club) {
  require day.kickoff is not none, is_newest_game(club, day)

  claim every player in day.club.roster.present() {
    any place in day.places() { place.id == player.id }
  }

  claim every id: Int {
    every team: Team {
      record.is_placed_on(team, id, day.places())
        == record.counts_for(team, id, day.earlier_places, day.offers[0])
    }
  }

  claim every place in day.places() {
    place.team < club.games[0].sides.size and every team, side in club.games[0].sides {
      side.members.count(member => member.id == place.id) == Int(team == place.team)
    }
  }

  ids_are_distinct(day.offers[day.chosen], day.club)
}

// Everyone who's here is on exactly one team, and nobody else is on any.
pub proof fn everyone_plays_once(day: Matchday, offer: Size, at: Size) {
  require offer < day.offers.size, at < day.club.roster.players.size

  spec player = day.club.roster.players[at]
  claim day.offers[offer].seats.count(seat => seat.player.id == player.id) == Int(player.is_present)
  claim every seat in day.offers[offer].seats { seat.team < day.club.team_count }
}

// The brief's rules for any two teams. The code goes by seating.stet, so this counts for itself.
pub proof fn sizes_and_keepers_are_even(day: Matchday, offer: Size, one: Team, other: Team) {
  require offer < day.offers.size, one < day.club.team_count, other < day.club.team_count

  spec seats = day.offers[offer].seats
  claim seats.count(seat => seat.team == one) <= seats.count(seat => seat.team == other) + 1
  claim if every seat in seats { not seat.is_locked } {
    seats.count(seat => seat.team == one and seat.player.position == :keeper) < 2
      or any seat in seats { seat.team == other and seat.player.position == :keeper }
  }

  prove team_size(seats, one) <= team_size(seats, other) + 1
  if every seat in seats { not seat.is_locked } {
    forcing.keepers_spread_without_locks(seats, day.club.team_count, one, other)
  }
}

proof fn ids_are_distinct(teams: Split, club: Club) {
  require is_for(teams, club)
  claim has_distinct_ids(teams.seats)
}

pub fn Matchday.new(take club: Club) -> Matchday { Matchday { club } }

pub fn Matchday.teams(self) -> read Split? { @offers.get(@chosen) }

pub fn Matchday.is_playing(self) -> Bool { @kickoff is not none }

// Everyone who has played in the game so far.
fn Matchday.places(self) -> List<Place> { record.whole(@earlier_places, @teams() else return []) }

pub fn Matchday.can_deal(self) -> Bool { not @is_playing() and has_enough_players(@club) }

fn has_enough_players(club: Club) -> Bool { club.roster.present().size >= club.team_count }

// What the display is given. Splits that are still being chosen from are never shown.
pub fn Matchday.lineups(self) -> List<Lineup> {
  claim if @kickoff is none { result.is_empty() }
  claim if @kickoff is not none { result == poster.lineups(@offers[@chosen], @club.shirts) }

  if @is_playing() and @teams() is some(teams) { poster.lineups(teams, @club.shirts) } else { [] }
}

// During a game, each player's name is shown once under their team's shirt, and under no other.
pub proof fn everyone_is_shown_once(day: Matchday, at: Size) {
  require day.kickoff is not none, at < day.club.roster.present().size

  spec player = day.club.roster.present()[at]
  spec seats = day.offers[day.chosen].seats
  spec shirt = day.club.shirts[seats[at].team]
  claim seats[at].player == player and day.lineups()[seats[at].team].shirt == shirt
  claim every lineup in day.lineups() {
    lineup.names.count_of(player.name) == Int(lineup.shirt == shirt)
  }

  prove every other, seat in seats { other == at or seat.player.name != player.name }
  prove every team in 0..day.club.team_count {
    poster.names_on(seats, team).count_of(player.name) == Int(team == seats[at].team)
  }
}

pub proof fn nobody_else_is_shown(day: Matchday) {
  claim every lineup in day.lineups() {
    every name in lineup.names {
      any player in day.club.roster.players { player.is_present and player.name == name }
    }
  }
}

// The same teams give the same display and message, whatever the requests.
pub proof fn requests_never_show(one: Matchday, other: Matchday) {
  require one.teams() == other.teams(), one.club.shirts == other.club.shirts
  require one.is_playing() == other.is_playing()
  claim one.lineups() == other.lineups()
  claim poster.message(one.lineups()) == poster.message(other.lineups())
}

// The requests that the chosen teams break, from the top.
pub fn Matchday.broken_requests(self) -> List<Request> {
  claim if @teams() is none { result.is_empty() }
  claim if @teams() is some(teams) {
    result == @club.roster.requests.filter(request => goes_against(request, teams))
  }

  teams = @teams() else return []
  proof ids_are_distinct(teams, @club)
  prove every request in @club.roster.requests {
    request.is_broken(teams.seats) == goes_against(request, teams)
  }

  @club.roster.requests.filter(request => request.is_broken(teams.seats))
}

// The ticket's meaning of a broken request. The code goes by request.stet, so this looks for
// itself.
spec fn goes_against(request: Request, teams: Split) -> Bool {
  one = teams.team_of(request.first) else return false
  other = teams.team_of(request.second) else return false
  match request.kind {
    :together => one != other
    :apart => one == other
  }
}

// Replaces the offers with new ones, which have the same locks.
pub fn Matchday.deal(edit self, edit rng: Rng) {
  claim identical(@club, old @club)
  claim if old @can_deal() { not @offers.is_empty() }
  claim if old @kickoff is not none { identical(self, old self) }
  claim if (old self).teams() is some(before) {
    every offer in @offers { not old @can_deal() or dealing.is_redeal(offer, before) }
  }

  claim if old @can_deal() {
    every offer in @offers { keeps_all_it_can(offer, @club.roster.requests) }
  }

  if @can_deal() {
    self = dealt(copy @club, @teams() else first_split(@club, []), edit rng)
  }
}

fn dealt(take club: Club, base: Split, edit rng: Rng) -> Matchday {
  proved require is_for(base, club)

  Matchday { offers: dealing.more_offers(base, [], club.judge(), edit rng), club }
}

// Any split of the players who are here, which keeps what it can of the `earlier` seats' locks.
fn first_split(club: Club, earlier: [Seat]) -> Split {
  proved require has_distinct_ids(earlier)
  claim is_for(result, club)
  claim if can_keep_locks(club.roster.present(), earlier, club.team_count) {
    keeps_locks(result.seats, earlier, club.team_count)
  }

  locked = earlier.filter(seat => seat.is_locked and seat.team < club.team_count)
  var draft = List<Seat>()
  for at, player in club.roster.present() {
    invariant draft.map(seat => seat.player) == club.roster.present()[..at]

    lock = locked.first_where(seat => seat.player.id == player.id)
    draft.push(Seat {
      player,
      team: lock?.team else at % club.team_count,
      is_locked: lock is not none,
    })
  }

  teams = Split.from_draft(draft, club.team_count)
  proof locks.mending_keeps_locks(teams.seats, draft, earlier, club.team_count)
  teams
}

// Takes any change to the club, such as a tick or a new rating, and brings the teams into line.
// The number of teams can't change during a game, which would have to be dealt again.
pub fn Matchday.set_club(edit self, take club: Club, edit rng: Rng) {
  spec wanted = if old @kickoff is none {
    old club
  } else {
    (old club).with_team_count(old @club.team_count)
  }

  spec ends_game = old @kickoff is not none and not has_enough_players(wanted)
  claim if ends_game { is_filed(self, old self, wanted) } else { identical(@club, wanted) }
  claim @offers.is_empty() == ((old @offers).is_empty() or not has_enough_players(wanted))

  // A game goes on for as long as there's a player for each team.
  claim if old @kickoff is none or (old club).roster.present().size >= old @club.team_count {
    @kickoff == old @kickoff
  }

  // Every offer has the locks that the chosen one had, unless no even teams could.
  claim if (old self).teams() is some(before)
      and can_keep_locks(@club.roster.present(), before.seats, @club.team_count) {
    every offer in @offers { keeps_locks(offer.seats, before.seats, @club.team_count) }
  }

  // Nobody changes sides unless the rules demand it. Several latecomers at once are only tested.
  claim if (old self).teams() is some(before)
      and @teams() is some(after)
      and after.team_count == before.team_count
      and has_one_latecomer_at_most(@club.roster.present(), before)
      and can_all_stay(@club.roster.present(), before) {
    moves_nobody(after.seats, before.seats)
  }

  // A new number of teams is a new deal.
  claim if @club.team_count != old @club.team_count {
    every offer in @offers { keeps_all_it_can(offer, @club.roster.requests) }
  }

  if @kickoff is some(kickoff) {
    club.team_count = @club.team_count
    if not has_enough_players(club) {
      self = filed(@places(), kickoff.day, club)
      return
    }
  }

  self = match @teams() {
    some(teams) if has_enough_players(club) => if club.team_count == teams.team_count {
      @with_teams(fitting.refitted(teams, club.roster.present(), club.judge()), club, edit rng)
    } else {
      dealt(club, first_split(club, teams.seats), edit rng)
    }
    else => Matchday { club }
  }
}

// The day with these as its chosen teams.
fn Matchday.with_teams(self, take teams: Split, take club: Club, edit rng: Rng) -> Matchday {
  proved require is_for(teams, club) and club.team_count == @club.team_count
  claim identical(result.club, old club)
    and result.teams() == old teams
    and result.kickoff == @kickoff
  claim every offer in result.offers { dealing.is_redeal(offer, old teams) }
  claim @kickoff is none or goes_on(result, self)
  claim if @kickoff is not none and has_latecomer(old club, @club) {
    is_recorded_as_it_stands(result)
  }

  claim every at, offer in result.offers {
    at == result.chosen
      or @offers.has(offer)
      or keeps_all_it_can(offer, result.club.roster.requests)
  }

  if @is_playing() {
    @with_record_kept(teams, club)
  } else {
    @with_offers_refilled(teams, club, edit rng)
  }
}

// The game goes on with these teams, and its record keeps what they no longer show.
fn Matchday.with_record_kept(self, take teams: Split, take club: Club) -> Matchday {
  proved require @is_playing() and is_for(teams, club) and club.team_count == @club.team_count

  earlier_places = record.left_behind(@earlier_places, @offers[@chosen], teams, club.roster)
  Matchday { club, offers: [teams], kickoff: @kickoff, earlier_places }
}

// These teams take the chosen split's place. The other offers stay if they're still alternatives to
// them, and are otherwise dealt again.
fn Matchday.with_offers_refilled(
  self,
  take teams: Split,
  take club: Club,
  edit rng: Rng,
) -> Matchday {
  proved require is_for(teams, club)

  var offers: List<Split> = [copy teams]
  for at, other in @offers {
    invariant every offer in offers { dealing.is_redeal(offer, teams) }
    invariant every offer in offers[1..] { @offers.has(offer) }

    if at != @chosen
        and is_for(other, club)
        and other.locks() == teams.locks()
        and dealing.is_new(other, offers) {
      proof locks.listed_locks_agree(other, teams)
      offers.push(other)
    }
  }

  offers.append(dealing.more_offers(teams, offers, club.judge(), edit rng))
  prove every offer in offers[1..] {
    @offers.has(offer) or keeps_all_it_can(offer, club.roster.requests)
  }

  chosen = min(@chosen, offers.size - 1)
  offers.insert(chosen, offers.remove(0))
  Matchday { club, offers, chosen }
}

pub fn Matchday.choose(edit self, offer: Size) {
  claim @chosen == if offer < @offers.size { offer } else { old @chosen }
  claim identical((@club, @offers, @kickoff), old (@club, @offers, @kickoff))

  if offer < @offers.size { @chosen = offer }
}

// Whether nothing but the teams has changed, and they haven't been dropped.
spec fn is_rearranged(after: Matchday, before: Matchday) -> Bool {
  identical(after.club, before.club)
    and after.kickoff == before.kickoff
    and after.offers.is_empty() == before.offers.is_empty()
}

pub fn Matchday.lock(edit self, id: Int, team: Team, edit rng: Rng) {
  claim is_rearranged(self, old self)
  claim if fails { identical(self, old self) }

  // It's refused just when no even teams could honor this lock along with the others.
  claim if (old self).teams() is some(before)
      and before.find(id) is some(place)
      and team < before.team_count {
    wanted = fitting.with_lock(before.seats, place, team)
    succeeds == (any other: List<Seat> { is_alternative(other, wanted, before.team_count) })
      and (fails or every offer in @offers { has_same_locks(offer.seats, wanted) })
  }

  teams = @teams() else return
  at = teams.find(id) else return
  if team >= teams.team_count { return }
  after = fitting.locked_on(teams, at, team, @club.judge()) else fail NoRoom {}
  self = @with_teams(after, copy @club, edit rng)
}

pub fn Matchday.unlock(edit self, ids: [Int], edit rng: Rng) {
  claim is_rearranged(self, old self)
  claim if (old self).teams() is some(before) {
    every offer in @offers { is_unlocking(offer.seats, before.seats, ids) }
  }

  // Nobody moves, unless the locks were keeping a keeper from an empty goal.
  claim if (old self).teams() is some(before) and not staying.are_keepers_bunched(before) {
    staying.has_same_sides(@offers[@chosen], before)
  }

  after = fitting.unlocked(@teams() else return, ids, @club.judge())
  self = @with_teams(after, copy @club, edit rng)
}

pub fn Matchday.swap(edit self, swaps: [Swap], edit rng: Rng) {
  claim is_rearranged(self, old self)
  claim if (old self).teams() is some(before) {
    swapping.moves_only(swaps, @offers[@chosen], before)
      and (swaps.size != 1 or swapping.is_made(swaps[0], @offers[@chosen], before))
      and every offer in @offers { dealing.is_redeal(offer, before) }
  }

  self = @with_teams(swapping.swapped(copy (@teams() else return), swaps), copy @club, edit rng)
}

pub fn Matchday.swap_by_hand(edit self, one: Int, other: Int, edit rng: Rng) {
  claim is_rearranged(self, old self)
  claim if fails { identical(self, old self) }
  claim succeeds
    == ((old self).teams() is some(before) and hand_swap.is_possible(before, one, other))
  claim if fails refusal {
    if (old self).teams() is some(before) {
      hand_swap.is_true(refusal, before, one, other)
    } else {
      refusal == :not_playing
    }
  }

  claim if succeeds and (old self).teams() is some(before) {
    hand_swap.is_made(@offers[@chosen], before, one, other)
      and every offer in @offers { dealing.is_redeal(offer, before) }
  }

  // In a game's record, each counts for the side that the other was on.
  claim if succeeds and @is_playing() and (old self).teams() is some(before) {
    every team: Team {
      record.counts_for(team, one, @earlier_places, @offers[0]) == (before.team_of(other) == team)
        and record.counts_for(team, other, @earlier_places, @offers[0])
          == (before.team_of(one) == team)
    }
  }

  teams = @teams() else fail Refusal.not_playing
  after = hand_swap.swapped(teams, one, other)

  // Nobody has left, so the record counts both moves.
  prove every at, seat in teams.seats { after.seats[at].player.id == seat.player.id }
  self = @with_teams(after, copy @club, edit rng)
}

pub fn Matchday.kick_off(edit self, kickoff: Kickoff) {
  claim identical(@club, old @club) and @teams() == (old self).teams()
  claim if old @kickoff is not none { identical(self, old self) }
  claim if old @kickoff is none and not (old @offers).is_empty() {
    @offers == [(old @offers)[old @chosen]] and @kickoff == kickoff and @earlier_places.is_empty()
  }

  // Another tab may have started the game already.
  if @is_playing() { return }
  self = Matchday { club: @club, offers: [@teams() else return], kickoff, earlier_places: [] }
}

// Calls the game off, forgets who left it, and offers other splits beside the one that was being
// played.
pub fn Matchday.reopen(edit self, edit rng: Rng) {
  claim identical(@club, old @club) and @teams() == (old self).teams() and @kickoff is none
  claim every offer in @offers { dealing.is_redeal(offer, @offers[@chosen]) }

  (@kickoff, @earlier_places) = (none, [])
  self = @with_teams(copy (@teams() else return), copy @club, edit rng)
}

// Files the game in the history, and clears the ticks for next week.
pub fn Matchday.finish(edit self) {
  claim if old @kickoff is none {
    identical(self, old self)
  } else {
    is_filed(self, old self, old @club)
  }

  kickoff = @kickoff else return
  self = filed(@places(), kickoff.day, copy @club)
}

fn filed(places: [Place], day: time.Date, take club: Club) -> Matchday {
  club.remember(places, day)
  club.roster.set_present(club.roster.players.map(player => player.id), false)
  Matchday { club }
}

pub fn Matchday.is_overdue(self, now: Moment) -> Bool {
  @kickoff is some(kickoff) and now - kickoff.at >= longest_game
}
