// Changes teams that have already been dealt, and disturbs them as little as it can.
import ./forcing { has_same_locks, is_alternative }
import ./granting { Search }
import ./judge { Judge }
import ./locks { can_keep_locks, has_distinct_ids, is_unlocking, keeps_locks }
import ./player { Player }
import ./seating { Seat, Team, is_full, keeper_count, team_size }
import ./split { Split }
import ./staying {
  can_all_stay, has_one_latecomer_at_most, has_latecomers_on, has_room_on, is_undisturbed,
  moves_nobody,
}

// Brings the teams up to date with who's here now. A latecomer goes wherever fewest others have to
// move, then wherever suits the requests, and after that wherever the judge likes best.
pub fn refitted(teams: Split, present: [Player], judge: Judge) -> Split {
  proved require has_distinct_ids(teams.seats)
  claim result.players() == present and result.team_count == teams.team_count
  claim if can_keep_locks(present, teams.seats, teams.team_count) {
    keeps_locks(result.seats, teams.seats, teams.team_count)
  }

  claim if has_one_latecomer_at_most(present, teams) and can_all_stay(present, teams) {
    moves_nobody(result.seats, teams.seats)
  }

  prove if has_one_latecomer_at_most(present, teams) and can_all_stay(present, teams) {
    any team in 0..teams.team_count { has_room_on(team, present, teams) }
  } by {
    staying.one_team_has_room(present, teams)
  }

  var best = with_newcomers_on(0, teams, present, judge)
  for team in 1..teams.team_count {
    invariant every tried in 0..team {
      if has_room_on(tried, present, teams) { moves_nobody(best.seats, teams.seats) }
    }

    other = with_newcomers_on(team, teams, present, judge)
    if upheaval(other.seats, teams, judge) < upheaval(best.seats, teams, judge) { best = other }
  }

  late = present.filter(player => teams.find(player.id) is none)
  if late.size <= 1 { return best }
  prove not has_one_latecomer_at_most(present, teams)
  with_newcomers_as_asked(best, teams, judge)
}

// Several latecomers are seated in turn, with no eye to the requests. This seats them again if that
// would keep more, and leaves everyone else where they are.
fn with_newcomers_as_asked(teams: Split, before: Split, judge: Judge) -> Split {
  claim result.team_count == teams.team_count and has_same_locks(result.seats, teams.seats)

  held =
    teams.seats.map(seat => Seat { ..seat, is_locked: before.find(seat.player.id) is not none })
  base = Split.from_draft(held, teams.team_count)
  var search = Search(base, granting.granted(base, judge.requests))
  found = search.near(base) else panic("what's granted can be kept")

  var draft = copy teams.seats
  for at, seat in found.seats {
    if not draft[at].is_locked { draft[at].team = seat.team }
  }

  prove is_alternative(teams.seats, draft, teams.team_count)
  Split.from_draft(draft, teams.team_count)
}

// Any latecomers whom this team can't take are shared among the others.
fn with_newcomers_on(team: Team, teams: Split, present: [Player], judge: Judge) -> Split {
  proved require has_distinct_ids(teams.seats)
  claim result.players() == present and result.team_count == teams.team_count
  claim if can_keep_locks(present, teams.seats, teams.team_count) {
    keeps_locks(result.seats, teams.seats, teams.team_count)
  }

  claim if has_room_on(team, present, teams) { moves_nobody(result.seats, teams.seats) }

  draft = present.map(player => if teams.find(player.id) is some(at) {
    Seat { ..teams.seats[at], player }
  } else {
    Seat { player, team }
  })

  // If there's a way for everyone to stay, it's this draft, which mending then leaves alone.
  prove every other: List<Seat> {
    if is_undisturbed(other, present, teams) and has_latecomers_on(team, other, teams) {
      other == draft
    }
  } by {
    staying.there_is_one_way_to_stay(other, draft, team, teams)
  }

  shared = if seating.keeps_rules(draft, teams.team_count) {
    draft
  } else {
    shared_out(draft, teams)
  }

  after = settled(shared, teams, judge)
  proof locks.mending_keeps_locks(after.seats, shared, teams.seats, teams.team_count)
  after
}

// Leaves the first latecomer where the draft has them, and sends each of the others to a team that
// has room. Keepers go first, to the teams that have fewest.
fn shared_out(draft: [Seat], before: Split) -> List<Seat> {
  require seating.is_everyone_placed(draft, before.team_count)
  proved require every seat in draft {
    not seat.is_locked or before.find(seat.player.id) is not none
  }

  claim seating.is_everyone_placed(result, before.team_count) and has_same_locks(result, draft)

  late = List
    .filled_by(draft.size, at => at)
    .filter(at => before.find(draft[at].player.id) is none)
    .sorted_by(at => not draft[at].player.is_keeper())

  var seats: List<Seat> = copy draft
  var placed = draft.filter(seat => before.find(seat.player.id) is not none)
  for turn, at in late {
    if turn > 0 {
      is_keeper = draft[at].player.is_keeper()
      ranked = List
        .filled_by(before.team_count, team => team)
        .sorted_by(
          team => (
            is_full(team, placed, draft.size, before.team_count),
            if is_keeper { keeper_count(placed, team) } else { 0 },
            team_size(placed, team),
          )
        )

      seats[at].team = ranked[0]
    }

    placed.push(seats[at])
  }

  seats
}

// Mends a draft that was made from `before`. The requests may choose who moves, but mending looks
// only a move ahead, so their choice is dropped if it ends up moving more people.
fn settled(draft: [Seat], before: Split, judge: Judge) -> Split {
  require seating.is_everyone_placed(draft, before.team_count)

  plain = Split.from_draft_by(draft, before.team_count, seats => judge.cost_without_requests(seats))
  if not judge.requests.any(request => request.applies(draft)) { return plain }

  asked = Split.from_draft_by(draft, before.team_count, seats => upheaval(seats, before, judge))
  if upheaval(asked.seats, before, judge) < upheaval(plain.seats, before, judge) {
    asked
  } else {
    plain
  }
}

fn upheaval(after: [Seat], before: Split, judge: Judge) -> (Size, List<Bool>, Int) {
  claim if has_distinct_ids(before.seats) { (result.0 == 0) == moves_nobody(after, before.seats) }

  movers = after.count(
    seat => before.find(seat.player.id) is some(at) and before.seats[at].team != seat.team
  )
  (movers, judge.breaches(after), judge.cost(after))
}

// Locks a player on a team, and moves someone else if that's needed. Returns none if there's no
// room for them without undoing a lock.
pub fn locked_on(teams: Split, at: Size, team: Team, judge: Judge) -> Split? {
  require at < teams.seats.size, team < teams.team_count
  claim if result is some(after) {
    after.players() == teams.players()
      and after.team_count == teams.team_count
      and after.seats[at].team == team
      and after.seats[at].is_locked
      and every other, seat in teams.seats {
        other == at or not seat.is_locked or after.seats[other] == seat
      }
  }

  spec wanted = with_lock(teams.seats, at, team)
  claim if result is some(after) { has_same_locks(after.seats, wanted) }
  claim (result is not none)
    == any other: List<Seat> { is_alternative(other, wanted, teams.team_count) }

  var draft = copy teams.seats
  draft[at] = Seat { player: draft[at].player, team, is_locked: true }
  after = settled(draft, teams, judge)
  for other, seat in draft {
    if seat.is_locked and after.seats[other] != seat { return none }
  }

  after
}

pub spec fn with_lock(seats: [Seat], at: Size, team: Team) -> [Seat] {
  require at < seats.size

  seats.with_item_at(at, Seat { player: seats[at].player, team, is_locked: true })
}

// The locks may have been all that kept two keepers together, so this can move people too.
pub fn unlocked(teams: Split, ids: [Int], judge: Judge) -> Split {
  claim result.players() == teams.players() and result.team_count == teams.team_count
  claim is_unlocking(result.seats, teams.seats, ids)
  claim staying.are_keepers_bunched(teams) or staying.has_same_sides(result, teams)

  draft = teams.seats.map(seat => Seat {
    ..seat,
    is_locked: seat.is_locked and not ids.has(seat.player.id),
  })

  proof staying.locks_matter_only_to_bunched_keepers(draft, teams)

  // The draft's sizes are even already, so mending has no cause to release a lock.
  prove is_alternative(draft, draft, teams.team_count)
  settled(draft, teams, judge)
}
