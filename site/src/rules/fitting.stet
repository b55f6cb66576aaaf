// Changes teams that have already been dealt, and disturbs them as little as it can.
import ./forcing { has_same_locks, is_alternative }
import ./judge { Judge }
import ./late_group
import ./locks { can_keep_locks, has_distinct_ids, is_unlocking, keeps_locks }
import ./player { Player }
import ./seating { Seat, Team }
import ./split { Split }
import ./staying {
  can_all_stay, has_one_latecomer_at_most, has_latecomers_on, has_room_on, is_undisturbed,
  moves_nobody,
}

// Brings the teams up to date with who's here now. A latecomer is tried on each team, and joins the
// one where that's the least upheaval.
pub fn refitted(teams: Split, present: [Player], judge: Judge) -> Split {
  proved require has_distinct_ids(teams.seats)
  claim result.players() == present and result.team_count == teams.team_count
  claim if can_keep_locks(present, teams.seats, teams.team_count) {
    keeps_locks(result.seats, teams.seats, teams.team_count)
  }

  claim if has_one_latecomer_at_most(present, teams) and can_all_stay(present, teams) {
    moves_nobody(result.seats, teams.seats)
  }

  drafts = List.filled_by(teams.team_count, team => with_latecomers_on(team, teams, present))
  latecomers = present.filter(player => teams.find(player.id) is none)
  if latecomers.size <= 1 {
    prove if has_one_latecomer_at_most(present, teams) and can_all_stay(present, teams) {
      any team in 0..teams.team_count { has_room_on(team, present, teams) }
    } by {
      staying.one_team_has_room(present, teams)
    }

    best_settled(drafts, teams, judge)
  } else {
    prove not has_one_latecomer_at_most(present, teams)
    shared = drafts.map(draft => late_group.shared_out(draft, teams))
    late_group.reseated_for_requests(best_settled(shared, teams, judge), teams, judge.requests)
  }
}

// A draft in which every latecomer is on this team, and everyone else is where they were.
fn with_latecomers_on(team: Team, teams: Split, present: [Player]) -> List<Seat> {
  proved require has_distinct_ids(teams.seats), team < teams.team_count
  claim result.map(seat => seat.player) == present
  claim seating.is_everyone_placed(result, teams.team_count) and moves_nobody(result, teams.seats)
  claim keeps_locks(result, teams.seats, teams.team_count)
  claim if has_room_on(team, present, teams) { seating.keeps_rules(result, teams.team_count) }

  draft = present.map(player => if teams.find(player.id) is some(at) {
    Seat { ..teams.seats[at], player }
  } else {
    Seat { player, team }
  })

  // If there's a way for everyone to stay, it's this draft.
  prove every other: List<Seat> {
    if is_undisturbed(other, present, teams) and has_latecomers_on(team, other, teams) {
      other == draft
    }
  } by {
    staying.there_is_one_way_to_stay(other, draft, team, teams)
  }

  draft
}

// Settles each of these drafts of the same players, and takes the one with the least upheaval.
fn best_settled(drafts: [List<Seat>], before: Split, judge: Judge) -> Split {
  spec present = drafts[0].map(seat => seat.player)
  proved require has_distinct_ids(before.seats), not drafts.is_empty()
  proved require every draft in drafts {
    draft.map(seat => seat.player) == present
      and seating.is_everyone_placed(draft, before.team_count)
      and keeps_locks(draft, before.seats, before.team_count)
  }

  claim result.players() == present and result.team_count == before.team_count
  claim if can_keep_locks(present, before.seats, before.team_count) {
    keeps_locks(result.seats, before.seats, before.team_count)
  }

  claim every draft in drafts {
    if seating.keeps_rules(draft, before.team_count) and moves_nobody(draft, before.seats) {
      moves_nobody(result.seats, before.seats)
    }
  }

  choices = drafts.map(draft => {
    after = settled(draft, before, judge)
    proof locks.mending_keeps_locks(after.seats, draft, before.seats, before.team_count)
    after
  })

  best =
    choices.min_by(after => upheaval(after.seats, before, judge)) else panic("there are drafts")
  prove every at, draft in drafts {
    if seating.keeps_rules(draft, before.team_count) { choices[at].seats == draft }
  }

  prove every choice in choices {
    if moves_nobody(choice.seats, before.seats) { moves_nobody(best.seats, before.seats) }
  }

  best
}

// Mends a draft that was made from `before`. Mending looks only a move ahead, so a move that suits
// the requests can end up moving more people. It's therefore done both with them and without, and
// their way is taken only if it's less of an upheaval.
fn settled(draft: [Seat], before: Split, judge: Judge) -> Split {
  require seating.is_everyone_placed(draft, before.team_count)

  plain =
    Split.from_draft_by(draft, before.team_count, seats => judge.cost_with_every_streak(seats))
  if not judge.requests.any(request => request.applies(draft)) { return plain }

  asked = Split.from_draft_by(draft, before.team_count, seats => upheaval(seats, before, judge))
  if upheaval(asked.seats, before, judge) < upheaval(plain.seats, before, judge) {
    asked
  } else {
    plain
  }
}

// What decides who moves. Less is better, and each field only breaks ties in those above it.
data Upheaval {
  movers: Size,          // How many players change sides.
  breaches: List<Bool>,  // Whether each request is broken, from the top.
  cost: Int,             // How uneven and how stale the teams are.
}

Upheaval is Ordered

fn upheaval(after: [Seat], before: Split, judge: Judge) -> Upheaval {
  claim if has_distinct_ids(before.seats) {
    (result.movers == 0) == moves_nobody(after, before.seats)
  }

  movers = after.count(
    seat => before.find(seat.player.id) is some(at) and before.seats[at].team != seat.team
  )
  Upheaval { movers, breaches: judge.breaches(after), cost: judge.cost(after) }
}

// Locks a player on a team, and moves someone else if that's needed. Returns none if there's no
// room for them without undoing a lock.
pub fn locked_on(teams: Split, at: Size, team: Team, judge: Judge) -> Split? {
  require at < teams.seats.size, team < teams.team_count
  spec wanted = with_lock(teams.seats, at, team)
  claim if result is some(after) {
    after.team_count == teams.team_count and has_same_locks(after.seats, wanted)
  }

  claim (result is not none)
    == any other: List<Seat> { is_alternative(other, wanted, teams.team_count) }

  var draft = copy teams.seats
  draft[at] = Seat { player: draft[at].player, team, is_locked: true }
  after = settled(draft, teams, judge)
  for other, seat in draft {
    if seat.is_locked and after.seats[other] != seat { return none }
  }

  after
}

pub spec fn with_lock(seats: [Seat], at: Size, team: Team) -> [Seat] {
  require at < seats.size

  seats.with_item_at(at, Seat { player: seats[at].player, team, is_locked: true })
}

// The locks may have been all that kept two keepers together, so this can move people too.
pub fn unlocked(teams: Split, ids: [Int], judge: Judge) -> Split {
  claim result.players() == teams.players() and result.team_count == teams.team_count
  claim is_unlocking(result.seats, teams.seats, ids)
  claim staying.are_keepers_bunched(teams) or staying.has_same_sides(result, teams)

  draft = teams.seats.map(seat => Seat {
    ..seat,
    is_locked: seat.is_locked and not ids.has(seat.player.id),
  })

  proof staying.locks_matter_only_to_bunched_keepers(draft, teams)

  // The draft's sizes are even already, so mending has no cause to release a lock.
  prove is_alternative(draft, draft, teams.team_count)
  settled(draft, teams, judge)
}
