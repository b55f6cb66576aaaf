// What it takes to seat several latecomers at once. The page ticks them one at a time, so that only
// comes of "Tick all" in a tab that hasn't heard of the deal.
import ./forcing { has_same_locks, is_alternative }
import ./granting { Search }
import ./request { Request }
import ./seating { Seat, is_full, keeper_count, team_size }
import ./split { Split }

// The draft has every latecomer on one team. If that breaks a rule, the first of them stays there,
// and each of the others goes to a team that has room. Keepers go first, to the teams with fewest.
pub fn shared_out(draft: [Seat], before: Split) -> List<Seat> {
  require seating.is_everyone_placed(draft, before.team_count)
  proved require every seat in draft {
    not seat.is_locked or before.find(seat.player.id) is not none
  }

  claim seating.is_everyone_placed(result, before.team_count) and has_same_locks(result, draft)

  if seating.keeps_rules(draft, before.team_count) { return draft }
  late = List
    .filled_by(draft.size, at => at)
    .filter(at => before.find(draft[at].player.id) is none)
    .sorted_by(at => not draft[at].player.is_keeper())

  var seats: List<Seat> = copy draft
  var placed = draft.filter(seat => before.find(seat.player.id) is not none)
  for turn, at in late {
    if turn > 0 {
      is_keeper = draft[at].player.is_keeper()
      ranked = List
        .filled_by(before.team_count, team => team)
        .sorted_by(
          team => (
            is_full(team, placed, draft.size, before.team_count),
            if is_keeper { keeper_count(placed, team) } else { 0 },
            team_size(placed, team),
          )
        )

      seats[at].team = ranked[0]
    }

    placed.push(seats[at])
  }

  seats
}

// Sharing out has no eye to the requests. This seats the latecomers again if that would keep more,
// and leaves everyone else where they are.
pub fn reseated_for_requests(teams: Split, before: Split, requests: [Request]) -> Split {
  claim result.team_count == teams.team_count and has_same_locks(result.seats, teams.seats)

  // The search moves only unlocked players, so for it everyone but the latecomers is locked.
  held =
    teams.seats.map(seat => Seat { ..seat, is_locked: before.find(seat.player.id) is not none })
  base = Split.from_draft(held, teams.team_count)
  var search = Search(base, granting.granted(base, requests))
  found = search.near(base) else panic("what's granted can be kept")

  var draft = copy teams.seats
  for at, seat in found.seats {
    if not draft[at].is_locked { draft[at].team = seat.team }
  }

  prove is_alternative(teams.seats, draft, teams.team_count)
  Split.from_draft(draft, teams.team_count)
}
