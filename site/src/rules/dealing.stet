// Searches for good splits. It scatters the unlocked players at random, keeps each swap that the
// judge likes, and takes the best of several such tries.
import random { Rng }
import ./difference
import ./forcing { has_same_locks }
import ./judge { Judge }
import ./seating { Seat, Team }
import ./split { Split }

pub const offer_count = 3

const tries = 16
const swaps_per_player = 60

// When there are few ways to split, most scatters are too like an earlier offer, and are thrown
// away.
const max_scatters = 80

// Whether two splits have the same players, locks and number of teams.
pub spec fn is_redeal(after: Split, before: Split) -> Bool {
  after.team_count == before.team_count and has_same_locks(after.seats, before.seats)
}

// Deals the players of `base` until there are three offers, counting those that are `kept`, or no
// different one can be found. Returns the new ones, with the best first.
pub fn more_offers(base: Split, kept: [Split], judge: Judge, edit rng: Rng) -> List<Split> {
  claim every offer in result { is_redeal(offer, base) }
  claim kept.size + result.size > 0

  var found = List<Split>()
  while kept.size + found.size < offer_count {
    found.push(deal(base, kept + copy found, judge, edit rng) else break)
  }

  found.sorted_by(offer => judge.cost(offer.seats))
}

fn deal(base: Split, earlier: [Split], judge: Judge, edit rng: Rng) -> Split? {
  claim if result is some(dealt) { is_redeal(dealt, base) } else { not earlier.is_empty() }

  var found = List<Split>()
  for scatter in 0..max_scatters {
    invariant scatter == 0 or not earlier.is_empty() or not found.is_empty()

    var teams = scattered(base, edit rng)
    if not is_new(teams, earlier) { continue }
    improve(edit teams, earlier, judge, edit rng)
    found.push(teams)
    if found.size == tries { break }
  }

  found.min_by(teams => judge.cost(teams.seats))
}

pub fn is_new(teams: Split, earlier: [Split]) -> Bool {
  earlier.all(other => difference.is_noticeable(teams, other))
}

fn scattered(base: Split, edit rng: Rng) -> Split {
  claim is_redeal(result, base)

  var order = List.filled_by(base.seats.size, at => at)
  rng.shuffle(edit order)
  order.sort_by(at => not base.seats[at].player.is_keeper())

  var draft = copy base.seats, placed = base.seats.filter(seat => seat.is_locked)
  for at in order {
    // Only unlocked players are scattered.
    invariant has_same_locks(draft, base.seats)

    if draft[at].is_locked { continue }
    draft[at].team = neediest_team(placed, base.team_count, draft[at].player.is_keeper(), edit rng)
    placed.push(draft[at])
  }

  // `base` honors these locks, so mending has no cause to release one.
  prove forcing.is_alternative(base.seats, draft, base.team_count)
  Split.from_draft(draft, base.team_count, _ => 0)
}

// A keeper goes where there are fewest keepers, and anyone else to the smallest team.
fn neediest_team(
  placed: [Seat],
  team_count: seating.TeamCount,
  is_keeper: Bool,
  edit rng: Rng,
) -> Team {
  var teams = List.filled_by(team_count, team => team)
  rng.shuffle(edit teams)
  teams.sort_by(
    team => (
      if is_keeper { seating.keeper_count(placed, team) } else { 0 },
      seating.team_size(placed, team),
    )
  )
  teams[0]
}

fn improve(edit teams: Split, earlier: [Split], judge: Judge, edit rng: Rng) {
  claim is_redeal(teams, old teams)

  var lowest = judge.cost(teams.seats)
  for _ in 0..swaps_per_player * teams.seats.size {
    (first, second) = (rng.below(teams.seats.size), rng.below(teams.seats.size))
    if not teams.can_swap(first, second) { continue }
    teams.swap(first, second)
    cost = judge.cost(teams.seats)
    if cost < lowest and is_new(teams, earlier) { lowest = cost } else { teams.swap(first, second) }
  }
}
