// Suggests a swap or two that would even out the teams, as after a latecomer has joined one, and a
// swap that would mend a request.
import ./dealing
import ./judge { Judge }
import ./request { Request }
import ./split { Split }

// Nobody wants to change shirts unless the gap closes by at least this many percent.
const least_gain = 3

// A second swap is looked for after each of this many of the best first ones.
const first_swaps_followed = 10

// The ids of two players who would change places.
pub type Swap = (Int, Int)

pub data Plan { swaps: List<Swap>, gap_percent: Int, cost: Int }

// The best single swap, and then the best two. Each is left out unless it gains on the one before.
pub fn plans(teams: Split, judge: Judge) -> List<Plan> {
  claim every plan in result { breaks_nothing_kept(plan.swaps, teams, judge.requests) }

  as_it_is = plan_for([], teams, judge)
  singles = extended(as_it_is, teams, judge).sorted_by(plan => plan.cost)

  // A first swap may break a request that the second mends, as when two partners change sides.
  harmless = singles.filter(plan => plan.is_harmless(teams, judge))
  harmful = singles.filter(plan => not plan.is_harmless(teams, judge))
  doubles = (best_few(harmless) + best_few(harmful)).flat_map(plan => extended(plan, teams, judge))

  var found = List<Plan>()
  for choices in [singles, doubles] {
    to_beat = found.last() else as_it_is
    gainful = choices.filter(plan => plan.gains_on(to_beat) and plan.is_harmless(teams, judge))
    if gainful.min_by(plan => plan.cost) is some(best) { found.push(best) }
  }

  found
}

fn best_few(sorted: [Plan]) -> [Plan] { sorted[..min(sorted.size, first_swaps_followed)] }

// Whether every request that's broken after the swaps was broken before them.
pub spec fn breaks_nothing_kept(swaps: [Swap], teams: Split, requests: [Request]) -> Bool {
  every request in requests {
    request.is_broken(teams.seats)
      or not request.is_broken(with_suggested_swaps(teams, swaps).seats)
  }
}

fn Plan.is_harmless(self, teams: Split, judge: Judge) -> Bool {
  claim result == breaks_nothing_kept(@swaps, teams, judge.requests)

  if judge.requests.is_empty() { return true }
  after = with_suggested_swaps(teams, @swaps)
  judge.requests.all(
    request => not request.is_broken(after.seats) or request.is_broken(teams.seats)
  )
}

// A single swap, and each request that it mends, from the top.
pub data Remedy { plan: Plan, mended: List<Request> }

// The swap that mends the highest request that one can, breaks none, and leaves the smallest gap.
pub fn remedy(teams: Split, judge: Judge) -> Remedy? {
  claim if result is some(found) {
    after = with_suggested_swaps(teams, found.plan.swaps)
    breaks_nothing_kept(found.plan.swaps, teams, judge.requests)
      and not found.mended.is_empty()
      and every request in found.mended {
        request.is_broken(teams.seats) and not request.is_broken(after.seats)
      }
  }

  broken = judge.requests.filter(request => request.is_broken(teams.seats))
  if broken.is_empty() { return none }
  harmless = extended(plan_for([], teams, judge), teams, judge)
    .filter(plan => plan.is_harmless(teams, judge))
  highest = try broken.first_where(request => harmless.any(plan => plan.keeps(request, teams)))
  best = try harmless
    .filter(plan => plan.keeps(highest, teams))
    .min_by(plan => (plan.gap_percent, plan.cost))

  Remedy { plan: best, mended: broken.filter(request => best.keeps(request, teams)) }
}

fn Plan.keeps(self, request: Request, teams: Split) -> Bool {
  not request.is_broken(with_suggested_swaps(teams, @swaps).seats)
}

// A swap that's no longer possible is skipped, since the teams may have changed in another tab.
pub fn with_suggested_swaps(take teams: Split, swaps: [Swap]) -> Split {
  claim dealing.is_redeal(result, old teams)
  claim moves_only(swaps, result, old teams)
  claim if swaps.size == 1 { is_made_if_free_and_alike(swaps[0], result, old teams) }

  for (one, other) in swaps {
    if teams.find(one) is some(first)
        and teams.find(other) is some(second)
        and teams.can_swap_alike(first, second) {
      teams.swap_alike(first, second)
    }
  }

  teams
}

// Whether everyone whom the swaps don't name is where they were.
pub spec fn moves_only(swaps: [Swap], after: Split, before: Split) -> Bool {
  after.seats.size == before.seats.size and every at, seat in before.seats {
    after.seats[at] == seat
      or any swap in swaps { swap.0 == seat.player.id or swap.1 == seat.player.id }
  }
}

// Whether the two have changed sides, if they were unlocked, and both or neither are keepers.
pub spec fn is_made_if_free_and_alike(swap: Swap, after: Split, before: Split) -> Bool {
  first = before.find(swap.0) else return true
  second = before.find(swap.1) else return true
  (one, other) = (before.seats[first], before.seats[second])
  one.is_locked
    or other.is_locked
    or one.player.is_keeper() != other.player.is_keeper()
    or (after.seats.get(first)?.team == other.team and after.seats.get(second)?.team == one.team)
}

fn Plan.gains_on(self, other: Plan) -> Bool {
  @cost < other.cost and @gap_percent <= other.gap_percent - least_gain
}

// Every way to add to a plan a swap of two players that it doesn't yet move.
fn extended(plan: Plan, start: Split, judge: Judge) -> List<Plan> {
  var teams = with_suggested_swaps(start, plan.swaps), found = List<Plan>()
  for first in 0..teams.seats.size {
    for second in first + 1..teams.seats.size {
      swap = (teams.seats[first].player.id, teams.seats[second].player.id)
      if not teams.can_swap_alike(first, second) or plan.moves(swap.0) or plan.moves(swap.1) {
        continue
      }

      teams.swap_alike(first, second)
      found.push(plan_for(plan.swaps + [swap], teams, judge))
      teams.swap_alike(first, second)
    }
  }

  found
}

fn Plan.moves(self, id: Int) -> Bool { @swaps.any(swap => swap.0 == id or swap.1 == id) }

fn plan_for(take swaps: List<Swap>, after: Split, judge: Judge) -> Plan {
  Plan { swaps, gap_percent: judge.gap_percent(after.seats), cost: judge.cost(after.seats) }
}
