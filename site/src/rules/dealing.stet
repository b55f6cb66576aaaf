// Searches for good splits. It scatters the unlocked players at random, brings them into line with
// the requests, keeps each swap that the judge likes, and takes the best of several such tries.
import random { Rng }
import ./difference
import ./forcing { has_same_locks }
import ./granting { Search, keeps_all_it_can }
import ./judge { Judge }
import ./request { Request, keeps_all }
import ./seating { Seat, Team }
import ./split { Split }
import ./strength

pub const offer_count = 3

const tries = 16
const swaps_per_player = 60

// When there are few ways to split, most scatters are too like an earlier offer, and are thrown
// away.
const max_scatters = 80

// Whether two splits have the same players, locks and number of teams.
pub spec fn is_redeal(after: Split, before: Split) -> Bool {
  after.team_count == before.team_count and has_same_locks(after.seats, before.seats)
}

// Deals the players of `base` until there are three offers, counting those that are `kept`, or no
// different one can be found. Returns the new ones, with the best first.
pub fn more_offers(base: Split, kept: [Split], judge: Judge, edit rng: Rng) -> List<Split> {
  claim every offer in result { is_redeal(offer, base) }
  claim every offer in result { keeps_all_it_can(offer, judge.requests) }
  claim kept.size + result.size > 0

  var search = Search(base, granting.granted(base, judge.requests)), found = List<Split>()
  while kept.size + found.size < offer_count {
    found.push(deal(edit search, kept + copy found, judge, edit rng) else break)
  }

  found.sorted_by(offer => rank(offer, judge))
}

fn deal(edit search: Search, earlier: [Split], judge: Judge, edit rng: Rng) -> Split? {
  claim search.base == old search.base and search.requests() == old search.requests()
  claim if result is some(dealt) {
    is_redeal(dealt, search.base) and keeps_all(dealt.seats, search.requests())
  } else {
    not earlier.is_empty()
  }

  var found = List<Split>()
  for scatter in 0..max_scatters {
    invariant scatter == 0 or not earlier.is_empty() or not found.is_empty()
    invariant every teams in found { is_redeal(teams, search.base) }

    // Spare keepers needn't be shared out, so once that has had its chance, they may go anywhere.
    hint = scattered(search.base, scatter < max_scatters / 2, edit rng)
    var teams = search.near(hint) else panic("what's granted can be kept")
    if not is_new(teams, earlier) { continue }
    improve(edit teams, search.requests(), earlier, judge, edit rng)
    found.push(teams)
    if found.size == tries { break }
  }

  found.min_by(teams => rank(teams, judge))
}

// Lower is better. Sharing out even the spare keepers comes before the judge's opinion.
fn rank(teams: Split, judge: Judge) -> (Int, Int) {
  bunching = strength.spread(judge.strengths(teams.seats), team => team.head_count(:keeper))
  (bunching, judge.cost(teams.seats))
}

pub fn is_new(teams: Split, earlier: [Split]) -> Bool {
  earlier.all(other => difference.is_noticeable(teams, other))
}

fn scattered(base: Split, shares_spares: Bool, edit rng: Rng) -> Split {
  claim is_redeal(result, base)

  var order = List.filled_by(base.seats.size, at => at)
  rng.shuffle(edit order)
  order.sort_by(at => not base.seats[at].player.is_keeper())

  var draft = copy base.seats, placed = base.seats.filter(seat => seat.is_locked)
  for at in order {
    // Only unlocked players are scattered.
    invariant has_same_locks(draft, base.seats)

    if draft[at].is_locked { continue }
    draft[at].team = if draft[at].player.is_keeper() {
      team_for_keeper(placed, base, shares_spares, edit rng)
    } else {
      neediest_team(base.team_count, team => seating.team_size(placed, team), edit rng)
    }

    placed.push(draft[at])
  }

  // `base` honors these locks, so mending has no cause to release one.
  prove forcing.is_alternative(base.seats, draft, base.team_count)
  Split.from_draft(draft, base.team_count)
}

// No swap changes how many keepers a team has, so any team with room has to have its chance here,
// however many of its players are locked.
fn team_for_keeper(placed: [Seat], base: Split, shares_spares: Bool, edit rng: Rng) -> Team {
  neediest_team(base.team_count, team => {
    keepers = seating.keeper_count(placed, team)
    (
      seating.is_full(team, placed, base.seats.size, base.team_count),
      if shares_spares { keepers } else { min(keepers, 1) },
    )
  }, edit rng)
}

// Any one of the teams that have least.
fn neediest_team<K: Ordered + Owned>(
  team_count: seating.TeamCount,
  amount: pure fn(Int) -> K,
  edit rng: Rng,
) -> Team {
  var teams = List.filled_by(team_count, team => team)
  rng.shuffle(edit teams)
  teams.sort_by(team => amount(team))
  teams[0]
}

fn improve(edit teams: Split, granted: [Request], earlier: [Split], judge: Judge, edit rng: Rng) {
  claim is_redeal(teams, old teams)
  claim if keeps_all(old teams.seats, granted) { keeps_all(teams.seats, granted) }

  ties =
    granted.filter_map(request => (try teams.find(request.first), try teams.find(request.second)))
  var trial = copy teams, lowest = judge.cost(teams.seats)
  for _ in 0..swaps_per_player * teams.seats.size {
    (first, second) = (rng.below(teams.seats.size), rng.below(teams.seats.size))
    if not trial.can_swap_alike(first, second) { continue }
    swaps = with_followers(first, second, trial, ties, edit rng) else continue
    for (one, other) in swaps { trial.swap_alike(one, other) }
    cost = judge.cost(trial.seats)
    if cost < lowest and keeps_all(trial.seats, granted) and is_new(trial, earlier) {
      (teams, lowest) = (copy trial, cost)
    } else {
      for (one, other) in swaps { trial.swap_alike(one, other) }
    }
  }
}

// A swap, and the others that it takes to keep the requests. Anyone on those two teams who's tied
// to a mover has to change sides too, and needs someone to swap with.
fn with_followers(
  first: Size,
  second: Size,
  teams: Split,
  ties: [(Size, Size)],
  edit rng: Rng,
) -> List<(Size, Size)>? {
  sides = [teams.seats[first].team, teams.seats[second].team]
  var swaps: List<(Size, Size)> = [(first, second)], movers: List<Size> = [first, second]
  loop {
    followers = ties
      .filter(tie => movers.has(tie.0) != movers.has(tie.1))
      .map(tie => if movers.has(tie.0) { tie.1 } else { tie.0 })
      .filter(at => sides.has(teams.seats[at].team))

    one = followers.first() else return swaps
    choices = List
      .filled_by(teams.seats.size, at => Size(at))
      .filter(
        at => teams.can_swap_alike(one, at)
          and sides.has(teams.seats[at].team)
          and not movers.has(at)
      )

    if choices.is_empty() { return none }
    other = choices.first_where(at => followers.has(at)) else choices[rng.below(choices.size)]
    swaps.push((one, other))
    movers.extend([one, other])
  }
}
