// Says which of two ways to split the same players is the better. The rules hold whatever it says.
import ./history { Game, Pair }
import ./player { Player, Position, Skill }
import ./request { Request }
import ./seating { Seat, TeamCount }
import ./strength { ExtraPlayer, Strength, spread }

// Each gap is squared before it's weighted, so several small gaps are better than one large one.
const skill_weight = 25
const overall_weight = 8
const line_weight = 1
const head_count_weight = 400

// Each percent of a gap beyond this costs extra, so that variety isn't bought with a lopsided game.
const tolerable_percent = 4
const excess_percent_weight = 250

pub type Judge {
  team_count: TeamCount,
  extra: ExtraPlayer,
  pairs: List<Pair>,
  requested_pairs: List<Pair>,  // These are meant to be together, so their streaks don't count.
  pub readonly requests: List<Request>,
}

// A judge is only for seats that have these players, in this order.
pub fn Judge.new(
  players: [Player],
  team_count: TeamCount,
  extra: ExtraPlayer,
  games: [Game],
  requests: [Request] = [],
) -> Judge {
  all = history.pairs(players, games)
  pairs = all.filter(pair => not pair.is_requested(players, requests))
  requested_pairs = all.filter(pair => pair.is_requested(players, requests))
  Judge { team_count, extra, pairs, requested_pairs, requests }
}

pub fn Judge.strengths(self, seats: [Seat]) -> List<Strength> {
  strength.measure(seats, @team_count, @extra)
}

pub fn Judge.gap_percent(self, seats: [Seat]) -> Int { strength.gap_percent(@strengths(seats)) }

// Lower is better.
pub fn Judge.cost(self, seats: [Seat]) -> Int { @imbalance(seats) + staleness(seats, @pairs) }

// What `cost` would be if there were no requests, and so none to excuse a pair's streak.
pub fn Judge.cost_with_every_streak(self, seats: [Seat]) -> Int {
  @cost(seats) + staleness(seats, @requested_pairs)
}

// Whether each request is broken. The list that sorts first is the better, since it's from the top.
pub fn Judge.breaches(self, seats: [Seat]) -> List<Bool> {
  @requests.map(request => request.is_broken(seats))
}

pub fn Judge.imbalance(self, seats: [Seat]) -> Int {
  teams = @strengths(seats)
  var cost = overall_weight * squared(spread(teams, team => team.overall()))
  cost += excess_percent_weight * max(0, strength.gap_percent(teams) - tolerable_percent)
  for skill in Skill.all {
    cost += skill_weight * squared(spread(teams, team => team.skill(skill)))
  }

  for position in Position.all {
    cost += line_weight * squared(spread(teams, team => team.line(position)))

    // A difference of one can't always be helped.
    surplus = max(0, spread(teams, team => team.head_count(position)) - 1)
    cost += head_count_weight * squared(surplus)
  }

  cost
}

fn staleness(seats: [Seat], pairs: [Pair]) -> Int {
  var cost = 0
  for pair in pairs {
    if are_teammates(seats, pair) { cost += streak_cost(pair.streak) }
  }

  cost
}

// Some repeats can't be avoided, so it's the long streaks that cost the most. The cost keeps
// rising, or two players who happen to balance each other would never be parted.
table streak_cost(streak: Int) -> Int {
  1    => 1
  2    => 4
  3    => 14
  4    => 60
  else => 200 * (streak - 4)
}

pub fn Judge.regular_pairs(self) -> Size { @pairs.count(pair => pair.is_regular()) }

pub fn Judge.regular_pairs_parted(self, seats: [Seat]) -> Size {
  @pairs.count(pair => pair.is_regular() and not are_teammates(seats, pair))
}

fn are_teammates(seats: [Seat], pair: Pair) -> Bool {
  seats[pair.first].team == seats[pair.second].team
}

fn squared(n: Int) -> Int { n * n }
