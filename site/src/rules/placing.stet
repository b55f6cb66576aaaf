// Finds a team for each player, so that some requests are all kept, or shows that there's no way.
// It places one player at a time, and goes back when it's stuck. Many ways to place the first few
// leave the rest with the same problem, so it remembers each dead end, and that keeps it quick.
import ./forcing { is_alternative, teams_with_keeper }
import ./request { Kind, Request, keeps_all }
import ./seating { Seat, Team, TeamCount, keeper_count, max_teams, team_size }

// The players are placed in the order of `line`. At least `goals` teams have to get a keeper.
pub data Puzzle { line: List<Seat>, team_count: TeamCount, goals: Int, requests: List<Request> }

pub spec fn Puzzle.is_solved_by(self, seats: [Seat]) -> Bool {
  is_alternative(seats, @line, @team_count)
    and teams_with_keeper(seats) >= @goals
    and keeps_all(seats, @requests)
}

// A player who's yet to be placed has a request with someone who's on `team`.
data Demand { id: Int, kind: Kind, team: Team }

// All that matters about the first `turn` players, once they're placed.
data Stage {
  turn: Size = 0,
  sizes: [Int; max_teams] = [0; max_teams],
  has_keeper: [Bool; max_teams] = [false; max_teams],
  demands: List<Demand> = [],
}

// Whether these seats are a solution that passes through the stage.
spec fn Puzzle.leads_to(self, stage: Stage, seats: [Seat]) -> Bool {
  @is_solved_by(seats)
    and stage.turn <= seats.size
    and has_counts(seats[..stage.turn], stage.sizes, stage.has_keeper)
    and every demand in stage.demands {
      every seat in seats {
        seat.player.id != demand.id or demand.kind.allows(seat.team, demand.team)
      }
    }
}

spec fn has_counts(placed: [Seat], sizes: [Int; max_teams], has_keeper: [Bool; max_teams]) -> Bool {
  every team in 0..max_teams {
    sizes[team] == team_size(placed, team) and has_keeper[team] == (keeper_count(placed, team) > 0)
  }
}

spec fn Puzzle.is_dead_end(self, stage: Stage) -> Bool {
  every seats: List<Seat> { not @leads_to(stage, seats) }
}

pub type Solver { pub readonly puzzle: Puzzle, dead_ends: Set<Stage> }
  claim every stage in @dead_ends { @puzzle.is_dead_end(stage) }

pub fn Solver.new(take puzzle: Puzzle) -> Solver { Solver { puzzle, dead_ends: Set() } }

// A team for each player in the line. Each is tried first on the team that `hints` has for them.
pub fn Solver.solve(edit self, hints: [Team]) -> List<Team>? {
  claim identical(@puzzle, old @puzzle)
  claim if result is none {
    every seats: List<Seat> { not @puzzle.is_solved_by(seats) }
  }

  @puzzle.rest_from(Stage {}, hints, edit @dead_ends)
}

fn Puzzle.rest_from(self, stage: Stage, hints: [Team], edit dead_ends: Set<Stage>) -> List<Team>? {
  proved require stage.turn <= @line.size
  proved require every known in dead_ends { @is_dead_end(known) }
  claim every known in dead_ends { @is_dead_end(known) }
  claim if result is none { @is_dead_end(stage) }

  if stage.turn == @line.size { return [] }
  if dead_ends.has(stage) { return none }

  for step in 0..@team_count {
    team = (hints[stage.turn] + step) % @team_count
    next = @after(stage, team) else continue
    if @rest_from(next, hints, edit dead_ends) is some(rest) { return [team] + rest }
  }

  dead_ends.add(stage)
  none
}

// Places the next player on this team, unless it's plain that no solution could follow.
fn Puzzle.after(self, stage: Stage, team: Team) -> Stage? {
  proved require stage.turn < @line.size
  claim if result is some(next) { next.turn == stage.turn + 1 }
  claim every seats: List<Seat> {
    if @leads_to(stage, seats) and seats[stage.turn].team == team {
      result is some(next) and @leads_to(next, seats)
    }
  }

  seat = @line[stage.turn]
  id = seat.player.id
  if seat.is_locked and seat.team != team { return none }
  if stage.demands.any(demand => demand.id == id and not demand.kind.allows(team, demand.team)) {
    return none
  }

  var sizes = stage.sizes, has_keeper = stage.has_keeper
  sizes[team] += 1
  if seat.player.is_keeper() { has_keeper[team] = true }

  // Neither of the next two tests turns away a solution.
  prove every seats: List<Seat> {
    if @leads_to(stage, seats) and seats[stage.turn].team == team {
      has_counts(seats[..stage.turn + 1], sizes, has_keeper)
        and can_end_even(sizes, @line.size, @team_count)
        and most_goals(has_keeper, @line[stage.turn + 1..]) >= @goals
    }
  } by {
    solutions_look_hopeful(self, seats, stage.turn + 1, sizes, has_keeper)
  }

  waiting = @line[stage.turn + 1..]
  if not can_end_even(sizes, @line.size, @team_count) { return none }
  if most_goals(has_keeper, waiting) < @goals { return none }

  demands =
    stage.demands.filter(demand => demand.id != id) + demands_by(id, team, waiting, @requests)
  Stage { turn: stage.turn + 1, sizes, has_keeper, demands }
}

// Whether teams that have these sizes so far could share `total` players evenly.
fn can_end_even(sizes: [Int; max_teams], total: Size, team_count: TeamCount) -> Bool {
  least = total / team_count
  sizes.all(size => size <= least + 1) and sizes.count(size => size > least) <= total % team_count
}

// The most teams that could end up with a keeper.
fn most_goals(has_keeper: [Bool; max_teams], waiting: [Seat]) -> Int {
  has_keeper.count(has => has) + waiting.count(seat => seat.player.is_keeper())
}

proof fn solutions_look_hopeful(
  puzzle: Puzzle,
  seats: [Seat],
  turn: Size,
  sizes: [Int; max_teams],
  has_keeper: [Bool; max_teams],
) {
  require puzzle.is_solved_by(seats),
    turn <= seats.size,
    has_counts(seats[..turn], sizes, has_keeper)
  claim can_end_even(sizes, seats.size, puzzle.team_count)
  claim most_goals(has_keeper, puzzle.line[turn..]) >= puzzle.goals

  rest = seats[turn..]
  forcing.sizes_are_near_average(seats, puzzle.team_count)
  prove seats.size
    == team_size(seats, 0) + team_size(seats, 1) + team_size(seats, 2) + team_size(seats, 3)
  prove every team in puzzle.team_count..4 { team_size(seats, team) == 0 }
  prove every team in 0..4 { sizes[team] <= team_size(seats, team) }
  prove every team in 0..4 {
    keeper_count(seats, team) == keeper_count(seats[..turn], team) + keeper_count(rest, team)
  }

  prove rest.count(seat => seat.player.is_keeper())
    == puzzle.line[turn..].count(seat => seat.player.is_keeper())
  prove rest.count(seat => seat.player.is_keeper())
    == keeper_count(rest, 0) + keeper_count(rest, 1) + keeper_count(rest, 2) + keeper_count(rest, 3)
}

// What this player's being on this team asks of those who are still waiting.
fn demands_by(id: Int, team: Team, waiting: [Seat], requests: [Request]) -> List<Demand> {
  requests
    .filter(
      request => request.names(id) and waiting.any(seat => seat.player.id == request.partner_of(id))
    )
    .map(request => Demand { id: request.partner_of(id), kind: request.kind, team })
}
