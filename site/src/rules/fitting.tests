import random { Rng }
import ./fixtures { game_of, marks, random_requests, random_split, rated, sketch, split_of }
import ./player { Position }
import ./request { Request }
import ./seating { TeamCount }

fn judge_for(teams: Split) -> Judge { Judge(teams.players(), teams.team_count, :plays, []) }

fn with_players(teams: Split, present: [Player], requests: [Request] = []) -> Split {
  require Set.of(teams.seats.map(seat => seat.player.id)).size == teams.seats.size

  refitted(teams, present, Judge(present, teams.team_count, :plays, [], requests: requests))
}

fn sides(teams: Split) -> List<Team> { teams.seats.map(seat => seat.team) }

test "a latecomer joins the smaller team, and nobody else moves" {
  teams = split_of(sketch("koo ko"))
  expect sides(with_players(teams, teams.players() + [rated(9, :forward, 5, 5, 5)]))
    == [0, 0, 0, 1, 1, 1]
}

test "of two teams the same size, a latecomer joins the weaker" {
  teams = split_of([
    Seat { player: rated(0, :forward, 9, 9, 9), team: 0 },
    Seat { player: rated(1, :forward, 4, 4, 4), team: 1 },
  ])
  expect sides(with_players(teams, teams.players() + [rated(9, :forward, 5, 5, 5)])) == [0, 1, 1]
}

test "a late keeper fills the empty goal, even on the larger team" {
  teams = split_of(sketch("Ko OOo"))
  expect sides(with_players(teams, teams.players() + [rated(9, :keeper, 5, 5, 5)]))
    == [0, 0, 1, 1, 0, 1]
}

test "once every team has a keeper, nobody moves to even out the spare ones" {
  teams = split_of(sketch("kk koo"))
  expect sides(with_players(teams, teams.players() + [rated(9, :keeper, 5, 5, 5)]))
    == [0, 0, 1, 1, 1, 0]
}

test "a latecomer moves at most two others, and never one who's locked" (
  seats: List<(Position, Team, Bool)>,
  team_count: TeamCount,
  position: Position,
) {
  teams = split_of(
    List.filled_by(seats.size, id => Seat {
      player: rated(id, seats[id].0, 5, 5, 5),
      team: seats[id].1 % team_count,
      is_locked: seats[id].2,
    }),
    team_count: team_count,
  )
  after = with_players(teams, teams.players() + [rated(seats.size, position, 7, 7, 7)])
  changed = teams.seats.filter(seat => after.seats[seat.player.id] != seat)
  expect changed.size <= 2 and changed.all(seat => not seat.is_locked)
}

// Teams of two or three, with so many keepers and locks that the rules often collide.
fn crowded_split(team_count: TeamCount, edit rng: Rng) -> Split {
  var seats = List<Seat>()
  for id in 0..2 * team_count + rng.below(team_count + 1) {
    position: Position = if rng.below(3) == 0 { :keeper } else { :forward }
    player = rated(id, position, 1 + rng.below(10), 1 + rng.below(10), 5)
    seats.push(Seat { player, team: id % team_count, is_locked: rng.below(2) == 0 })
  }

  split_of(seats, team_count: team_count)
}

// Tries every way to move up to this many unlocked players.
fn can_mend_in(moves: Int, seats: [Seat], team_count: TeamCount) -> Bool {
  if seating.keeps_rules(seats, team_count) { return true }
  moves > 0 and any at, seat in seats {
    not seat.is_locked and any team in 0..team_count {
      can_mend_in(moves - 1, seats[..at] + [Seat { ..seat, team }] + seats[at + 1..], team_count)
    }
  }
}

test "when a latecomer does move others, fewer wouldn't have done" {
  set_time_limit(120s)
  (team_count, position) = (each(2, 3, 4), each(Position.keeper, Position.forward))
  var rng = random.new(1), times_moved = 0
  for _ in 0..3000 {
    teams = crowded_split(team_count, edit rng)
    late = rated(99, position, 7, 7, 7)
    after = with_players(teams, teams.players() + [late])
    moves = teams.seats.count(seat => not after.seats.has(seat))
    if moves == 0 { continue }
    times_moved += 1
    expect moves <= 2
    for team in 0..team_count {
      expect not can_mend_in(moves - 1, teams.seats + [Seat { player: late, team }], team_count)
    }
  }

  expect times_moved > 0
}

// Tries every team for each of the latecomers.
fn can_all_join(late: [Player], seats: [Seat], team_count: TeamCount) -> Bool {
  player = late.first() else return seating.keeps_rules(seats, team_count)
  any team in 0..team_count {
    can_all_join(late[1..], seats + [Seat { player, team }], team_count)
  }
}

test "several latecomers at once move nobody, if there's any way to seat them that doesn't" {
  set_time_limit(120s)
  (team_count, late_count) = (each(2, 3, 4), each(2, 3, 4))
  var rng = random.new(1)
  for _ in 0..1000 {
    teams = crowded_split(team_count, edit rng)
    late = List.filled_by(late_count, at => {
      rated(90 + at, if rng.below(3) == 0 { :keeper } else { :forward }, 7, 7, 7)
    })

    after = with_players(teams, teams.players() + late)
    expect after.seats[..teams.seats.size] == teams.seats
      or not can_all_join(late, teams.seats, team_count)
  }
}

test "someone who goes home costs at most one other player their lock" {
  set_time_limit(120s)
  team_count = each(2, 3, 4)
  var rng = random.new(1), times_released = 0
  for _ in 0..3000 {
    teams = crowded_split(team_count, edit rng)
    leaver = rng.below(teams.seats.size)
    after = with_players(teams, teams.players().filter(player => player.id != leaver))
    released = teams.locks().count(lock => lock.0 != leaver and not after.locks().has(lock))
    expect released <= 1 and after.locks().all(lock => teams.locks().has(lock))
    times_released += released
  }

  expect times_released > 0
}

test "when someone goes home, an unlocked player makes up the numbers" {
  teams = split_of(sketch("OoO oo"))
  expect sides(with_players(teams, teams.players()[..4])) == [0, 1, 0, 1]
}

test "a player who's moved is locked there, and someone comes the other way" {
  teams = split_of(sketch("oo Oo"))
  expect locked_on(teams, 0, 1, judge_for(teams)).map(sides) == [1, 0, 1, 0]
}

test "nobody can be moved to a team that's full of locked players" {
  teams = split_of(sketch("oo OO"))
  expect locked_on(teams, 0, 1, judge_for(teams)) is none
}

test "unlocking a second keeper sends them to the empty goal" {
  teams = split_of(sketch("KK Oo"))
  expect sides(unlocked(teams, [1], judge_for(teams))) == [0, 1, 1, 0]
}

type Change = arrival | departure | move | unlocking

// Some of the players have long streaks, which a request can excuse.
fn judge_with(requests: [Request], present: [Player], team_count: TeamCount) -> Judge {
  Judge(
    present,
    team_count,
    :plays,
    List.filled(12, game_of([[0, 1, 2], [3, 4, 5]])),
    requests: requests,
  )
}

// The teams after a change to this player, and each draft that the page could have started from.
fn changed(
  teams: Split,
  change: Change,
  at: Size,
  to: Team,
  requests: [Request],
) -> (Split, List<List<Seat>>)? {
  require Set.of(teams.seats.map(seat => seat.player.id)).size == teams.seats.size

  seat = teams.seats[at]
  (start, end) = (teams.seats[..at], teams.seats[at + 1..])
  late = Player { ..seat.player, id: teams.seats.size }
  drafts: List<List<Seat>> = match change {
    :arrival =>
      List.filled_by(teams.team_count, team => teams.seats + [Seat { player: late, team }])
    :departure => [start + end]
    :move => [start + [Seat { ..seat, team: to, is_locked: true }] + end]
    :unlocking => [start + [Seat { ..seat, is_locked: false }] + end]
  }

  present = drafts[0].map(it => it.player)
  judge = judge_with(requests, present, teams.team_count)
  after = match change {
    :arrival | :departure => refitted(teams, present, judge)
    :move => try locked_on(teams, at, to, judge)
    :unlocking => unlocked(teams, [seat.player.id], judge)
  }

  (after, drafts)
}

fn movers(after: [Seat], draft: [Seat], before: Split) -> Size {
  after.count(
    seat => before.find(seat.player.id) is not none
      and draft.any(other => other.player == seat.player and other.team != seat.team)
  )
}

// The draft, and the draft with any one unlocked player moved.
fn within_one_move(draft: [Seat], team_count: TeamCount) -> List<List<Seat>> {
  var found = List<List<Seat>>()
  for at, seat in draft {
    for team in 0..team_count {
      if not seat.is_locked or team == seat.team {
        found.push(draft[..at] + [Seat { ..seat, team }] + draft[at + 1..])
      }
    }
  }

  found
}

test "requests disturb nobody more, and choose a latecomer's team or the one who moves" {
  set_time_limit(120s)
  (team_count, change) = (each(2, 3, 4), Change.all[each(0..4)])
  var rng = random.new(1), times_moved = 0
  for _ in 0..4000 {
    teams = random_split(rng.between(team_count + 1, 12), team_count, edit rng)
    requests = random_requests(teams.seats.size + 1, edit rng)
    var at = rng.below(teams.seats.size), to = rng.below(team_count)

    // Only a keeper's lock is likely to be holding anyone in place.
    if change == :unlocking {
      at = teams.seats.find_where(seat => seat.is_locked and seat.player.is_keeper()) else at
    }

    (plain, drafts) = changed(teams, change, at, to, []) else continue
    (after, _) = changed(teams, change, at, to, requests) else panic("requests refuse no move")
    moves = movers(after.seats, drafts[0], teams)
    expect moves <= movers(plain.seats, drafts[0], teams)
      and after.locks().size >= plain.locks().size
    if not requests.any(request => request.applies(after.seats)) { continue }
    times_moved += Int(moves == 1)

    judge = judge_with(requests, after.players(), team_count)
    for seats in drafts.flat_map(draft => within_one_move(draft, team_count)) {
      if seating.keeps_rules(seats, team_count) {
        expect (moves, marks(after.seats, requests), judge.cost(after.seats))
          <= (movers(seats, drafts[0], teams), marks(seats, requests), judge.cost(seats))
      }
    }
  }

  expect times_moved > 0
}

// Every way to seat the latecomers that keeps the rules and moves nobody.
fn ways_to_join(late: [Player], seats: [Seat], team_count: TeamCount) -> List<List<Seat>> {
  player = late.first()
    else return if seating.keeps_rules(seats, team_count) { [seats] } else { [] }
  List
    .filled_by(team_count, team => seats + [Seat { player, team }])
    .flat_map(more => ways_to_join(late[1..], more, team_count))
}

test "several latecomers at once keep the requests as well as any way that moves nobody" {
  set_time_limit(120s)
  (team_count, late_count) = (each(2, 3, 4), each(2, 3, 4))
  var rng = random.new(1)
  for _ in 0..300 {
    teams = crowded_split(team_count, edit rng)
    late = List.filled_by(late_count, at => {
      rated(teams.seats.size + at, if rng.below(3) == 0 { :keeper } else { :forward }, 7, 7, 7)
    })

    present = teams.players() + late
    requests = random_requests(present.size, edit rng)
    after = with_players(teams, present, requests: requests)
    ways = ways_to_join(late, teams.seats, team_count)
    expect ways.is_empty() or ways.has(after.seats)
    expect ways.all(seats => marks(after.seats, requests) <= marks(seats, requests))
  }
}
