import ./fixtures { rated, sketch, split_of }
import ./player { Position }
import ./seating { TeamCount }

fn judge_for(teams: Split) -> Judge { Judge(teams.players(), teams.team_count, :plays, []) }

fn with_players(teams: Split, present: [Player]) -> Split {
  refitted(teams, present, Judge(present, teams.team_count, :plays, []))
}

fn sides(teams: Split) -> List<Team> { teams.seats.map(seat => seat.team) }

test "a latecomer joins the smaller team, and nobody else moves" {
  teams = split_of(sketch("koo ko"))
  expect sides(with_players(teams, teams.players() + [rated(9, :forward, 5, 5, 5)]))
    == [0, 0, 0, 1, 1, 1]
}

test "of two teams the same size, a latecomer joins the weaker" {
  teams = split_of([
    Seat { player: rated(0, :forward, 9, 9, 9), team: 0 },
    Seat { player: rated(1, :forward, 4, 4, 4), team: 1 },
  ])
  expect sides(with_players(teams, teams.players() + [rated(9, :forward, 5, 5, 5)])) == [0, 1, 1]
}

test "a late keeper fills the empty goal, even on the larger team" {
  teams = split_of(sketch("Ko OOo"))
  expect sides(with_players(teams, teams.players() + [rated(9, :keeper, 5, 5, 5)]))
    == [0, 0, 1, 1, 0, 1]
}

test "a latecomer moves at most two others, and never one who's locked" (
  seats: List<(Position, Team, Bool)>,
  team_count: TeamCount,
  position: Position,
) {
  teams = split_of(
    List.filled_by(seats.size, id => Seat {
      player: rated(id, seats[id].0, 5, 5, 5),
      team: seats[id].1 % team_count,
      is_locked: seats[id].2,
    }),
    team_count: team_count,
  )
  after = with_players(teams, teams.players() + [rated(seats.size, position, 7, 7, 7)])
  changed = teams.seats.filter(seat => after.seats[seat.player.id] != seat)
  expect changed.size <= 2 and changed.all(seat => not seat.is_locked)
}

test "when someone goes home, an unlocked player makes up the numbers" {
  teams = split_of(sketch("OoO oo"))
  expect sides(with_players(teams, teams.players()[..4])) == [0, 1, 0, 1]
}

test "a player who's moved is locked there, and someone comes the other way" {
  teams = split_of(sketch("oo Oo"))
  expect locked_on(teams, 0, 1, judge_for(teams)).map(sides) == [1, 0, 1, 0]
}

test "nobody can be moved to a team that's full of locked players" {
  teams = split_of(sketch("oo OO"))
  expect locked_on(teams, 0, 1, judge_for(teams)) is none
}

test "unlocking a second keeper sends them to the empty goal" {
  teams = split_of(sketch("KK Oo"))
  expect sides(unlocked(teams, [1], judge_for(teams))) == [0, 1, 1, 0]
}
