// How strong each team is, and how far apart the teams are.
import json { Json }
import ./player { Player, Position, Skill }
import ./seating { Seat, TeamCount }

// What a side with an extra player does with them.
pub table ExtraPlayer | label: Str {
  plays               | "Plays too"
  rotates             | "Is a rolling sub"
}

pub ExtraPlayer is Json

pub type Strength {
  pub readonly size: Int = 0,
  skills: [Int; 3] = [0; 3],
  heads: [Int; 4] = [0; 4],
  line_thirds: [Int; 4] = [0; 4],
}

pub fn Strength.skill(self, skill: Skill) -> Int { @skills[Int(skill)] }

pub fn Strength.overall(self) -> Int { @skills.sum() }

pub fn Strength.head_count(self, position: Position) -> Int { @heads[Int(position)] }

pub fn Strength.line(self, position: Position) -> Int { rounded(@line_thirds[Int(position)], 3) }

// A team's skill is the sum of its players' ratings, so an extra player counts in full, and the
// smaller side needs better players to match. A side that rotates its extra player has no more on
// the pitch than the others, so its sums are scaled down to their size.
pub fn measure(seats: [Seat], team_count: TeamCount, extra: ExtraPlayer) -> List<Strength> {
  claim result.size == team_count

  var teams = List.filled(team_count, Strength {})
  for seat in seats { teams[seat.team].add(seat.player) }

  on_pitch = teams.map(team => team.size).min() else panic("there are teams")
  if extra == :rotates and on_pitch > 0 {
    for edit team in teams {
      for edit sum in team.skills { sum = rounded(sum * on_pitch, team.size) }
    }
  }

  teams
}

fn Strength.add(edit self, player: Player) {
  @size += 1
  for skill in Skill.all { @skills[Int(skill)] += player.rating(skill) }
  @heads[Int(player.position)] += 1
  @line_thirds[Int(player.position)] += thirds_in_line(player)
}

// What a player brings to their own line, in thirds of a rating. A midfielder needs all three
// skills.
fn thirds_in_line(player: Player) -> Int {
  match player.position {
    :keeper | :defender => 3 * player.defense
    :midfielder => player.attack + player.defense + player.stamina
    :forward => 3 * player.attack
  }
}

// The highest of the teams' figures, less the lowest.
pub fn spread(teams: [Strength], figure: fn(Strength) -> Int) -> Int {
  var low = figure(teams[0]), high = low
  for team in teams[1..] {
    (low, high) = (min(low, figure(team)), max(high, figure(team)))
  }

  high - low
}

// How far the weakest team is behind the strongest, in the skill where that's furthest. It's
// rounded up, so that "within 3%" is never flattering.
pub fn gap_percent(teams: [Strength]) -> Int {
  var widest = 0
  for skill in Skill.all {
    best = teams.map(team => team.skill(skill)).max() else panic("there are teams")
    if best > 0 {
      widest = max(widest, (100 * spread(teams, team => team.skill(skill))).ceil_div(best))
    }
  }

  widest
}

fn rounded(amount: Int, divisor: Int) -> Int { (2 * amount + divisor) / (2 * divisor) }
