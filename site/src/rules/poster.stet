// All that the players get to see of the teams.
import text_search
import ./seating { Seat, Team, TeamCount, max_teams }
import ./shirt { Shirt }
import ./split { Split }

pub data Lineup { shirt: Shirt, names: List<Text> }

pub fn lineups(teams: Split, shirts: [Shirt; max_teams]) -> List<Lineup> {
  claim result.size == teams.team_count
  claim every team, lineup in result {
    lineup.shirt == shirts[team] and is_permutation(lineup.names, names_on(teams.seats, team))
  }

  prove every team in 0..teams.team_count {
    names_at(public_part(teams.seats), team) == names_on(teams.seats, team)
  } by {
    public_part_has_every_name(teams.seats, public_part(teams.seats), team)
  }

  arranged(public_part(teams.seats), teams.team_count, shirts)
}

pub spec fn names_on(seats: [Seat], team: Int) -> [Text] {
  seats.filter(seat => seat.team == team).map(seat => seat.player.name)
}

// If the same names are on the same teams, the poster is the same, whatever anyone's ratings are.
// So not even its order gives them away.
pub proof fn ratings_never_show(one: Split, other: Split, shirts: [Shirt; max_teams]) {
  require one.team_count == other.team_count, one.seats.size == other.seats.size
  require every at, seat in one.seats {
    seat.player.name == other.seats[at].player.name and seat.team == other.seats[at].team
  }

  claim lineups(one, shirts) == lineups(other, shirts)
}

fn public_part(seats: [Seat]) -> List<(Text, Team)> {
  seats.map(seat => (seat.player.name, seat.team))
}

spec fn names_at(places: [(Text, Team)], team: Int) -> [Text] {
  places.filter(place => place.1 == team).map(place => place.0)
}

proof fn public_part_has_every_name(seats: [Seat], places: [(Text, Team)], team: Int) {
  require places.size == seats.size
  require every at, seat in seats { places[at] == (seat.player.name, seat.team) }
  claim names_at(places, team) == names_on(seats, team)

  if seats.size > 0 {
    public_part_has_every_name(seats[..seats.size - 1], places[..places.size - 1], team)
  }
}

fn arranged(
  places: [(Text, Team)],
  team_count: TeamCount,
  shirts: [Shirt; max_teams],
) -> List<Lineup> {
  claim result.size == team_count
  claim every team, lineup in result {
    lineup.shirt == shirts[team] and is_permutation(lineup.names, names_at(places, team))
  }

  List.filled_by(team_count, team => {
    names = places.filter(place => place.1 == team).map(place => place.0)
    Lineup { shirt: shirts[team], names: names.sorted_by(name => text_search.fold(name)) }
  })
}

// The poster as a message for a group chat.
pub fn message(teams: [Lineup]) -> Text {
  teams.map(team => "{team.shirt.emoji} {team.shirt.label}: {team.names.join(", ")}").join("\n\n")
}
