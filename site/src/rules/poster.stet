// All that the players get to see of the teams.
import text_search
import ./seating { Seat, Team, TeamCount, max_teams }
import ./shirt { Shirt }
import ./split { Split }

pub data Lineup { shirt: Shirt, names: List<Text> }

pub fn lineups(teams: Split, shirts: [Shirt; max_teams]) -> List<Lineup> {
  arranged(public_part(teams.seats), teams.team_count, shirts)
}

// If the same names are on the same teams, the poster is the same, whatever anyone's ratings are.
// So not even its order gives them away.
pub proof fn ratings_never_show(one: Split, other: Split, shirts: [Shirt; max_teams]) {
  require one.team_count == other.team_count, one.seats.size == other.seats.size
  require every at, seat in one.seats {
    seat.player.name == other.seats[at].player.name and seat.team == other.seats[at].team
  }

  claim lineups(one, shirts) == lineups(other, shirts)
}

fn public_part(seats: [Seat]) -> List<(Text, Team)> {
  seats.map(seat => (seat.player.name, seat.team))
}

fn arranged(
  places: [(Text, Team)],
  team_count: TeamCount,
  shirts: [Shirt; max_teams],
) -> List<Lineup> {
  List.filled_by(team_count, team => {
    names = places.filter(place => place.1 == team).map(place => place.0)
    Lineup { shirt: shirts[team], names: names.sorted_by(name => text_search.fold(name)) }
  })
}

// The poster as a message for a group chat.
pub fn message(teams: [Lineup]) -> Text {
  teams.map(team => "{team.shirt.emoji} {team.shirt.label}: {team.names.join(", ")}").join("\n\n")
}
