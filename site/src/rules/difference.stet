// How different two splits of the same players are.
import ./seating { max_teams }
import ./split { Split }

// A quarter of the unlocked players have to change sides, and at least one.
pub fn is_noticeable(first: Split, second: Split) -> Bool {
  free = first.seats.count(seat => not seat.is_locked)
  players_moved(first, second) >= max(1, free.ceil_div(4))
}

// The fewest players who'd have to change sides to turn one split into the other. The same teams in
// other shirts are no change at all.
pub fn players_moved(first: Split, second: Split) -> Int {
  var shared = List.filled(first.team_count, [0; max_teams])
  for at, seat in first.seats { shared[seat.team][second.seats[at].team] += 1 }
  first.seats.size - most_staying(shared, [])
}

// Tries each way to match the remaining teams with those that aren't yet `matched`.
fn most_staying(shared: [[Int; max_teams]], matched: List<Int>) -> Int {
  team = shared.get(matched.size) else return 0

  var most = 0
  for other in 0..shared.size {
    if not matched.has(other) {
      most = max(most, team[other] + most_staying(shared, copy matched + [other]))
    }
  }

  most
}
