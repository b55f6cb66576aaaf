// What the organizer has to tell people when the teams change.
import ./seating { Team }
import ./split { Split }

// A player who's `released` was locked, and had to move to keep the sizes even.
pub type Event = joined | left | moved | released
pub data Transfer { name: Text, event: Event, team: Team }

// Those who've come or gone are first, since they're the reason for any moves.
pub fn between(before: Split, after: Split) -> List<Transfer> {
  var found = List<Transfer>()
  for seat in before.seats {
    if after.find(seat.player.id) is none {
      found.push(Transfer { name: seat.player.name, event: :left, team: seat.team })
    }
  }

  has_someone_left = not found.is_empty()
  for seat in after.seats {
    event: Event = match before.find(seat.player.id) {
      none => :joined
      some(at) if before.seats[at].team == seat.team => continue
      some(at) if before.seats[at].is_locked and has_someone_left => :released
      some(_) => :moved
    }

    found.push(Transfer { name: seat.player.name, event, team: seat.team })
  }

  found.sorted_by(transfer => Int(transfer.event))
}
