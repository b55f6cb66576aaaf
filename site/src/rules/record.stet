// A game's record: everyone who has played in it, and the team that each counts for. The teams
// themselves have only those who are still here, and are evened out whenever someone leaves.
import json { Json }
import ./locks { has_distinct_ids }
import ./roster { Roster }
import ./seating { Seat, Team }
import ./split { Split }

// The name is for someone who's removed from the roster before the game is over.
pub data Place { id: Int, name: Text, team: Team }

pub Place is Json

// The whole record. Anyone who has no earlier place counts for the team that they're on.
pub fn whole(earlier_places: [Place], teams: Split) -> List<Place> {
  claim if has_each_once(earlier_places) and has_distinct_ids(teams.seats) { has_each_once(result) }
  claim every id: Int {
    every team: Team {
      is_placed_on(team, id, result) == counts_for(team, id, earlier_places, teams)
    }
  }

  claim every seat in teams.seats {
    any place in result { place.id == seat.player.id }
  }

  claim every place in result { earlier_places.has(place) or place.team < teams.team_count }

  others = teams.seats.filter(seat => earlier_places.all(place => place.id != seat.player.id))
  earlier_places
    + others.map(seat => Place { id: seat.player.id, name: seat.player.name, team: seat.team })
}

// The earlier places once the teams have changed, which are those that stand but no longer show.
pub fn left_behind(
  earlier_places: [Place],
  before: Split,
  after: Split,
  roster: Roster,
) -> List<Place> {
  proved require has_distinct_ids(before.seats), has_distinct_ids(after.seats)
  proved require has_each_once(earlier_places)
  claim has_each_once(result) and is_up_to_date(result, after, earlier_places, before)
  claim every place in result {
    place.team < before.team_count or any other in earlier_places { other.team == place.team }
  }

  has_someone_left = before.seats.any(seat => after.find(seat.player.id) is none)
  has_someone_joined = after.seats.any(seat => before.find(seat.player.id) is none)
  whole(earlier_places, before)
    .filter(place => {
      now = after.team_of(place.id) else return true
      not has_someone_joined
        and now != place.team
        and (now == before.team_of(place.id) or has_someone_left)
    })
    .map(place => Place { ..place, name: roster.get(place.id)?.name else place.name })
}

pub spec fn has_each_once(places: [Place]) -> Bool {
  every later, place in places {
    every earlier in 0..later { places[earlier].id != place.id }
  }
}

// Whether those with a new side count for it, and everyone else counts just as they did.
pub spec fn is_up_to_date(
  places: [Place],
  after: Split,
  old_places: [Place],
  before: Split,
) -> Bool {
  every id: Int {
    every team: Team {
      counts_for(team, id, places, after)
        == if has_new_side(id, before, after) {
          is_on(team, id, after)
        } else {
          counts_for(team, id, old_places, before)
        }
    }
  }
}

// Whether the player is here as someone joins, or has moved without anyone's leaving.
spec fn has_new_side(id: Int, before: Split, after: Split) -> Bool {
  has_nobody_left = every seat in before.seats { is_here(seat.player.id, after) }
  has_someone_joined = any seat in after.seats { not is_here(seat.player.id, before) }
  any seat in after.seats {
    seat.player.id == id
      and (has_someone_joined or (has_nobody_left and not is_on(seat.team, id, before)))
  }
}

pub spec fn counts_for(team: Int, id: Int, earlier_places: [Place], teams: Split) -> Bool {
  if any place in earlier_places { place.id == id } {
    is_placed_on(team, id, earlier_places)
  } else {
    is_on(team, id, teams)
  }
}

pub spec fn is_placed_on(team: Int, id: Int, places: [Place]) -> Bool {
  any place in places { place.id == id and place.team == team }
}

spec fn is_on(team: Int, id: Int, teams: Split) -> Bool {
  any seat in teams.seats { seat.player.id == id and seat.team == team }
}

spec fn is_here(id: Int, teams: Split) -> Bool {
  any seat in teams.seats { seat.player.id == id }
}
