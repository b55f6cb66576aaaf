import ./fixtures { sketch }

fn any_cost(_seats: [Seat]) -> Int { 0 }

// The ids of the players whom mending a sketch moves to another team.
fn movers(text: Str, team_count: TeamCount) -> List<Int> {
  draft = sketch(text)
  mended(draft, team_count, any_cost)
    .filter(seat => seat.team != draft[seat.player.id].team)
    .map(seat => seat.player.id)
}

test "one free player evens out teams that are two apart" { expect movers("OOoO oo", 2) == [2] }

test "a spare keeper is the one to go, when that mends both rules at once" {
  expect movers("ooKk oo", 2) == [3]
}

test "a spare keeper changes places with an outfield player" {
  expect movers("Kko OOo", 2) == [1, 5]
}

test "a third team makes room when the team with no keeper is all locked" {
  expect movers("Kk OO koO", 3) == [1, 5]
}

test "even sizes win over locks, and only the player who moves is unlocked" {
  seats = mended(sketch("OOO O"), 2, any_cost)
  expect seats.map(seat => (seat.team, seat.is_locked))
    == [(1, false), (0, true), (0, true), (1, true)]
}

test "the cheapest of several moves is made" {
  seats = mended(sketch("oooo oo"), 2, draft => if draft[2].team == 1 { 0 } else { 9 })
  expect seats.map(seat => seat.team) == [0, 0, 1, 0, 1, 1]
}

test "mending comes to an end for any draft" (draft: List<Seat>, team_count: TeamCount) {
  placed = draft.map(seat => Seat { ..seat, team: seat.team % team_count })
  expect seating.keeps_rules(mended(placed, team_count, any_cost), team_count)
}
