import random
import ./fixtures { random_split, sketch, split_of }

fn sides_after(text: Str, one: Int, other: Int) -> List<Int> {
  teams = split_of(sketch(text), team_count: text.split(' ').list().size)
  with_picked_swap(teams, one, other).seats.map(seat => seat.team)
}

test "two opponents change places, and nobody else moves" {
  expect sides_after("oO oO", 0, 2) == [1, 0, 0, 1]
  expect sides_after("oo oo o", 4, 1) == [0, 2, 1, 1, 0]
}

test "a swap is refused for someone who's locked, away or on the same team" {
  expect sides_after("oO oo", 1, 2) fails :locked("P1")
  expect sides_after("oO oo", 2, 1) fails :locked("P1")
  expect sides_after("oo oo", 0, 4) fails :not_playing
  expect sides_after("oo oo", 4, 0) fails :not_playing
  expect sides_after("oo oo", 0, each(0, 1)) fails :teammates
}

test "a keeper swaps with anyone, unless that empties one goal to give another team a spare" {
  expect sides_after("ko ko", 0, 2) == [1, 0, 0, 1]
  expect sides_after("ko oo", 0, 2) == [1, 0, 0, 1]
  expect sides_after("kko kko", 0, 5) == [1, 0, 0, 1, 1, 0]
  expect sides_after("ko ko", 0, 3) fails :only_keeper("P0", 0, 1)
  expect sides_after("ko Ko", 3, 0) fails :only_keeper("P0", 0, 1)
}

test "any two unlocked opponents swap, just if the teams would still keep the rules" {
  var rng = random.new(each(0..40))
  teams = random_split(rng.between(4, 11), each(2, 3, 4), edit rng)
  for first, one in teams.seats {
    for second, other in teams.seats {
      var wanted = copy teams.seats
      (wanted[first].team, wanted[second].team) = (other.team, one.team)
      is_allowed = one.team != other.team
        and not one.is_locked
        and not other.is_locked
        and seating.keeps_rules(wanted, teams.team_count)

      after = with_picked_swap(teams, one.player.id, other.player.id) catch _ {
        expect not is_allowed
        continue
      }

      expect is_allowed and after.seats == wanted
    }
  }
}
