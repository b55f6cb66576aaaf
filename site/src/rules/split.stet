// Teams that keep the rules. Only this file can make or change them.
import json { Json }
import ./forcing { has_same_locks, is_alternative }
import ./mending
import ./player { Player }
import ./seating { Seat, Team, TeamCount }

pub type Split { pub readonly seats: List<Seat>, pub readonly team_count: TeamCount }
  claim seating.keeps_rules(@seats, @team_count)

pub Split is Json

// The draft, with people moved only if it breaks a rule. It's for a draft that keeps the rules
// already, or where it doesn't matter who moves, so every choice costs the same.
pub fn Split.from_draft(draft: [Seat], team_count: TeamCount) -> Split {
  require seating.is_everyone_placed(draft, team_count)

  Split.from_draft_by(draft, team_count, _ => 0)
}

// The same, but where there's a choice of whom to move, it takes the one whose `cost` is lowest.
pub fn Split.from_draft_by<C: Ordered + Owned>(
  draft: [Seat],
  team_count: TeamCount,
  cost: pure fn([Seat]) -> C,
) -> Split {
  require seating.is_everyone_placed(draft, team_count)
  claim result.team_count == team_count and mending.has_same_players(result.seats, draft)
  claim if seating.keeps_rules(draft, team_count) { result.seats == draft }
  claim mending.adds_no_locks(result.seats, draft)
  claim every other: List<Seat> {
    if is_alternative(other, draft, team_count) { has_same_locks(result.seats, draft) }
  }

  Split { seats: mending.mended(draft, team_count, cost), team_count }
}

pub fn Split.players(self) -> List<Player> { @seats.map(seat => seat.player) }

pub fn Split.members(self, team: Int) -> List<Seat> { @seats.filter(seat => seat.team == team) }

pub fn Split.find(self, id: Int) -> Size? {
  claim if result is some(at) { @seats[at].player.id == id }
  claim if result is none {
    every seat in @seats { seat.player.id != id }
  }

  @seats.find_where(seat => seat.player.id == id)
}

pub fn Split.team_of(self, id: Int) -> Team? { @seats[try @find(id)].team }

// The id and the team of each locked player.
pub fn Split.locks(self) -> List<(Int, Team)> {
  @seats.filter(seat => seat.is_locked).map(seat => (seat.player.id, seat.team))
}

// Whether the two are unlocked opponents, and alike in that both or neither are keepers. Deals and
// suggestions make only such swaps, which can't break a rule. hand_swap.stet allows more.
pub fn Split.can_swap_alike(self, first: Size, second: Size) -> Bool {
  first < @seats.size
    and second < @seats.size
    and not @seats[first].is_locked
    and not @seats[second].is_locked
    and @seats[first].team != @seats[second].team
    and @seats[first].player.is_keeper() == @seats[second].player.is_keeper()
}

pub fn Split.swap_alike(edit self, first: Size, second: Size) {
  require @can_swap_alike(first, second)
  spec before = old @seats
  claim @team_count == old @team_count and has_same_locks(@seats, before)
  claim @seats
    == before
      .with_item_at(first, Seat { ..before[first], team: before[second].team })
      .with_item_at(second, Seat { ..before[second], team: before[first].team })

  (@seats[first].team, @seats[second].team) = (@seats[second].team, @seats[first].team)
}
