import ./difference
import ./fixtures { every_deal, marks, random_requests, split_of }
import ./player { Player, Position }
import ./sample
import ./seating { TeamCount }

const noon = Kickoff { at: Moment.epoch() + 12h, day: time.date(Moment.epoch()) }

// The first twelve of the sample's players, of whom the first `present` are here.
fn dealt_day(present: Size, edit rng: Rng) -> Matchday {
  var club = Club()
  for at, player in sample.players()[..12] {
    club.roster.add(Player { ..player, is_present: at < present })
  }

  var day = Matchday(club)
  day.deal(edit rng)
  day
}

fn Matchday.change_club(edit self, edit rng: Rng, change: fn(edit Club)) {
  var club = copy @club
  change(edit club)
  @set_club(club, edit rng)
}

test "locking a player changes nothing else about the chosen teams" {
  var rng = random.new(1), day = dealt_day(12, edit rng)
  day.choose(2)
  before = day.offers[2].seats.map(seat => seat.team)
  day.lock(4, before[4], edit rng)
  expect day.chosen == 2 and day.offers[2].seats.map(seat => seat.team) == before
}

test "a swap by hand changes the chosen split, and the others follow as for a suggested one" {
  var rng = random.new(each(0..4)), day = dealt_day(12, edit rng)
  day.choose(1)
  ids = [0, 1].filter_map(
    team => day.offers[1].members(team).first_where(seat => seat.is_free_outfielder())?.player.id
  )
  var suggested = copy day, same_rng = copy rng
  suggested.swap([(ids[0], ids[1])], edit same_rng)
  day.swap_by_hand(ids[0], ids[1], edit rng)
  expect day == suggested and day.chosen == 1
  expect day.offers[1].team_of(ids[0]) == 1 and day.offers[1].team_of(ids[1]) == 0
}

test "a lock outlasts a change in the number of teams, unless its team has gone" {
  var rng = random.new(1), day = dealt_day(12, edit rng)
  day.lock(0, 1, edit rng)
  day.change_club(edit rng, club => club.team_count = 3)
  day.lock(1, 2, edit rng)
  day.change_club(edit rng, club => club.team_count = 2)
  expect day.offers.map(offer => offer.locks()) == [[(0, 1)], [(0, 1)], [(0, 1)]]
}

// A team for each number in `locked`, with up to that many of its players locked.
fn day_with_locks(present: Size, locked: [Int], edit rng: Rng) -> Matchday {
  var day = dealt_day(present, edit rng)
  day.change_club(edit rng, club => club.team_count = locked.size)
  for team, count in locked {
    members = day.offers[0].members(team)
    for seat in members[..min(count, members.size)] { day.lock(seat.player.id, team, edit rng) }
  }

  day
}

test "going from two teams of six to four of three keeps three locks on each" {
  var rng = random.new(each(0..4)), day = day_with_locks(12, [3, 6], edit rng)
  day.change_club(edit rng, club => club.team_count = 4)
  expect day.offers[0].locks().map(lock => lock.1).sorted() == [0, 0, 0, 1, 1, 1]
}

// Tries each way to give the teams even sizes.
fn most_locks_that_fit(before: Split, team_count: TeamCount) -> Int {
  var most = 0
  for larger in 0..1 << team_count {
    sizes =
      List.filled_by(team_count, team => before.seats.size / team_count + ((larger >> team) & 1))
    if sizes.sum() != before.seats.size { continue }
    fitted = List.filled_by(
      team_count,
      team => min(sizes[team], before.locks().count(lock => lock.1 == team)),
    )
    most = max(most, fitted.sum())
  }

  most
}

test "a new number of teams keeps as many locks as any even teams could" {
  set_time_limit(120s)
  (from, to) = each((2, 3), (2, 4), (3, 2), (3, 4), (4, 2), (4, 3))
  var rng = random.new(1)
  for _ in 0..25 {
    present = rng.between(8, 12)
    locked = List.filled_by(from, _ => rng.between(2, 6))
    var day = day_with_locks(present, locked, edit rng)
    before = copy day.offers[day.chosen]
    day.change_club(edit rng, club => club.team_count = to)
    for offer in day.offers {
      expect offer.locks().size == most_locks_that_fit(before, to)
      expect offer.locks().all(lock => before.locks().has(lock))
    }
  }
}

test "a finished game is remembered once, with its latecomers" {
  var rng = random.new(1), day = dealt_day(11, edit rng)
  day.kick_off(noon)
  day.change_club(edit rng, club => club.roster.set_present([11], true))
  expect not day.is_overdue(noon.at + 11h) and day.is_overdue(noon.at + 12h)
  day.finish()
  day.finish()
  expect day.club.games.map(game => game.sides.map(side => side.members.size)) == [[6, 6]]
  expect day.club.roster.present() == [] and day.teams() is none
}

test "a saved day isn't loaded unless its teams have just those who are here, once each" {
  var rng = random.new(1)
  day = dealt_day(4, edit rng)
  (ids, is_loaded) = each(([0, 1, 2, 3], true), ([0, 1, 2, 2], false), ([0, 1, 2, 4], false))
  teams = split_of(ids.map(id => Seat { player: day.club.roster.players[id], team: 0 }))
  saved = "\{\"club\": {json.encode(day.club)}, \"offers\": [{json.encode(teams)}]}"
  expect (json.try_decode<Matchday>(saved) is not none) == is_loaded
}

type Id = Int where 0 <= it < 12

type Step =
  | tick(Id, Bool)
  | reposition(Id, Position)
  | remove(Id)
  | teams(TeamCount)
  | deal
  | choose(Team)
  | lock(Id, Team)
  | unlock(Id)
  | swap(Id, Id)
  | swap_by_hand(Id, Id)
  | kick_off
  | reopen
  | finish

fn Matchday.take_step(edit self, step: Step, edit rng: Rng) {
  match step {
    :tick(id, is_present) =>
      @change_club(edit rng, club => club.roster.set_present([id], is_present))
    :reposition(id, position) => @change_club(edit rng, club => {
      club.roster.update(Player { id, name: "P{id}", position }) catch _ {
        panic("the name is free")
      }
    })
    :remove(id) => @change_club(edit rng, club => club.roster.remove(id))
    :teams(count) => @change_club(edit rng, club => club.team_count = count)
    :deal => @deal(edit rng)
    :choose(offer) => @choose(offer)
    :lock(id, team) => @lock(id, team, edit rng) catch NoRoom(_) {}
    :unlock(id) => @unlock([id], edit rng)
    :swap(one, other) => @swap([(one, other)], edit rng)
    :swap_by_hand(one, other) => @swap_by_hand(one, other, edit rng) catch Refusal(_) {}
    :kick_off => @kick_off(noon)
    :reopen => @reopen(edit rng)
    :finish => @finish()
  }
}

test "after any steps, the offers differ, share their locks, and can be saved" (steps: [Step; 6]) {
  set_time_limit(120s)
  var rng = random.new(1), day = dealt_day(7, edit rng)
  for step in steps {
    day.take_step(step, edit rng)
    expect day.offers.size <= if day.is_playing() { 1 } else { 3 }
    for at, offer in day.offers {
      expect offer.locks() == day.offers[0].locks()
      expect day.offers[..at].all(other => difference.is_noticeable(offer, other))
    }
  }

  expect json.try_decode<Matchday>(json.encode(day)) == day
}

// Mostly comings and goings, since it takes a few to force a move.
fn random_step(edit rng: Rng) -> Step {
  (id, other, team) = (rng.below(12), rng.below(12), rng.below(4))
  match rng.below(23) {
    0..=6 => :tick(id, false)
    7..=9 => :tick(id, true)
    10 => :remove(id)
    11 => :reposition(id, Position.all[team])
    12..=13 => :lock(id, team)
    14 => :unlock(id)
    15..=16 => :swap(id, other)
    17 => :teams(rng.between(2, 4))
    18 => :kick_off
    19..=21 => :swap_by_hand(id, other)
    else => :deal
  }
}

fn places_in(day: Matchday) -> List<(Int, Team)> {
  (day.teams() else return []).seats.map(seat => (seat.player.id, seat.team))
}

test "whatever happens in a game, it's filed once, with forced moves only once someone has joined" {
  set_time_limit(120s)
  var rng = random.new(each(0..60))
  var day = day_with_locks(9, List.filled(each(2, 3, 4), 1), edit rng)
  day.kick_off(noon)
  var expected = Map.of(places_in(day), place => place)
  while day.is_playing() {
    before = places_in(day)
    step = random_step(edit rng)
    day.take_step(step, edit rng)
    has_joined = places_in(day).size > before.size
    if step is not (:tick(_, false) | :remove(_)) {
      for (id, team) in places_in(day).filter(place => has_joined or not before.has(place)) {
        expected[id] = team
      }
    }

    var ended = json.decode<Matchday>(json.encode(day))
    ended.finish()
    expect ended.club.games.size == 1
    var recorded = List<(Int, Team)>()
    for team, side in ended.club.games[0].sides {
      recorded.append(side.members.map(member => (member.id, team)))
    }

    expect recorded.sorted() == expected.map((id, team) => (id, team)).sorted()
  }
}

test "whatever happens, each split that's dealt keeps the requests as well as any could" {
  set_time_limit(120s)
  var rng = random.new(each(0..30)), day = dealt_day(6, edit rng)
  requests = random_requests(8, edit rng)
  chosen = copy day.offers[day.chosen]
  day.change_club(
    edit rng,
    club => for request in requests {
      club.roster.add_request(request) catch _ { panic("the request is allowed") }
    },
  )

  expect day.teams() == chosen
  for _ in 0..12 {
    (before, step) = (copy day, random_step(edit rng))
    if step is :tick(8..=11, true) | :kick_off { continue }
    day.take_step(step, edit rng)
    listed = day.club.roster.requests
    best = every_deal(day.teams() else continue).map(seats => marks(seats, listed)).min()
    for at, offer in day.offers {
      if step == :deal or (at != day.chosen and not before.offers.has(offer)) {
        expect marks(offer.seats, listed) == best
      }
    }
  }
}
