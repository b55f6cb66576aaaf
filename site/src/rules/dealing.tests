import ./fixtures {
  apart, every_deal, game_of, marks, random_requests, random_split, rated, sketch, split_of,
  together,
}
import ./history { Game }
import ./player { Player, Position, Rating, Skill }
import ./sample
import ./seating { TeamCount }
import ./strength

fn offers_for(
  players: [Player],
  team_count: TeamCount,
  games: [Game] = [],
  seed: Int = 1,
  requests: [Request] = [],
) -> List<Split> {
  var rng = random.new(seed)
  base = split_of(players.map(player => Seat { player, team: 0 }), team_count: team_count)
  more_offers(base, [], Judge(players, team_count, :plays, games, requests: requests), edit rng)
}

test "twenty-odd players get three close and different splits" {
  count = each(20..=26)
  players = sample.players()[..count]
  judge = Judge(players, 2, :plays, [])
  offers = offers_for(players, 2)
  expect offers.size == 3
  for at, offer in offers {
    expect judge.gap_percent(offer.seats) <= 4 and is_within(4, offer)
    expect offers[..at].all(other => 4 * difference.players_moved(offer, other) >= count)
    teams = judge.strengths(offer.seats)
    expect Position.all.all(
      position => strength.spread(teams, team => team.head_count(position)) <= 1
    )
  }
}

// Whether the weakest team is within `percent` of the strongest in each skill. It adds up the
// ratings itself, so a slip in how the judge measures them can't hide a lopsided split.
fn is_within(percent: Int, teams: Split) -> Bool {
  Skill.all.all(skill => {
    sums = List
      .filled_by(
        teams.team_count,
        team => teams.members(team).sum(seat => seat.player.rating(skill)),
      )
      .sorted()
    100 * sums[0] >= (100 - percent) * sums[sums.size - 1]
  })
}

// Smaller teams can't be as close, since one point is 4% of a team of five.
test "twenty-odd players in three or four teams get three close and different splits" {
  set_time_limit(120s)
  (team_count, widest_gap, widest_line) = each((3, 5, 1), (4, 8, 2))
  count = each(20..=26)
  offers = offers_for(sample.players()[..count], team_count, seed: each(0..3))
  expect offers.size == 3
  for at, offer in offers {
    expect is_within(widest_gap, offer)
    expect offers[..at].all(other => 4 * difference.players_moved(offer, other) >= count)
    for position in Position.all {
      heads = List
        .filled_by(
          team_count,
          team => offer.members(team).count(seat => seat.player.position == position),
        )
        .sorted()
      expect heads[team_count - 1] - heads[0] <= widest_line
    }
  }
}

fn every_split(players: [Player], team_count: TeamCount) -> List<List<Seat>> {
  var found = List<List<Seat>>(), seats = players.map(player => Seat { player, team: 0 })
  for number in 0..team_count.pow(players.size) {
    for at in 0..seats.size { seats[at].team = number / team_count.pow(at) % team_count }
    if seating.keeps_rules(seats, team_count) { found.push(seats) }
  }

  found
}

test "with eight or nine players, the first offer is the judge's best of all possible splits" {
  set_time_limit(120s)
  (count, team_count) = each((8, 2), (9, 2), (8, 3), (9, 3), (8, 4), (9, 4))
  players = sample.players()[2..2 + count]
  judge = Judge(players, team_count, :plays, [])
  costs = every_split(players, team_count).map(seats => judge.cost(seats))
  expect judge.cost(offers_for(players, team_count)[0].seats) == costs.min()
}

test "the smaller side gets the better players" {
  players = [0, 1, 2].map(id => rated(id, :forward, 4, 4, 4))
    + [3, 4].map(id => rated(id, :forward, 6, 6, 6))
  best = offers_for(players, 2)[0]
  expect best.members(best.seats[3].team).map(seat => seat.player.id) == [3, 4]
}

test "there are fewer offers when there are fewer ways to split" {
  for (text, ways) in [
    ("", 1), ("o o", 1), ("oo oo", 3), ("ko ko", 2), ("OOo OOo", 2), ("OO OO", 1),
  ] {
    var rng = random.new(1)
    base = split_of(sketch(text))
    expect more_offers(base, [], Judge(base.players(), 2, :plays, []), edit rng).size == ways
  }
}

// The longest that any two players stay teammates, over a season of taking the first offer.
fn longest_streak(
  season: Int,
  remembers: Bool,
  team_count: TeamCount = 2,
  widest_gap: Int = 4,
) -> Int {
  players = sample.players()[..22]
  var games = List<Game>(), longest = 0
  for week in 0..12 {
    best = offers_for(
      players,
      team_count,
      games: if remembers { games } else { [] },
      seed: 100 * season + week,
    )[0]
    games.insert(0, game_between(best))
    longest = max(longest, history.pairs(players, games).map(pair => pair.streak).max() else 0)
    expect Judge(players, team_count, :plays, []).gap_percent(best.seats) <= widest_gap
  }

  longest
}

test "over a season, memory keeps anyone from being stuck with the same teammate" {
  set_time_limit(120s)
  season = each(0..8)

  // Among 22 players, some two have to be together for four games running.
  expect longest_streak(season, true) <= 6
  expect longest_streak(season, false) > 6
}

test "over a season, three or four teams stay close while they're mixed" {
  set_time_limit(120s)
  (team_count, widest_gap, longest) = each((3, 5, 6), (4, 8, 7))
  expect longest_streak(each(0..8), true, team_count: team_count, widest_gap: widest_gap) <= longest
}

// Player 0 is a star and player 1 a beginner, so the easiest way to even teams is to pair them.
fn club_with_odd_couple(count: Size, seed: Int) -> List<Player> {
  var rng = random.new(seed), players = List<Player>()
  for player in sample.players()[..count] {
    players.push(match player.id {
      0 => rated(0, player.position, 10, 10, 10)
      1 => rated(1, player.position, 2, 2, 2)
      else =>
        rated(player.id, player.position, 4 + rng.below(3), 4 + rng.below(3), 4 + rng.below(3))
    })
  }

  players
}

fn game_between(teams: Split) -> Game {
  game_of(List.filled_by(teams.team_count, team => teams.members(team).map(seat => seat.player.id)))
}

test "the star and the beginner aren't teammates for a whole season" {
  set_time_limit(120s)
  players = club_with_odd_couple(26, 20)
  var games = List<Game>(), times_parted = 0
  for week in 0..12 {
    best = offers_for(players, 2, games: games, seed: week)[0]
    games.insert(0, game_between(best))
    times_parted += Int(best.seats[0].team != best.seats[1].team)
    expect is_within(4, best)
  }

  expect times_parted > 0
}

// It deals with players 0 and 1 locked apart, and no history.
fn can_part_couple_closely(players: [Player], seed: Int) -> Bool {
  var rng = random.new(seed)
  seats = players.map(player => Seat { player, team: player.id % 2, is_locked: player.id < 2 })
  is_within(4, more_offers(split_of(seats), [], Judge(players, 2, :plays, []), edit rng)[0])
}

test "two who've been together for twelve games are parted, wherever close teams could do it" {
  set_time_limit(120s)
  games = List.filled(12, game_of([[0, 1], []]))
  var times_possible = 0
  for seed in 0..42 {
    players = club_with_odd_couple(20 + seed % 7, seed)
    best = offers_for(players, 2, games: games, seed: seed)[0]

    // Parting them is never worth a lopsided game.
    expect is_within(8, best)
    if can_part_couple_closely(players, seed) {
      times_possible += 1
      expect best.seats[0].team != best.seats[1].team
    }
  }

  expect 0 < times_possible < 42
}

test "every offer keeps the requests as well as any deal could" {
  set_time_limit(120s)
  (team_count, most) = each((2, 10), (3, 8), (4, 7))
  var rng = random.new(each(0..2))
  for _ in 0..30 {
    base = random_split(rng.between(team_count, most), team_count, edit rng)
    requests = random_requests(base.seats.size + 1, edit rng)
    judge = Judge(base.players(), team_count, :plays, [], requests: requests)
    offers = more_offers(base, [], judge, edit rng)
    deals = every_deal(base)
    best = deals.map(seats => marks(seats, requests)).min()
    expect offers.all(offer => marks(offer.seats, requests) == best and deals.has(offer.seats))
  }
}

// No single swap keeps these, so the search has to move two at a time.
test "with ten pairs to keep together, the first offer is the judge's best way to share them out" {
  players = sample.players()[..20]
  requests = List.filled_by(10, at => together(at, at + 10))
  judge = Judge(players, 2, :plays, [])
  costs = List
    .filled_by(1 << 10, bits => players.map(player => Seat {
      player,
      team: (bits >> (player.id % 10)) & 1,
    }))
    .filter(seats => seating.keeps_rules(seats, 2))
    .map(seats => judge.cost(seats))

  offers = offers_for(players, 2, seed: each(0..4), requests: requests)
  expect offers.size == 3 and judge.cost(offers[0].seats) == costs.min()
}

// These pair two stars and two of the weakest, which small teams have least room to make up for.
test "with three requests, twenty-odd players still get three close splits" {
  set_time_limit(120s)
  (team_count, widest_gap) = each((2, 4), (3, 5), (4, 11))
  requests = [together(0, 5), apart(2, 15), together(6, 12)]
  offers = offers_for(sample.players()[..each(20..=26)], team_count, requests: requests)
  expect offers.size == 3
  expect offers.all(offer => marks(offer.seats, requests) == "kkk" and is_within(widest_gap, offer))
}

test "spare keepers are still shared evenly, unless the requests rule that out" {
  players = List.filled_by(8, id => match id {
    0..=2 => rated(id, :keeper, 3, 3, 3)
    3 => rated(id, :keeper, 9, 9, 9)
    else => rated(id, :forward, 1, 1, 1)
  })

  (requests, keepers) =
    each(([together(0, 1), apart(4, 5)], 2), ([together(0, 1), together(1, 2)], 3))
  best = offers_for(players, 2, requests: requests)[0]
  expect seating.keeper_count(best.seats, best.seats[0].team) == keepers
}

// The splits that the rules allow, and that keep the requests as well as any could.
fn allowed_splits(base: Split, requests: [Request]) -> List<Split> {
  deals = every_deal(base)
  best = deals.map(seats => marks(seats, requests)).min()
  deals
    .filter(seats => marks(seats, requests) == best)
    .map(seats => split_of(seats, team_count: base.team_count))
}

// Random teams in which all but `free` players are locked, and half the time some requests.
fn locked_deal(team_count: TeamCount, free: Size, edit rng: Rng) -> (Split, Judge) {
  var seats = copy random_split(rng.between(free, free + 8), team_count, edit rng).seats
  for at in 0..seats.size { seats[at].is_locked = at >= free }
  requests = if rng.below(2) == 0 { [] } else { random_requests(2 * seats.size, edit rng) }
  base = split_of(seats, team_count: team_count)
  (base, Judge(base.players(), team_count, :plays, [], requests: requests))
}

// With so few players free, any two splits differ noticeably, unless it's only in their shirts.
test "whoever is locked, dealing on and on turns up every split that the rules allow" {
  set_time_limit(120s)
  (team_count, free) = each((2, 4), (3, 4), (4, 3))
  var rng = random.new(each(0..4))
  for _ in 0..25 {
    (base, judge) = locked_deal(team_count, free, edit rng)
    var search = Search(base, granting.granted(base, judge.requests))
    var found = List<Split>(), missing = allowed_splits(base, judge.requests)
    for _ in 0..missing.size + 20 {
      if missing.is_empty() { break }
      found.push(deal(edit search, found, judge, edit rng) else continue)
      missing.retain(teams => is_new(teams, found))
    }

    expect missing == []
  }
}

// How unevenly the keepers are shared, and then the judge's opinion.
fn faults_of(teams: Split, judge: Judge) -> (Int, Int) {
  keepers =
    List.filled_by(teams.team_count, team => seating.keeper_count(teams.seats, team)).sorted()
  (keepers[keepers.size - 1] - keepers[0], judge.cost(teams.seats))
}

// The search is random, and about one deal in 200 misses the very best.
test "whoever is locked, the best split that the rules allow comes first in one of three deals" {
  set_time_limit(120s)
  (team_count, free) = each((2, 7), (3, 5), (4, 4))
  var rng = random.new(each(0..4))
  for _ in 0..25 {
    (base, judge) = locked_deal(team_count, free, edit rng)
    best = allowed_splits(base, judge.requests).map(teams => faults_of(teams, judge)).min()
    firsts = List.filled_by(3, _ => faults_of(more_offers(base, [], judge, edit rng)[0], judge))
    expect firsts.min() == best
  }
}

test "three keepers against one are offered only after two against two, however strong" {
  var seats = sketch("KKo Kko"), rng = random.new(each(0..4))
  seats[4].player = rated(4, :keeper, 10, 10, 10)
  seats[3].player = rated(3, :keeper, 10, 10, 10)
  base = split_of(seats)
  offers = more_offers(base, [], Judge(base.players(), 2, :plays, []), edit rng)
  expect offers.map(offer => seating.keeper_count(offer.seats, 0)) == [2, 2, 3]
}
