// The changes to a day, from the first deal to the end of the game.
part of matchday

// Replaces the offers with new ones, which have the same locks.
pub fn Matchday.deal(edit self, edit rng: Rng) {
  claim identical(@club, old @club)
  claim if old @can_deal() { not @offers.is_empty() }
  claim if old @kickoff is not none { identical(self, old self) }
  claim if (old self).teams() is some(before) {
    every offer in @offers { not old @can_deal() or dealing.is_redeal(offer, before) }
  }

  claim if old @can_deal() {
    every offer in @offers { keeps_all_it_can(offer, @club.roster.requests) }
  }

  if @can_deal() {
    self = dealt(copy @club, @teams() else first_split(@club, []), edit rng)
  }
}

fn dealt(take club: Club, base: Split, edit rng: Rng) -> Matchday {
  proved require is_for(base, club)

  Matchday { offers: dealing.more_offers(base, [], club.judge(), edit rng), club }
}

// Any split of the players who are here, which keeps what it can of the `earlier` seats' locks.
fn first_split(club: Club, earlier: [Seat]) -> Split {
  proved require has_distinct_ids(earlier)
  claim is_for(result, club)
  claim if can_keep_locks(club.roster.present(), earlier, club.team_count) {
    keeps_locks(result.seats, earlier, club.team_count)
  }

  locked = earlier.filter(seat => seat.is_locked and seat.team < club.team_count)
  var draft = List<Seat>()
  for at, player in club.roster.present() {
    invariant draft.map(seat => seat.player) == club.roster.present()[..at]

    lock = locked.first_where(seat => seat.player.id == player.id)
    draft.push(Seat {
      player,
      team: lock?.team else at % club.team_count,
      is_locked: lock is not none,
    })
  }

  teams = Split.from_draft(draft, club.team_count)
  proof locks.mending_keeps_locks(teams.seats, draft, earlier, club.team_count)
  teams
}

// Takes any change to the club, such as a tick or a new rating, and brings the teams into line.
// The number of teams can't change during a game, which would have to be dealt again.
pub fn Matchday.set_club(edit self, take club: Club, edit rng: Rng) {
  spec wanted = if old @kickoff is none {
    old club
  } else {
    (old club).with_team_count(old @club.team_count)
  }

  spec ends_game = old @kickoff is not none and not has_enough_players(wanted)
  claim if ends_game { is_filed(self, old self, wanted) } else { identical(@club, wanted) }
  claim @offers.is_empty() == ((old @offers).is_empty() or not has_enough_players(wanted))

  // A game goes on for as long as there's a player for each team.
  claim if old @kickoff is none or (old club).roster.present().size >= old @club.team_count {
    @kickoff == old @kickoff
  }

  // Every offer has the locks that the chosen one had, unless no even teams could.
  claim if (old self).teams() is some(before)
      and can_keep_locks(@club.roster.present(), before.seats, @club.team_count) {
    every offer in @offers { keeps_locks(offer.seats, before.seats, @club.team_count) }
  }

  // Nobody changes sides unless the rules demand it. Several latecomers at once are only tested.
  claim if (old self).teams() is some(before)
      and @teams() is some(after)
      and after.team_count == before.team_count
      and has_one_latecomer_at_most(@club.roster.present(), before)
      and can_all_stay(@club.roster.present(), before) {
    moves_nobody(after.seats, before.seats)
  }

  // A new number of teams is a new deal.
  claim if @club.team_count != old @club.team_count {
    every offer in @offers { keeps_all_it_can(offer, @club.roster.requests) }
  }

  if @kickoff is some(kickoff) {
    club.team_count = @club.team_count
    if not has_enough_players(club) {
      self = filed(@places(), kickoff.day, club)
      return
    }
  }

  self = match @teams() {
    some(teams) if has_enough_players(club) => if club.team_count == teams.team_count {
      @with_teams(fitting.refitted(teams, club.roster.present(), club.judge()), club, edit rng)
    } else {
      dealt(club, first_split(club, teams.seats), edit rng)
    }
    else => Matchday { club }
  }
}

// The day with these as its chosen teams.
fn Matchday.with_teams(self, take teams: Split, take club: Club, edit rng: Rng) -> Matchday {
  proved require is_for(teams, club) and club.team_count == @club.team_count
  claim identical(result.club, old club)
    and result.teams() == old teams
    and result.kickoff == @kickoff
  claim every offer in result.offers { dealing.is_redeal(offer, old teams) }
  claim @kickoff is none or goes_on(result, self)
  claim if @kickoff is not none and has_latecomer(old club, @club) {
    is_recorded_as_it_stands(result)
  }

  claim every at, offer in result.offers {
    at == result.chosen
      or @offers.has(offer)
      or keeps_all_it_can(offer, result.club.roster.requests)
  }

  if @is_playing() {
    @with_record_kept(teams, club)
  } else {
    @with_offers_refilled(teams, club, edit rng)
  }
}

// The game goes on with these teams, and its record keeps what they no longer show.
fn Matchday.with_record_kept(self, take teams: Split, take club: Club) -> Matchday {
  proved require @is_playing() and is_for(teams, club) and club.team_count == @club.team_count

  earlier_places = record.left_behind(@earlier_places, @offers[@chosen], teams, club.roster)
  Matchday { club, offers: [teams], kickoff: @kickoff, earlier_places }
}

// These teams take the chosen split's place. The other offers stay if they're still alternatives to
// them, and are otherwise dealt again.
fn Matchday.with_offers_refilled(
  self,
  take teams: Split,
  take club: Club,
  edit rng: Rng,
) -> Matchday {
  proved require is_for(teams, club)

  var offers: List<Split> = [copy teams]
  for at, other in @offers {
    invariant every offer in offers { dealing.is_redeal(offer, teams) }
    invariant every offer in offers[1..] { @offers.has(offer) }

    if at != @chosen
        and is_for(other, club)
        and other.locks() == teams.locks()
        and dealing.is_new(other, offers) {
      proof locks.listed_locks_agree(other, teams)
      offers.push(other)
    }
  }

  offers.append(dealing.more_offers(teams, offers, club.judge(), edit rng))
  prove every offer in offers[1..] {
    @offers.has(offer) or keeps_all_it_can(offer, club.roster.requests)
  }

  chosen = min(@chosen, offers.size - 1)
  offers.insert(chosen, offers.remove(0))
  Matchday { club, offers, chosen }
}

pub fn Matchday.choose(edit self, offer: Size) {
  claim @chosen == if offer < @offers.size { offer } else { old @chosen }
  claim identical((@club, @offers, @kickoff), old (@club, @offers, @kickoff))

  if offer < @offers.size { @chosen = offer }
}

// Whether nothing but the teams has changed, and they haven't been dropped.
spec fn is_rearranged(after: Matchday, before: Matchday) -> Bool {
  identical(after.club, before.club)
    and after.kickoff == before.kickoff
    and after.offers.is_empty() == before.offers.is_empty()
}

pub fn Matchday.lock(edit self, id: Int, team: Team, edit rng: Rng) {
  claim is_rearranged(self, old self)
  claim if fails { identical(self, old self) }

  // It's refused just when no even teams could honor this lock along with the others.
  claim if (old self).teams() is some(before)
      and before.find(id) is some(place)
      and team < before.team_count {
    wanted = fitting.with_lock(before.seats, place, team)
    succeeds == (any other: List<Seat> { is_alternative(other, wanted, before.team_count) })
      and (fails or every offer in @offers { has_same_locks(offer.seats, wanted) })
  }

  teams = @teams() else return
  at = teams.find(id) else return
  if team >= teams.team_count { return }
  after = fitting.locked_on(teams, at, team, @club.judge()) else fail NoRoom {}
  self = @with_teams(after, copy @club, edit rng)
}

pub fn Matchday.unlock(edit self, ids: [Int], edit rng: Rng) {
  claim is_rearranged(self, old self)
  claim if (old self).teams() is some(before) {
    every offer in @offers { is_unlocking(offer.seats, before.seats, ids) }
  }

  // Nobody moves, unless the locks were keeping a keeper from an empty goal.
  claim if (old self).teams() is some(before) and not staying.are_keepers_bunched(before) {
    staying.has_same_sides(@offers[@chosen], before)
  }

  after = fitting.unlocked(@teams() else return, ids, @club.judge())
  self = @with_teams(after, copy @club, edit rng)
}

pub fn Matchday.swap(edit self, swaps: [Swap], edit rng: Rng) {
  claim is_rearranged(self, old self)
  claim if (old self).teams() is some(before) {
    swapping.moves_only(swaps, @offers[@chosen], before)
      and (swaps.size != 1
        or swapping.is_made_if_free_and_alike(swaps[0], @offers[@chosen], before))
      and every offer in @offers { dealing.is_redeal(offer, before) }
  }

  self = @with_teams(
    swapping.with_suggested_swaps(copy (@teams() else return), swaps),
    copy @club,
    edit rng,
  )
}

pub fn Matchday.swap_by_hand(edit self, one: Int, other: Int, edit rng: Rng) {
  claim is_rearranged(self, old self)
  claim if fails { identical(self, old self) }
  claim succeeds
    == ((old self).teams() is some(before) and hand_swap.is_possible(before, one, other))
  claim if fails refusal {
    if (old self).teams() is some(before) {
      hand_swap.is_true(refusal, before, one, other)
    } else {
      refusal == :not_playing
    }
  }

  claim if succeeds and (old self).teams() is some(before) {
    hand_swap.have_changed_places(@offers[@chosen], before, one, other)
      and every offer in @offers { dealing.is_redeal(offer, before) }
  }

  // In a game's record, each counts for the side that the other was on.
  claim if succeeds and @is_playing() and (old self).teams() is some(before) {
    every team: Team {
      record.counts_for(team, one, @earlier_places, @offers[0]) == (before.team_of(other) == team)
        and record.counts_for(team, other, @earlier_places, @offers[0])
          == (before.team_of(one) == team)
    }
  }

  teams = @teams() else fail Refusal.not_playing
  after = hand_swap.with_picked_swap(teams, one, other)

  // Nobody has left, so the record counts both moves.
  prove every at, seat in teams.seats { after.seats[at].player.id == seat.player.id }
  self = @with_teams(after, copy @club, edit rng)
}

pub fn Matchday.kick_off(edit self, kickoff: Kickoff) {
  claim identical(@club, old @club) and @teams() == (old self).teams()
  claim if old @kickoff is not none { identical(self, old self) }
  claim if old @kickoff is none and not (old @offers).is_empty() {
    @offers == [(old @offers)[old @chosen]] and @kickoff == kickoff and @earlier_places.is_empty()
  }

  // Another tab may have started the game already.
  if @is_playing() { return }
  self = Matchday { club: @club, offers: [@teams() else return], kickoff, earlier_places: [] }
}

// Calls the game off, forgets who left it, and offers other splits beside the one that was being
// played.
pub fn Matchday.reopen(edit self, edit rng: Rng) {
  claim identical(@club, old @club) and @teams() == (old self).teams() and @kickoff is none
  claim every offer in @offers { dealing.is_redeal(offer, @offers[@chosen]) }

  (@kickoff, @earlier_places) = (none, [])
  self = @with_teams(copy (@teams() else return), copy @club, edit rng)
}

// Files the game in the history, and clears the ticks for next week.
pub fn Matchday.finish(edit self) {
  claim if old @kickoff is none {
    identical(self, old self)
  } else {
    is_filed(self, old self, old @club)
  }

  kickoff = @kickoff else return
  self = filed(@places(), kickoff.day, copy @club)
}

// Whether the game has been added to this club's history. It can't be filed twice, and nobody is
// lost from the roster or left ticked.
spec fn is_filed(after: Matchday, played: Matchday, club: Club) -> Bool {
  is_newest_game(after.club, played)
    and after.club.games[1..] == club.games
    and after.club.shirts == club.shirts
    and after.offers.is_empty()
    and after.club.roster.players
      == club.roster.players.map(player => Player { ..player, is_present: false })
}

fn filed(places: [Place], day: time.Date, take club: Club) -> Matchday {
  club.remember(places, day)
  club.roster.set_present(club.roster.players.map(player => player.id), false)
  Matchday { club }
}
