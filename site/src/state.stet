// The page's state, which is saved in the browser and is the same in every tab. This file has what
// views read and the changes that they ask for. To add a change, start at state/saving.stet.
import json
import locale
import random { Rng }
import storage
import time
import widgets/toasts
import ./rules/club { Club }
import ./rules/history { Game }
import ./rules/matchday { Kickoff, Matchday }
import ./rules/name_list { Reading }
import ./rules/player { Player }
import ./rules/request { Request }
import ./rules/sample
import ./rules/seating { Team, TeamCount }
import ./rules/shirt { Shirt }
import ./rules/strength { ExtraPlayer }
import ./rules/swapping { Swap }
import ./rules/transfers { Transfer }
import ./rules/undoing { Steps }

part state/saving, state/undo_redo, state/news, state/overdue, state/unreadable

pub live day = @saved.value
pub live club = @day.club
pub live judge = @club.judge()
pub live remedy = if @day.teams() is some(teams) { swapping.remedy(teams, @judge) } else { none }
pub live lineups = @day.lineups()

pub fn today() -> time.Date { locale.local_date(Clock.now()) else time.date(Clock.now()) }

pub fn has_nothing_to_lose() -> Bool { @club.roster.players.is_empty() and @club.games.is_empty() }

pub fn replace_all(with_day: Matchday) {
  var replacement = brought_up_to_date(with_day)
  replacement.restamp(Random.below(1 << 48))
  change_stage((edit it, _) => it = copy replacement)
}

pub fn load_sample() { replace_all(Matchday(sample.club_on(today()))) }

pub fn start_afresh() { replace_all(Matchday(Club())) }

pub fn add_player(player: Player) { change_club(it => it.roster.add(player)) }

pub fn add_list(reading: Reading) {
  change_club(it => reading.add_to(edit it.roster)) catch _ {
    toasts.show("Nobody was added, since the roster has just changed in another tab.", kind: :error)
  }
}

// Another tab may have changed or removed the player since the form was opened.
pub fn update_player(opened: Player, draft: Player) {
  change_club(it => if it.roster.get(opened.id) is some(latest) {
    it.roster.update(latest.with_edit(opened, draft))
  })
}

pub fn remove_player(id: Int) { change_club(it => it.roster.remove(id)) }

pub fn add_request(request: Request) { change_club(it => it.roster.add_request(request)) }

pub fn remove_request(request: Request) { change_club(it => it.roster.remove_request(request)) }

pub fn move_request(request: Request, above: Request?) {
  change_club(it => it.roster.move_request(request, above))
}

pub fn set_present(ids: [Int], is_present: Bool) {
  change_club(it => it.roster.set_present(ids, is_present))
}

pub fn set_team_count(count: TeamCount) { change_club(it => it.team_count = count) }

pub fn set_shirt(team: Team, shirt: Shirt) { change_club(it => it.set_shirt(team, shirt)) }

pub fn set_extra_player(extra: ExtraPlayer) { change_club(it => it.extra_player = extra) }

pub fn forget_game(game: Game, newer_copies: Size) {
  change_club(it => it.forget(game, newer_copies))
}

pub fn deal() { change_stage((edit it, edit rng) => it.deal(edit rng)) }

pub fn choose(offer: Size) {
  if offer != @day.chosen { change_stage((edit it, _) => it.choose(offer)) }
}

pub fn lock(id: Int, team: Team) {
  change_seats((edit it, edit rng) => it.lock(id, team, edit rng)) catch _ {
    toasts.show(
      "The locks leave no room on {@club.shirts[team].label}. Unlock someone first.",
      kind: :warning,
    )
  }
}

pub fn unlock(ids: [Int]) {
  change_seats((edit it, edit rng) => it.unlock(ids, edit rng))
}

pub fn swap(swaps: [Swap]) {
  change_seats((edit it, edit rng) => it.swap(swaps, edit rng))
}

pub fn swap_by_hand(one: Int, other: Int) {
  change_seats((edit it, edit rng) => it.swap_by_hand(one, other, edit rng))
}

pub fn kick_off() {
  kickoff = Kickoff { at: Clock.now(), day: today() }
  change_stage((edit it, _) => it.kick_off(kickoff))
}

pub fn reopen() { change_stage((edit it, edit rng) => it.reopen(edit rng)) }

pub fn finish() {
  change_stage((edit it, _) => it.finish())
  announce_finish()
}

fn announce_finish() {
  if @saved.has_failed {
    toasts.show("The game couldn't be saved. To keep it, save a backup in Roster.", kind: :warning)
  } else {
    toasts.show("The game is in the history, and the ticks are cleared.", kind: :success)
  }
}
