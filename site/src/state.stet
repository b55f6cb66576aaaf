// The page's state, which is saved in the browser and is the same in every tab. Views read it, and
// change it only through the functions here.
import json
import locale
import random { Rng }
import storage
import time
import widgets/toasts
import ./rules/club { Club }
import ./rules/history { Game }
import ./rules/matchday { Kickoff, Matchday }
import ./rules/name_list { Reading }
import ./rules/player { Player }
import ./rules/request { Request }
import ./rules/sample
import ./rules/seating { Team, TeamCount }
import ./rules/shirt { Shirt }
import ./rules/strength { ExtraPlayer }
import ./rules/swapping { Swap }
import ./rules/transfers { Transfer }
import ./rules/undoing { Steps }

const slot_key = "matchday"

// Undoing a step from before another tab's change would erase that tab's work.
live saved = storage.slot(slot_key, Matchday(Club()), on.outside_change: forget_steps())
var steps = Steps()

pub live day = @saved.value
pub live club = @day.club
pub live judge = @club.judge()
pub live remedy = if @day.teams() is some(teams) { swapping.remedy(teams, @judge) } else { none }
pub live lineups = @day.lineups()
pub live can_undo = @steps.can_undo()
pub live can_redo = @steps.can_redo()

// Who has joined, left or moved, since the organizer last said that she'd seen it.
pub var news = List<Transfer>()

// Every change that the organizer makes is one step for Undo, and is made by one of these three.
// - `change_stage` moves the day along, as a deal or a kickoff does, and clears the news.
// - `change_seats` locks or moves players, and adds who moved to the news.
// - `change_club` edits the roster, the history or a setting, and the teams follow.
// The last two may name players, so they do nothing if another tab has replaced the club.

fn change_stage(make_change: pure fn(edit Matchday, edit Rng)) {
  catch_up()
  before = copy @day
  write(make_change)
  clear_news()
  record_step(before)
}

// Returns none if the club has been replaced.
fn change_seats<R: Owned, E>(
  make_change: pure fn(edit Matchday, edit Rng) -> R fails E,
) -> ignorable R? fails E {
  meant_for = @club.stamp
  catch_up()
  if @club.stamp != meant_for {
    toasts.show("Nothing was changed, since another tab has replaced the club.", kind: :warning)
    return none
  }

  before = copy @day
  answer = write(make_change)
  report_since(before)
  record_step(before)
  answer
}

fn change_club<E>(make_change: pure fn(edit Club) fails E) fails E {
  has_finished = change_seats((edit it, edit rng) => {
    was_playing = it.is_playing()
    var changed = copy it.club
    make_change(edit changed)
    it.set_club(changed, edit rng)
    was_playing and not it.is_playing()
  })

  if has_finished == true {
    toasts.show("Too few players are left, so the game is finished.")
    announce_finish()
  }
}

// A phone that has just woken may get a tap before it has heard from other tabs, or run its timers.
fn catch_up() {
  @saved.read_again()
  finish_if_overdue()
}

// The slot takes only a pure change, so the seed is drawn outside it.
fn write<R: Owned, E>(make_change: pure fn(edit Matchday, edit Rng) -> R fails E) -> R fails E {
  seed = Random.below(1 << 48)
  @saved.change(it => {
    var rng = random.new(seed)
    make_change(edit it, edit rng)
  })
}

fn record_step(take before: Matchday) {
  if @day != before { @steps.record(before) }
}

fn report_since(earlier: Matchday) {
  if earlier.teams() is some(before)
      and @day.teams() is some(after)
      and before.team_count == after.team_count {
    @news.append(transfers.between(before, after))
  } else {
    clear_news()
  }
}

pub fn clear_news() { @news = [] }

pub fn undo() {
  catch_up()
  if not @can_undo { return }
  if @steps.undo(@day, Clock.now()) is some(earlier) {
    return_to(earlier)
  } else {
    toasts.show("Undo stops here, so that a game from over twelve hours ago stays in the history.")
  }
}

pub fn redo() {
  catch_up()
  if @steps.redo(@day) is some(later) { return_to(later) }
}

// During a game, people may already have changed shirts, and have to be told to change back.
fn return_to(other: Matchday) {
  before = copy @day
  var wanted = brought_up_to_date(other)
  wanted.skip_ids_of(before.club)

  // After a failed save the slot can't catch up, and `set` would then erase what it had missed.
  @saved.change(it => it = copy wanted)
  if before.is_playing() and @day.is_playing() { report_since(before) } else { clear_news() }
}

// An old game is filed before it's saved. If another tab filed it, this one would lose its Undo.
fn brought_up_to_date(take earlier: Matchday) -> Matchday {
  if earlier.is_overdue(Clock.now()) {
    earlier.finish()
    toasts.show("That brings back a game that's long over, so it's been finished as it stood.")
  }

  earlier
}

fn forget_steps() {
  @steps = Steps()
  clear_news()
}

pub fn today() -> time.Date { locale.local_date(Clock.now()) else time.date(Clock.now()) }

pub fn has_nothing_to_lose() -> Bool { @club.roster.players.is_empty() and @club.games.is_empty() }

pub fn replace_all(with_day: Matchday) {
  var replacement = brought_up_to_date(with_day)
  replacement.restamp(Random.below(1 << 48))
  change_stage((edit it, _) => it = copy replacement)
}

pub fn load_sample() { replace_all(Matchday(sample.club_on(today()))) }

pub fn start_afresh() { replace_all(Matchday(Club())) }

pub fn add_player(player: Player) { change_club(it => it.roster.add(player)) }

pub fn add_list(reading: Reading) {
  change_club(it => reading.add_to(edit it.roster)) catch _ {
    toasts.show("Nobody was added, since the roster has just changed in another tab.", kind: :error)
  }
}

// Another tab may have changed or removed the player since the form was opened.
pub fn update_player(opened: Player, draft: Player) {
  change_club(it => if it.roster.get(opened.id) is some(latest) {
    it.roster.update(latest.with_edit(opened, draft))
  })
}

pub fn remove_player(id: Int) { change_club(it => it.roster.remove(id)) }

pub fn add_request(request: Request) { change_club(it => it.roster.add_request(request)) }

pub fn remove_request(request: Request) { change_club(it => it.roster.remove_request(request)) }

pub fn move_request(request: Request, above: Request?) {
  change_club(it => it.roster.move_request(request, above))
}

pub fn set_present(ids: [Int], is_present: Bool) {
  change_club(it => it.roster.set_present(ids, is_present))
}

pub fn set_team_count(count: TeamCount) { change_club(it => it.team_count = count) }

pub fn set_shirt(team: Team, shirt: Shirt) { change_club(it => it.set_shirt(team, shirt)) }

pub fn set_extra_player(extra: ExtraPlayer) { change_club(it => it.extra_player = extra) }

pub fn forget_game(game: Game, newer_copies: Size) {
  change_club(it => it.forget(game, newer_copies))
}

pub fn deal() { change_stage((edit it, edit rng) => it.deal(edit rng)) }

pub fn choose(offer: Size) {
  if offer != @day.chosen { change_stage((edit it, _) => it.choose(offer)) }
}

pub fn lock(id: Int, team: Team) {
  change_seats((edit it, edit rng) => it.lock(id, team, edit rng)) catch _ {
    toasts.show(
      "The locks leave no room on {@club.shirts[team].label}. Unlock someone first.",
      kind: :warning,
    )
  }
}

pub fn unlock(ids: [Int]) {
  change_seats((edit it, edit rng) => it.unlock(ids, edit rng))
}

pub fn swap(swaps: [Swap]) {
  change_seats((edit it, edit rng) => it.swap(swaps, edit rng))
}

pub fn swap_by_hand(one: Int, other: Int) {
  change_seats((edit it, edit rng) => it.swap_by_hand(one, other, edit rng))
}

pub fn kick_off() {
  kickoff = Kickoff { at: Clock.now(), day: today() }
  change_stage((edit it, _) => it.kick_off(kickoff))
}

pub fn reopen() { change_stage((edit it, edit rng) => it.reopen(edit rng)) }

pub fn finish() {
  change_stage((edit it, _) => it.finish())
  announce_finish()
}

fn announce_finish() {
  if @saved.has_failed {
    toasts.show("The game couldn't be saved. To keep it, save a backup in Roster.", kind: :warning)
  } else {
    toasts.show("The game is in the history, and the ticks are cleared.", kind: :success)
  }
}

task finish_forgotten_game {
  loop {
    finish_if_overdue()
    await sleep(1m)
  }
}

fn finish_if_overdue() {
  now = Clock.now()
  if @day.is_overdue(now) {
    // Another tab may have got there first.
    @saved.change(it => if it.is_overdue(now) { it.finish() })
    clear_news()

    // Redo could otherwise call the game off, or rewrite it.
    @steps.end_redo()
  }
}

// The text of each save that can't be read.
pub var unreadable = unreadable_texts()
live other_tabs = storage.watch(slot_key, on.outside_change: @unreadable = unreadable_texts())

fn unreadable_texts() -> List<Text> {
  Set.of(unreadable_keys().filter_map(key => Storage.get(:local, key))).keys()
}

// Before the slot saves over such a text, it copies it to "matchday.unread", or if that's taken, to
// "matchday.unread.2" and so on. If there's no room for the copy, the save fails.
fn unreadable_keys() -> List<Text> {
  var keys = Storage.keys(:local).filter(key => key.starts_with("{slot_key}.unread"))

  // The slot's own is_unreadable can miss this, in a tab whose last save failed.
  if Storage.get(:local, slot_key) is some(text) and json.try_decode<Matchday>(text) is none {
    keys.push(slot_key)
  }

  keys
}

pub fn discard_unreadable(text: Text) {
  current = copy @day
  for key in unreadable_keys() {
    if Storage.get(:local, key) != text { continue }
    _ = Storage.set(:local, key, none)

    // The page may have a club that it hasn't been able to save there.
    if key == slot_key { @saved.set(current) }
  }

  @unreadable = unreadable_texts()
}
