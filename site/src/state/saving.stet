// How a change is saved. Each one that the organizer makes is one step for Undo, and goes through
// one of three functions.
// - `change_stage` moves the day along, as a deal or a kickoff does, and clears the news.
// - `change_seats` locks or moves players, and adds who moved to the news.
// - `change_club` edits the roster, the history or a setting, and the teams follow.
// The last two may name players, so they do nothing if another tab has replaced the club.
part of state

const slot_key = "matchday"

// Undoing a step from before another tab's change would erase that tab's work.
live saved = storage.slot(slot_key, Matchday(Club()), on.outside_change: forget_steps())

fn change_stage(make_change: pure fn(edit Matchday, edit Rng)) {
  catch_up()
  before = copy @day
  write(make_change)
  clear_news()
  record_step(before)
}

// Returns none if the club has been replaced (rules/matchday/stamp.stet).
fn change_seats<R: Owned, E>(
  make_change: pure fn(edit Matchday, edit Rng) -> R fails E,
) -> ignorable R? fails E {
  meant_for = @club.stamp
  catch_up()
  if @club.stamp != meant_for {
    toasts.show("Nothing was changed, since another tab has replaced the club.", kind: :warning)
    return none
  }

  before = copy @day
  answer = write(make_change)
  report_since(before)
  record_step(before)
  answer
}

fn change_club<E>(make_change: pure fn(edit Club) fails E) fails E {
  has_finished = change_seats((edit it, edit rng) => {
    was_playing = it.is_playing()
    var changed = copy it.club
    make_change(edit changed)
    it.set_club(changed, edit rng)
    was_playing and not it.is_playing()
  })

  if has_finished == true {
    toasts.show("Too few players are left, so the game is finished.")
    announce_finish()
  }
}

// A phone that has just woken may get a tap before it has heard from other tabs, or run its timers.
fn catch_up() {
  @saved.read_again()
  finish_if_overdue()
}

// The slot takes only a pure change, so the seed is drawn outside it.
fn write<R: Owned, E>(make_change: pure fn(edit Matchday, edit Rng) -> R fails E) -> R fails E {
  seed = Random.below(1 << 48)
  @saved.change(it => {
    var rng = random.new(seed)
    make_change(edit it, edit rng)
  })
}
