// Undo and Redo, which go through the steps that this tab has taken.
part of state

var steps = Steps()
pub live can_undo = @steps.can_undo()
pub live can_redo = @steps.can_redo()

pub fn undo() {
  catch_up()
  if not @can_undo { return }
  if @steps.undo(@day, Clock.now()) is some(earlier) {
    return_to(earlier)
  } else {
    toasts.show("Undo stops here, so that a game from over twelve hours ago stays in the history.")
  }
}

pub fn redo() {
  catch_up()
  if @steps.redo(@day) is some(later) { return_to(later) }
}

// During a game, people may already have changed shirts, and have to be told to change back.
fn return_to(other: Matchday) {
  before = copy @day
  var wanted = brought_up_to_date(other)
  wanted.skip_ids_of(before.club)

  // After a failed save the slot can't catch up, and `set` would then erase what it had missed.
  @saved.change(it => it = copy wanted)
  if before.is_playing() and @day.is_playing() { report_since(before) } else { clear_news() }
}

fn record_step(take before: Matchday) {
  if @day != before { @steps.record(before) }
}

fn forget_steps() {
  @steps = Steps()
  clear_news()
}
