// The steps that Undo and Redo go through, and where Undo has to stop.
import ./matchday { Matchday }

const max_steps = 100

// Each step is kept as a whole day, and the nearest is last in both lists. extra/undo won't do,
// since it can neither show the next step without taking it, nor end Redo without adding one.
pub type Steps {
  earlier: List<Matchday> = [],
  undone: List<Matchday> = [],
  is_stopped: Bool = false,  // Undo has refused to go back to the nearest earlier day.
}

pub fn Steps.new() -> Steps { Steps {} }

pub fn Steps.can_undo(self) -> Bool { not @earlier.is_empty() and not @is_stopped }

pub fn Steps.can_redo(self) -> Bool { not @undone.is_empty() }

// Adds a step that has just been taken. `before` is what Undo will bring back.
pub fn Steps.record(edit self, take before: Matchday) {
  @leave_behind(before)
  @end_redo()
}

// Returns the day to go back to, or none if there's no step or it would lose an old game.
pub fn Steps.undo(edit self, day: Matchday, now: Moment) -> Matchday? {
  @is_stopped = loses_old_game(day, try @earlier.last(), now)
  if @is_stopped { return none }
  @undone.push(day)
  @earlier.pop()
}

// Returns the day to go forward to, if a step has been undone.
pub fn Steps.redo(edit self, day: Matchday) -> Matchday? {
  later = try @undone.pop()
  @leave_behind(day)
  later
}

pub fn Steps.end_redo(edit self) { @undone.clear() }

fn Steps.leave_behind(edit self, take day: Matchday) {
  if @earlier.size == max_steps { _ = @earlier.remove(0) }
  @earlier.push(day)
  @is_stopped = false
}

// Whether going back one step would take out a game that began twelve hours ago. That doesn't count
// if the step replaced the whole club (matchday/stamp.stet).
fn loses_old_game(day: Matchday, earlier: Matchday, now: Moment) -> Bool {
  newest = day.club.games.first() else return false
  copies = day.club.games.count(game => game == newest)
  loses_game = earlier.club.games.count(game => game == newest) < copies

  // A game that the last step didn't finish has finished by itself since, and so is old.
  is_recent = earlier.is_playing() and not earlier.is_overdue(now)
  loses_game and not is_recent and earlier.club.stamp == day.club.stamp
}
