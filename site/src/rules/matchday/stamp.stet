// What `Club.stamp` is for.
//
// Forms, drags and taps name players by id, and an id means someone only within one club. A backup,
// the sample or a fresh start replaces the whole club, and the same ids then mean other people. So
// each replacement gets a random new stamp, and nothing else changes it, except that Undo and Redo
// bring back a day along with its stamp. Two days with one stamp are therefore of the same club.
//
// These heed it:
// - A view that holds on to a player starts over when the stamp changes, which closes its form or
//   ends its drag. Those are in roster_screen.stet, pitches.stet and carrying.stet.
// - A tab may not have heard yet, so `change_seats` in state/saving.stet drops a change if catching
//   up brings a new stamp.
// - Undo may take an old game out of the history only by going back to another club (undoing.stet).
// - Within one club, Undo never frees an id, as below.
part of matchday

pub fn Matchday.restamp(edit self, stamp: Int) { @club.stamp = stamp }

// Going back to this day mustn't free the id of a player who was added later, since a form in
// another tab may still have it.
pub fn Matchday.skip_ids_of(edit self, later: Club) {
  if @club.stamp == later.stamp { @club.roster.skip_ids_of(later.roster) }
}
