// Finishes a game that began twelve hours ago, whether it was left running or is brought back.
part of state

task finish_forgotten_game {
  loop {
    finish_if_overdue()
    await sleep(1m)
  }
}

fn finish_if_overdue() {
  now = Clock.now()
  if @day.is_overdue(now) {
    // Another tab may have got there first.
    @saved.change(it => if it.is_overdue(now) { it.finish() })
    clear_news()

    // Redo could otherwise call the game off, or rewrite it.
    @steps.end_redo()
  }
}

// An old game is filed before it's saved. If another tab filed it, this one would lose its Undo.
fn brought_up_to_date(take earlier: Matchday) -> Matchday {
  if earlier.is_overdue(Clock.now()) {
    earlier.finish()
    toasts.show("That brings back a game that's long over, so it's been finished as it stood.")
  }

  earlier
}
