// What the organizer still has to tell the players.
part of state

// Who has joined, left or moved, since the organizer last said that she'd seen it.
pub var news = List<Transfer>()

fn report_since(earlier: Matchday) {
  if earlier.teams() is some(before)
      and @day.teams() is some(after)
      and before.team_count == after.team_count {
    @news.append(transfers.between(before, after))
  } else {
    clear_news()
  }
}

pub fn clear_news() { @news = [] }
