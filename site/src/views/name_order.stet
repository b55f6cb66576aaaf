// The order in which players are listed for the organizer to pick from.
import locale
import ../rules/player { Player }

pub fn by_name(take players: List<Player>) -> List<Player> {
  locale.sort_by(edit players, player => player.name)
  players
}
