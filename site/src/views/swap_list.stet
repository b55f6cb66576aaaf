// The list from which the organizer picks whom a player swaps with. It shows no ratings.
import icons { Icon }
import widgets/dialog
import widgets/toasts
import ../jersey { Jersey }
import ../rules/hand_swap { Refusal }
import ../rules/seating { Seat }
import ../state
import ./name_order { by_name }

pub view SwapDialog(seat: Seat, on.close) {
  fn pick(other: Int) {
    state.swap_by_hand(seat.player.id, other) catch refusal {
      // A toast outlasts this list, which goes if another tab has moved or unticked its player.
      toasts.show(explain(refusal), kind: :warning)
      return
    }

    on.close()
  }

  teams = state.day.teams() else return

  <dialog.Dialog class="swap-list" aria-label="Swap {seat.player.name} with" on.close={on.close()}>
    <header>
      <h2>"Swap {seat.player.name} with…"</h2>
      <button class="ghost" on.click={on.close()}>"Cancel"</button>
    </header>
    for team in 0..teams.team_count if team != seat.team {
      shirt = state.club.shirts[team]
      members = teams.members(team)
      <section class="shirt-{shirt.name}" aria-label={shirt.label}>
        <h3><Jersey/>{shirt.label}</h3>
        <div class="opponents">
          for player in by_name(members.map(member => member.player)) {
            is_locked = members.any(member => member.player.id == player.id and member.is_locked)
            <button
              aria-label="Swap with {player.name}"
              aria-description={if is_locked { "Locked" }}
              on.click={pick(player.id)}
            >
              {player.name}
              if is_locked { <Icon name={icons.lock}/> }
            </button>
          }
        </div>
      </section>
    }
  </dialog.Dialog>
}

fn explain(refusal: Refusal) -> Text {
  match refusal {
    :not_playing => "They can't swap, since they're no longer both playing."
    :teammates => "They can't swap, since they're now on the same team."
    :locked(name) => "{name} is locked, and can't swap. Tap their shirt to unlock them."
    :only_keeper(name, from, to) => "They can't swap, since {name} is {state.club.shirts[from].label}'s only keeper, and {state.club.shirts[to].label} has one already."
  }
}
