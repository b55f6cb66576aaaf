// One player on a pitch. Their shirt is tapped to lock them or dragged to move them, and their
// name opens a menu.
import icons { Icon }
import widgets/menus
import ../jersey { Jersey }
import ../rules/seating { Seat }
import ../state
import ./carrying
import ./swap_list { SwapDialog }

pub view Token(seat: Seat) {
  var is_swapping = false

  fn toggle_lock() {
    if seat.is_locked {
      state.unlock([seat.player.id])
    } else {
      state.lock(seat.player.id, seat.team)
    }
  }

  player = seat.player

  <li
    class="token"
    class.locked={seat.is_locked}
    class.carried={carrying.carried?.player.id == player.id}
  >
    <button
      class="plain shirt"
      aria-label="Lock {player.name}"
      aria-pressed={seat.is_locked}
      on.click={toggle_lock()}
      on.pointerdown={carrying.begin(seat, event.handle)}
      on.touchmove={if carrying.carried is not none { event.prevent_default() }}
    >
      <Jersey mark={if player.is_keeper() { player.position.short } else { "" }}/>
      <span class="padlock"><Icon name={icons.lock}/></span>
    </button>
    <menus.Menu class="plain name" aria-label="Move {player.name}">
      view label() { {player.name} }
      for team in 0..state.club.team_count if team != seat.team {
        shirt = state.club.shirts[team]
        <menus.MenuItem class="shirt-{shirt.name}" on.click={state.lock(player.id, team)}>
          <Jersey/>"Move to {shirt.label} and lock"
        </menus.MenuItem>
      }
      <menus.MenuItem on.click={@is_swapping = true}>
        <Icon name={icons.arrow_left_right}/>"Swap with…"
      </menus.MenuItem>
      <menus.MenuItem on.click={state.set_present([player.id], false)}>
        <Icon name={icons.log_out}/>"Not playing"
      </menus.MenuItem>
    </menus.Menu>
    if @is_swapping {
      <SwapDialog seat={seat} on.close={@is_swapping = false}/>
    }
  </li>
}
