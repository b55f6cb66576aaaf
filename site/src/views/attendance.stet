// The list that the organizer ticks. Players crowd round it, so it shows no ratings.
import icons { Icon }
import ../rules/player { Player }
import ../state
import ./name_order { by_name }
import ./player_form { NewPlayerDialog }

pub view Attendance() {
  var is_adding = false
  live players = by_name(state.club.roster.players)
  live present = state.club.roster.present()
  live keepers = @present.count(player => player.is_keeper())

  <section class="panel attendance" aria-label="Who's here">
    <header>
      <h2>"Who's here?"</h2>
      <p class="turnout muted" role="status">
        <strong>{@present.size}</strong>
        " of {@players.size} · {@keepers.with_noun("keeper", "keepers")}"
      </p>
    </header>
    <div class="ticks" class.long-names={@players.any(player => player.name.char_count() > 8)}>
      for player in @players { <Tick player={player}/> }
    </div>
    <footer class="row">
      ids = @players.map(player => player.id)
      if state.day.teams() is none {
        <button class="ghost small" on.click={state.set_present(ids, true)}>"Tick all"</button>
      }
      if not state.day.is_playing() {
        <button class="ghost small" on.click={state.set_present(ids, false)}>"Clear"</button>
      }
      <button class="small end" on.click={@is_adding = true}>
        <Icon name={icons.plus}/>"Someone new"
      </button>
    </footer>
    if @is_adding {
      <NewPlayerDialog is_present={true} on.close={@is_adding = false}/>
    }
  </section>
}

view Tick(player: Player) {
  <label class="tick">
    <input
      type="checkbox"
      aria-label={player.name}
      checked={player.is_present}
      on.change={state.set_present([player.id], checked)}
    />
    <span class="name">{player.name}</span>
    if player.is_keeper() { <span class="keeper">{player.position.short}</span> }
  </label>
}
