// The roster, which is the only screen that lists each player's ratings.
import icons { Icon }
import extra/data_table { DataTable, Query }
import ../rules/player { Player, Position, Rating, Skill, max_rating }
import ../state
import ./backups { Backups }
import ./paste_form { PasteDialog }
import ./player_form { NewPlayerDialog, PlayerDialog }
import ./request_list { RequestList }

// The keys close any form about players when the club is replaced (rules/matchday/stamp.stet).
pub view RosterScreen() {
  var is_adding = false
  var is_pasting = false

  <div class="sheet">
    <header class="title-bar">
      <hgroup>
        <h1>"Roster"</h1>
        <p>
          "Ratings go from 1 to {max_rating}, and are for your eyes only. Tap a player to change theirs."
        </p>
      </hgroup>
      <div class="row">
        if not state.club.roster.players.is_empty() { <a href="#requests">"Requests"</a> }
        <button on.click={@is_pasting = true}>
          <Icon name={icons.clipboard_paste}/>"Paste a list"
        </button>
        <button class="primary" on.click={@is_adding = true}>
          <Icon name={icons.plus}/>"Add player"
        </button>
      </div>
    </header>
    <div class="panel">
      if state.club.roster.players.is_empty() {
        <p class="empty">
          "There's nobody here yet. Add your players one by one, or paste a list of names."
        </p>
      } else {
        <PlayerTable key={state.club.stamp}/>
      }
    </div>
    if not state.club.roster.players.is_empty() { <RequestList key={state.club.stamp}/> }
    <Backups/>
    if @is_pasting { <PasteDialog on.close={@is_pasting = false}/> }
    if @is_adding {
      <NewPlayerDialog is_present={false} on.close={@is_adding = false}/>
    }
  </div>
}

view PlayerTable() {
  var edited_id: Int? = none
  var query = Query { page_size: 100 }
  live columns = table_columns()
  live table = data_table.table(
    state.club.roster.players,
    player => "{player.id}",
    @columns,
    query: @query,
    default_sort: "name",
    on.query: @query = value,
  )

  <DataTable table={@table} label="Players" cards={false} class="players">
    view cell(player, field) {
      if Skill.from_name(field) is some(skill) {
        <RatingBar rating={player.rating(skill)}/>
      } else if field == "position" {
        <span class="badge hue-{Int(player.position) + 1}">
          <span class="wide-only">{player.position.label}</span>
          <span class="narrow-only">{player.position.short}</span>
        </span>
      } else {
        <button
          class="plain row-link player"
          aria-label="Edit {player.name}"
          on.click={@edited_id = player.id}
        >
          {player.name}
        </button>
      }
    }
  </DataTable>
  if @edited_id is some(id) and state.club.roster.get(id) is some(player) {
    <PlayerDialog key={id} start={player} on.close={@edited_id = none}/>
  }
}

fn table_columns() -> List<data_table.Column> {
  positions = Position.all.map(position => data_table.FilterOption {
    value: position.name,
    label: position.label,
  })

  [
    data_table.column("name", "Player"),
    data_table.column("position", "Position", options: positions),
  ] + Skill.all.map(skill => data_table.column(skill.name, skill.label))
}

view RatingBar(rating: Rating) {
  <span class="rating">
    <span class="track wide-only">
      <span class="fill" style.width="{100 * rating / max_rating}%"></span>
    </span>
    <span class="figure">{rating}</span>
  </span>
}
