// The dialog for adding many players at once.
import locale
import widgets/dialog
import ../rules/name_list
import ../state

pub view PasteDialog(on.close) {
  var text = ""
  live reading = name_list.read_list(@text, state.club.roster)

  // A stray click outside mustn't lose a long list.
  <dialog.AlertDialog aria-label="Paste a list of players" on.close={on.close()}>
    <form
      on.submit={
        state.add_players(copy @reading.players)
        on.close()
      }
    >
      <h2>"Paste a list of players"</h2>
      <label>
        "One to a line"
        <textarea
          autofocus
          rows="8"
          placeholder="Ann\nBo, keeper\nCy, forward, 8, 3, 6"
          value={edit @text}
        ></textarea>
      </label>
      <small class="muted">
        "After a name you can put a position, and ratings for attack, defense and stamina. "
        "Without those, they start as a midfielder with 5 for each."
      </small>
      if not @reading.repeated.is_empty() {
        <p class="repeated">"Already listed: {locale.list(@reading.repeated)}."</p>
      }
      if @reading.unclear_lines.first() is some(line) {
        <p class="danger">
          "“{line}” needs a name, and then a position, three ratings from 1 to 10, or both."
        </p>
      }
      <footer>
        <button type="button" on.click={on.close()}>"Cancel"</button>
        <button
          class="primary"
          disabled={@reading.players.is_empty() or not @reading.unclear_lines.is_empty()}
        >
          "Add {@reading.players.size.with_noun("player", "players")}"
        </button>
      </footer>
    </form>
  </dialog.AlertDialog>
}
