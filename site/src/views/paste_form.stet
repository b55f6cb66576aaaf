// The dialog for adding many players at once.
import locale
import widgets/dialog
import ../rules/name_list { Problem }
import ../rules/player { max_rating }
import ../state

const good_line = "Cy, forward, 8, 3, 6"

pub view PasteDialog(on.close) {
  var text = ""
  live reading = name_list.read_list(@text, state.club.roster)

  // A stray click outside mustn't lose a long list.
  <dialog.AlertDialog aria-label="Paste a list of players" on.close={on.close()}>
    <form
      on.submit={
        state.add_list(copy @reading)
        on.close()
      }
    >
      <h2>"Paste a list of players"</h2>
      <label>
        "One to a line"
        <textarea
          autofocus
          rows="8"
          placeholder="Ann\nBo, keeper\n{good_line}"
          value={edit @text}
        ></textarea>
      </label>
      <small class="muted">
        "After a name you can put a position, and ratings for attack, defense and stamina, "
        "with commas or tabs between them all. "
        "Without those, they start as a midfielder with 5 for each."
      </small>
      if not @reading.repeated.is_empty() {
        <p class="repeated">"Already listed: {locale.list(@reading.repeated)}."</p>
      }
      if @reading.refusals.first() is some(refusal) {
        <p class="danger refusal">
          "“{refusal.line}” can't be added. {explain(refusal.problem)} "
          "A good line has one player, like “{good_line}”."
        </p>
      }
      <footer>
        <button type="button" on.click={on.close()}>"Cancel"</button>
        <button
          class="primary"
          disabled={@reading.players.is_empty() or not @reading.refusals.is_empty()}
        >
          "Add {@reading.players.size.with_noun("player", "players")}"
        </button>
      </footer>
    </form>
  </dialog.AlertDialog>
}

fn explain(problem: Problem) -> Text {
  match problem {
    :digit_in_name => "A pasted name can't have a digit, and ratings need commas."
    :unknown_cell(cell) =>
      "“{cell}” is neither a known position nor a rating from 1 to {max_rating}."
    :wrong_count_or_order => "A name takes at most one position, and then three ratings or none."
  }
}
