// The dialog for adding a player, or for changing or removing one.
import widgets/dialog
import ../rules/player { Player, Position, Rating, Skill, max_rating }
import ../rules/roster { NameProblem }
import ../state

pub view NewPlayerDialog(is_present: Bool, on.close) {
  <PlayerDialog
    key={is_present}
    start={Player { id: 0, name: "", is_present }}
    is_new={true}
    on.close={on.close()}
  />
}

pub view PlayerDialog(start: Player, is_new: Bool = false, on.close) {
  var opened = start  // `start` itself follows the roster.
  var draft = start
  var problem: NameProblem? = none

  fn save() {
    if is_new { state.add_player(@draft) } else { state.update_player(@opened, @draft) }
  }

  fn submit() {
    save() catch refusal {
      @problem = refusal
      return
    }

    on.close()
  }

  title = if is_new { "Add a player" } else { "Edit player" }

  // A stray tap outside mustn't lose the draft.
  <dialog.AlertDialog aria-label={title} on.close={on.close()}>
    <form on.submit={submit()}>
      <h2>{title}</h2>
      <label>
        "Name"
        <input
          autofocus={is_new}
          autocomplete="off"
          value={edit @draft.name}
          aria-invalid={@problem is not none}
          on.input={@problem = none}
        />
      </label>
      if @problem is some(problem) { <p class="danger" role="alert">{explain(problem)}</p> }
      <div class="segmented positions" role="group" aria-label="Position">
        for position in Position.all {
          <button
            type="button"
            aria-pressed={position == @draft.position}
            on.click={@draft.position = position}
          >
            {position.label}
          </button>
        }
      </div>
      <RatingSlider skill={:attack} rating={edit @draft.attack}/>
      <RatingSlider skill={:defense} rating={edit @draft.defense}/>
      <RatingSlider skill={:stamina} rating={edit @draft.stamina}/>
      <footer>
        if not is_new {
          <button
            type="button"
            class="ghost danger remove"
            on.click={
              state.remove_player(start.id)
              on.close()
            }
          >
            "Remove"
          </button>
        }
        <button type="button" on.click={on.close()}>"Cancel"</button>
        <button class="primary">"Save"</button>
      </footer>
    </form>
  </dialog.AlertDialog>
}

table explain(problem: NameProblem) -> Str {
  :blank => "Give the player a name."
  :taken => "Someone already has that name. Add an initial to tell them apart."
}

view RatingSlider(skill: Skill, edit rating: Rating) {
  <label class="rating">
    {skill.label}
    <input type="range" aria-label={skill.label} min="1" max={max_rating} value={edit @rating}/>
    <strong>{@rating}</strong>
  </label>
}
