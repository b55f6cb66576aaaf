// The roster's list of requests, and the dialog for adding one.
import icons { Icon }
import extra/sortable { Sortable }
import widgets/dialog
import ../rules/request { Kind, Request, max_requests }
import ../rules/roster { RequestProblem }
import ../state
import ./name_order { by_name }

pub view RequestList() {
  var is_adding = false

  <section id="requests" class="panel" aria-label="Requests">
    <header>
      <h2>"Requests"</h2>
      <button on.click={@is_adding = true}><Icon name={icons.plus}/>"Add request"</button>
    </header>
    if state.club.roster.requests.is_empty() {
      <p class="muted">
        "Ask for two players to be kept together, or apart, whenever both are here."
      </p>
    } else {
      <p class="muted">
        "Higher ones matter more. To move one, drag it, or tap its handle and then its new place."
      </p>
      <Sortable
        class="requests"
        label="Requests"
        items={state.club.roster.requests}
        id={request => request}
        name={request => title(request)}
        on.move={state.move_request(value.id, value.before)}
      >
        view row(request) { <Row request={request}/> }
      </Sortable>
    }
    if @is_adding { <RequestDialog on.close={@is_adding = false}/> }
  </section>
}

view Row(request: Request) {
  <span class="request"><RequestLabel request={request}/></span>
  <button
    class="ghost icon"
    aria-label="Remove the request for {names(request)}"
    on.click={state.remove_request(request)}
  >
    <Icon name={icons.x}/>
  </button>
}

pub view RequestLabel(request: Request) {
  <span class="badge kind {if request.kind == :together { "success" } else { "warning" }}">
    {request.kind.label}
  </span>
  " "<strong class="names">{names(request)}</strong>
}

pub fn title(request: Request) -> Text { "{request.kind.label}: {names(request)}" }

fn names(request: Request) -> Text {
  [request.first, request.second].filter_map(id => state.club.roster.get(id)?.name).join(" and ")
}

view RequestDialog(on.close) {
  var first: Int? = none
  var second: Int? = none
  var kind = Kind.together
  var problem: RequestProblem? = none

  fn submit() {
    (some(one), some(other)) = (@first, @second) else {
      @problem = :unknown_player
      return
    }

    state.add_request(Request { first: one, second: other, kind: @kind }) catch refusal {
      @problem = refusal
      return
    }

    on.close()
  }

  <dialog.AlertDialog aria-label="Add a request" on.close={on.close()}>
    <form on.submit={submit()} on.change={@problem = none}>
      <h2>"Add a request"</h2>
      <div class="segmented kinds" role="group" aria-label="Kind">
        for choice in Kind.all {
          <button type="button" aria-pressed={choice == @kind} on.click={@kind = choice}>
            {choice.label}
          </button>
        }
      </div>
      <PlayerPicker label="First player" id={edit @first}/>
      <PlayerPicker label="Second player" id={edit @second}/>
      if @problem is some(problem) { <p class="danger" role="alert">{explain(problem)}</p> }
      <footer>
        <button type="button" on.click={on.close()}>"Cancel"</button>
        <button class="primary">"Save"</button>
      </footer>
    </form>
  </dialog.AlertDialog>
}

table explain(problem: RequestProblem) -> Text {
  :full           => "The list is full, at {max_requests} requests. Remove one first."
  :same_player    => "A player can't be paired with themselves. Choose two different players."
  :unknown_player => "Choose two players who are on the roster."
  :repeated       => "There's already a request about these two. Remove it first."
}

view PlayerPicker(label: Str, edit id: Int?) {
  <label>
    {label}
    <select aria-label={label} value={edit @id}>
      <option value="">"Choose a player"</option>
      for player in by_name(state.club.roster.players) {
        <option value="{player.id}">{player.name}</option>
      }
    </select>
  </label>
}
