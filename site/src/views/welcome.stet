// The first screen, for a club that has no players yet.
import widgets/dialog
import ../jersey { Jersey }
import ../rules/shirt { Shirt }
import ../state

pub view Welcome() {
  <section class="welcome">
    <div class="stack">
      <h1>"Even teams, before the warm-up's over."</h1>
      <p class="lead">
        "Tick who turned up, and choose from three fair splits. They're balanced by skill and "
        "position, and mixed up from week to week."
      </p>
      <div class="row">
        <button class="primary" on.click={try_sample()}>"Try it with a sample club"</button>
        <a class="button" href="/roster">"Add my own players"</a>
      </div>
      <small class="muted">
        "There's no account. Your players and their ratings stay in this browser."
      </small>
    </div>
    <div class="turf picture" aria-hidden="true">
      <Formation shirt={:red} lines={[1, 3, 2]}/>
      <Formation shirt={:blue} lines={[2, 3, 1]}/>
    </div>
    <ol class="steps">
      <li>
        <strong>"Tick and deal"</strong>
        "Keepers are shared out, and a side that's a player short gets the stronger ones."
      </li>
      <li>
        <strong>"Lock and deal again"</strong>
        "Keep a few people where you want them, and the rest are dealt around them."
      </li>
      <li>
        <strong>"Show everyone"</strong>
        "The display has just names and shirts. Latecomers fit in with a swap or two."
      </li>
    </ol>
  </section>
}

// A club whose players have all been removed may still have its past games.
action try_sample() {
  skip if running

  if state.has_nothing_to_lose()
      or await dialog.confirm(
        "Replace your history?",
        detail: "The sample club's games would take the place of yours.",
        accept: "Replace",
        is_destructive: true,
      ) {
    state.load_sample()
  }
}

view Formation(shirt: Shirt, lines: [Int]) {
  for at, count in lines key at {
    <div class="rank shirt-{shirt.name}">
      for place in 0..count { <Jersey/> }
    </div>
  }
}
