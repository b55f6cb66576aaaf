// Fair Team Picker: the frame of the page, and the address of each screen.
import calls { CallError }
import icons { Icon }
import router
import site
import widgets/dialog
import widgets/shortcuts
import widgets/toasts
import widgets/tooltips
import ./display { Display }
import ./state
import ./views/backups { SampleNote }
import ./views/history_screen { HistoryScreen }
import ./views/match_screen { MatchScreen }
import ./views/roster_screen { RosterScreen }
import ./views/unreadable { UnreadableSaves }

// There's often no signal at a pitch.
const config = site.Config { offline: site.Offline { files: ["icon.svg"] } }

// No handler wipes out players or games without asking. Restoring has a dialog of its own.
claim before state.start_afresh() { dialog.confirm returned true }
claim before state.discard_unreadable(_) { dialog.confirm returned true }

claim before state.load_sample() {
  state.has_nothing_to_lose returned true or dialog.confirm returned true
}

type Command = undo | redo

const commands = [
  shortcuts.Command { id: Command.undo, label: "Undo", keys: "mod+z" },
  shortcuts.Command { id: Command.redo, label: "Redo", keys: "mod+shift+z" },
]

view Frame(children: view()) {
  var listener = shortcuts.Listener()

  <div
    class="shell"
    on.keydown={if @listener.press(event, commands) is some(command) { run(command) }}
  >
    <header>
      <a class="brand" href="/"><Icon name={icons.shirt}/>"Fair Team Picker"</a>
      <nav>
        <a href="/" aria-current={current("")}><Icon name={icons.shuffle}/>"Match day"</a>
        <a href="/roster" aria-current={current("roster")}><Icon name={icons.users}/>"Roster"</a>
        <a href="/history" aria-current={current("history")}>
          <Icon name={icons.calendar_days}/>"History"
        </a>
      </nav>
      <div class="row">
        <button
          class="ghost icon"
          aria-label="Undo"
          data-tip="Undo"
          disabled={not state.can_undo}
          on.click={run(:undo)}
        >
          <Icon name={icons.undo_2}/>
        </button>
        <button
          class="ghost icon"
          aria-label="Redo"
          data-tip="Redo"
          disabled={not state.can_redo}
          on.click={run(:redo)}
        >
          <Icon name={icons.redo_2}/>
        </button>
      </div>
    </header>
    <main class="screen">
      <UnreadableSaves/>
      if state.club.is_sample { <SampleNote/> }
      children()
    </main>
    <dialog.ConfirmDialog/>
    <toasts.ToastList/>
    <tooltips.Tooltips/>
  </div>
}

fn run(command: Command) {
  match command {
    :undo => state.undo()
    :redo => state.redo()
  }
}

fn current(segment: Str) -> Literal? {
  if (router.segments().first() else "") == segment { "page" } else { none }
}

view MatchPage() at "/" in Frame {
  <title>"Fair Team Picker"</title>
  <MatchScreen/>
}

view RosterPage() at "/roster" in Frame {
  <title>"Roster · Fair Team Picker"</title>
  <RosterScreen/>
}

view HistoryPage() at "/history" in Frame {
  <title>"History · Fair Team Picker"</title>
  <HistoryScreen/>
}

view DisplayPage() at "/display" {
  <title>"Today's teams"</title>
  <Display teams={state.lineups}/>
}

view NotFound(error: CallError) at else in Frame {
  <title>"Fair Team Picker"</title>
  <h1>{error.message}</h1>
}
