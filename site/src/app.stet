// Fair Team Picker: the frame of the page, and the address of each screen.
import calls { CallError }
import icons { Icon }
import router
import widgets/toasts
import ./display { Display }
import ./state
import ./views/history_screen { HistoryScreen }
import ./views/match_screen { MatchScreen }
import ./views/roster_screen { RosterScreen }

view Frame(children: view()) {
  <div class="shell">
    <header>
      <a class="brand" href="/"><Icon name={icons.shirt}/>"Fair Team Picker"</a>
      <nav>
        <a href="/" aria-current={current("")}><Icon name={icons.shuffle}/>"Match day"</a>
        <a href="/roster" aria-current={current("roster")}><Icon name={icons.users}/>"Roster"</a>
        <a href="/history" aria-current={current("history")}>
          <Icon name={icons.calendar_days}/>"History"
        </a>
      </nav>
    </header>
    <main class="screen">
      if state.is_unreadable {
        <p class="alert danger" role="alert">
          "What was saved in this browser can't be read, so the page has started afresh."
        </p>
      }
      if state.club.is_sample {
        <p class="sample-note">
          "You're trying a made-up club. "
          <button class="link" on.click={state.start_afresh()}>"Clear it and start my own"</button>
        </p>
      }
      children()
    </main>
    <toasts.ToastList/>
  </div>
}

fn current(segment: Str) -> Literal? {
  if (router.segments().first() else "") == segment { "page" } else { none }
}

view MatchPage() at "/" in Frame {
  <title>"Fair Team Picker"</title>
  <MatchScreen/>
}

view RosterPage() at "/roster" in Frame {
  <title>"Roster · Fair Team Picker"</title>
  <RosterScreen/>
}

view HistoryPage() at "/history" in Frame {
  <title>"History · Fair Team Picker"</title>
  <HistoryScreen/>
}

view DisplayPage() at "/display" {
  <title>"Today's teams"</title>
  <Display teams={state.lineups}/>
}

view NotFound(error: CallError) at else in Frame {
  <title>"Fair Team Picker"</title>
  <h1>{error.message}</h1>
}
