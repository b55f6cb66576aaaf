// Match day: who's here on one side, and the teams on the other.
import icons { Icon }
import widgets/tabs
import ../jersey { Jersey }
import ../rules/seating { max_teams }
import ../rules/split { Split }
import ../state
import ./attendance { Attendance }
import ./backups { BackupReminder }
import ./comparison { Comparison }
import ./offers { Offers, Verdict }
import ./pitches { Pitches }
import ./welcome { Welcome }
import ./changes { BrokenRequests, Changes }

pub view MatchScreen() {
  if state.club.roster.players.is_empty() {
    <Welcome/>
  } else {
    <div class="match-day">
      <Attendance/>
      <section id="teams" class="teams" aria-label="Teams" tabindex="-1">
        match state.day.teams() {
          some(teams) if state.day.is_playing() => <Playing teams={teams}/>
          some(teams) => <Choosing teams={teams}/>
          none => <Gathering/>
        }
      </section>
    </div>
  }
}

view Gathering() {
  live present = state.club.roster.present().size

  <header class="title-bar"><h1>"Match day"</h1><TeamCountPicker/></header>

  // This is how a finished game leaves things, however it was finished.
  if @present == 0 and not state.club.games.is_empty() { <BackupReminder/> }
  <div class="turf waiting">
    <div class="row">
      for shirt in state.club.shirts[..state.club.team_count] {
        <span class="shirt-{shirt.name}"><Jersey/></span>
      }
    </div>
    <p class="line-up">
      if state.day.can_deal() {
        {sizes_text(@present, state.club.team_count)}
      } else {
        "Tick at least {state.club.team_count} players"
      }
    </p>
    <button class="deal" disabled={not state.day.can_deal()} on.click={first_deal()}>
      <Icon name={icons.shuffle}/>"Deal teams"
    </button>
  </div>
}

// On a narrow screen the teams are below the list of names, and would be dealt out of sight.
fn first_deal() {
  state.deal()
  if Window.matches_media("(width < 62rem)") { Window.scroll_to("teams") }
}

// The sizes that the teams will have, as in "11 v 10".
fn sizes_text(players: Int, team_count: Int) -> Text {
  List.filled_by(team_count, team => "{(players - team).ceil_div(team_count)}").join(" v ")
}

view Choosing(teams: Split) {
  <header class="title-bar">
    <h1>"Choose a split"</h1>
    <div class="row">
      <TeamCountPicker/>
      <button on.click={state.deal()}><Icon name={icons.shuffle}/>"Deal again"</button>
      <button class="primary" on.click={state.kick_off()}>
        <Icon name={icons.check}/>"Play these teams"
      </button>
    </div>
  </header>
  <Offers/>
  <tabs.Panel id="offers" class="teams">
    if not state.news.is_empty() { <Changes teams={teams}/> }
    <BrokenRequests teams={teams}/>
    <Pitches teams={teams}/>
    <Locks teams={teams}/>
    <Comparison teams={teams}/>
  </tabs.Panel>
}

view Playing(teams: Split) {
  <header class="title-bar">
    <h1>"Game on"</h1>
    <div class="row">
      <button class="ghost" on.click={state.reopen()}>
        <Icon name={icons.arrow_left}/>"Back to splits"
      </button>
      <button on.click={state.finish()}><Icon name={icons.flag}/>"Finish game"</button>
      <a class="button primary" href="/display"><Icon name={icons.presentation}/>"Show everyone"</a>
    </div>
  </header>
  <div class="title-bar">
    <Verdict gap={state.judge.gap_percent(teams.seats)}/>
    <p class="muted">
      "Tick any latecomers, and they'll be fitted in. The game finishes by itself after twelve hours."
    </p>
  </div>
  <Changes teams={teams}/>
  <BrokenRequests teams={teams}/>
  <Pitches teams={teams}/>
  <Locks teams={teams}/>
  <Comparison teams={teams}/>
}

view Locks(teams: Split) {
  ids = teams.locks().map(lock => lock.0)

  <p class="locks muted">
    if ids.is_empty() {
      "Tap a shirt to lock that player. To move someone, drag their shirt or tap their name."
    } else {
      "{ids.size.with_noun("player is", "players are")} locked, and will stay put. "
      <button class="link" on.click={state.unlock(ids)}>"Unlock all"</button>
    }
  </p>
}

view TeamCountPicker() {
  <div class="segmented" role="group" aria-label="Number of teams">
    for count in 2..=max_teams {
      <button aria-pressed={count == state.club.team_count} on.click={state.set_team_count(count)}>
        "{count} teams"
      </button>
    }
  </div>
}
