// The screen that's held up for everyone. It's given only names and shirts, and package.stet stops
// it from reaching the page's state or its storage for anything more.
import icons { Icon }
import ./jersey { Jersey }
import ./rules/poster { Lineup }

pub view Display(teams: List<Lineup>) {
  <main class="display dark">
    <header>
      <a class="button ghost" href="/"><Icon name={icons.arrow_left}/>"Organizer"</a>
      <h1 class="sr-only">"Today's teams"</h1>
      if not teams.is_empty() {
        message = poster.message(teams)
        <CopyButton key={message} text={message}/>
      }
    </header>
    if teams.is_empty() {
      <p class="not-yet">"The teams haven't been picked yet."</p>
    } else {
      <div class="lineups of-{teams.size}">
        for at, team in teams key at { <TeamSheet team={team}/> }
      </div>
    }
  </main>
}

view TeamSheet(team: Lineup) {
  <section class="lineup shirt-{team.shirt.name}">
    <h2><Jersey/>{team.shirt.label}</h2>
    <ul>
      for name in team.names { <li>{name}</li> }
    </ul>
  </section>
}

view CopyButton(text: Text) {
  var label = "Copy for the group chat"

  action copy_text() {
    skip if running

    @label = if await Clipboard.write(text) { "Copied" } else { "This browser wouldn't copy it" }
  }

  <button class="ghost" aria-live="polite" on.click={copy_text()}>
    <Icon name={icons.clipboard_copy}/>{@label}
  </button>
}
