// Match day: who's here on one side, and the teams on the other.
import ../state
import ./attendance { Attendance }
import ./welcome { Welcome }

pub view MatchScreen() {
  if state.club.roster.players.is_empty() {
    <Welcome/>
  } else {
    <div class="match-day">
      <h1 class="sr-only">"Match day"</h1>
      <Attendance/>
    </div>
  }
}
