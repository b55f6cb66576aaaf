// Each team on a pitch of its own, with its lines level with the other teams'.
import icons { Icon }
import widgets/menus
import ../jersey { Jersey }
import ../rules/player { Position }
import ../rules/seating { Seat, Team }
import ../rules/shirt { Shirt }
import ../rules/split { Split }
import ../state
import ./carrying { CarriedShirt }
import ./token { Token }

pub view Pitches(teams: Split) {
  // The key closes any menu or list when the club is replaced (rules/matchday/stamp.stet).
  <div class="pitches of-{teams.team_count}" key={state.club.stamp}>
    for team in 0..teams.team_count { <Pitch team={team} members={teams.members(team)}/> }
  </div>
  if carrying.carried is some(seat) { <CarriedShirt seat={seat}/> }
}

view Pitch(team: Team, members: List<Seat>) {
  live shirt = state.club.shirts[team]

  <section
    class="pitch shirt-{@shirt.name}"
    aria-label="{@shirt.label} team"
    data-team={team}
    class.target={carrying.target == team}
  >
    <header>
      <ShirtMenu team={team} worn={@shirt}/>
      <span class="head-count">{members.size.with_noun("player", "players")}</span>
    </header>
    <div class="turf">
      for position in Position.all.reversed() {
        in_line = members.filter(seat => seat.player.position == position)
        <ul class="line {position.name}" aria-label={position.line}>
          for seat in in_line key seat.player.id { <Token seat={seat}/> }
          if in_line.is_empty() and position == :keeper {
            <li class="no-keeper">"No keeper, so take turns"</li>
          }
        </ul>
      }
    </div>
  </section>
}

view ShirtMenu(team: Team, worn: Shirt) {
  <menus.Menu class="plain shirt-menu" aria-label="Change {worn.label} shirts">
    view label() { {worn.label}<Icon name={icons.chevron_down}/> }
    for shirt in Shirt.all {
      <menus.RadioItem
        checked={shirt == worn}
        class="shirt-{shirt.name}"
        on.click={state.set_shirt(team, shirt)}
      >
        <Jersey/>{shirt.label}
      </menus.RadioItem>
    }
  </menus.Menu>
}
