// Dragging a player from one pitch to another, which does the same as their menu's Move.
import browser
import extra/sortable/dragging
import ../jersey { Jersey }
import ../rules/seating { Seat, Team }
import ../state

pub var carried: Seat? = none

// The team that the carried player would join if they were dropped now.
pub var target: Team? = none

live drag = dragging.drag<Seat>(
  on.lift: @carried = value,
  on.follow: aim(),
  on.drop: drop(),
  on.cancel: let_go(),
)

pub fn begin(seat: Seat, press: EventHandle) { @drag.begin(seat, press) }

fn aim() {
  team = team_under_pointer()
  @target = if team == @carried?.team { none } else { team }
}

fn team_under_pointer() -> Team? {
  element = try document.element_from_point(@drag.pointer.x, @drag.pointer.y)
  number = try (try element.closest("[data-team]")).get_attribute("data-team")
  Team.of(try number.to_int())
}

fn drop() {
  aim()
  if @carried?.player.id is some(id) and @target is some(team) { state.lock(id, team) }
  let_go()
}

fn let_go() { (@carried, @target) = (none, none) }

// The carried player's id would mean someone else (rules/matchday/stamp.stet).
task let_go_if_club_is_replaced {
  restart on state.club.stamp

  @drag.stop()
  let_go()
}

pub view CarriedShirt(seat: Seat) {
  task cancel_on_escape {
    await Window.wait_for_key("Escape")
    @drag.stop()
    let_go()
  }

  <div
    class="in-hand shirt-{state.club.shirts[seat.team].name}"
    style.left="{@drag.pointer.x}px"
    style.top="{@drag.pointer.y}px"
    aria-hidden="true"
  >
    <Jersey/><span>{seat.player.name}</span>
  </div>
}
