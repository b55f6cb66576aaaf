// One player on a pitch.
import ../rules/seating { Seat }
import ./jersey { Jersey }

pub view Token(seat: Seat) {
  <li class="token">
    <Jersey mark={if seat.player.is_keeper() { "GK" } else { "" }}/>
    <span class="name">{seat.player.name}</span>
  </li>
}
