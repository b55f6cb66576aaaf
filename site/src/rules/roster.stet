// Everyone who plays, whether or not they're here today.
import json { Json }
import unicode
import ./player { Player }

pub type NameProblem = blank | taken

// An id is never used twice, so a new player can't inherit the history of one who has left.
pub type Roster { pub readonly players: List<Player> = [], next_id: Int = 0 }
  claim every player in @players { player.id < @next_id }
  // allow(slow-guard): a club has dozens of players, and not thousands.
  claim every later, player in @players {
    every earlier in 0..later { @players[earlier].id != player.id }
  }
  // allow(slow-guard): as above.
  claim every later, player in @players {
    every earlier in 0..later { @players[earlier].name != player.name }
  }

pub Roster is Json

pub fn Roster.new() -> Roster { Roster {} }

pub fn Roster.present(self) -> List<Player> { @players.filter(player => player.is_present) }

pub fn Roster.get(self, id: Int) -> Player? { @players.first_where(player => player.id == id) }

// The player is given a new id, whatever theirs was.
pub fn Roster.add(edit self, player: Player) {
  claim if fails { identical(self, old self) }
  claim if succeeds {
    @players
      == old @players + [Player { ..player, id: old @next_id, name: unicode.trim(player.name) }]
  }

  name = @checked_name(player.name, @next_id)
  @players.push(Player { ..player, id: @next_id, name })
  @next_id += 1
}

// Changes everything about a player except whether they're here.
pub fn Roster.update(edit self, player: Player) {
  claim @players.size == (old @players).size
  claim every place, before in old @players {
    @players[place]
      == if succeeds and before.id == player.id {
        Player { ..player, name: unicode.trim(player.name), is_present: before.is_present }
      } else {
        before
      }
  }

  at = @find(player.id) else return
  name = @checked_name(player.name, player.id)
  @players[at] = Player { ..player, name, is_present: @players[at].is_present }
}

pub fn Roster.remove(edit self, id: Int) {
  claim @players == (old @players).filter(player => player.id != id)

  _ = @players.remove(@find(id) else return)
}

pub fn Roster.set_present(edit self, ids: [Int], is_present: Bool) {
  claim @players.size == (old @players).size
  claim every at, before in old @players {
    @players[at] == if ids.has(before.id) { Player { ..before, is_present } } else { before }
  }

  for edit player in @players {
    if ids.has(player.id) { player.is_present = is_present }
  }
}

fn Roster.find(self, id: Int) -> Size? { @players.find_where(player => player.id == id) }

// Two people with one name couldn't tell from the display which of them was on which team.
fn Roster.checked_name(self, typed: Str, id: Int) -> Text {
  name = unicode.trim(typed)
  wanted = name_key(name)
  if wanted.is_empty() { fail NameProblem.blank }
  if @players.any(other => other.id != id and name_key(other.name) == wanted) {
    fail NameProblem.taken
  }

  name
}

// Names have the same key if they differ only in capitals, spacing or invisible characters. It's
// empty if there's nothing to see.
pub fn name_key(name: Str) -> Text {
  visible = unicode.split_where(name, unicode.is_default_ignorable).join("")
  unicode.name_key(unicode.words(visible).join(" "))
}
