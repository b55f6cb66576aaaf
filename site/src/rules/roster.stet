// Everyone who plays, whether or not they're here today, and the requests about them.
import json { Json }
import unicode
import ./player { Player }
import ./request { Request, max_requests }

pub type NameProblem = blank | taken
pub type RequestProblem = full | same_player | unknown_player | repeated

// An id is never used twice, so a new player can't inherit the history of one who has left.
pub type Roster {
  pub readonly players: List<Player> = [],
  next_id: Int = 0,
  pub readonly requests: List<Request> = [],  // The one that matters most is first.
}
  claim every player in @players { player.id < @next_id }
  // allow(slow-guard): a club has dozens of players, and not thousands.
  claim every later, player in @players {
    every earlier in 0..later { @players[earlier].id != player.id }
  }
  // allow(slow-guard): as above.
  claim every later, player in @players {
    every earlier in 0..later { @players[earlier].name != player.name }
  }
  claim @requests.size <= max_requests
  // allow(slow-guard): as above.
  claim every request in @requests {
    request.first != request.second
      and is_listed(request.first, @players)
      and is_listed(request.second, @players)
  }
  // allow(slow-guard): there are at most ten.
  claim every later, request in @requests {
    every earlier in 0..later {
      not @requests[earlier].is_about(request.first, request.second)
    }
  }

pub Roster is Json

fn is_listed(id: Int, players: [Player]) -> Bool { players.any(player => player.id == id) }

pub fn Roster.new() -> Roster { Roster {} }

pub fn Roster.present(self) -> List<Player> { @players.filter(player => player.is_present) }

pub fn Roster.get(self, id: Int) -> Player? { @players.first_where(player => player.id == id) }

// The player is given a new id, whatever theirs was.
pub fn Roster.add(edit self, player: Player) {
  claim if fails { identical(self, old self) }
  claim @requests == old @requests
  claim if succeeds {
    @players
      == old @players + [Player { ..player, id: old @next_id, name: unicode.trim(player.name) }]
  }

  name = @checked_name(player.name, @next_id)
  @players.push(Player { ..player, id: @next_id, name })
  @next_id += 1
}

// Changes everything about a player except whether they're here.
pub fn Roster.update(edit self, player: Player) {
  claim @players.size == (old @players).size and @requests == old @requests
  claim every place, before in old @players {
    @players[place]
      == if succeeds and before.id == player.id {
        Player { ..player, name: unicode.trim(player.name), is_present: before.is_present }
      } else {
        before
      }
  }

  at = @find(player.id) else return
  name = @checked_name(player.name, player.id)
  @players[at] = Player { ..player, name, is_present: @players[at].is_present }
}

pub fn Roster.remove(edit self, id: Int) {
  claim @players == (old @players).filter(player => player.id != id)
  claim @requests == (old @requests).filter(request => not request.names(id))

  @requests.retain(request => not request.names(id))
  _ = @players.remove(@find(id) else return)
}

// Makes sure that no new player gets an id that the other roster has used.
pub fn Roster.skip_ids_of(edit self, other: Roster) {
  claim @players == old @players and @requests == old @requests
  claim every player in other.players { player.id < @next_id }

  @next_id = max(@next_id, other.next_id)
}

pub fn Roster.set_present(edit self, ids: [Int], is_present: Bool) {
  claim @players.size == (old @players).size and @requests == old @requests
  claim every at, before in old @players {
    @players[at] == if ids.has(before.id) { Player { ..before, is_present } } else { before }
  }

  for edit player in @players {
    if ids.has(player.id) { player.is_present = is_present }
  }
}

pub fn Roster.add_request(edit self, request: Request) {
  claim @players == old @players
  claim @requests == if succeeds { old @requests + [request] } else { old @requests }
  claim succeeds
    == ((old @requests).size < 10
      and request.first != request.second
      and @get(request.first) is not none
      and @get(request.second) is not none
      and not (old @requests).any(
        other => other.names(request.first) and other.names(request.second)
      ))

  if @requests.size == max_requests { fail RequestProblem.full }
  if request.first == request.second { fail RequestProblem.same_player }
  if not is_listed(request.first, @players) or not is_listed(request.second, @players) {
    fail RequestProblem.unknown_player
  }

  if @requests.any(other => other.is_about(request.first, request.second)) {
    fail RequestProblem.repeated
  }

  @requests.push(request)
}

pub fn Roster.remove_request(edit self, request: Request) {
  claim @players == old @players
  claim @requests == (old @requests).filter(other => other != request)

  @requests.retain(other => other != request)
}

// Puts a request just above another, or last. Places in the list wouldn't do, since another tab may
// have changed it, and nothing moves if either request has gone.
pub fn Roster.move_request(edit self, request: Request, above: Request?) {
  claim @players == old @players and is_permutation(@requests, old @requests)

  var requests = copy @requests
  _ = requests.remove(requests.find(request) else return)
  to = if above is some(next) { requests.find(next) else return } else { requests.size }
  requests.insert(to, request)
  @requests = requests
}

fn Roster.find(self, id: Int) -> Size? { @players.find_where(player => player.id == id) }

// Two people with one name couldn't tell from the display which of them was on which team.
fn Roster.checked_name(self, typed: Str, id: Int) -> Text {
  name = unicode.trim(typed)
  wanted = name_key(name)
  if wanted.is_empty() { fail NameProblem.blank }
  if @players.any(other => other.id != id and name_key(other.name) == wanted) {
    fail NameProblem.taken
  }

  name
}

// Names have the same key if they differ only in capitals, spacing or invisible characters. It's
// empty if there's nothing to see.
pub fn name_key(name: Str) -> Text {
  visible = unicode.split_where(name, unicode.is_default_ignorable).join("")
  unicode.name_key(unicode.words(visible).join(" "))
}
