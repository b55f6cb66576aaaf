// Reads a list of players that's been pasted from a group chat or a spreadsheet.
import unicode
import ./player { Player, Position, Rating }
import ./roster { Roster, name_key }

const digits = ascii_set("0123456789")

pub type Problem = digit_in_name | unknown_cell(Text) | wrong_count_or_order
pub data Refusal { line: Text, problem: Problem }

pub type Reading {
  pub readonly players: List<Player> = [],
  pub readonly repeated: List<Text> = [],
  pub readonly refusals: List<Refusal> = [],
}
  // The display shows names whole, so none of them may hold a rating.
  claim every player in @players { is_free_of_digits(player.name) }
  // The roster trims a name, which leaves these as they are.
  claim every player in @players { unicode.trim(player.name) == player.name }

// A digit is 0 to 9 in any script, such as 8, ８ or ٨.
spec fn is_free_of_digits(name: Str) -> Bool {
  every character in name.chars { not unicode.is_digit(character) }
}

// Names that are on the roster already, or earlier in the list, are `repeated`.
pub fn read_list(text: Str, roster: Roster) -> Reading {
  // Each line that isn't blank comes to just one thing: a player, a repeat or a refusal.
  spec filled_lines = text.lines().count(line => not cells_in(line).is_empty())
  claim result.players.size + result.repeated.size + result.refusals.size == filled_lines

  // Nobody is made up from the later cells of a line.
  claim every player in result.players {
    any line in text.lines() { cells_in(line).first() == player.name }
  }

  var reading = Reading {}
  var known = Set.of(roster.players.map(player => name_key(player.name)))
  for line in text.lines() {
    cells = cells_in(line)
    if cells.is_empty() { continue }
    player = read_player(cells[0], cells[1..]) catch problem {
      reading.refusals.push(Refusal { line, problem })
      continue
    }

    if known.add(name_key(player.name)) {
      reading.players.push(player)
    } else {
      reading.repeated.push(player.name)
    }
  }

  reading
}

// Fails if the roster has gained one of the names since the list was read.
pub fn Reading.add_to(self, edit roster: Roster) {
  // A list with a refused line changes nothing.
  claim if not @refusals.is_empty() { identical(roster, old roster) }
  claim if @refusals.is_empty() and succeeds {
    roster.players.size == (old roster).players.size + @players.size
  }

  claim every at in (old roster).players.size..roster.players.size {
    is_free_of_digits(roster.players[at].name)
  }

  if not @refusals.is_empty() { return }
  for player in @players { roster.add(player) }
}

// A name may be followed by a position, three ratings or both.
fn read_player(name: Str, details: [Text]) -> Player {
  if has_digit(name) { fail Problem.digit_in_name }
  for cell in details {
    if position_named(cell) is none and rating_in(cell) is none { fail Problem.unknown_cell(cell) }
  }

  position = if details.first() is some(cell) { position_named(cell) } else { none }
  player = Player { id: 0, name, position: position else :midfielder }
  match details[if position is none { 0 } else { 1 }..].map(cell => rating_in(cell)) {
    [] => player
    [some(attack), some(defense), some(stamina)] => Player { ..player, attack, defense, stamina }
    else => fail Problem.wrong_count_or_order
  }
}

// A line has commas or tabs between its cells. Empty ones don't count, so a blank line has none.
fn cells_in(line: Str) -> List<Text> {
  without_bullet(line)
    .replace("\t", ",")
    .split(',')
    .list()
    .map(cell => Text(unicode.trim(cell)))
    .filter(cell => not name_key(cell).is_empty())
}

// A sign-up list often has "1." or "-" before each name.
fn without_bullet(line: Str) -> Str {
  start = line.trim()
  rest = start[start.bytes.skip(0, digits)..]
  rest.strip_prefix(".")
    else rest.strip_prefix(")")
    else rest.strip_prefix("-")
    else rest.strip_prefix("•")
    else start
}

fn position_named(cell: Str) -> Position? {
  match cell.lower_ascii() {
    "gk" | "keeper" | "goalkeeper" | "goalie" => :keeper
    "def" | "defender" => :defender
    "mid" | "midfield" | "midfielder" => :midfielder
    "fwd" | "forward" | "striker" => :forward
    else => none
  }
}

fn has_digit(cell: Str) -> Bool { cell.chars.any(character => unicode.is_digit(character)) }

fn rating_in(cell: Str) -> Rating? { Rating.of(try cell.to_int()) }
