// A person on the roster, and what the organizer privately thinks of their game.
import fields
import json { Json }

pub const max_rating = 10

pub type Rating = Int where 1 <= it <= max_rating

// `line` is what a team's players in that position are called together.
pub table Position | label: Str   | short: Str | line: Str {
  keeper           | "Keeper"     | "GK"       | "Goal"
  defender         | "Defender"   | "DEF"      | "Back line"
  midfielder       | "Midfielder" | "MID"      | "Midfield"
  forward          | "Forward"    | "FWD"      | "Front line"
}

pub table Skill | label: Str {
  attack        | "Attack"
  defense       | "Defense"
  stamina       | "Stamina"
}

pub data Player {
  key id: Int,
  name: Text,
  position: Position = :midfielder,
  attack: Rating = 5,
  defense: Rating = 5,
  stamina: Rating = 5,
  is_present: Bool = false,
}

pub Player is Json
pub Player is fields.Fields

pub fn Player.is_keeper(self) -> Bool { @position == :keeper }

pub fn Player.rating(self, skill: Skill) -> Rating {
  match skill {
    :attack => @attack
    :defense => @defense
    :stamina => @stamina
  }
}

// This player, with just the fields that an edit changed between `from` and `to`.
pub fn Player.with_edit(self, from: Player, to: Player) -> Player {
  var edited = copy self
  if to.name != from.name { edited.name = to.name }
  if to.position != from.position { edited.position = to.position }
  if to.attack != from.attack { edited.attack = to.attack }
  if to.defense != from.defense { edited.defense = to.defense }
  if to.stamina != from.stamina { edited.stamina = to.stamina }
  edited
}
