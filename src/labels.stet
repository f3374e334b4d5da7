// Reads the numbers that start a line, as in "5, 12 down", or that are in a reference.
import unicode
import ./grid { Direction, Name }

fn parse_name(text: Str) -> Name? {
  (digits, rest) = unicode.split_prefix_where(unicode.trim(text), c => c.is_digit())
  number = try digits.to_int()
  match unicode.trim(rest).lower_ascii() {
    "" => Name { number, direction: none }
    "a" | "ac" | "across" => Name { number, direction: :across }
    "d" | "dn" | "down" => Name { number, direction: :down }
    else => none
  }
}

const name_separators = ascii_set(",/")

pub fn parse_names(text: Str) -> List<Name>? {
  var names = List<Name>()
  for part in text.split_in(name_separators) { names.push(try parse_name(part)) }
  names
}

// A label's first number goes in its list's direction, unless it says otherwise.
pub fn parse_label(text: Str, list: Direction?) -> List<Name>? {
  if unicode.trim(text) == "?" { return List<Name>() }
  var names = try parse_names(text)
  if names[0].direction is none { names[0].direction = list }
  names
}
