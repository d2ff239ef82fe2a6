// Reads the lines that a member sends. README.md describes them.
import ./key { Direction, Key }
import ./refusal { Refusal, not_a }

pub type Command = | transpose(from: Key, to: Key, direction: Direction?)

// Returns none for a blank line or a comment.
pub fn parse_command(line: [u8]) -> Command? {
  text = line.utf8() else fail Refusal { reason: "the line isn't UTF-8" }
  words = text.trim_prefix("\u{feff}").words().list()  // Some editors begin a file with this mark.
  first = try words.first()
  if first.starts_with("#") { return none }

  // Lyrics and mistakes are sent back, usually to a terminal.
  if words.any(word => word.chars.any(char => char.is_unsafe_to_print())) {
    fail Refusal { reason: "the line has a control character" }
  }

  match words {
    ["transpose", from, "to", to] => :transpose(read_key(from), read_key(to), none)
    ["transpose", from, "to", to, "up"] => :transpose(read_key(from), read_key(to), :up)
    ["transpose", from, "to", to, "down"] => :transpose(read_key(from), read_key(to), :down)
    ["transpose", ..] => fail expected("transpose KEY to KEY [up|down]")
    else => fail not_a("a command", first)
  }
}

fn expected(form: Str) -> Refusal { Refusal { reason: "expected '{form}'" } }

fn read_key(word: Str) -> Key {
  key.parse_key(word) else fail not_a("a key, such as G, Bb or F#m", word)
}
