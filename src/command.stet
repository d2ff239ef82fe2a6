// Reads the lines that a member sends. README.md describes them.
import ./key { Direction, Key }
import ./range { Half, Range, Ranges }
import ./refusal { Refusal, h_hint, not_a, space_hint }
import ./rhythm { RestCount, Ticks, Time }

pub type Command =
  | transpose(from: Key, to: Key, direction: Direction?)
  | voice(name: Text, ranges: Ranges)
  | half(voice: Text, half: Half, ranges: Ranges)
  | key(Key)
  | time(Time)
  | pickup(length: Ticks)
  | bar(voice: Text, words: List<Text>)
  | rest(voice: Text, count: RestCount)
  | end

const byte_order_mark = "\u{feff}"  // Some editors begin a file with this.

spec fn content_of(line: [u8]) -> [u8] {
  if line.starts_with(byte_order_mark) { line[byte_order_mark.size..] } else { line }
}

// Returns none for a blank line or a comment.
pub fn parse_command(line: [u8]) -> Command? {
  // A bar has all of the words after its voice's name, and is never taken for anything else.
  spec sent = content_of(line).word_list()
  claim if succeeds {
    is_blank = sent.is_empty() or (content_of(line).utf8() is some(typed) and looks_blank(typed))
    (result is none) == (is_blank or sent[0].starts_with("#"))
  }

  // No bar is dropped as a blank line.
  claim if succeeds and result is none and sent.size > 0 and sent[0].ends_with(":") {
    sent[0].starts_with("#")
  }

  claim if succeeds and result is some(parsed) {
    match parsed {
      :bar(voice, words) => sent.size > 0 and sent[0] == voice + ":" and sent[1..] == words
      else => sent.size > 0 and not sent[0].ends_with(":")
    }
  }

  text = line.utf8() else fail Refusal { reason: "the line isn't UTF-8" }
  content = text.trim_prefix(byte_order_mark)
  if looks_blank(content) { return none }

  // The member sees two lines here, and a comment would silently swallow the second.
  if content.trim().chars.any(char => is_line_break(char)) {
    fail Refusal { reason: "a line has to end with LF or CR LF" }
  }

  words = content.words().list()
  first = try words.first()
  if first.starts_with("#") { return none }

  // Lyrics and mistakes are sent back, usually to a terminal.
  if words.any(word => word.chars.any(char => char.is_unsafe_to_print())) {
    fail Refusal { reason: "the line has a control character" }
  }

  if first.strip_suffix(":") is some(voice) {
    return :bar(voice, words[1..].map(word => copy word))
  }

  match words {
    ["transpose", from, "to", to] => :transpose(read_key(from), read_key(to), none)
    ["transpose", from, "to", to, "up"] => :transpose(read_key(from), read_key(to), :up)
    ["transpose", from, "to", to, "down"] => :transpose(read_key(from), read_key(to), :down)
    ["transpose", ..] => fail expected("transpose KEY to KEY [up|down]")
    ["voice", name, "comfortable", inner, "outer", outer] =>
      :voice(read_voice_name(name), read_ranges(inner, outer))
    ["upper", name, "comfortable", inner, "outer", outer] =>
      :half(name, :upper, read_ranges(inner, outer))
    ["lower", name, "comfortable", inner, "outer", outer] =>
      :half(name, :lower, read_ranges(inner, outer))
    ["voice" | "upper" | "lower", ..] =>
      fail expected("{first} NAME comfortable LOW-HIGH outer LOW-HIGH")
    ["key", name] => :key(read_key(name))
    ["key", ..] => fail expected("key KEY")
    ["time", length] => :time(read_time(length))
    ["time", ..] => fail expected("time BEATS/UNIT")
    ["pickup", length] => :pickup(read_time(length).length())
    ["pickup", ..] => fail expected("pickup BEATS/UNIT")
    ["rest", name, count] => :rest(name, read_rest_count(count))
    ["rest", ..] => fail expected("rest NAME N")
    ["end"] => :end
    ["end", ..] => fail expected("end")
    else => fail not_a("a command", first, space_hint(first))
  }
}

fn looks_blank(text: Str) -> Bool {
  // Nothing that a member can see is dropped.
  claim if result { text.is_blank() }
  claim if result { not text.has(':') }

  prove text.char_list().map(char => Int(u32(char))) == utf8_chars(text)
  text.chars.all(char => char is ' ' | '\t' | '\n' | '\u{c}' | '\r' or is_unusual_space(char))
}

// Unicode's category Zs, apart from the ordinary space.
fn is_unusual_space(char: Char) -> Bool {
  char is '\u{a0}' | '\u{1680}' | '\u{2000}'..='\u{200a}' | '\u{202f}' | '\u{205f}' | '\u{3000}'
}

fn is_line_break(char: Char) -> Bool {
  char is '\r' | '\u{b}' | '\u{c}' | '\u{85}' | '\u{2028}' | '\u{2029}'
}

fn expected(form: Str) -> Refusal { Refusal { reason: "expected '{form}'" } }

// Each of a voice's bars begins with its name, which therefore has to be read as itself there.
fn read_voice_name(word: Str) -> Text {
  if word.starts_with("#") {
    fail Refusal { reason: "a voice's name can't begin with '#', since its bars would be comments" }
  }

  if word.starts_with(byte_order_mark) {
    fail Refusal { reason: "a voice's name can't begin with a byte order mark" }
  }

  word
}

fn read_key(word: Str) -> Key {
  key.parse_key(word) else {
    hint = h_hint(word, other => key.parse_key(other) is not none) else space_hint(word)
    fail not_a("a key, such as G, Bb or F#m", word, hint)
  }
}

fn read_time(word: Str) -> Time {
  rhythm.parse_time(word) else fail not_a("a length, such as 3/4", word, space_hint(word))
}

fn read_rest_count(word: Str) -> RestCount {
  rhythm.parse_rest_count(word)
    else fail not_a("a number of bars from 1 to {rhythm.max_rest_bars}", word, space_hint(word))
}

fn read_ranges(comfortable_word: Str, outer_word: Str) -> Ranges {
  comfortable = read_range(comfortable_word)
  outer = read_range(outer_word)
  if not outer.covers(comfortable) {
    fail Refusal { reason: "the outer range must include the comfortable one" }
  }

  Ranges { comfortable, outer }
}

fn read_range(word: Str) -> Range {
  range.parse_range(word) else {
    hint = h_hint(word, other => range.parse_range(other) is not none) else space_hint(word)
    fail not_a("a range from low to high, such as Bb3-E5", word, hint)
  }
}
