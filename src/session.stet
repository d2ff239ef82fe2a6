// One member's conversation: it carries out each command, and words the reply. Nothing here waits.
import ./command { Command }
import ./key { Direction, Key }
import ./refusal { Refusal }

pub type Session { line_number: Int = 0 }

// `text` is whole lines, each with its line ending.
pub data Reply { text: Text, is_last: Bool = false }

pub fn Session.new() -> Session { Session {} }

// A line that's refused ends the conversation, since the music after it could be misread.
pub fn Session.answer(edit self, line: [u8]) -> Reply {
  @line_number += 1
  {
    parsed = command.parse_command(line) else return Reply { text: "" }
    Reply { text: @run(parsed) }
  } catch Refusal { reason } {
    Reply { text: error_line(@line_number, reason), is_last: true }
  }
}

// Returns the error for a line that couldn't be received.
pub fn Session.refuse_next_line(self, reason: Str) -> Text { error_line(@line_number + 1, reason) }

fn error_line(number: Int, reason: Str) -> Text { "error line {number}: {reason}\n" }

fn Session.run(edit self, parsed: Command) -> Text {
  match parsed {
    :transpose(from, to, direction) => @begin_piece(from, to, direction)
  }
}

fn Session.begin_piece(edit self, from: Key, to: Key, direction: Direction?) -> Text {
  if from.mode != to.mode {
    fail Refusal { reason: "the keys must both be major, or both minor" }
  }

  interval = key.interval_between(from, to, direction)
  "moving {describe_move(interval.semitones)}\n{key_line(from.moved(interval))}"
}

fn describe_move(semitones: Int) -> Text {
  distance = semitones.abs().with_noun("semitone", "semitones")
  if semitones == 0 {
    distance
  } else if semitones > 0 {
    "up {distance}"
  } else {
    "down {distance}"
  }
}

fn key_line(new_key: Key) -> Text {
  signature = new_key.signature().map(note => note.name())
  "key {new_key.name()} ({if signature.is_empty() { "no signs" } else { signature.join(" ") }})\n"
}
