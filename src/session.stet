// One member's conversation: it carries out each command, and returns the reply. Nothing here
// waits.
import ./command { Command }
import ./key { Direction, Key }
import ./piece { Piece }
import ./refusal { Refusal }
import ./wording { bar_line, error_line, key_line, moving_line, ok_line }

pub type Session { line_number: Int = 0, piece: Piece? = none }

// `text` is whole lines, each with its line ending.
pub data Reply { text: Text, is_last: Bool = false }

pub fn Session.new() -> Session { Session {} }

// A line that's refused ends the conversation, since the music after it could be misread.
pub fn Session.answer(edit self, line: [u8]) -> Reply {
  @line_number += 1
  {
    parsed = command.parse_command(line) else return Reply { text: "" }
    Reply { text: @run(parsed) }
  } catch Refusal { reason } {
    Reply { text: error_line(@line_number, reason), is_last: true }
  }
}

// Returns the error for a line that couldn't be received.
pub fn Session.refuse_next_line(self, reason: Str) -> Text { error_line(@line_number + 1, reason) }

// Returns what to send once the member has finished sending.
pub fn Session.last_words(self) -> Text {
  if @piece is none { "" } else { @refuse_next_line("expected 'end'") }
}

fn Session.run(edit self, parsed: Command) -> Text {
  match parsed {
    :transpose(from, to, direction) => @begin_piece(from, to, direction)
    :voice(name, ranges) => {
      @open_piece().add_voice(name, ranges)
      ok_line
    }
    :key(written) => {
      edit piece = @open_piece()
      piece.change_key(written)
      key_line(piece.new_key())
    }
    :time(bar_length) => {
      @open_piece().bar_length = bar_length
      ok_line
    }
    :pickup(length) => {
      @open_piece().set_pickup(length)
      ok_line
    }
    :bar(voice, words) => bar_line(voice, @open_piece().add_bar(voice, words))
    :end => {
      summary = wording.summary_lines(@open_piece())
      @piece = none
      summary
    }
  }
}

fn Session.begin_piece(edit self, from: Key, to: Key, direction: Direction?) -> Text {
  if @piece is not none { fail Refusal { reason: "the last piece hasn't ended" } }
  if from.mode != to.mode {
    fail Refusal { reason: "the keys must both be major, or both minor" }
  }

  piece = Piece(from, key.interval_between(from, to, direction))
  @piece = piece
  moving_line(piece.interval) + key_line(piece.new_key())
}

fn Session.open_piece(self) -> edit Piece fails Refusal {
  @piece else fail Refusal { reason: "a piece begins with 'transpose KEY to KEY'" }
}
