// One member's conversation: it carries out each command, and returns the reply. Nothing here
// waits.
import ./command { Command }
import ./key { Direction, Key, fifths_up }
import ./notation { Note }
import ./piece { BarOutcome, Piece, Silence, spell }
import ./range { VoiceRanges }
import ./refusal { Refusal }
import ./score { Given, Setting }
import ./wording {
  bar_line, error_line, key_line, moving_line, ok_line, rest_lines, shows, shows_rest,
}

pub type Session { line_number: Int = 0, piece: Piece? = none }

// `text` is whole lines, each with its line ending.
pub data Reply { text: Text, is_last: Bool = false }

// Whether `reply` is the right one for a bar, whose `words` may not all be notes, and which took
// the piece from `was` to `now`. It begins with a key line just if another key was announced.
spec fn is_bar_reply(reply: Str, was: Piece, now: Piece, voice: Str, words: [Text]) -> Bool {
  new_key = now.score.setting_of(was.next_number(voice)).key.moved(was.interval)
  heading: Text = if now.announced == was.announced { "" } else { key_line(now.new_key()) }
  reply.starts_with(heading)
    and is_bar_line(reply.bytes[heading.size..], was, now, voice, words, new_key)
}

// The same for the bar's own line. `new_key` is what the bar's key moves to.
spec fn is_bar_line(
  line: [u8],
  was: Piece,
  now: Piece,
  voice: Str,
  words: [Text],
  new_key: Key,
) -> Bool {
  number = was.next_number(voice)
  setting = now.score.setting_of(number)
  any outcome: BarOutcome {
    shows(line, voice, outcome)
      and match outcome {
        :skipped(shown, _) => shown == number and now.announced == was.announced
        :transposed(shown, _) => shown == number
          and fifths_up(now.announced) == fifths_up(setting.key)
          and any notes: List<Note> { spell(words, notes) }
      }
      and every notes: List<Note> {
        if spell(words, notes) { was.is_answer(outcome, voice, notes, setting, new_key) }
      }
  }
}

// Whether the settings went from `before` to `after` as the command says, with no other change.
spec fn obeys_command(before: Piece?, parsed: Command, after: Piece?) -> Bool {
  now = after else return parsed is :end
  was = before
    else return parsed is :transpose(from, _, _)
      and now.score.begins_in(from)
      and now.given == Given {}
      and now.announced == from
      and now.pickup is none
      and now.parts.is_empty()

  if parsed is :end | :transpose(_, _, _) { return false }
  if parsed is :voice(name, ranges)
      and now.parts.get(name)?.ranges != (VoiceRanges { own: ranges }) {
    return false
  }

  now.interval == was.interval
    and obeys_key_and_time(was, parsed, now)
    and now.pickup == (if parsed is :pickup(length) { some(length) } else { was.pickup })
    and every name, part in was.parts {
      now.parts.get(name)?.ranges == match parsed {
        :half(voice, half, ranges) if voice == name => part.ranges.with_half(half, ranges)
        else => part.ranges
      }
    }
}

// A key or a time waits for the next bar, and only a bar or a rest changes the score.
spec fn obeys_key_and_time(was: Piece, parsed: Command, now: Piece) -> Bool {
  if parsed is :bar(voice, _) {
    number = was.next_number(voice)
    return now.score.follows(was.score, number, was.given) and now.given == was.given.after(number)
  }

  if parsed is :rest(voice, count) {
    first = was.next_number(voice)
    return now.score.follows_rest(was.score, first, first + count, was.given)
      and now.given == was.given.within_rest(first, first + count)
      and now.announced == was.announced
  }

  identical(now.score, was.score)
    and now.announced == (if parsed is :key(written) { written } else { was.announced })
    and now.given == match parsed {
      :key(key) => Given { ..was.given, key }
      :time(time) => Given { ..was.given, time }
      else => was.given
    }
}

pub fn Session.new() -> Session { Session {} }

// A line that's refused ends the conversation, since the music after it could be misread. This uses
// no port, so nothing that another member sends can reach it.
pub fn Session.answer(edit self, line: [u8]) -> Reply uses nothing {
  // A bar ends the conversation only if its key or time disagrees, or is one change too many.
  claim if command.parse_command(line) returns some(:bar(voice, _))
      and old @piece is some(was)
      and was.parts.has(voice) {
    result.is_last == not was.score.accepts(was.next_number(voice), was.given)
  }

  // From the line that holds a bar to the lines that are sent back, the bar keeps the rules.
  claim if command.parse_command(line) returns some(:bar(voice, words))
      and not result.is_last
      and old @piece is some(was)
      and @piece is some(now) {
    is_bar_reply(result.text, was, now, voice, words)
  }

  // A rest is refused only for an unknown voice, or as one of its bars would be.
  claim if command.parse_command(line) returns some(:rest(voice, count))
      and old @piece is some(was) {
    first = was.next_number(voice)
    result.is_last
      == not (was.parts.has(voice) and was.score.accepts_rest(first, first + count, was.given))
  }

  // Rule 10. Its reply has its bars' numbers and no marks, and the voice goes on from there.
  claim if command.parse_command(line) returns some(:rest(voice, count))
      and not result.is_last
      and old @piece is some(was) {
    @piece is some(now)
      and now.next_number(voice) == was.next_number(voice) + count
      and any silence: Silence {
        was.is_silence(silence, voice, count) and shows_rest(result.text, voice, silence)
      }
  }

  // The other key lines are these two, so `announced` is always that of the last.
  claim if command.parse_command(line) returns some(:key(_) | :transpose(_, _, _))
      and not result.is_last
      and @piece is some(now) {
    result.text.ends_with(key_line(now.announced.moved(now.interval)))
  }

  // Each setting is what the member last gave for it.
  claim if command.parse_command(line) returns none { identical(@piece, old @piece) }
  claim if command.parse_command(line) returns some(parsed) and not result.is_last {
    obeys_command(old @piece, parsed, @piece)
  }

  claim if command.parse_command(line) returns some(:transpose(from, to, direction))
      and not result.is_last {
    @piece?.interval == key.interval_between(from, to, direction)
  }

  @line_number += 1
  {
    parsed = command.parse_command(line) else return Reply { text: "" }
    Reply { text: @run(parsed) }
  } catch Refusal { reason } {
    Reply { text: error_line(@line_number, reason), is_last: true }
  }
}

// Returns the error for a line that couldn't be received.
pub fn Session.refuse_next_line(self, reason: Str) -> Text { error_line(@line_number + 1, reason) }

// Returns what to send once the member has finished sending.
pub fn Session.last_words(self) -> Text {
  if @piece is none { "" } else { @refuse_next_line("expected 'end'") }
}

fn Session.run(edit self, parsed: Command) -> Text {
  // These are two of `answer`'s claims, which are quicker to prove without the parsing.
  claim if succeeds and parsed is :key(_) | :transpose(_, _, _) and @piece is some(now) {
    result.ends_with(key_line(now.announced.moved(now.interval)))
  }

  claim if succeeds
      and parsed is :bar(voice, words)
      and old @piece is some(was)
      and @piece is some(now) {
    is_bar_reply(result, was, now, voice, words)
  }

  match parsed {
    :transpose(from, to, direction) => @begin_piece(from, to, direction)
    :voice(name, ranges) => {
      @open_piece().add_voice(name, ranges)
      ok_line
    }
    :half(voice, half, ranges) => {
      @open_piece().add_half(voice, half, ranges)
      ok_line
    }
    :key(written) => {
      edit piece = @open_piece()
      piece.change_key(written)
      key_line(piece.new_key())
    }
    :time(time) => {
      @open_piece().change_time(time)
      ok_line
    }
    :pickup(length) => {
      @open_piece().set_pickup(length)
      ok_line
    }
    :bar(voice, words) => answer_bar(edit @open_piece(), voice, words)
    :rest(voice, count) => rest_lines(voice, @open_piece().add_rest(voice, count))
    :end => {
      summary = wording.summary_lines(@open_piece())
      @piece = none
      summary
    }
  }
}

fn answer_bar(edit piece: Piece, voice: Str, words: [Text]) -> Text {
  claim if succeeds { is_bar_reply(result, old piece, piece, voice, words) }

  announced = piece.announced
  line = bar_line(voice, piece.add_bar(voice, words))
  heading: Text = if piece.announced == announced { "" } else { key_line(piece.new_key()) }
  reply = heading + line
  prove reply.bytes[heading.size..] == line  // So what holds of the line holds of the reply.
  reply
}

fn Session.begin_piece(edit self, from: Key, to: Key, direction: Direction?) -> Text {
  if @piece is not none { fail Refusal { reason: "the last piece hasn't ended" } }
  if from.mode != to.mode {
    fail Refusal { reason: "the keys must both be major, or both minor" }
  }

  piece = Piece(from, key.interval_between(from, to, direction))
  @piece = piece
  moving_line(piece.interval) + key_line(piece.new_key())
}

fn Session.open_piece(self) -> edit Piece fails Refusal {
  @piece else fail Refusal { reason: "a piece begins with 'transpose KEY to KEY'" }
}
