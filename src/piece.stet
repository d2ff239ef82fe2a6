// A piece that's being transposed: its interval, its keys and times, and its voices.
import ./key { Key, fifths_up }
import ./kinder { KeysUsed, Shift, Trial }
import ./notation { Note, can_be_sent, note_text }
import ./part { Bar, Part, Place }
import ./pitch { Chord, Interval }
import ./range { Half, Ranges, VoiceRanges, halves_lie_within }
import ./refusal { Refusal }
import ./rhythm { RestCount, Ticks, Time }
import ./rules { are_added, can_be_sung, has_range_marks, is_sent_back, tells_length }
import ./score { Given, Score, Setting }
import ./spelling { Context, are_meant, chord_before }
import ./strain { Strain, strain_of }

const max_voices = 64

pub type Piece {
  pub readonly score: Score,
  pub readonly given: Given = Given {},
  pub readonly announced: Key,  // the key of the last key line in the replies, before it was moved
  keys_since_last_bar: List<Key> = [],  // each once, so no more than the 42 that can be written
  pub readonly interval: Interval,
  pub readonly pickup: Ticks? = none,  // the length of each voice's first bar, which is then bar 0
  pub readonly parts: Map<Text, Part> = Map(),
}
  // Every voice moves by the one interval that was asked for.
  claim every _, part in @parts { part.interval == @interval }
  claim every method { @interval == old @interval }

  claim every _, part in @parts { halves_lie_within(part.ranges) }

  // A voice keeps the ranges that it was given.
  claim every method except [add_half] {
    every name, part in old @parts { @parts.get(name) is some(now) and now.ranges == part.ranges }
  }

  // Only a bar or a rest changes what's known of a voice's music. A half comes before there is any.
  claim every method except [add_bar, add_rest, add_half] {
    every name, part in old @parts { @parts.get(name) is some(now) and identical(now, part) }
  }

  claim if @given.key is some(key) { @keys_since_last_bar.has(key) }
  claim every method { @score.written_key() == (old @score).written_key() }

  claim every method except [add_bar, add_rest, fix_bar] { identical(@score, old @score) }
  claim every method except [set_pickup] { @pickup == old @pickup }
  claim every method except [add_bar, change_key] { @announced == old @announced }
  claim every method except [add_bar, add_rest, fix_bar, change_key, change_time] {
    @given == old @given
  }

pub type BarOutcome = transposed(number: Int, bar: Bar) | skipped(number: Int, reason: Text)

// The bars that a voice rests for. If the first of them is skipped, `mistake` says why.
pub data Silence { first_bar: Int, last_bar: Int, mistake: Text? }

// The number of the voice's next bar.
pub spec fn Piece.next_number(self, voice: Str) -> Int {
  (@parts.get(voice)?.bar_count else 0) + if @pickup is none { 1 } else { 0 }
}

// The length that bar `number` should have, if it's in `time`.
spec fn proper_length(pickup: Ticks?, number: Int, time: Time) -> Ticks {
  if number == 0 { pickup else time.length() } else { time.length() }
}

// Whether `outcome` is the right answer to the voice's next bar, if that's written in `setting` and
// the answer is read in `new_key`.
pub spec fn Piece.is_answer(
  self,
  outcome: BarOutcome,
  voice: Str,
  notes: [Note],
  setting: Setting,
  new_key: Key,
) -> Bool {
  part = @parts.get(voice) else return false
  context = Context { key: setting.key, last_chord: part.last_chord }
  proper = proper_length(@pickup, @next_number(voice), setting.time)
  any chords: List<Chord> {
    are_meant(context, notes, chords)
      and if can_be_sung(context, chords) {
        outcome is :transposed(_, bar)
          and is_sent_back(bar.words, context, notes, chords, @interval, new_key, part.ranges)
          and has_range_marks(bar.marks, chords, part.ranges, @interval.semitones)
          and tells_length(bar.marks, notes, proper)
      } else {
        outcome is :skipped(_, _)
      }
  }
}

// How long the bars `first..end` should last in all.
spec fn length_of_bars(score: Score, pickup: Ticks?, first: Int, end: Int) -> Int {
  decreases max(end - first, 0)

  if end <= first { return 0 }
  last = end - 1
  length_of_bars(score, pickup, first, last)
    + proper_length(pickup, last, score.setting_of(last).time)
}

// Whether `silence` is the right answer to a rest. Rule 9: a tie into it always costs a bar.
pub spec fn Piece.is_silence(self, silence: Silence, voice: Str, count: Int) -> Bool {
  part = @parts.get(voice) else return false
  silence.first_bar == @next_number(voice)
    and silence.last_bar == silence.first_bar + count - 1
    and (silence.mistake is not none) == part.last_chord.any(tone => tone.is_tied)
}

// Whether `words` are the text of `notes`, all of which a member may send.
pub spec fn spell(words: [Text], notes: [Note]) -> Bool {
  words.size == notes.size
    and every at, note in notes { words[at] == note_text(note) and can_be_sent(note) }
}

pub fn Piece.new(key: Key, interval: Interval) -> Piece {
  claim result.announced == key and result.score.written_key() == key
  claim result.interval == interval
  claim result.score.begins_in(key) and result.given == Given {}
  claim result.pickup is none and result.parts.is_empty()

  Piece { score: Score(key), announced: key, interval }
}

pub fn Piece.new_key(self) -> Key { @announced.moved(@interval) }

// The music changes key at the next bar that's sent, and still moves by the same interval.
pub fn Piece.change_key(edit self, written: Key) {
  claim @given == Given { ..old @given, key: written } and @announced == written

  @given.key = written
  @announced = written
  @keys_since_last_bar.push_unique(written)
}

pub fn Piece.change_time(edit self, time: Time) {
  claim @given == Given { ..old @given, time }

  @given.time = time
}

pub fn Piece.add_voice(edit self, name: Str, ranges: Ranges) {
  claim if succeeds {
    @parts.get(name) is some(part)
      and part.ranges == (VoiceRanges { own: ranges })
      and part.bar_count == 0
      and part.last_chord.is_empty()
      and part.sounds.is_empty()
  }

  if @parts.has(name) {
    fail Refusal { reason: "there's already a voice called '{name}'" }
  }

  if @parts.size >= max_voices {
    fail Refusal { reason: "a piece can have {max_voices} voices" }
  }

  @parts[name] = Part(VoiceRanges { own: ranges }, @interval)
}

pub fn Piece.add_half(edit self, voice: Str, half: Half, ranges: Ranges) {
  claim succeeds
    == ((old @parts).get(voice) is some(was)
      and was.bar_count == 0
      and (if half is :upper { was.ranges.upper } else { was.ranges.lower }) is none
      and was.ranges.own.outer.lowest <= ranges.outer.lowest
      and ranges.outer.highest <= was.ranges.own.outer.highest)

  // Nothing changes but that half's ranges.
  claim every name, was in old @parts {
    @parts.get(name) is some(now)
      and if succeeds and name == voice {
        now.ranges == was.ranges.with_half(half, ranges)
          and now.bar_count == was.bar_count
          and now.last_chord == was.last_chord
          and now.sounds == was.sounds
      } else {
        identical(now, was)
      }
  }

  edit part = @parts.get(voice) else fail no_such_voice(voice)
  if part.ranges.given_for(half) is not none {
    fail Refusal { reason: "the {half.name} half of '{voice}' has already been given" }
  }

  if part.bar_count > 0 {
    fail Refusal { reason: "a half has to be given before its voice's first bar" }
  }

  if not part.ranges.own.outer.covers(ranges.outer) {
    fail Refusal { reason: "a half's outer range must lie within its voice's" }
  }

  part = Part(part.ranges.with_half(half, ranges), @interval)
}

fn no_such_voice(name: Str) -> Refusal { Refusal { reason: "there's no voice called '{name}'" } }

pub fn Piece.set_pickup(edit self, length: Ticks) {
  claim if succeeds { @pickup == length }

  if @parts.any((_, part) => part.bar_count > 0) {
    fail Refusal { reason: "the pickup has to be given before the first bar" }
  }

  @pickup = length
}

// A mistake in the notes costs only that bar, since it can't change how the others are read.
pub fn Piece.add_bar(edit self, voice: Str, words: [Text]) -> BarOutcome {
  spec next = (old self).next_number(voice)
  claim succeeds == ((old @parts).has(voice) and (old @score).accepts(next, old @given))
  claim if succeeds { @score.follows(old @score, next, old @given) }
  claim if succeeds { @given == (old @given).after(next) }
  claim if succeeds {
    result is :transposed(number, _) | :skipped(number, _) and number == next
  }

  claim every notes: List<Note> {
    if succeeds and spell(words, notes) {
      (old self).is_answer(
        result,
        voice,
        notes,
        @score.setting_of(next),
        @score.setting_of(next).key.moved(@interval),
      )
    }
  }

  // A key is announced just when the bar couldn't be read from the last one.
  claim if succeeds {
    written = @score.setting_of(next).key
    is_needed = result is :transposed(_, _) and fifths_up(written) != fifths_up(old @announced)
    @announced == if is_needed { written } else { old @announced }
  }

  // Words that aren't all notes are never sent back as a bar.
  claim if succeeds and result is :transposed(_, _) {
    any notes: List<Note> { spell(words, notes) }
  }

  // Even a skipped bar is counted, and for this voice alone.
  claim if succeeds and (old @parts).get(voice) is some(part) {
    @parts.get(voice)?.bar_count == part.bar_count + 1
  }

  // The strain is measured on exactly the bars that are sent back, and only a skipped bar drops a
  // tie.
  claim if succeeds and (old @parts).get(voice) is some(was) and @parts.get(voice) is some(now) {
    if result is :skipped(_, _) {
      now.sounds == was.sounds and now.last_chord.is_empty()
    } else {
      context = Context { key: @score.setting_of(next).key, last_chord: was.last_chord }
      every notes: List<Note> {
        if spell(words, notes) {
          any chords: List<Chord> {
            are_meant(context, notes, chords)
              and are_added(was.sounds, notes, chords, was.ranges, now.sounds)
              and now.last_chord == chord_before(context, chords, chords.size)
          }
        }
      }
    }
  }

  claim every other: Text {
    other == voice or identical(@parts.get(other), (old @parts).get(other))
  }

  place = @fix_bar(@number_for(voice))
  Place { number, key, .. } = place
  edit part = @parts[voice]
  bar = {
    notes = read_notes(words)
    chords = spelling.read_printed(Context { key, last_chord: part.last_chord }, notes)
    part.add_bar(place, notes, chords)
  } catch Refusal { reason } {
    part.skip_bar()
    return :skipped(number, reason)
  }

  if not key.agrees_with(@announced) { @announced = key }
  :transposed(number, bar)
}

// The voice is silent for its next `count` bars.
pub fn Piece.add_rest(edit self, voice: Str, count: RestCount) -> Silence {
  spec next = (old self).next_number(voice)
  spec end = next + count
  claim succeeds == ((old @parts).has(voice) and (old @score).accepts_rest(next, end, old @given))
  claim if succeeds { @score.follows_rest(old @score, next, end, old @given) }
  claim if succeeds { @given == (old @given).within_rest(next, end) }
  claim if succeeds { (old self).is_silence(result, voice, count) }

  // Rule 10. The voice goes on from the bar after these, with no tie, and none of them is counted
  // as short or long.
  claim if succeeds and (old @parts).get(voice) is some(was) {
    @parts.get(voice) is some(now)
      and @next_number(voice) == result.last_bar + 1
      and now.bar_count == was.bar_count + count
      and now.wrong_length_count == was.wrong_length_count
      and now.last_chord.is_empty()
  }

  // For the strain, they're one silence that's as long as they should be.
  claim if succeeds and (old @parts).get(voice) is some(was) and @parts.get(voice) is some(now) {
    now.sounds.size == was.sounds.size + 1
      and was.sounds.is_prefix_of(now.sounds)
      and now.sounds[was.sounds.size].pitches.is_empty()
      and now.sounds[was.sounds.size].length == length_of_bars(@score, @pickup, next, end)
  }

  claim every other: Text {
    other == voice or identical(@parts.get(other), (old @parts).get(other))
  }

  first_bar = @number_for(voice)
  var length: Ticks = 0
  for number in first_bar..first_bar + count {
    invariant (old @score).accepts_rest(first_bar, number, old @given)
    invariant @score.follows_rest(old @score, first_bar, number, old @given)
    invariant @given == (old @given).within_rest(first_bar, number)
    invariant length == length_of_bars(@score, @pickup, first_bar, number)

    length += @fix_bar(number).length
  }

  mistake = @parts[voice].add_rest(first_bar, count, length)
  Silence { first_bar, last_bar: first_bar + count - 1, mistake }
}

fn Piece.number_for(self, voice: Str) -> Int {
  part = @parts.get(voice) else fail no_such_voice(voice)
  if @pickup is none { part.bar_count + 1 } else { part.bar_count }
}

// A voice has reached this bar, which takes the key and the time that were waiting for it.
fn Piece.fix_bar(edit self, number: Int) -> Place {
  claim succeeds == (old @score).accepts(number, old @given)
  claim if succeeds {
    @score.follows(old @score, number, old @given) and @given == (old @given).after(number)
  }

  claim if succeeds {
    Setting { key, time } = @score.setting_of(number)
    result == Place { number, key, length: proper_length(@pickup, number, time) }
  }

  claim identical(@parts, old @parts)

  Setting { key, time } = @score.fix(number, @given)
  @keys_since_last_bar.clear()  // The score has this bar's key, and any others were replaced.
  @given = @given.after(number)
  length = if number == 0 and @pickup is some(pickup) { pickup } else { time.length() }
  Place { number, key, length }
}

fn read_notes(words: [Text]) -> List<Note> {
  claim if succeeds { spell(words, result) }
  claim every notes: List<Note> {
    if spell(words, notes) { succeeds and result == notes }
  }

  words.map(word => notation.parse_note(word) else fail notation.not_a_note(word))
}

// Returns the keys that count toward how a suggested key is spelled.
pub fn Piece.keys_used(self) -> KeysUsed {
  claim result.first == @score.written_key()
  claim every number: Int { result.includes(@score.setting_of(number).key) }
  claim if @given.key is some(key) { result.includes(key) }

  var keys = @score.keys_used()
  for at, key in @keys_since_last_bar {
    invariant every done in @keys_since_last_bar[..at] { keys.includes(done) }

    keys.add(key)
  }

  keys
}

// The whole choir's strain if the piece is moved by `shift`. Of two of these, the lower is kinder.
spec fn Piece.strain_at(self, shift: Int) -> (Int, Int, Int) {
  (
    @parts.entry_list().sum(each => strain_of(each.value.sounds, shift).0),
    @parts.entry_list().sum(each => strain_of(each.value.sounds, shift).1),
    @parts.entry_list().sum(each => strain_of(each.value.sounds, shift).2),
  )
}

pub fn Piece.asked(self) -> Trial {
  claim result.shift == @interval.semitones and result.strain.amounts() == @strain_at(result.shift)

  @trial(@interval.semitones)
}

pub fn Piece.suggestions(self) -> List<Trial> {
  // Rule 6, going by the notes themselves.
  spec asked = @strain_at(@interval.semitones)
  claim every trial in result { trial.strain.amounts() == @strain_at(trial.shift) }
  claim every trial in result { @strain_at(trial.shift) < asked }
  claim every trial in result { @strain_at(trial.shift).0 <= asked.0 }

  // If any key within an octave is kinder, there's a suggestion, and none is kinder than the first.
  claim every shift in -12..=12 {
    if @strain_at(shift) < asked {
      result.size > 0 and @strain_at(result[0].shift) <= @strain_at(shift)
    }
  }

  kinder.kindest(kinder.all_shifts.map(shift => @trial(shift)), @asked())
}

fn Piece.trial(self, shift: Shift) -> Trial {
  claim result.shift == shift and result.strain.amounts() == @strain_at(shift)

  var strain = Strain {}
  for _, part in @parts { strain.add(part.strain_at(shift)) }
  Trial { shift, strain }
}
