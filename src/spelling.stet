// Accidentals: which pitch each note in a bar means, and how to write the bar in another key.
import ./key { Key, fifths_up, in_signature }
import ./notation { Head, Note }
import ./pitch { Alteration, Interval, Pitch, Step, white_key }

// By the book an accidental applies in its own octave, but many singers carry it to the others.
pub spec type Habit = by_the_book | across_octaves

// The rule for reading music. After `notes`, a note at `step` is altered by the latest accidental
// in the bar that applies to it, or else by the key signature.
spec fn in_force(habit: Habit, key: Key, notes: [Note], step: Step) -> Int {
  last = notes.last() else return in_signature(key, step)
  if last.head is some(head) and head.accidental is some(alteration) {
    same_letter = head.step.floor_mod(7) == step.floor_mod(7)
    if head.step == step or (habit is :across_octaves and same_letter) { return alteration }
  }

  in_force(habit, key, notes[..notes.size - 1], step)
}

// The semitone that a singer takes the bar's note at `at` for, or none if it's a rest.
pub spec fn sung(habit: Habit, key: Key, bar: [Note], at: Int) -> Int? {
  head = try (try bar.get(at)).head
  white_key(head.step) + in_force(habit, key, bar[..at + 1], head.step)
}

// A key line for Em serves for a bar in G, since only the signature matters to a singer.
pub proof fn only_the_signature_is_read(habit: Habit, key: Key, other: Key, bar: [Note], at: Int) {
  require fifths_up(key) == fifths_up(other)
  claim sung(habit, key, bar, at) == sung(habit, other, bar, at)
}

// What a member's bar is read from, besides its own notes. `tie` is tied over from the bar before.
pub data Context { key: Key, tie: Pitch? = none }

pub spec fn sound_of(pitch: Pitch?) -> Int? {
  Pitch { step, alteration } = try pitch
  white_key(step) + alteration
}

// The place on the staff of the note that's tied to the one at `at`, if one is.
pub spec fn tied_step(context: Context, bar: [Note], at: Int) -> Int? {
  previous = bar.get(at - 1) else return context.tie?.step
  if previous.is_tied { previous.head?.step } else { none }
}

// The semitone that a member means by the note at `at`. If it has no sign, and is tied from a note
// on the same letter and octave, it keeps that pitch. A reply never relies on this.
pub spec fn as_printed(context: Context, bar: [Note], at: Int) -> Int? {
  head = try (try bar.get(at)).head
  is_carried = head.accidental is none and tied_step(context, bar, at) == head.step
  if not is_carried { return sung(:by_the_book, context.key, bar, at) }
  if at == 0 { sound_of(context.tie) } else { as_printed(context, bar, at - 1) }
}

// Whether a singer takes the bar's note at `at` for `meant`, which is none for a rest.
spec fn reads_as(habit: Habit, key: Key, bar: [Note], at: Int, meant: Pitch?) -> Bool {
  match (bar[at].head, meant) {
    (none, none) => true
    (some(head), some(Pitch { step, alteration })) =>
      head.step == step and in_force(habit, key, bar[..at + 1], step) == alteration
    else => false
  }
}

// Returns the bar moved by `interval`, and written for the key that the context's key moves to.
pub fn transpose(context: Context, bar: [Note], interval: Interval) -> List<Note> {
  // Nothing changes but the heads, and a rest stays a rest.
  claim result.size == bar.size
  claim every at in 0..bar.size { result[at] == Note { ..bar[at], head: result[at].head } }
  claim every at in 0..bar.size { (result[at].head is none) == (bar[at].head is none) }

  // Every note moves by exactly the interval, both on the staff and as anyone would sing it.
  claim every at in 0..bar.size {
    if bar[at].head is some(head) { result[at].head?.step == head.step + interval.steps }
  }

  claim every at in 0..bar.size {
    if as_printed(context, bar, at) is some(before) {
      sung(:by_the_book, context.key.moved(interval), result, at) == before + interval.semitones
        and sung(:across_octaves, context.key.moved(interval), result, at)
          == before + interval.semitones
    }
  }

  moved = read_printed(context, bar).map(written => written?.moved(interval))
  respell(context.key.moved(interval), bar, moved)
}

// Returns the pitch of each note in a member's bar, and none for each rest.
pub fn read_printed(context: Context, bar: [Note]) -> List<Pitch?> {
  claim result.size == bar.size
  claim every at in 0..bar.size { result[at]?.step == bar[at].head?.step }
  claim every at in 0..bar.size { sound_of(result[at]) == as_printed(context, bar, at) }

  // The ties come second, since what they carry is no accidental for the rest of the bar.
  var pitches = read_pitches(context.key, bar)
  for at, note in bar {
    tie = if at == 0 { context.tie } else if bar[at - 1].is_tied { pitches[at - 1] } else { none }
    if tie is some(from) and note.head == (Head { step: from.step }) { pitches[at] = from }
  }

  pitches
}

// The same, going by the key and the bar's signs alone.
pub fn read_pitches(key: Key, bar: [Note]) -> List<Pitch?> {
  claim result.size == bar.size
  claim every at in 0..bar.size { reads_as(:by_the_book, key, bar, at, result[at]) }

  var pitches = List<Pitch?>(), by_step = Map<Step, Alteration>()
  for at, note in bar {
    // The notes so far have been read correctly, and `by_step` holds their accidentals.
    invariant every done in 0..at { reads_as(:by_the_book, key, bar, done, pitches[done]) }
    invariant every step: Step {
      in_force(:by_the_book, key, bar[..at], step)
        == (by_step.get(step) else in_signature(key, step))
    }

    Head { step, accidental } = note.head else {
      pitches.push(none)
      continue
    }

    if accidental is some(alteration) { by_step[step] = alteration }
    pitches.push(Pitch { step, alteration: by_step.get(step) else key.alteration_at(step) })
  }

  pitches
}

// Returns the bar with each note put at its entry in `pitches`. A note gets an accidental if a
// singer with either habit would misread it without one.
fn respell(key: Key, bar: [Note], pitches: [Pitch?]) -> List<Note> {
  require pitches.size == bar.size
  claim result.size == bar.size
  claim every at in 0..bar.size { result[at] == Note { ..bar[at], head: result[at].head } }
  claim every at in 0..bar.size { reads_as(:by_the_book, key, result, at, pitches[at]) }
  claim every at in 0..bar.size { reads_as(:across_octaves, key, result, at, pitches[at]) }

  var written = List<Note>(), by_step = Map<Step, Alteration>(), by_letter = Map<Int, Alteration>()
  for at, note in bar {
    invariant written.size == at
    invariant every done in 0..at {
      written[done] == Note { ..bar[done], head: written[done].head }
    }

    invariant every done in 0..at { reads_as(:by_the_book, key, written, done, pitches[done]) }
    invariant every done in 0..at { reads_as(:across_octaves, key, written, done, pitches[done]) }
    invariant every step: Step {
      in_force(:by_the_book, key, written, step) == (by_step.get(step) else in_signature(key, step))
    }

    invariant every step: Step {
      in_force(:across_octaves, key, written, step)
        == (by_letter.get(step.floor_mod(7)) else in_signature(key, step))
    }

    Pitch { step, alteration } = pitches[at] else {
      written.push(Note { ..note, head: none })
      continue
    }

    letter = step.floor_mod(7)
    by_key = key.alteration_at(step)
    is_clear = alteration == (by_step.get(step) else by_key)
      and alteration == (by_letter.get(letter) else by_key)
    if is_clear {
      written.push(Note { ..note, head: Head { step } })
    } else {
      by_step[step] = alteration
      by_letter[letter] = alteration
      written.push(Note { ..note, head: Head { step, accidental: alteration } })
    }
  }

  written
}
