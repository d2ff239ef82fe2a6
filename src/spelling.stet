// Accidentals: which pitch each head in a bar means, and how to write the bar in another key.
import ./key { Key, fifths_up, in_signature }
import ./notation { Head, Note }
import ./pitch { Alteration, Chord, Interval, Pitch, Step, Tone, white_key }

// By the book an accidental applies in its own octave, but many singers carry it to the others.
pub spec type Habit = by_the_book | across_octaves

// A chord's pitches are read from left to right, as if they were notes in a row.
pub spec fn in_a_row(notes: [Note]) -> [Head] {
  last = notes.last() else return []
  in_a_row(notes[..notes.size - 1]) + last.heads
}

// The rule for reading music. After `heads`, a note at `step` is altered by the latest accidental
// in the bar that applies to it, or else by the key signature.
spec fn in_force(habit: Habit, key: Key, heads: [Head], step: Step) -> Int {
  head = heads.last() else return in_signature(key, step)
  if head.accidental is some(alteration) {
    same_letter = head.step.floor_mod(7) == step.floor_mod(7)
    if head.step == step or (habit is :across_octaves and same_letter) { return alteration }
  }

  in_force(habit, key, heads[..heads.size - 1], step)
}

// The semitone that a singer takes `head` for, after the bar's `earlier` ones.
pub spec fn sung(habit: Habit, key: Key, earlier: [Head], head: Head) -> Int {
  white_key(head.step) + (head.accidental else in_force(habit, key, earlier, head.step))
}

// A key line for Em serves for a bar in G, since only the signature matters to a singer.
pub proof fn only_the_signature_is_read(
  habit: Habit,
  key: Key,
  other: Key,
  earlier: [Head],
  head: Head,
) {
  require fifths_up(key) == fifths_up(other)
  claim sung(habit, key, earlier, head) == sung(habit, other, earlier, head)
}

// What a member's bar is read from, besides its own notes. `last_chord` is what came just before
// the barline, and may be tied over it.
pub data Context { key: Key, last_chord: Chord = [] }

pub spec fn chord_before(context: Context, chords: [Chord], at: Int) -> [Tone] {
  chords.get(at - 1) else context.last_chord
}

// The sound that a tie from `before` carries to a head with no sign at `step`, if one does.
pub spec fn carried_to(before: [Tone], step: Step) -> Int? {
  before.first_where(tone => tone.is_tied and tone.step == step)?.semitone
}

// The semitone that a member means by `head`, in the note or chord that follows `before`.
spec fn as_printed(key: Key, earlier: [Head], before: [Tone], head: Head) -> Int {
  if head.accidental is none and carried_to(before, head.step) is some(tied) { return tied }
  sung(:by_the_book, key, earlier, head)
}

spec fn is_meant(key: Key, earlier: [Head], before: [Tone], note: Note, chord: [Tone]) -> Bool {
  opaque
  chord.size == note.heads.size and every line, head in note.heads {
    chord[line].step == head.step
      and chord[line].semitone == as_printed(key, earlier + note.heads[..line], before, head)
      and chord[line].is_tied == (note.is_tied or head.is_tied)
  }
}

// Whether `chords` are what a member means by the bar's notes.
pub spec fn are_meant(context: Context, bar: [Note], chords: [Chord]) -> Bool {
  chords.size == bar.size and every at, note in bar {
    is_meant(context.key, in_a_row(bar[..at]), chord_before(context, chords, at), note, chords[at])
  }
}

// Claims say that a bar means some chords. This shows that it can't also mean others.
pub proof fn a_bar_has_one_meaning(
  context: Context,
  bar: [Note],
  chords: [Chord],
  others: [Chord],
  at: Int,
) {
  require are_meant(context, bar, chords), are_meant(context, bar, others), 0 <= at < bar.size
  claim chords[at] == others[at]

  if at > 0 { a_bar_has_one_meaning(context, bar, chords, others, at - 1) }
}

// Whether `head` is `tone` moved by `interval`, on the staff and as any singer would read it after
// the `earlier` ones, even one who follows the ties from `before`.
spec fn reads_as(
  new_key: Key,
  earlier: [Head],
  before: [Tone],
  head: Head,
  tone: Tone,
  interval: Interval,
) -> Bool {
  opaque
  sound = tone.semitone + interval.semitones
  head.step == tone.step + interval.steps
    and sung(:by_the_book, new_key, earlier, head) == sound
    and sung(:across_octaves, new_key, earlier, head) == sound
    and if head.accidental is none and carried_to(before, tone.step) is some(tied) {
      tied + interval.semitones == sound
    }
}

// Only the pitches of `note`, which means `chord`, have changed, and each has moved by `interval`.
spec fn is_moved(
  before: [Tone],
  note: Note,
  chord: [Tone],
  interval: Interval,
  new_key: Key,
  earlier: [Head],
  moved: Note,
) -> Bool {
  opaque
  moved == (Note { ..note, heads: moved.heads })
    and moved.heads.size == note.heads.size == chord.size
    and every line, head in moved.heads {
      head.is_tied == note.heads[line].is_tied
        and reads_as(new_key, earlier + moved.heads[..line], before, head, chord[line], interval)
    }
}

// Rules 1 to 3. `moved` is the bar, which means `chords`, moved by `interval` and written for
// `new_key`.
pub spec fn are_moved(
  context: Context,
  bar: [Note],
  chords: [Chord],
  interval: Interval,
  new_key: Key,
  moved: [Note],
) -> Bool {
  moved.size == bar.size == chords.size and every at, note in bar {
    before = chord_before(context, chords, at)
    is_moved(before, note, chords[at], interval, new_key, in_a_row(moved[..at]), moved[at])
  }
}

// The accidentals so far in a bar.
type Signs {
  key: Key,
  by_step: Map<Step, Alteration> = Map(),
  by_letter: Map<Int, Alteration> = Map(),
  heads: ProofOnly<List<Head>> = proof_only([]),
}
  claim every step: Step {
    in_force(:by_the_book, @key, @heads, step) == (@by_step.get(step) else in_signature(@key, step))
  }

  claim every step: Step {
    in_force(:across_octaves, @key, @heads, step)
      == (@by_letter.get(step.floor_mod(7)) else in_signature(@key, step))
  }

  claim every method { @key == old @key }

fn Signs.add(edit self, head: Head) {
  claim @heads == old @heads + [head]

  @heads = proof_only(@heads + [head])
  if head.accidental is some(alteration) {
    @by_step[head.step] = alteration
    @by_letter[head.step.floor_mod(7)] = alteration
  }
}

// Returns the semitone that the next head has by the book.
fn Signs.sound_of(self, head: Head) -> Int {
  claim result == sung(:by_the_book, @key, @heads, head)

  alteration = head.accidental else @by_step.get(head.step) else @key.alteration_at(head.step)
  Pitch { step: head.step, alteration }.semitone()
}

// Whether a singer with either habit would read the pitch correctly without an accidental.
fn Signs.imply(self, pitch: Pitch) -> Bool {
  claim result
    == (in_force(:by_the_book, @key, @heads, pitch.step) == pitch.alteration
      and in_force(:across_octaves, @key, @heads, pitch.step) == pitch.alteration)

  by_key = @key.alteration_at(pitch.step)
  pitch.alteration == (@by_step.get(pitch.step) else by_key)
    and pitch.alteration == (@by_letter.get(pitch.step.floor_mod(7)) else by_key)
}

// Returns what sounds at each note, chord and rest of a member's bar.
pub fn read_printed(context: Context, bar: [Note]) -> List<Chord> {
  claim are_meant(context, bar, result)

  var chords = List<Chord>(), signs = Signs { key: context.key }
  for at, note in bar {
    invariant chords.size == at and signs.key == context.key and signs.heads == in_a_row(bar[..at])

    // Each note so far has been read as a singer would read it.
    invariant every done in 0..at {
      is_meant(
        context.key,
        in_a_row(bar[..done]),
        chord_before(context, chords, done),
        bar[done],
        chords[done],
      )
    }

    chord = read_chord(edit signs, chords.last() else context.last_chord, note)
    chords.push(chord)
  }

  chords
}

fn read_chord(edit signs: Signs, before: [Tone], note: Note) -> Chord {
  claim is_meant(signs.key, old signs.heads, before, note, result)
  claim signs.key == old signs.key and signs.heads == old signs.heads + note.heads

  var chord = List<Tone>()
  for head in note.heads {
    // What a tie carries is no accidental for the rest of the bar.
    carried = if head.accidental is none { tied_sound(before, head.step) } else { none }
    semitone = carried else signs.sound_of(head)
    chord.push(Tone { step: head.step, semitone, is_tied: note.is_tied or head.is_tied })
    signs.add(head)
  }

  chord
}

fn tied_sound(before: [Tone], step: Step) -> Int? {
  claim result == carried_to(before, step)

  before.first_where(tone => tone.is_tied and tone.step == step)?.semitone
}

// Returns the bar, which means `chords`, moved by `interval` and written for the key that the
// context's key moves to.
pub fn transpose(context: Context, bar: [Note], chords: [Chord], interval: Interval) -> List<Note> {
  proved require are_meant(context, bar, chords)
  claim are_moved(context, bar, chords, interval, context.key.moved(interval), result)

  var moved = List<Note>(), signs = Signs { key: context.key.moved(interval) }
  for at, note in bar {
    invariant moved.size == at
      and signs.key == context.key.moved(interval)
      and signs.heads == in_a_row(moved)
    invariant every done in 0..at {
      is_moved(
        chord_before(context, chords, done),
        bar[done],
        chords[done],
        interval,
        signs.key,
        in_a_row(moved[..done]),
        moved[done],
      )
    }

    before = chords.get(at - 1) else context.last_chord
    moved.push(respell(edit signs, before, note, chords[at], interval))
  }

  moved
}

// A head gets an accidental only if it could be misread without one.
fn respell(
  edit signs: Signs,
  before: [Tone],
  note: Note,
  chord: [Tone],
  interval: Interval,
) -> Note {
  proved require chord.size == note.heads.size
  claim is_moved(before, note, chord, interval, signs.key, old signs.heads, result)
  claim signs.key == old signs.key and signs.heads == old signs.heads + result.heads

  var heads = List<Head>()
  for line, tone in chord {
    invariant heads.size == line
      and signs.key == old signs.key
      and signs.heads == old signs.heads + heads
    invariant every done in 0..line {
      heads[done].is_tied == note.heads[done].is_tied
        and reads_as(
          signs.key,
          old signs.heads + heads[..done],
          before,
          heads[done],
          chord[done],
          interval,
        )
    }

    moved = tone.pitch().moved(interval)
    is_clear =
      signs.imply(moved) and (tied_sound(before, tone.step) else tone.semitone) == tone.semitone
    head = Head {
      step: moved.step,
      accidental: if is_clear { none } else { moved.alteration },
      is_tied: note.heads[line].is_tied,
    }

    heads.push(head)
    signs.add(head)
  }

  Note { ..note, heads }
}
