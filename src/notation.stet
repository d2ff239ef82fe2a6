// Notes as they're written, such as `F#4/8.~=ma`, the chord `G4+B4/4` and the rest `r/4`.
import ./pitch { Alteration, Step }
import ./refusal { Refusal, h_hint, not_a, space_hint }
import ./rhythm { Rhythm, rhythm_text }

const max_pitches = 4  // in a chord

// A note's place on the staff, and the accidental in front of it, if it has one. What it sounds
// like depends on the key and the bar. Only in a chord can it have a tie of its own.
pub data Head { step: Step, accidental: Alteration? = none, is_tied: Bool = false }

// A rest has no heads, and a chord has several. `is_tied` joins them all to the next note.
pub data Note { heads: List<Head>, rhythm: Rhythm, is_tied: Bool = false, lyric: Text? = none }

// The notation, as README.md gives it. A note is its heads, a "/", and then all that's to stay the
// same in every key. `marks` says which of the heads have a "!".
pub spec fn marked_text(note: Note, marks: [Bool]) -> [u8] {
  heads_text(note.heads, marks) + "/" + rhythm_and_lyric(note)
}

pub spec fn note_text(note: Note) -> [u8] { marked_text(note, []) }

spec fn heads_text(heads: [Head], marks: [Bool]) -> [u8] {
  head = heads.last() else return "r"
  last = if marks.get(heads.size - 1) == true { "!" + head_text(head) } else { head_text(head) }
  if heads.size == 1 { last } else { heads_text(heads[..heads.size - 1], marks) + "+" + last }
}

spec fn head_text(head: Head) -> [u8] {
  if head.is_tied { pitch_text(head) + "~" } else { pitch_text(head) }
}

spec fn pitch_text(head: Head) -> [u8] {
  Head { step, accidental, .. } = head
  ["CDEFGAB"[step.floor_mod(7)]] + accidental_text(accidental) + signed_decimal(step.floor_div(7))
}

spec fn accidental_text(accidental: Alteration?) -> [u8] {
  amount = accidental else return ""
  if amount == 0 { return "n" }
  if amount > 0 { repeated_byte('#', amount) } else { repeated_byte('b', -amount) }
}

spec fn rhythm_and_lyric(note: Note) -> [u8] {
  if note.lyric is some(lyric) { length_text(note) + "=" + lyric } else { length_text(note) }
}

spec fn length_text(note: Note) -> [u8] {
  if note.is_tied { rhythm_text(note.rhythm) + "~" } else { rhythm_text(note.rhythm) }
}

// A note's text comes apart where it was joined, whatever its lyric holds.
proof fn comes_apart(note: Note) {
  spec music = heads_text(note.heads, []) + "/" + length_text(note)
  claim note_text(note).cut('=').0 == music
  claim (note_text(note).cut('=').1 is none) == (note.lyric is none)
  claim if note.lyric is some(lyric) { note_text(note).cut('=').1 is some(rest) and rest == lyric }
  claim music.cut('/').0 == heads_text(note.heads, [])
    and music.cut('/').1 == some(length_text(note))
  claim length_text(note).ends_with("~") == note.is_tied
}

// Heads come apart at each "+".
proof fn heads_come_apart(place: [u8], heads: [Head]) {
  spec words = place.parts('+')
  claim (heads.size > 0 and place == heads_text(heads, []))
    == (words.size == heads.size and every line, head in heads { words[line] == head_text(head) })

  heads_are_parts(heads)
  parts_rejoin(place, words, "+")
  parts_rejoin(heads_text(heads, []), heads_text(heads, []).parts('+'), "+")
}

proof fn heads_are_parts(heads: [Head]) {
  claim heads.is_empty() or heads_text(heads, []).parts('+') == heads.map(head => head_text(head))

  if heads.last() is some(last) {
    earlier = heads[..heads.size - 1]
    heads_are_parts(earlier)

    // The last head has no "+", so it adds one part.
    parts_join(heads_text(earlier, []), '+', head_text(last))
  }
}

// What a member may send. A reply can have other octaves, and more signs.
pub spec fn can_be_sent(note: Note) -> Bool {
  if note.heads.is_empty() { return not note.is_tied and note.lyric is none }
  fit_one_stem(note.heads)
    and note.heads.all(head => is_usual(head))
    and (if note.heads.any(head => head.is_tied) { note.heads.size > 1 and not note.is_tied })
    and not (note.lyric is some(lyric) and (lyric.has('~') or lyric.has('+') or lyric.has('/')))
}

spec fn fit_one_stem(heads: [Head]) -> Bool {
  heads.size <= 4 and every line, head in heads {
    every earlier in 0..line { heads[earlier].step != head.step }
  }
}

spec fn is_usual(head: Head) -> Bool { 0 <= head.step < 70 and -3 <= (head.accidental else 0) <= 3 }

// Whether the note has every length, pitch and tie that there's a symbol for anywhere in the word.
spec fn has_all_music_of(word: [u8], note: Note) -> Bool {
  word.count_of('/') == 1
    and word.count_of('+') == max(note.heads.size - 1, 0)
    and word.count_of('~') == note.heads.count(head => head.is_tied) + Int(note.is_tied)
}

proof fn symbols_are_music(note: Note) {
  claim if can_be_sent(note) { has_all_music_of(note_text(note), note) }

  symbols_of_heads(note.heads)
}

proof fn symbols_of_heads(heads: [Head]) {
  spec text = heads_text(heads, [])
  claim text.count_of('/') == 0
  claim text.count_of('+') == max(heads.size - 1, 0)
  claim text.count_of('~') == heads.count(head => head.is_tied)

  if heads.last() is some(last) {
    symbols_of_heads(heads[..heads.size - 1])
    prove pitch_text(last).count_of('/') == 0
    prove pitch_text(last).count_of('+') == 0
    prove pitch_text(last).count_of('~') == 0
  }
}

pub fn parse_note(word: Str) -> Note? {
  // No music is swallowed.
  claim if result is some(note) { has_all_music_of(word, note) } by {
    if result is some(note) { symbols_are_music(note) }
  }

  // Every byte of the word is in the note, and no note that may be sent is refused or misread.
  claim if result is some(note) { word == note_text(note) and can_be_sent(note) }
  claim every note: Note {
    if word == note_text(note) and can_be_sent(note) { result == note }
  } by {
    comes_apart(note)
  }

  (music, lyric) = word.cut('=')
  (place, after_place) = music.cut('/')
  length = try after_place
  is_tied = length.ends_with("~")
  rhythm = try rhythm.parse_rhythm(length.trim_suffix("~"))
  if lyric is some(sung) and could_hide_music(sung) { return none }
  if place == "r" {
    return if is_tied or lyric is not none { none } else { Note { heads: [], rhythm } }
  }

  heads = try parse_heads(place)
  if heads.any(head => head.is_tied) and (is_tied or heads.size == 1) { return none }
  if can_share_stem(heads) { Note { heads, rhythm, is_tied, lyric } } else { none }
}

// Reads one head, or several that are joined by "+".
fn parse_heads(place: Str) -> List<Head>? {
  claim if result is some(heads) { are_spelled_by(place, heads) } by {
    if result is some(heads) { heads_come_apart(place, heads) }
  }

  claim every heads: List<Head> {
    if are_spelled_by(place, heads) { result == heads }
  } by {
    heads_come_apart(place, heads)
  }

  var heads = List<Head>()
  for word in place.split('+') {
    invariant heads.size <= place.parts('+').size
      and _rest.remaining() == place.parts('+')[heads.size..]

    // No other heads are spelled by the words so far.
    invariant every line, head in heads {
      every other: Head {
        if place.parts('+')[line] == head_text(other) and is_usual(other) { other == head }
      }
    }

    heads.push(try parse_head_and_tie(word))
  }

  heads
}

fn parse_head_and_tie(word: Str) -> Head? {
  claim if result is some(head) { word == head_text(head) and is_usual(head) }
  claim every head: Head {
    if word == head_text(head) and is_usual(head) { result == head }
  }

  head = try parse_head(word.trim_suffix("~"))
  Head { ..head, is_tied: word.ends_with("~") }
}

spec fn are_spelled_by(place: [u8], heads: [Head]) -> Bool {
  heads.size > 0 and place == heads_text(heads, []) and heads.all(head => is_usual(head))
}

fn can_share_stem(heads: [Head]) -> Bool {
  claim result == fit_one_stem(heads)

  if heads.size > max_pitches { return false }
  for line, head in heads {
    if heads[..line].any(earlier => earlier.step == head.step) { return false }
  }

  true
}

// Nobody can always tell which text was meant as music, so a lyric may have none of its symbols.
fn could_hide_music(lyric: Str) -> Bool { could_hide_tie(lyric) or could_hide_note(lyric) }

fn could_hide_tie(lyric: Str) -> Bool { lyric.has('~') }

fn could_hide_note(lyric: Str) -> Bool { lyric.has('+') or lyric.has('/') }

// Says why `parse_note` refused the word, with the first hint that fits.
pub fn not_a_note(word: Str) -> Refusal {
  hint = lyric_hint(word)
    else chord_hint(word)
    else h_hint(word, other => parse_note(other) is not none)
    else space_hint(word)
  not_a("a note or a rest", word, hint)
}

fn lyric_hint(word: Str) -> Text? {
  lyric = try word.cut('=').1
  if could_hide_note(lyric) { return space_hint(lyric) else "a lyric can't have + or /" }
  if could_hide_tie(lyric) { "the ~ goes before the =" } else { none }
}

fn chord_hint(word: Str) -> Text? {
  if can_share_stem(try parse_heads(word.cut('/').0)) { return none }
  "a chord has up to four pitches, and no two with the same letter and octave"
}

// Reads a letter, an optional accidental and an octave from 0 to 9, such as "C4" or "Bb3".
pub fn parse_head(word: Str) -> Head? {
  claim if result is some(head) {
    word == pitch_text(head) and is_usual(head) and not head.is_tied
  }

  claim every head: Head {
    if word == pitch_text(head) and is_usual(head) and not head.is_tied { result == head }
  }

  letter = try pitch.parse_letter(try word.get(0))
  octave = try word[word.size - 1].to_digit(10)
  step = 7 * Int(octave) + letter
  signs = word[1..word.size - 1]
  if signs.is_empty() { Head { step } } else { Head { step, accidental: try parse_signs(signs) } }
}

table parse_signs(signs: Str) -> Alteration? {
  "bbb" => -3
  "bb"  => -2
  "b"   => -1
  "n"   => 0
  "#"   => 1
  "##"  => 2
  "###" => 3
  else  => none
}

pub fn Head.written(self) -> Text {
  claim result == head_text(self)

  signs: Text = match @accidental {
    none => ""
    some(0) => "n"
    some(alteration) => pitch.signs_of(alteration)
  }

  "{pitch.letter_of(@step)}{signs}{@step.floor_div(7)}{if @is_tied { "~" } else { "" }}"
}

fn write_heads(heads: [Head], marks: [Bool]) -> Text {
  claim result == heads_text(heads, marks)

  if heads.is_empty() { return "r" }
  var text = ""
  for line, head in heads {
    invariant if line == 0 { text == "" } else { text == heads_text(heads[..line], marks) }

    if line > 0 { text.add("+") }
    if marks.get(line) == true { text.add("!") }
    text.add(head.written())
  }

  text
}

pub fn Note.written(self, marks: [Bool] = []) -> Text {
  claim result == marked_text(self, marks)

  var word = write_heads(@heads, marks)
  word.add("/{@rhythm.written()}")
  if @is_tied { word.add("~") }
  if @lyric is some(lyric) { word.add("={lyric}") }
  word
}
