// Sends generated pieces as text, and compares the replies with a slow model of README.md. The
// model keeps every note, reads accidentals by looking back, and calls nothing of the server's.
import ./session { Session }

type Tonic = Int where -8 <= it <= 12   // fifths above C, so Fb to B#
type Height = Int where 26 <= it <= 38  // letters above C0, so A3 to F5
type Sign = Int where -2 <= it <= 2
data Written { height: Height, sign: Sign?, is_tied: Bool }
type Event = note(Height, Sign?) | chord(List<Written>) | rest

// The model counts time in units, of which a whole note has this many.
const whole = 1680

table Length  | written: Str | units: Int {
  sixteenth   | "16"         | 105
  eighth      | "8"          | 210
  quarter     | "4"          | 420
  two_dots    | "4.."        | 735
  half        | "2"          | 840
  dotted      | "2."         | 1260
  whole_note  | "1"          | 1680
  breve       | "0"          | 3360
  triplet     | "12"         | 140
  big_triplet | "3"          | 560
  quintuplet  | "20"         | 84
  septuplet   | "7."         | 360
}

table Meter     | written: Str | units: Int {
  one_sixteenth | "1/16"       | 105
  one_eighth    | "1/8"        | 210
  one_quarter   | "1/4"        | 420
  one_third     | "2/6"        | 560
  waltz         | "3/4"        | 1260
  jig           | "6/8"        | 1260
  five_eight    | "5/8"        | 1050
  common_time   | "4/4"        | 1680
  cut_time      | "2/2"        | 1680
  alla_breve    | "4/2"        | 3360
}

table Span | written: Str                      | comfortable: (Int, Int) | outer: (Int, Int) {
  soprano  | "comfortable E4-C#5 outer C4-F5"  | (52, 61)                | (48, 65)
  alto     | "comfortable Bb3-F#4 outer A3-D5" | (46, 54)                | (45, 62)
  high     | "comfortable A4-E5 outer G4-F5"   | (57, 64)                | (55, 65)
  wide     | "comfortable C4-D5 outer C4-D5"   | (48, 62)                | (48, 62)
  middle   | "comfortable F4-Bb4 outer D4-C5"  | (53, 58)                | (50, 60)
  low      | "comfortable C4-E4 outer C4-F4"   | (48, 52)                | (48, 53)
}

table Voice | span: Span {
  soprano   | :soprano
  alto      | :alto
}

type Side = upper | lower
data Half { voice: Voice, side: Side, span: Span }

// A lyric that has a hint is refused.
table Lyric | written: Str     | hint: Str? {
  wordless  | ""               | none
  empty     | "="              | none
  hyphen    | "=Õn-"           | none
  comma     | "=ne,"           | none
  pitch     | "=!C4=r\u{a0}B5" | none
  tie       | "=la~\u{a0}"     | "the ~ goes before the ="
  joined    | "=la\u{a0}H5/2"  | "it has a no-break or other unusual space"
  chord     | "=la+B5"         | "a lyric can't have + or /"
  notation  | "=!C4/4~=r"      | "a lyric can't have + or /"
}

data Entry { event: Event, length: Length, is_tied: Bool, lyric: Lyric }

type Flaw = stray_ties | stray_chords | stray_lyrics | bad_word
type Way = nearest | up | down
type SilentBars = Int where 1 <= it <= 12

type Line =
  | bars(Voice, List<List<Entry>>)
  | flawed_bar(Voice, List<Entry>, Flaw)
  | rest(Voice, SilentBars)
  | change_key(Tonic, is_minor: Bool)
  | change_time(Meter)
  | late_half(Half)

data Request { from: Tonic, to: Tonic, is_minor: Bool, way: Way }

data Heard { height: Int, semitone: Int }
data Assigned { semitone: Int, singers: List<Span> }
data Sung { pitches: List<Assigned>, units: Int, bar: Int }

// A key, whose tonic is counted in fifths above C. A moved key can be any distance away.
data Scale { tonic: Int, is_minor: Bool }

// Returns the number of sharps, or minus the number of flats.
fn Scale.signature(self) -> Int {
  if @is_minor { @tonic - 3 } else { @tonic }
}

fn Scale.up(self, fifths: Int) -> Scale { Scale { ..self, tonic: @tonic + fifths } }

fn Scale.name(self) -> Text {
  name = Char("FCGDAEB"[(@tonic + 1).floor_mod(7)])
  "{name}{sharps_or_flats((@tonic + 1).floor_div(7))}{if @is_minor { "m" } else { "" }}"
}

fn Scale.line(self) -> Text {
  order = if @signature() > 0 { "F C G D A E B" } else { "B E A D G C F" }
  signs = order.words()
    .list()
    .first_items(@signature().abs())
    .map(name => "{name}{sharps_or_flats(by_signature(@signature(), name))}")
  "key {@name()} ({if signs.is_empty() { "no signs" } else { signs.join(" ") }})\n"
}

fn sharps_or_flats(count: Int) -> Text { "#".repeat(count) + "b".repeat(-count) }

// Returns the move in semitones and in letters. A fifth is seven semitones and four letters.
fn Request.distance(self) -> (Int, Int) {
  fifths = @to - @from
  moves = List
    .filled_by(25, at => at - 12)
    .filter(shift => (shift - 7 * fifths) % 12 == 0)
    .map(shift => (shift, 4 * fifths + 7 * ((shift - 7 * fifths) / 12)))
  chosen = match @way {
    :nearest => moves.min_by(((shift, _)) => (shift.abs(), shift))
    :up => moves.first_where(move => move > (0, 0))
    :down => moves.last_where(move => move < (0, 0))
  }

  chosen else panic("no move")
}

fn letter(height: Int) -> Text { copy "CDEFGAB"[height % 7..height % 7 + 1] }

fn Written.text(self) -> Text {
  signs = if @sign is some(amount) { ["bb", "b", "n", "#", "##"][amount + 2] } else { "" }
  "{letter(@height)}{signs}{@height / 7}{if @is_tied { "~" } else { "" }}"
}

fn Event.pitches(self) -> List<Written> {
  match self {
    :note(height, sign) => [Written { height, sign, is_tied: false }]
    :chord(pitches) => pitches
    :rest => []
  }
}

fn plain(event: Event, length: Length) -> Entry {
  Entry { event, length, is_tied: false, lyric: :wordless }
}

fn Entry.text(self) -> Text {
  pitches = @event.pitches().map(pitch => pitch.text())
  "{if pitches.is_empty() { "r" } else { pitches.join("+") }}/{@tail()}"
}

// Returns what's wrong with the word by itself.
fn Entry.mistake(self) -> Text? {
  pitches = @event.pitches()
  reason = "'{@text()}' isn't a note or a rest"
  if @lyric.hint is some(hint) { return "{reason} ({hint})" }
  if pitches.size > 4 or Set.of(pitches.map(pitch => pitch.height)).size < pitches.size {
    return "{reason} (a chord has up to four pitches, and no two with the same letter and octave)"
  }

  if pitches.any(pitch => pitch.is_tied) and (@is_tied or pitches.size < 2) {
    has_space = @text().contains("\u{a0}")
    return if has_space { "{reason} (it has a no-break or other unusual space)" } else { reason }
  }

  none
}

fn Entry.tail(self) -> Text {
  "{@length.written}{if @is_tied { "~" } else { "" }}{@lyric.written}"
}

fn white_semitone(height: Int) -> Int { 12 * (height / 7) + [0, 2, 4, 5, 7, 9, 11][height % 7] }

fn Heard.name(self) -> Text {
  "{letter(@height)}{sharps_or_flats(@semitone - white_semitone(@height))}{@height / 7}"
}

// Returns what a signature, which may have more than seven signs, does to a letter.
fn by_signature(signature: Int, name: Str) -> Int {
  order = if signature > 0 { "FCGDAEB" } else { "BEADGCF" }
  order.repeat(5)[..signature.abs()].count(name) * signature.sign()
}

// Sings pitches in a row from their text, such as "F#4".
fn sight_read(signature: Int, heads: [Text]) -> List<Heard> {
  List.filled_by(heads.size, at => {
    head = heads[at]
    index = "CDEFGAB".find(head[0]) else panic("no letter")
    octave = head.last_bytes(1)
    signed = heads[..at + 1].last_where(
      other => other.size > 2 and other[0] == head[0] and other.ends_with(octave)
    )
    alteration = if signed is some(other) {
      other.count("#") - other.count("b")
    } else {
      by_signature(signature, head[..1])
    }

    height = 7 * (octave.to_int() else panic("no octave")) + index
    Heard { height, semitone: white_semitone(height) + alteration }
  })
}

fn Assigned.is_unreachable(self, shift: Int) -> Bool {
  @singers.any(span => not (span.outer.0 <= @semitone + shift <= span.outer.1))
}

// Whether `is_so` holds for any singer, given their ranges and the moved pitch that they sing.
fn Sung.anyone(self, shift: Int, is_so: fn(Span, Int) -> Bool) -> Bool {
  @pitches.any(pitch => pitch.singers.any(span => is_so(span, pitch.semitone + shift)))
}

// Returns each passage above the comfortable range, as its high notes.
fn high_passages(part: [Sung], shift: Int) -> List<List<Sung>> {
  var passages = List<List<Sung>>(), last_high: Int? = none
  for at, note in part {
    if not note.anyone(shift, (span, pitch) => pitch > span.comfortable.1) { continue }
    goes_on =
      last_high is some(last) and part[last + 1..at].sum(between => between.units) < whole / 4
    if not goes_on { passages.push([]) }
    passages[passages.size - 1].push(note)
    last_high = at
  }

  passages
}

fn units_in(notes: [Sung]) -> Int { notes.sum(note => note.units) }

fn fraction(units: Int) -> Text {
  var below = 1
  while units * below % whole != 0 { below += 1 }
  if below == 1 { "{units / whole}" } else { "{units * below / whole}/{below}" }
}

// Returns the marks for bar `number`, which is the last so far.
fn marks_for(part: [Sung], number: Int, proper: Int, shift: Int) -> Text {
  bar = part.filter(note => note.bar == number)
  var marks = ""
  if units_in(bar) < proper { marks.add(" short:{fraction(proper - units_in(bar))}") }
  if units_in(bar) > proper { marks.add(" long:{fraction(units_in(bar) - proper)}") }
  if bar.any(note => note.anyone(shift, (span, pitch) => pitch > span.outer.1)) {
    marks.add(" too-high")
  }

  if bar.any(note => note.anyone(shift, (span, pitch) => pitch < span.outer.0)) {
    marks.add(" too-low")
  }

  for passage in high_passages(part, shift) {
    mark = " high-passage:{passage[0].bar}-{number}"
    is_here = passage.any(note => note.bar == number)
    if is_here and units_in(passage) >= 2 * whole and not marks.contains(mark) { marks.add(mark) }
  }

  marks
}

// Returns the unreachable notes, the time in long high passages, and the uncomfortable time.
fn part_strain(part: [Sung], shift: Int) -> (Int, Int, Int) {
  passages = high_passages(part, shift).map(notes => units_in(notes))
  uncomfortable = part.filter(note => {
    note.anyone(shift, (span, pitch) => not (span.comfortable.0 <= pitch <= span.comfortable.1))
  })

  (
    part.sum(note => note.pitches.count(pitch => pitch.is_unreachable(shift))),
    passages.filter(total => total >= 2 * whole).sum(),
    units_in(uncomfortable),
  )
}

fn strain_text(strain: (Int, Int, Int)) -> Text {
  "unreachable:{strain.0} long-high:{fraction(strain.1)} uncomfortable:{fraction(strain.2)}"
}

data Staff {
  span: Span,
  halves: Map<Side, Span> = Map(),
  notes: List<Sung> = [],
  bar_count: Int = 0,
  skipped_count: Int = 0,
  wrong_length_count: Int = 0,
  divided_count: Int = 0,
  held: List<Heard> = [],  // tied to a note that hasn't come yet
}

fn Staff.assign(self, chord: [Heard]) -> List<Assigned> {
  (upper, lower) = (@halves.get(:upper) else @span, @halves.get(:lower) else @span)
  rising = chord.map(pitch => pitch.semitone).sorted()
  chord.map(pitch => {
    var singers = List<Span>()
    if rising.last() == pitch.semitone { singers.push(upper) }
    if rising.first() == pitch.semitone { singers.push(lower) }
    if singers.is_empty() { singers.push(@span) }
    Assigned { semitone: pitch.semitone, singers }
  })
}

// Returns the text of each of a word's pitches, with any "!" or "~" of its own.
fn pitches_in(word: Str) -> List<Text> {
  if word.starts_with("r/") { [] } else { word.cut('/').0.split('+').map(pitch => copy pitch) }
}

// `held` is tied over the next barline, and `mistakes` are in the order that they're met.
data Reading { chords: List<List<Heard>> = [], held: List<Heard>, mistakes: List<Text> = [] }

// Sings a bar from its words, with the pitches in `held` tied to the first.
fn read_bar(signature: Int, held: [Heard], words: [Text]) -> Reading {
  heads = words
    .flat_map(word => pitches_in(word))
    .map(pitch => copy pitch.trim_prefix("!").trim_suffix("~"))
  in_a_row = sight_read(signature, heads)
  var reading = Reading { held }, at = 0
  for word in words {
    var chord = List<Heard>(), tied = List<Heard>()
    for pitch in pitches_in(word) {
      carried =
        reading.held.first_where(from => from.height == in_a_row[at].height and heads[at].size == 2)
      heard = carried else in_a_row[at]
      chord.push(heard)
      if pitch.ends_with("~") or word.cut('=').0.ends_with("~") { tied.push(heard) }
      at += 1
    }

    sounds = Set.of(chord.map(pitch => pitch.semitone))
    name: Text = if chord.is_empty() {
      "a rest"
    } else {
      chord.map(pitch => pitch.name()).join("+")
    }

    if sounds.size < chord.size { reading.mistakes.push("{name} has the same sound twice") }
    for from in reading.held {
      if not sounds.has(from.semitone) { reading.mistakes.push("{from.name()} is tied to {name}") }
    }

    reading.chords.push(chord)
    reading.held = tied
  }

  reading
}

// A piece as the model knows it, and the session that it's being sent to.
data Rehearsal {
  conversation: Session = Session(),
  request: Request,
  keys: List<Scale>,  // the first, the bars', and any given since the last bar
  pickup: Meter?,
  announced: Scale,          // the key whose line the server sent last
  given_key: Scale? = none,  // These two are waiting for a bar.
  given_meter: Meter? = none,
  waiting_meters: Map<Int, Meter> = Map(),  // by the number of the bar that each belongs to
  bar_keys: Map<Int, Scale> = Map(),        // by number, for every bar that any voice has sent
  bar_meters: Map<Int, Meter> = Map(),      // the same, except for a pickup
  staves: List<Staff> = Voice.all.map(voice => Staff { span: voice.span }),
}

fn Rehearsal.send(edit self, line: Str) -> Text { @conversation.answer(line).text }

fn Rehearsal.shift(self) -> Int { @request.distance().0 }

fn Rehearsal.fifths(self) -> Int { @request.to - @request.from }

fn Rehearsal.begin(edit self) {
  (from, to) = (@keys[0], @keys[0].up(@fifths()))
  way = if @request.way is :nearest { "" } else { @request.way.name }
  moving = ["moving down", "moving", "moving up"][@shift().sign() + 1]
  plural = if @shift().abs() == 1 { "" } else { "s" }
  expect @send("transpose {from.name()} to {to.name()} {way}")
    == "{moving} {@shift().abs()} semitone{plural}\n{to.line()}"
  for voice in Voice.all {
    expect @send("voice {voice.name} {voice.span.written}") == "ok\n"
  }

  if @pickup is some(pickup) { expect @send("pickup {pickup.written}") == "ok\n" }
}

fn Rehearsal.change_key(edit self, written: Scale) {
  @keys.push(written)
  @given_key = written
  @announced = written
  expect @send("key {written.name()}") == written.up(@fifths()).line()
}

fn Rehearsal.change_time(edit self, meter: Meter) {
  @given_meter = meter
  expect @send("time {meter.written}") == "ok\n"
}

// This tries the line on a copy of the session, so that the piece can go on.
fn Rehearsal.check_refused(self, line: Str, reason: Str) {
  var doomed = copy @conversation
  reply = doomed.answer(line)
  expect reply.is_last and reply.text.starts_with("error line ")
  expect reply.text.cut_text(": ").1 == "{reason}\n"
}

fn Rehearsal.add_half(edit self, half: Half) {
  Half { voice, side, span } = half
  line = "{side.name} {voice.name} {span.written}"
  if @staves[Int(voice)].halves.has(side) {
    @check_refused(line, "the {side.name} half of '{voice.name}' has already been given")
  } else if @staves[Int(voice)].bar_count > 0 {
    @check_refused(line, "a half has to be given before its voice's first bar")
  } else if span.outer.0 < voice.span.outer.0 or span.outer.1 > voice.span.outer.1 {
    @check_refused(line, "a half's outer range must lie within its voice's")
  } else {
    expect @send(line) == "ok\n"
    @staves[Int(voice)].halves[side] = span
  }
}

fn Rehearsal.key_of(self, number: Int) -> Scale {
  @bar_keys.get(number) else @given_key else @bar_keys.get(number - 1) else @keys[0]
}

// Returns the key of the bar that `line` is about to send. If the member has given another, they
// put that right first.
fn Rehearsal.settle_key(edit self, number: Int, line: Str) -> Scale {
  fixed = @key_of(number)
  if @given_key is some(given) and given.signature() != fixed.signature() {
    @check_refused(line, "the key of bar {number} is already fixed as {fixed.name()}")
    @change_key(fixed)
  }

  @bar_keys[number] = fixed
  @keys = [@keys[0]] + @bar_keys.values()
  @given_key = none
  fixed
}

// The same for its proper length. A time that's given before a pickup waits for a bar 1.
fn Rehearsal.settle_meter(edit self, number: Int, line: Str) -> Meter {
  if @given_meter is some(given) { @waiting_meters[max(number, 1)] = given }
  @given_meter = none
  if number == 0 { return @pickup else panic("no pickup") }

  waiting = @waiting_meters.swap_remove(number)
  fixed = @bar_meters.get(number) else waiting else @bar_meters.get(number - 1) else :common_time
  if waiting is some(given) and given.units != fixed.units {
    @check_refused(line, "the time of bar {number} is already fixed as {fixed.written}")
    expect @send("time {fixed.written}") == "ok\n"
  }

  @bar_meters[number] = fixed
  fixed
}

// Puts each pitch that's `held` into the drawn ones, at the same height. It has a sign only if the
// one whose place it takes has.
fn take_up_ties(held: [Heard], edit drawn: List<Written>) {
  for from in held {
    place = drawn.find_where(pitch => pitch.height == from.height)
      else drawn.find_last_where(pitch => held.all(other => other.height != pitch.height))
    if place is some(at) {
      drawn[at].height = from.height
      if drawn[at].sign is not none {
        drawn[at].sign = Sign.of(from.semitone - white_semitone(from.height))
      }
    } else {
      drawn.push(Written { height: from.height, sign: none, is_tied: false })
    }
  }
}

// Mends a drawn entry, apart from the flaw. It may still have one sound twice.
fn Entry.mended(self, held: [Heard], flaw: Flaw?) -> Entry {
  var pitches = @event.pitches()
  if flaw != :stray_chords {
    pitches = pitches.group_by(pitch => pitch.height).values().first_items(4).map(same => same[0])
  }

  if flaw != :stray_ties { take_up_ties(held, edit pitches) }
  if flaw != :stray_chords and (@is_tied or pitches.size == 1) {
    for edit pitch in pitches { pitch.is_tied = false }
  }

  if pitches.is_empty() { return plain(:rest, @length) }
  lyric: Lyric = if flaw == :stray_lyrics or @lyric.hint is none { @lyric } else { :wordless }
  Entry { ..self, event: :chord(pitches), lyric }
}

fn Rehearsal.add_bar(edit self, voice: Voice, entries: [Entry], flaw: Flaw?) {
  number = @staves[Int(voice)].bar_count + Int(@pickup is none)
  held = @staves[Int(voice)].held
  var bar = List<Entry>(), words = List<Text>(), reading = Reading { held }
  for drawn in entries {
    entry = drawn.mended(reading.held, flaw)
    bar.push(entry)
    words.push(entry.text())
    reading = read_bar(@key_of(number).signature(), held, words)
  }

  var mistakes = bar.map(entry => entry.mistake())
  if flaw == :bad_word {
    words.insert(bar.size / 2, "C4/11")
    mistakes.insert(bar.size / 2, "'C4/11' isn't a note or a rest")
  }

  line = "{voice.name}: {words.join(" ")}"
  key = @settle_key(number, line)
  proper = @settle_meter(number, line)
  reply = @send(line)

  edit staff = @staves[Int(voice)]
  staff.bar_count += 1
  if (mistakes.filter_map(mistake => mistake) + reading.mistakes).first() is some(reason) {
    expect reply == "skipped {number} {voice.name}: {reason}\n"
    staff.skipped_count += 1
    staff.held = []
    return
  }

  staff.held = reading.held
  if bar.sum(entry => entry.length.units) != proper.units { staff.wrong_length_count += 1 }
  if reading.chords.any(chord => chord.size >= 2) { staff.divided_count += 1 }
  for at, entry in bar {
    staff.notes.push(Sung {
      pitches: staff.assign(reading.chords[at]),
      units: entry.length.units,
      bar: number,
    })
  }

  var start = "bar {number} {voice.name}:"
  if key.signature() != @announced.signature() {
    @announced = key
    start = key.up(@fifths()).line() + start
  }

  expect reply.starts_with(start)
  (music, marks) = reply[start.size..].cut('|')
  @check_music(voice, bar, held, reading.chords, music)
  expect marks == "{marks_for(@staves[Int(voice)].notes, number, proper.units, @shift())}\n"
}

// Each bar is a rest of its own proper length. A tie into the first is a mistake, as in any bar.
fn Rehearsal.rest(edit self, voice: Voice, count: SilentBars) {
  line = "rest {voice.name} {count}"
  var numbers = List<Int>()
  for _ in 0..count {
    number = @staves[Int(voice)].bar_count + Int(@pickup is none)
    _ = @settle_key(number, line)
    proper = @settle_meter(number, line)
    @staves[Int(voice)].bar_count += 1
    @staves[Int(voice)].notes.push(Sung { pitches: [], units: proper.units, bar: number })
    numbers.push(number)
  }

  var expected = ""
  edit staff = @staves[Int(voice)]
  if staff.held.first() is some(from) {
    expected.add("skipped {numbers.remove(0)} {voice.name}: {from.name()} is tied to a rest\n")
    staff.skipped_count += 1
    staff.held = []
  }

  if numbers.last() is some(last) {
    expected.add("bars {numbers[0]}-{last} {voice.name}: rest\n")
  }

  expect @send(line) == expected
}

fn Rehearsal.moved(self, chord: [Heard]) -> List<Heard> {
  (shift, letters_up) = @request.distance()
  chord.map(pitch => Heard { height: pitch.height + letters_up, semitone: pitch.semitone + shift })
}

fn Rehearsal.check_music(
  self,
  voice: Voice,
  bar: [Entry],
  held: [Heard],
  chords: [List<Heard>],
  music: Str,
) {
  returned = music.words().map(word => copy word)
  expect returned.map(word => copy word.cut('/').1 else "") == bar.map(entry => entry.tail())

  // It has to read correctly whether or not the singer follows the ties.
  signature = @announced.up(@fifths()).signature()
  moved = chords.map(chord => @moved(chord))
  expect read_bar(signature, [], returned.map(word => word.replace("~", ""))).chords == moved
  expect read_bar(signature, @moved(held), returned).chords == moved

  for at, word in returned {
    pitches = pitches_in(word)
    expect pitches.map(pitch => pitch.ends_with("~"))
      == bar[at].event.pitches().map(pitch => pitch.is_tied)
    expect pitches.map(pitch => pitch.starts_with("!"))
      == @staves[Int(voice)].assign(chords[at]).map(pitch => pitch.is_unreachable(@shift()))
  }
}

fn Rehearsal.choir_strain(self, shift: Int) -> (Int, Int, Int) {
  parts = @staves.map(staff => part_strain(staff.notes, shift))
  (parts.sum(part => part.0), parts.sum(part => part.1), parts.sum(part => part.2))
}

// Returns how far, in fifths, the key that's suggested for `shift` is from the written one.
fn Rehearsal.easiest_fifths(self, shift: Int) -> Int {
  if shift % 12 == 0 { return 0 }
  spellings = List
    .filled_by(15, at => at - 7 - @keys[0].signature())
    .filter(fifths => (7 * fifths - shift) % 12 == 0)
  spellings.min_by(fifths => (@most_signs(fifths), fifths)) else panic("no spelling")
}

fn Rehearsal.most_signs(self, fifths: Int) -> Int {
  @keys.map(scale => scale.up(fifths).signature().abs()).max() else panic("no key")
}

// Returns words such as "C to Bb down | unreachable:0 …".
fn Rehearsal.verdict(self, fifths: Int, shift: Int) -> Text {
  way = [" down", "", " up"][shift.sign() + 1]
  "{@keys[0].name()} to {@keys[0].up(fifths).name()}{way} | {strain_text(@choir_strain(shift))}"
}

fn Rehearsal.end(edit self) {
  asked = @shift()
  var summary = ""
  for voice in Voice.all {
    staff = @staves[Int(voice)]
    summary.add("part {voice.name}: bars:{staff.bar_count} skipped:{staff.skipped_count}")
    summary.add(" wrong-length:{staff.wrong_length_count}")
    if staff.divided_count != 0 { summary.add(" divided:{staff.divided_count}") }
    summary.add(" | {strain_text(part_strain(staff.notes, asked))}\n")
  }

  summary.add("asked {@verdict(@fifths(), asked)}\n")
  kinder = List
    .filled_by(25, at => (@choir_strain(at - 12), (at - 12 - asked).abs(), at - 12))
    .filter(((strain, _, _)) => strain < @choir_strain(asked))
    .sorted()
  for (_, _, shift) in kinder.first_items(3) {
    summary.add("kinder {@verdict(@easiest_fifths(shift), shift)}\n")
  }

  expect @send("end") == "{summary}done\n"
}

fn check_piece(request: Request, pickup: Meter?, halves: [Half], lines: [Line]) {
  first = Scale { tonic: request.from, is_minor: request.is_minor }
  var piece = Rehearsal { request, pickup, keys: [first], announced: first }
  piece.begin()
  for half in halves { piece.add_half(half) }
  for line in lines {
    match line {
      :change_key(tonic, is_minor) => piece.change_key(Scale { tonic, is_minor })
      :change_time(meter) => piece.change_time(meter)
      :late_half(half) => piece.add_half(half)
      :bars(voice, bars) => for entries in bars { piece.add_bar(voice, entries, none) }
      :rest(voice, count) => piece.rest(voice, count)
      :flawed_bar(voice, entries, flaw) => piece.add_bar(voice, entries, flaw)
    }
  }

  piece.end()
}

test "a whole piece agrees with the model" (
  request: Request,
  pickup: Meter?,
  halves: List<Half>,
  lines: List<Line>,
) {
  check_piece(request, pickup, halves, lines)
}

test "every request that can be written agrees with the model" {
  (is_minor, way) = (each(false, true), each(Way.all))
  for from in -8..=12 {
    for to in -8..=12 {
      bar: List<Entry> = [plain(:note(30, none), :whole_note), plain(:note(37, 1), :whole_note)]
      check_piece(Request { from, to, is_minor, way }, none, [], [:bars(:alto, [bar])])
    }
  }
}

test "every tie into a chord of two neighbors agrees with the model" {
  signs: List<Sign?> = [none, -2, -1, 0, 1, 2]
  tied = Entry { ..plain(:note(31, each(signs)), :half), is_tied: true }
  (left, right) = each((31, 32), (32, 31), (31, 30), (30, 31))
  for left_sign in signs {
    for right_sign in signs {
      pitches = Event.note(left, left_sign).pitches() + Event.note(right, right_sign).pitches()
      chord = plain(:chord(pitches), :half)
      bars: List<List<Entry>> = [[tied], [chord], [tied, chord]]
      lines = bars.map(bar => Line.flawed_bar(:alto, bar, :stray_ties))
      check_piece(Request { from: 1, to: -2, is_minor: false, way: :up }, none, [], lines)
    }
  }
}

// Few generated pieces have a rest so short that a high passage can go on through it.
test "every short rest between two high notes agrees with the model" {
  meters: List<Meter> = [:one_sixteenth, :one_eighth, :one_quarter]
  high = plain(:note(37, none), :whole_note)
  var lines: List<Line> = [:bars(:alto, [[Entry { ..high, is_tied: each(false, true) }]])]
  lines.push(:rest(:soprano, 1))
  for meter in [each(meters), each(meters)] { lines += [:change_time(meter), :rest(:soprano, 1)] }
  lines += [:rest(:alto, each(1, 2, 3, 4)), :bars(:alto, [[high]])]
  check_piece(Request { from: 0, to: 2, is_minor: false, way: :up }, each(none, :waltz), [], lines)
}

test "any pitch can be an end of the outer range, whatever the key" {
  (signs, amount) =
    each(("", 0), ("n", 0), ("#", 1), ("##", 2), ("###", 3), ("b", -1), ("bb", -2), ("bbb", -3))
  for height in 0..70 {
    limit = "{letter(height)}{signs}{height / 7}"
    var conversation = Session()
    _ = conversation.answer("transpose C# to C#")
    _ = conversation.answer("voice up comfortable {limit}-{limit} outer {limit}-B###9")
    _ = conversation.answer("voice down comfortable {limit}-{limit} outer Cbbb0-{limit}")
    for sign, name in ["bbb", "bb", "b", "n", "#", "##", "###"] {
      note = "{letter(height)}{name}{height / 7}/1"
      expect conversation.answer("up: {note}").text.contains("!") == (sign - 3 < amount)
      expect conversation.answer("down: {note}").text.contains("!") == (sign - 3 > amount)
    }
  }
}

test "a time of so many beats is filled by that many notes, and by no other number" {
  beats = each(1, 2, 3, 7, 12, 500)
  for unit in 1..=128 {
    var conversation = Session()
    _ = conversation.answer("transpose C to C")
    _ = conversation.answer("voice alto {Span.alto.written}")
    is_accepted = not conversation.answer("time {beats}/{unit}").is_last
    expect is_accepted == (40_320 % unit == 0)
    if not is_accepted { continue }

    one_beat = if unit == 1 { "1" } else { "1/{unit}" }
    for extra, marks in [" short:{one_beat}", "", " long:{one_beat}"] {
      rests = " r/{unit}".repeat(beats + extra - 1)
      expect conversation.answer("alto:{rests}").text == "bar {extra + 1} alto:{rests} |{marks}\n"
    }
  }
}
