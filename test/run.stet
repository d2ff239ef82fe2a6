// A check of the built server, for what a simulation can't show: real sockets, speed and memory.
// It runs in an empty folder, with the program's path in PROGRAM and a free port in PORT.
import exec
import io
import net
import settings
import tasks

const example: [u8] = embed "../examples/laul.txt"
const divided_example: [u8] = embed "../examples/divided.txt"
const rests_example: [u8] = embed "../examples/rests.txt"
const readme: [u8] = embed "../README.md"

fn main() {
  program = Env.get("PROGRAM") else panic("PROGRAM isn't set")
  port = settings.port("PORT") else panic("PORT isn't set")
  command = exec.any_program(program, ["--listen", "127.0.0.1:{port}"])
  room_for_a_hundred = exec.EnvVar { name: "STET_MEMORY", value: "2G" }
  start = exec.Start { output: :pipe, error: :inherit, settings: [room_for_a_hundred] }
  :started(server) = exec.start(command, start) else panic("the server didn't start")
  if Exec.stream(server, :output)?.next() is none { panic("the server didn't start") }

  check_example(port, example)
  check_example(port, divided_example)
  check_example(port, rests_example)
  check_readme_command(port)
  check_unfinished_piece(port)
  check_longest_last_line(port)
  check_largest_bars(port)
  check_largest_chords(port)
  check_longest_lyrics_and_blanks(port)
  check_long_piece(port)
  check_most_changes(port)
  check_longest_rests(port)

  if exec.stop(server, :term, 10s) is not :exited(0) { panic("the server didn't stop cleanly") }
}

// Sends all of `input` before it reads anything, as the simplest clients do. The server allows that
// for up to a megabyte.
fn send_then_read(port: net.Port, input: [u8]) -> Text {
  client = net.connect("127.0.0.1", port)
  send_all(client, input)
  receive_all(client)
}

// This is for more than a megabyte, where the server may stop reading until its replies are taken.
fn send_while_reading(port: net.Port, input: [u8]) -> Text {
  client = net.connect("127.0.0.1", port)
  (_, reply) = tasks.all(() => send_all(client, input), () => receive_all(client))
  reply
}

fn send_all(client: net.Conn, input: [u8]) {
  client.add(input)
  Net.shutdown(client)
}

fn receive_all(client: net.Conn) -> Text {
  var output = List<u8>()
  while client.next() is some(bytes) { output.extend(bytes) }
  output.into_text() else panic("the reply isn't UTF-8")
}

// Returns the lines that begin a piece, such as "C to D", whose voices can all sing just C4 to C5.
fn opening(request: Str, voices: [Text]) -> Text {
  var lines = "transpose {request}\n"
  for voice in voices { lines.add("voice {voice} comfortable C4-C5 outer C4-C5\n") }
  lines
}

// A hundred members send the piece at once, without its last line ending.
fn check_example(port: net.Port, piece: [u8]) {
  for reply in tasks.map_index(100, _ => send_then_read(port, piece.trim_end())) {
    if not readme.contains("```\n{reply}```") { panic("README.md doesn't show this:\n{reply}") }
  }
}

// README.md's command prints the whole reply, however an editor ends the file's lines. Its time
// limit is well under the minute for which the server waits within a line.
fn check_readme_command(port: net.Port) {
  page = readme.utf8_lossy()
  shown = page.lines().first_where(line => line.contains("/dev/tcp/"))
    else panic("README.md has no command")
  command = exec.any_shell("bash", shown.replace("8080", "{port}"))
  io.make_folders("examples")
  for ending in ["\n", "\r\n"] {
    for count in 0..=2 {
      io.save("examples/laul.txt", example.utf8_lossy().lines().join(ending) + ending.repeat(count))
      reply = exec.output(command, timeout: 20s)
      if reply != send_then_read(port, example) {
        panic("README.md's command printed this:\n{reply}")
      }
    }
  }
}

fn check_unfinished_piece(port: net.Port) {
  reply = send_then_read(port, opening("C to D", []))
  if not reply.ends_with("error line 2: expected 'end'\n") { panic("wrong reply: {reply}") }
}

// A last line that has no ending is answered whole or refused whole, and is never cut in two.
fn check_longest_last_line(port: net.Port) {
  start = opening("C to C", ["alto"])
  answered = "moving 0 semitones\nkey C (no signs)\nok\n"
  bar = "alto: C4/1=".pad_end(4096, 'a')
  if send_then_read(port, "{start}{bar}")
      != "{answered}bar 1 {bar} |\nerror line 4: expected 'end'\n" {
    panic("a last line of 4096 bytes wasn't answered")
  }

  if send_then_read(port, "{start}{bar}h") != "{answered}error line 3: over 4096 bytes\n" {
    panic("a last line of 4097 bytes wasn't refused")
  }
}

// The most voices, and nearly a megabyte of the longest lines.
fn check_largest_bars(port: net.Port) {
  var input = opening("C to D", List.filled_by(64, voice => "v{voice}"))
  for bar in 0..250 { input.add("v{bar % 64}:{" C5/4".repeat(818)}\n") }
  reply = send_then_read(port, "{input}end\n")
  if reply.count(" !D5/4") != 250 * 818 { panic("the largest bars lack marks") }
  if not reply.ends_with("done\n") { panic("the largest bars weren't finished") }
}

// The same, with both halves of every voice and four pitches in every chord.
fn check_largest_chords(port: net.Port) {
  var input = opening("C to D", [])
  for voice in 0..64 {
    input.add("voice v{voice} comfortable C4-C5 outer C4-E5\n")
    input.add("upper v{voice} comfortable E4-C5 outer E4-C5\n")
    input.add("lower v{voice} comfortable C4-E4 outer C4-E4\n")
  }

  for bar in 0..250 { input.add("v{bar % 64}:{" G4+C5+C4+E4/4".repeat(292)}\n") }
  reply = send_then_read(port, "{input}end\n")
  if reply.count(" A4+!D5+D4+F4/4") != 250 * 292 {
    panic("the largest chords have the wrong marks")
  }

  if not reply.contains("asked C to D up | unreachable:{250 * 292} ") {
    panic("the largest chords are miscounted")
  }
}

// Nearly a megabyte of the longest blank lines and lyrics. Every other lyric ends with a sign.
fn check_longest_lyrics_and_blanks(port: net.Port) {
  blank = "\u{a0}".repeat(2048)
  word = "C4/1=".pad_end(4092, 'a')
  start = "{blank}\n" + opening("C to C", ["s"])
  reply =
    send_then_read(port, start + "{blank}\ns: {word}a\ns: {word}+\n".repeat(80) + "end\n{blank}")
  if reply.count(" {word}a |\n") != 80 { panic("the longest lyrics didn't come back") }
  if reply.count("(a lyric can't have + or /)\n") != 80 { panic("a lyric's last sign was missed") }
  if not reply.ends_with("done\n") { panic("the longest blank lines got a reply") }
}

fn check_long_piece(port: net.Port) {
  bars = "alto: C4/4=la F#4/4=la F4/4=la C5/4=la\n".repeat(200_000)
  reply = send_while_reading(port, opening("C to D", ["alto"]) + "{bars}end\n")
  if not reply.contains("bar 200000 alto: D4/4=la G#4/4=la G4/4=la !D5/4=la | too-high\n") {
    panic("the long piece's last bar is wrong")
  }

  if not reply.contains("kinder C to C | unreachable:0 ") { panic("the long piece has no advice") }
}

// The most that a piece remembers: the most voices and changes, and more new names than are kept.
// A second voice then goes through it all from the start.
fn check_most_changes(port: net.Port) {
  long_names = List.filled_by(62, at => "{at + 2}".pad_end(4000, 'v'))
  var input = opening("G to A", ["s", "a"] + long_names)
  input.add("key Em\ns: F4/1\nkey G\ns: F4/1\n".repeat(50_000))
  input.add("key F\ntime 3/4\ns: F4/2.\nkey G\ntime 4/4\ns: F4/1\n".repeat(5000))
  input.add("a: F4/1\n".repeat(100_000) + "a: F4/2.\na: F4/1\n".repeat(5000))
  input.add("key F\ns: F4/1\n")
  reply = send_while_reading(port, input)
  if reply.count(" |\n") != 220_000 { panic("the changing piece has marks, or lacks bars") }
  if reply.count("key G (F#)\nbar ") != 5000 { panic("the second voice lacks key lines") }
  if not reply.ends_with("a piece can change key or time at 10000 bars\n") {
    panic("one change too many wasn't refused")
  }
}

// The longest rests, with the most changes between them. A second voice then rests through every
// change, out of step with them.
fn check_longest_rests(port: net.Port) {
  var input = opening("G to A", ["s", "a"])
  input.add("time 999/1\nrest s 999\nkey F\ntime 3/4\nrest s 999\nkey G\n".repeat(5000))
  input.add("time 3/4\nkey F\nrest s 1\na: r/1\n" + "rest a 999\n".repeat(10_000))
  input.add("a: B4/2.\ntime 4/4\nrest a 999\n")
  reply = send_while_reading(port, input)
  if reply.count(": rest\n") != 20_001 { panic("the resting piece lacks rests") }
  if not reply.contains("-9990001 a: rest\nkey G (F#)\nbar 9990002 a: C5/2. |\n") {
    panic("the bar after the longest rests is wrong")
  }

  if not reply.ends_with("a piece can change key or time at 10000 bars\n") {
    panic("one change too many wasn't refused before a rest")
  }
}
