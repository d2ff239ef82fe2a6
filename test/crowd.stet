// Fills a server that has little memory with the largest pieces. Those who don't fit have to be
// told so at the door, and everyone who was let in has to be served to the end.
import exec
import net
import settings

fn main() {
  program = Env.get("PROGRAM") else panic("PROGRAM isn't set")
  port = settings.port("PORT") else panic("PORT isn't set")
  command = exec.any_program(program, ["--listen", "127.0.0.1:{port}"])
  little_memory = exec.EnvVar { name: "STET_MEMORY", value: "64M" }
  :started(server) = exec.start(command, exec.Start {
    output: :pipe,
    error: :inherit,
    settings: [little_memory],
  }) else panic("the server didn't start")

  if Exec.stream(server, :output)?.next() is none { panic("the server didn't start") }

  var members = List<net.Conn>()
  while join(port) is some(member) {
    add_voices(member)
    members.push(member)
    if members.size > 200 { panic("the server is never full") }
  }

  if members.size < 2 { panic("only {members.size} got in") }
  for member in take members { _ = ask(member, "end\n", until: "done\n") }

  if exec.stop(server, :term, 10s) is not :exited(0) { panic("the server didn't stop cleanly") }
}

// Begins a piece on a new connection, or returns none if the server is full.
fn join(port: net.Port) -> net.Conn? {
  member = net.connect("127.0.0.1", port)
  match ask(member, "transpose C to C\n", until: "\n") {
    "moving 0 semitones\nkey C (no signs)\n" => member
    "error: the server is full\n" => none
    else => panic("wrong greeting")
  }
}

// The most voices, with nearly the longest names.
fn add_voices(member: net.Conn) {
  for voice in 0..64 {
    name = "{voice}".pad_end(4000, 'v')
    _ = ask(member, "voice {name} comfortable C4-C5 outer C4-C5\n", until: "ok\n")
  }
}

fn ask(member: net.Conn, line: Str, until: Str) -> Text {
  member.add(line)
  var reply = List<u8>()
  while not reply.ends_with(until) {
    reply.extend(member.next() else panic("a member was cut off"))
  }

  reply.utf8_lossy()
}
