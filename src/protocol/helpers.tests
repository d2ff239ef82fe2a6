// How the tests in this folder talk to a session. Each file has one subject of README.md.
import ../session { Session }

// Returns all that a new session replies to `lines`, up to where it would close the connection.
pub fn replies(lines: Str) -> List<Text> {
  var conversation = Session(), text = ""
  for line in lines.lines() {
    reply = conversation.answer(line)
    text.add(reply.text)
    if reply.is_last { break }
  }

  text.lines().map(line => copy line)
}

// The music moves up a tone, and a test's own lines begin at line 4.
pub const usual_opening = """
  transpose G to A
  voice s comfortable C4-E5 outer A3-A5
  voice a comfortable A3-B4 outer G3-D5
  """

// Returns the replies to `lines`, in a piece that begins with `opening`.
pub fn sing(lines: [Str], opening: Str = usual_opening) -> List<Text> {
  replies("{opening}\n{lines.join("\n")}").split_off(replies(opening).size)
}

// Returns the reason of the error that `lines` get after the usual opening.
pub fn refusal_of(lines: [Str]) -> Text {
  (start, reason) = (sing(lines).last() else panic("no reply")).cut_text(": ")
  if start.starts_with("error line ") { reason else "" } else { panic("it wasn't refused") }
}

// The spaces that look like an ordinary one, or a wider or a narrower one.
pub fn unusual_spaces() -> List<Char> {
  List
    .filled_by(0x3001, code => Char.of(u32(code)) else panic("not a character"))
    .filter(char => char != ' ' and char.is_space() and not char.is_unsafe_to_print())
}
