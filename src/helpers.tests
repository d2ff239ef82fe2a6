// Short ways for tests to write keys and bars.
import ./key { Key }
import ./notation { Note }

pub fn key_of(name: Str) -> Key { key.parse_key(name) else panic("not a key") }

pub fn bar_of(text: Str) -> List<Note> {
  text.words().map(word => notation.parse_note(word) else panic("not a note"))
}
