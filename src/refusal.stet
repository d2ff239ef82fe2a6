// Why a line can't be used, in words for the member who sent it.
pub data Refusal { reason: Text }

// Refuses a word that should have been `expected`, such as "a key".
pub fn not_a(expected: Str, word: Str, hint: Text?) -> Refusal {
  aside: Text = if hint is some(advice) { " ({advice})" } else { "" }
  Refusal { reason: "'{word}' isn't {expected}{aside}" }
}

// Estonian scores write H where this notation has B. `would_do` says whether a word can be read.
pub fn h_hint(word: Str, would_do: fn(Str) -> Bool) -> Text? {
  if would_do(word.replace("H", "B")) { "write B for H, and Bb for B" } else { none }
}

// A line is split at its ordinary spaces, so any that's left in a word is unusual.
pub fn space_hint(word: Str) -> Text? {
  if word.chars.any(char => char.is_space()) {
    "it has a no-break or other unusual space"
  } else {
    none
  }
}
