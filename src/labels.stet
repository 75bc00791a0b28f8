// The names, tickets, codes and occasions that people type or paste.
import unicode

// Returns a label without the spaces around it. Pasted text often has a no-break or zero-width
// space, which nobody can see, and which would otherwise make it a different label.
pub fn trim(label: Str) -> Str { unicode.trim_where(label, c => "{c}".is_blank()) }

expect trim("\u{a0} Lee,\u{a0}Ann\u{200b}\n") == "Lee,\u{a0}Ann"

// Returns the one spelling of all the occasions that look like this one, or none if it looks empty.
// The invisible characters go first, since one may be between two spaces, or between a letter and
// its accent.
pub fn occasion(label: Str) -> Text? {
  visible = unicode.split_where(label, c => unicode.is_default_ignorable(c)).join("")
  words = unicode.words(visible)
  if words.is_empty() { none } else { unicode.nfc(words.join(" ")) }
}

expect occasion("\u{200e} A1\u{a0}\u{200e}\tZu\u{ad}\u{308}rich ") == "A1 Z\u{fc}rich"
expect occasion("\u{200e} \u{a0}\u{200b}\u{ad}") is none
