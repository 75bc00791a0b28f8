// The names, tickets, codes and occasions that people type or paste.
import unicode

// Returns a label without the spaces around it. Pasted text often has a no-break or zero-width
// space, which nobody can see, and which would otherwise make it a different label.
pub fn trim(label: Str) -> Str { unicode.trim_where(label, c => "{c}".is_blank()) }

expect trim("\u{a0} Lee,\u{a0}Ann\u{200b}\n") == "Lee,\u{a0}Ann"
