// What can be a name, and what makes two names look alike.
import unicode

pub type Name = Text where is_name(it), "must be printable text, with no space at either end"

pub fn is_name(text: Str) -> Bool {
  shown = appearance(text)
  not shown.is_empty() and shown == shown.trim() and not text.chars.any(c => c.is_unsafe_to_print())
}

// What a reader sees of a name. Pasted text may hold invisible characters, other kinds of space, or
// accents that are typed apart from their letters, and none of that tells two names apart.
pub fn appearance(name: Str) -> Text {
  var shown = ""
  for c in name.chars {
    if not unicode.is_default_ignorable(c) {
      shown.push_char(if c.is_space() { ' ' } else { c })
    }
  }

  unicode.nfd(shown)
}
