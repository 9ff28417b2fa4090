// How members' names are compared, so that nobody can pass for someone else.
import unicode

// Each admin that the server's settings add has this name.
pub const reserved = "Admin"

// Two names are the same if they have the same key, which ignores capitals, spaces and invisible
// characters. Letters that merely look alike, such as a Latin and a Cyrillic A, still differ.
pub fn key(name: Str) -> Text {
  var visible = ""
  for c in name.chars {
    if not is_invisible(c) { visible.push_char(c) }
  }

  unicode.name_key(visible)
}

// Unicode counts the last three as symbols, but they're drawn blank: Braille with no dots, the
// place of an embedded object, and a note with no head.
fn is_invisible(c: Char) -> Bool {
  c.is_space()
    or unicode.is_default_ignorable(c)
    or unicode.category(c) is :control | :format
    or c is '\u{2800}' | '\u{FFFC}' | '\u{1D159}'
}
