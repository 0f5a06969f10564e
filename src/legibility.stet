// Whether what someone has typed can be read once it's on a screen. The saved types can't ask for
// this, since they have to accept every row that an earlier release saved.
import calls
import unicode

// `what` names the field, as in "name".
pub fn check_legible(text: Str, what: Str) {
  claim succeeds == is_legible(text)

  if not is_legible(text) {
    fail calls.invalid("That {what} has hidden characters. Clear it, and type it again.")
  }
}

pub fn is_legible(text: Str) -> Bool {
  var has_ink = false
  for c in text.chars {
    if sets_direction(c) { return false }
    if leaves_ink(c) { has_ink = true }
  }

  has_ink
}

// Two names have the same key if they differ only in capitals, extra spaces and hidden characters.
pub fn reading_key(name: Str) -> Text {
  var shown = ""
  for c in name.chars {
    if not unicode.is_default_ignorable(c) { shown.push_char(c) }
  }

  unicode.name_key(unicode.words(shown).join(" "))
}

// These can run on past the end of a name, and turn the words after it backward.
fn sets_direction(c: Char) -> Bool { c is '\u{202a}'..='\u{202e}' | '\u{2066}'..='\u{2069}' }

fn leaves_ink(c: Char) -> Bool {
  unicode.is_printable(c)
    and not unicode.is_default_ignorable(c)
    and c is not ' ' | '\u{2800}'  // The second is an empty Braille cell.
}
