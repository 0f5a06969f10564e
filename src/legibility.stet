// Whether what someone has typed can be read once it's on a screen. The saved types can't ask for
// this, since they have to accept every row that an earlier release saved.
import calls
import unicode
import ../share/direction { sets_direction }

// `what` names the field, as in "name".
pub fn check_legible(text: Str, what: Str) {
  claim succeeds == is_legible(text)

  if not has_letter_or_digit(text) {
    fail calls.invalid("That {what} needs at least one letter or digit that shows.")
  }

  if sets_any_direction(text) {
    fail calls.invalid("That {what} has hidden characters. Clear it, and type it again.")
  }
}

pub fn is_legible(text: Str) -> Bool { has_letter_or_digit(text) and not sets_any_direction(text) }

fn has_letter_or_digit(text: Str) -> Bool {
  for c in text.chars {
    // Not every script's digits are decimal ones.
    is_digit = unicode.category(c) is :decimal_number | :letter_number | :other_number
    if (unicode.is_letter(c) or is_digit) and not is_hidden(c) { return true }
  }

  false
}

fn sets_any_direction(text: Str) -> Bool {
  for c in text.chars {
    if sets_direction(c) { return true }
  }

  false
}

// Two names have the same key if they differ only in capitals, extra spaces and hidden characters.
pub fn reading_key(name: Str) -> Text { unicode.name_key(as_read(name)) }

// A name without its extra spaces and hidden characters. Sort by this, and not by what was typed.
pub fn as_read(name: Str) -> Text {
  var shown = ""
  for c in name.chars {
    if not is_hidden(c) { shown.push_char(c) }
  }

  unicode.words(shown).join(" ")
}

// Unicode doesn't mark these as invisible: an empty Braille cell, the stand-in for a picture, an
// empty notehead, and two blank hieroglyphs, which count as letters.
fn is_hidden(c: Char) -> Bool {
  unicode.is_default_ignorable(c)
    or c is '\u{2800}' | '\u{fffc}' | '\u{1d159}' | '\u{13441}' | '\u{13442}'
}
