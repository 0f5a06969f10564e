// Keeps what people type from moving the words around it. Text that runs from right to left draws
// in any digits and punctuation beside it, unless it's isolated.

// In markup, use the view `Typed` instead, which adds nothing to what people copy from the page.
// This is for a message that has to be plain text.
pub fn isolated(typed: Str) -> Text {
  text = contained(typed)
  for c in text.chars {
    // Hebrew is the first script that runs from right to left.
    if c >= '\u{590}' { return "\u{2068}{text}\u{2069}" }
  }

  text
}

// Leaves out whatever could end an isolation early, as the end of a paragraph does.
pub fn contained(typed: Str) -> Text {
  var text = ""
  for c in typed.chars {
    if c is '\u{0}'..='\u{1f}' | '\u{85}' | '\u{2028}' | '\u{2029}' {
      text.push(' ')
    } else if not sets_direction(c) {
      text.push_char(c)
    }
  }

  text.trim()
}

// These can run on past the end of a name, and turn the words after it backward.
pub fn sets_direction(c: Char) -> Bool { c is '\u{202a}'..='\u{202e}' | '\u{2066}'..='\u{2069}' }

test "only text that may run from right to left is wrapped, and it can't break out" {
  expect isolated(" Siân ") == "Siân"
  expect isolated("שרה") == "\u{2068}שרה\u{2069}"
  expect isolated("Ed\u{200f}") == "\u{2068}Ed\u{200f}\u{2069}"
  expect isolated("a\u{2069}\u{202e}b\nש") == "\u{2068}ab ש\u{2069}"
}
