// Whoever signed something. The two names are kept apart, since each has its own direction.
import ./direction { isolated }

pub data Author {
  name: Text,                  // The one that they signed with.
  present_name: Text? = none,  // If that's different.
}

pub data Signature { author: Author, at: Moment }

// For a message that has to be plain text. In markup, use the view `AuthorName`.
pub fn Author.in_words(self) -> Text {
  match @present_name {
    some(today) => "{isolated(@name)} (now {isolated(today)})"
    none => isolated(@name)
  }
}
