// Draws what people have typed, so that it reads in its own direction and moves nothing around it.
import ../../share/author { Author }
import ../../share/direction
import ./wording

pub view Typed(text: Str) { <bdi>{direction.contained(text)}</bdi> }

pub view NameList(names: [Text]) {
  for i, name in names key i {
    if i > 0 { ", " }
    <Typed text={name}/>
  }
}

pub view AuthorName(author: Author) {
  <Typed text={author.name}/>
  if author.present_name is some(today) { " (now " <Typed text={today}/> ")" }
}

// A name, and then a date that stays in one piece.
pub view Signed(author: Author, at: Moment) {
  <AuthorName author={author}/> ", " <span class="when">{wording.when(at)}</span>
}
