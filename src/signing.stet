// Who signed something, and when. A line, a flag and an answer are all signed in this one way: a
// `Mark` is what's saved, and a `Signature` is what's shown of it.
part of state

fn State.callers_mark(self, tx: Tx) -> Mark {
  author = @names.get(tx.user_id) else panic("every account has a name")
  Mark { at: tx.now, author_id: tx.user_id, author }
}

pub fn Line.mark(self) -> Mark {
  // The claims about stamps and the history call this too, so only this would notice a mistake.
  claim (result.at, result.author_id, result.author) == (@at, @author_id, @author)

  Mark { at: @at, author_id: @author_id, author: @author }
}

// Anyone can take another's name for a minute and sign with it, so this adds the name that they go
// by now, if that's different. It takes a Viewer because anyone can make up a mark, and so ask
// after any person's name.
pub fn State.signature(self, _viewer: Viewer, take mark: Mark) -> Signature {
  claim result == @saved_signature(old mark)

  Mark { at, author_id, author: name } = take mark
  match @names.get(author_id) {
    some(today) if today != name => Signature { author: Author { name, present_name: today }, at }
    else => Signature { author: Author { name }, at }
  }
}

pub spec fn State.saved_signature(self, mark: Mark) -> Signature {
  today = @names.row(mark.author_id)
  present_name: Text? = if today == mark.author { none } else { today }
  Signature { author: Author { name: mark.author, present_name }, at: mark.at }
}
