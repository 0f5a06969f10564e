// How a line is flagged as a mistake, and how that's answered. Neither changes a wall.
part of state

// Returns the line's earlier flag, if it has one, and then changes nothing.
pub fn State.raise_flag(edit self, tx: Tx, crew_id: Str, number: Int) -> Flag? {
  claim succeeds == (old self).takes_flag(tx.user_id, crew_id, number)
  claim if succeeds { result == (old @flags).row((crew_id, number)) }
  claim if succeeds and result is none {
    @has_open_flag(crew_id, number)
  } else {
    identical(self, old self)
  }

  _ = @own_crew(tx.user_id, crew_id, "flag")
  if @standing_course(crew_id, number) is none {
    fail calls.invalid("Not flagged: line {number} isn't a course that's still standing.")
  }

  if @flags.get((crew_id, number)) is some(earlier) { return earlier }
  @flags.insert((crew_id, number), Flag { raised: @callers_mark(tx) })
  none
}

pub spec fn State.takes_flag(self, user_id: Str, crew_id: Str, number: Int) -> Bool {
  @places.row(user_id) == crew_id
    and @crews.row(crew_id)?.is_filed == false
    and @line_stands(crew_id, number)
}

pub fn State.let_stand(edit self, _instructor: Staff, tx: Tx, crew_id: Str, number: Int) {
  _ = @open_crew(crew_id)
  flag = @flags.get((crew_id, number)) else fail calls.invalid("Line {number} isn't flagged.")
  if flag.answer is not none { fail calls.invalid("That flag has already been answered.") }
  if @standing_course(crew_id, number) is none {
    fail calls.invalid("That flag is closed, since its course has come down.")
  }

  @flags.put((crew_id, number), Flag { ..flag, answer: @callers_mark(tx) })
}
