// How a wall changes. Each change is also written on the crew's sheet.
part of state

// Returns false if the course had already been counted.
pub fn State.record(edit self, tx: Tx, crew_id: Str, report: Report) -> Bool {
  spec was = (old self).crews.row(crew_id)
  claim succeeds == (old self).takes_report(tx.user_id, crew_id, report)
  claim if succeeds and was is some(crew) {
    result == (report.course > crew.wall.height(report.part))
      and @crews.row(crew_id)?.wall == crew.wall.raised_to(report.part, report.course)
  }

  claim @crews.differs_only_at(old @crews, crew_id)
  claim if succeeds and not result { identical(self, old self) }

  crew = @own_crew(tx.user_id, crew_id, "record")
  check_report(crew, report)
  if report.course <= crew.wall.height(report.part) { return false }
  @write_line(tx, crew_id, crew, :laid(report.part, report.course))
  true
}

pub spec fn State.takes_report(self, user_id: Str, crew_id: Str, report: Report) -> Bool {
  @places.row(user_id) == crew_id and @crews.row(crew_id) is some(crew) and accepts(crew, report)
}

spec fn accepts(crew: Crew, report: Report) -> Bool {
  not crew.is_filed
    and report.last_strip == crew.last_strip
    and report.last_correction == crew.last_corrections.line_for(report.part)
    and report.course <= crew.job.planned
    and report.course - 1 <= crew.wall.height(report.part)
}

fn check_report(crew: Crew, report: Report) {
  if report.last_strip != crew.last_strip {
    fail calls.invalid("Not recorded: this wall has just been stripped. Look at it again first.")
  }

  if report.last_correction != crew.last_corrections.line_for(report.part) {
    fail calls.invalid(
      "Not recorded: the {report.part.noun} has just been corrected. Look at it again first."
    )
  }

  if report.course > crew.job.planned {
    fail calls.invalid("This wall is only planned up to course {crew.job.planned}.")
  }

  next = crew.wall.height(report.part) + 1
  if report.course > next {
    fail calls.invalid("Course {next} of the {report.part.noun} has to be recorded first.")
  }
}

// Records the course on each part that lacks it. If one is refused, the failure also undoes those
// before it, since the store saves all of a change or none. Returns false if none lacked it.
pub fn State.record_whole(edit self, tx: Tx, crew_id: Str, report: WholeReport) -> Bool {
  spec was = (old self).standing_wall(crew_id)
  claim succeeds == (old self).takes_whole_report(tx.user_id, crew_id, report)
  claim if succeeds {
    result == (report.course > was.score())
      and @has_laid_whole(old self, tx, crew_id, report.course)
      and every part: Part {
        @standing_wall(crew_id).height(part) == max(report.course, was.height(part))
      }
  }

  claim @crews.differs_only_at(old @crews, crew_id)
  claim if succeeds and not result { identical(self, old self) }

  // The proofs of the rules rest on this.
  claim if succeeds { @only_extends_sheet(old self, tx, crew_id) }

  lacking = @own_crew(tx.user_id, crew_id, "record").wall.parts_lacking(report.course)
  for part in lacking { _ = @record(tx, crew_id, report.for_part(part)) }
  not lacking.is_empty()
}

pub spec fn State.takes_whole_report(
  self,
  user_id: Str,
  crew_id: Str,
  report: WholeReport,
) -> Bool {
  @places.row(user_id) == crew_id
    and @crews.row(crew_id) is some(crew)
    and not crew.is_filed
    and report.course <= crew.job.planned
    and report.course - 1 <= crew.wall.score()
    and every part: Part {
      report.course <= crew.wall.height(part)
        or (report.last_strip == crew.last_strip
          and report.last_corrections.line_for(part) == crew.last_corrections.line_for(part))
    }
}

// Whether the sheet has gained the caller's line for each part that lacked the course, in the order
// near face, far face, hearting, and has gained no other.
pub spec fn State.has_laid_whole(self, before: State, tx: Tx, id: Str, course: Course) -> Bool {
  wall = before.standing_wall(id)
  near = before.saved_line_count(id) + (if wall.near < course { 1 } else { 0 })
  far = near + (if wall.far < course { 1 } else { 0 })
  hearting = far + (if wall.hearting < course { 1 } else { 0 })
  @saved_line_count(id) == hearting
    and (course <= wall.near or @is_callers_line(tx, id, near, :laid(:near, course)))
    and (course <= wall.far or @is_callers_line(tx, id, far, :laid(:far, course)))
    and (course <= wall.hearting or @is_callers_line(tx, id, hearting, :laid(:hearting, course)))
}

// Every line is as it was, apart from the caller's new ones at the end of this sheet.
spec fn State.only_extends_sheet(self, before: State, tx: Tx, id: Str) -> Bool {
  (earlier, last) = (before.saved_line_count(id), @saved_line_count(id))
  every key: (Text, Int) {
    if key.0 == id and earlier < key.1 <= last {
      before.lines.row(key) is none
        and @lines.row(key) is some(line)
        and (line.author_id, line.at) == (tx.user_id, tx.now)
    } else {
      identical(@lines.row(key), before.lines.row(key))
    }
  }
    and (last == earlier
      or (@saved_line(id, earlier + 1)?.before == before.standing_wall(id)
        and @saved_line(id, last)?.after() == @standing_wall(id)))
}

spec fn State.is_callers_line(self, tx: Tx, id: Str, number: Int, event: Event) -> Bool {
  @saved_line(id, number) is some(line)
    and (line.event, line.author_id, line.at) == (event, tx.user_id, tx.now)
    and @saved_name(tx.user_id) == line.author
}

pub fn State.strip(
  edit self,
  _instructor: Staff,
  tx: Tx,
  crew_id: Str,
  course: Height,
  reason: Reason,
) {
  spec was = (old self).crews.row(crew_id)
  claim succeeds
    == (was is some(crew) and not crew.is_filed and course < crew.wall.top() and is_legible(reason))
  claim if succeeds and was is some(crew) {
    @crews.row(crew_id)?.wall == crew.wall.stripped_to(course)
      and @lines.row((crew_id, crew.line_count + 1))?.event == :stripped(course, reason)
  }

  claim @crews.differs_only_at(old @crews, crew_id)

  crew = @open_crew(crew_id)
  if course >= crew.wall.top() { fail calls.invalid("Nothing stands above course {course}.") }
  check_legible(reason, "reason")
  @write_line(tx, crew_id, crew, :stripped(course, reason))
}

pub fn State.correct(
  edit self,
  _instructor: Staff,
  tx: Tx,
  crew_id: Str,
  part: Part,
  course: Height,
  reason: Reason,
) {
  spec was = (old self).crews.row(crew_id)
  claim succeeds
    == (was is some(crew)
      and not crew.is_filed
      and course < crew.wall.height(part)
      and is_legible(reason))
  claim if succeeds and was is some(crew) {
    @crews.row(crew_id)?.wall == crew.wall.corrected_to(part, course)
      and @crews.row(crew_id)?.last_strip == crew.last_strip
      and @lines.row((crew_id, crew.line_count + 1))?.event == :corrected(part, course, reason)
  }

  claim @crews.differs_only_at(old @crews, crew_id)

  // No report of this part that would have been taken before is taken now, and nobody who is
  // working on another part is put out.
  claim every user_id: Text, report: Report {
    if succeeds and (old self).takes_report(user_id, crew_id, report) {
      @takes_report(user_id, crew_id, report) == (report.part != part)
    }
  }

  // Nor does a whole course that was reported before it put back what it has taken off.
  claim every user_id: Text, report: WholeReport {
    if succeeds and was?.last_corrections == report.last_corrections and report.course > course {
      not @takes_whole_report(user_id, crew_id, report)
    }
  }

  crew = @open_crew(crew_id)
  if course >= crew.wall.height(part) {
    fail calls.invalid("The {part.noun} has nothing above course {course}.")
  }

  check_legible(reason, "reason")
  @write_line(tx, crew_id, crew, :corrected(part, course, reason))
}

fn State.write_line(edit self, tx: Tx, crew_id: Str, crew: Crew, event: Event) {
  Mark { at, author_id, author } = @callers_mark(tx)
  line = Line { at, author_id, author, before: crew.wall, event }
  written = crew.with_line(line)
  @lines.insert((crew_id, written.line_count), line)
  @crews.put(crew_id, written)
}
