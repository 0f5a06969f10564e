// How a wall changes. Each change is also written on the crew's sheet.
part of state

// A trainee's word that a course is up. It names the course, and doesn't say "one more", so that a
// second report of the same work can be told from new work. `last_strip` is the crew's and
// `last_correction` is this part's, as the trainee saw them, so that a late report can't put back a
// course that has come down.
pub data Report { part: Part, course: Course, last_strip: Int, last_correction: Int }

// Returns false if the course had already been counted.
pub fn State.record(edit self, tx: Tx, crew_id: Str, report: Report) -> Bool {
  spec was = (old self).crews.row(crew_id)
  claim succeeds == (old self).takes_report(tx.user_id, crew_id, report)
  claim if succeeds and was is some(crew) {
    result == (report.course > crew.wall.height(report.part))
      and @crews.row(crew_id)?.wall == crew.wall.raised_to(report.part, report.course)
  }

  claim @crews.differs_only_at(old @crews, crew_id)
  claim if succeeds and not result { identical(self, old self) }

  crew = @own_crew(tx.user_id, crew_id, "record")
  check_report(crew, report)
  if report.course <= crew.wall.height(report.part) { return false }
  @write_line(tx, crew_id, crew, :laid(report.part, report.course))
  true
}

pub spec fn State.takes_report(self, user_id: Str, crew_id: Str, report: Report) -> Bool {
  @places.row(user_id) == crew_id and @crews.row(crew_id) is some(crew) and accepts(crew, report)
}

spec fn accepts(crew: Crew, report: Report) -> Bool {
  not crew.is_filed
    and report.last_strip == crew.last_strip
    and report.last_correction == crew.last_corrections.line_for(report.part)
    and report.course <= crew.job.planned
    and report.course - 1 <= crew.wall.height(report.part)
}

fn check_report(crew: Crew, report: Report) {
  if report.last_strip != crew.last_strip {
    fail calls.invalid("Not recorded: this wall has just been stripped. Look at it again first.")
  }

  if report.last_correction != crew.last_corrections.line_for(report.part) {
    fail calls.invalid(
      "Not recorded: the {report.part.noun} has just been corrected. Look at it again first."
    )
  }

  if report.course > crew.job.planned {
    fail calls.invalid("This wall is only planned up to course {crew.job.planned}.")
  }

  next = crew.wall.height(report.part) + 1
  if report.course > next {
    fail calls.invalid("Course {next} of the {report.part.noun} has to be recorded first.")
  }
}

// A trainee's word that a course is up on all three parts. It has the marks of each, since a part
// that had the course when they looked may have lost it since.
pub data WholeReport { course: Course, last_strip: Int, last_corrections: LastCorrections }

fn WholeReport.for_part(self, part: Part) -> Report {
  last_correction = @last_corrections.line_for(part)
  Report { part, course: @course, last_strip: @last_strip, last_correction }
}

// Records the course on each part that lacks it. If one is refused, the failure also undoes those
// before it, since the store saves all of a change or none. Returns false if none lacked it.
pub fn State.record_whole(edit self, tx: Tx, crew_id: Str, report: WholeReport) -> Bool {
  lacking = @own_crew(tx.user_id, crew_id, "record").wall.parts_lacking(report.course)
  for part in lacking { _ = @record(tx, crew_id, report.for_part(part)) }
  not lacking.is_empty()
}

pub fn State.strip(
  edit self,
  _instructor: Staff,
  tx: Tx,
  crew_id: Str,
  course: Height,
  reason: Reason,
) {
  spec was = (old self).crews.row(crew_id)
  claim succeeds
    == (was is some(crew) and not crew.is_filed and course < crew.wall.top() and is_legible(reason))
  claim if succeeds and was is some(crew) {
    @crews.row(crew_id)?.wall == crew.wall.stripped_to(course)
      and @lines.row((crew_id, crew.line_count + 1))?.event == :stripped(course, reason)
  }

  claim @crews.differs_only_at(old @crews, crew_id)

  crew = @open_crew(crew_id)
  if course >= crew.wall.top() { fail calls.invalid("Nothing stands above course {course}.") }
  check_legible(reason, "reason")
  @write_line(tx, crew_id, crew, :stripped(course, reason))
}

pub fn State.correct(
  edit self,
  _instructor: Staff,
  tx: Tx,
  crew_id: Str,
  part: Part,
  course: Height,
  reason: Reason,
) {
  spec was = (old self).crews.row(crew_id)
  claim succeeds
    == (was is some(crew)
      and not crew.is_filed
      and course < crew.wall.height(part)
      and is_legible(reason))
  claim if succeeds and was is some(crew) {
    @crews.row(crew_id)?.wall == crew.wall.corrected_to(part, course)
      and @crews.row(crew_id)?.last_strip == crew.last_strip
      and @lines.row((crew_id, crew.line_count + 1))?.event == :corrected(part, course, reason)
  }

  claim @crews.differs_only_at(old @crews, crew_id)

  // No report of this part that would have been taken before is taken now, and nobody who is
  // working on another part is put out.
  claim every user_id: Text, report: Report {
    if succeeds and (old self).takes_report(user_id, crew_id, report) {
      @takes_report(user_id, crew_id, report) == (report.part != part)
    }
  }

  crew = @open_crew(crew_id)
  if course >= crew.wall.height(part) {
    fail calls.invalid("The {part.noun} has nothing above course {course}.")
  }

  check_legible(reason, "reason")
  @write_line(tx, crew_id, crew, :corrected(part, course, reason))
}

fn State.write_line(edit self, tx: Tx, crew_id: Str, crew: Crew, event: Event) {
  author = @names.get(tx.user_id) else panic("every account has a name")
  line = Line { at: tx.now, author_id: tx.user_id, author, before: crew.wall, event }
  written = crew.with_line(line)
  @lines.insert((crew_id, written.line_count), line)
  @crews.put(crew_id, written)
}
