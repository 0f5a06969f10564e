// How an instructor changes the crews.
part of state

pub fn State.add_crew(edit self, _instructor: Staff, id: Str, job: Job) {
  @check_job(id, job)
  @crews.insert(id, Crew { job })
}

pub data Sample { id: Text, job: Job, lines: List<Line> }

// Only a sample crew starts with a history, and the board says which those are.
pub fn State.add_samples(edit self, _instructor: Staff, samples: [Sample]) {
  // The proofs of the rules rest on these, and on the claims of `add_sample`.
  claim identical(self, State { ..old self, crews: @crews, lines: @lines })
  claim @only_gains_samples(old self)
  claim if (old self).has_true_sheets() { @has_true_sheets() }

  for sample in samples {
    // A new crew's lines are under its own id, so the sheets that came before it stay true.
    invariant @only_gains_samples(old self)

    @add_sample(sample.id, sample.job, sample.lines)
  }
}

// Nothing that was there before has changed, and each new crew is a sample with a true sheet.
spec fn State.only_gains_samples(self, before: State) -> Bool {
  every key: (Text, Int) {
    identical(@lines.row(key), before.lines.row(key))
      or (before.crews.row(key.0) is none
        and before.lines.row(key) is none
        and @lines.row(key) is some(line)
        and @is_true_line(key.0, key.1, line))
  }
    and every id: Text {
      identical(@crews.row(id), before.crews.row(id))
        or (before.crews.row(id) is none
          and @crews.row(id) is some(crew)
          and crew.is_sample
          and not crew.is_filed
          and @is_true_crew(id, crew))
    }
}

fn State.add_sample(edit self, id: Str, job: Job, lines: [Line]) {
  require is_true_history(lines)

  claim identical(self, State { ..old self, crews: @crews, lines: @lines })
  claim @crews.differs_only_at(old @crews, id) and not (old @crews).has(id)
  claim @crews.row(id) is some(crew)
    and crew.is_sample
    and not crew.is_filed
    and crew.line_count == lines.size
  claim every key: (Text, Int) {
    identical(@lines.row(key), (old @lines).row(key))
      or (key.0 == id and 1 <= key.1 <= lines.size and (old @lines).row(key) is none)
  }

  claim @crews.row(id) is some(crew) and @is_true_crew(id, crew)
  claim every number: Int {
    if 1 <= number <= lines.size {
      @lines.row((id, number)) is some(line) and @is_true_line(id, number, line)
    }
  }

  wall = wall_at(lines, lines.size)
  last_strip = lines.find_last_where(line => line.event is :stripped(_, _)).map(i => i + 1) else 0
  @crews.insert(id, Crew { job, wall, line_count: lines.size, last_strip, is_sample: true })
  for i, line in lines {
    invariant every number in 1..=i { identical(@lines.row((id, number)), some(lines[number - 1])) }

    @lines.insert((id, i + 1), line)
  }

  prove every number in 0..=lines.size { @wall_at_line(id, number) == wall_at(lines, number) }
}

pub fn State.set_job(edit self, _instructor: Staff, id: Str, job: Job) {
  crew = @open_crew(id)
  @check_job(id, job)
  top = crew.wall.top()
  if job.planned < top {
    fail calls.invalid("This wall is already up to course {top}. Plan at least that, or strip it.")
  }

  @crews.put(id, Crew { ..crew, job })
}

// Its members are taken off it, so that last course's trainees don't watch the next one's board.
pub fn State.file_crew(edit self, _instructor: Staff, id: Str) {
  if @flagged_courses(id).first() is some(flagged) {
    fail calls.invalid(
      "Not filed: line {flagged.line} of its sheet has an open flag. Correct the wall, or answer that it stands."
    )
  }

  @crews.put(id, Crew { ..@find_crew(id), is_filed: true })
  member_ids = @places.all_with_key(it => it.crew, id).keys()
  for done, person_id in member_ids {
    invariant every other: Text {
      if @places.row(other) == id { member_ids[done..].has(other) }
    }

    @places.remove(person_id)
  }
}

pub fn State.restore_crew(edit self, _instructor: Staff, id: Str) {
  crew = @find_crew(id)
  @check_name_is_free(id, crew.job.name)
  @crews.put(id, Crew { ..crew, is_filed: false })
}

pub fn State.put_on_crew(edit self, _instructor: Staff, person_id: Str, crew_id: Str) {
  _ = @open_crew(crew_id)
  if not @names.has(person_id) { panic("every account has a name") }
  @places.put(person_id, crew_id)
}

pub fn State.take_off_crew(edit self, _instructor: Staff, person_id: Str) {
  @places.remove(person_id)
}

// Only new text is checked, since an earlier release may have saved what would now be refused.
fn State.check_job(self, id: Str, job: Job) {
  saved = @crews.get(id)?.job
  is_new_name = saved?.name != job.name
  if is_new_name { check_legible(job.name, "name") }
  if saved?.stretch != job.stretch { check_legible(job.stretch, "stretch") }
  if is_new_name { @check_name_is_free(id, job.name) }
}

fn State.check_name_is_free(self, own_id: Str, name: Str) {
  wanted = reading_key(name)
  for row in @crews.all() {
    other = row.value()
    if row.key() != own_id and not other.is_filed and reading_key(other.job.name) == wanted {
      taken = direction.isolated(other.job.name)
      fail calls.invalid("There's already a crew called {taken} on the board.")
    }
  }
}
