// Which lines still stand, and so which flags are open. That isn't saved, but read off the sheet.
part of state

// A course, with the number of the line that laid it.
pub data LaidCourse { key line: Int, part: Part, course: Course }

// Whether the course has been up after every line from this one on.
pub spec fn State.stands_since(self, id: Str, first: Int, part: Part, course: Course) -> Bool {
  every number in first..=@saved_line_count(id) {
    @saved_line(id, number) is some(line) and course <= line.after().height(part)
  }
}

// Whether this line laid a course that hasn't come down since, even for a while.
pub spec fn State.line_stands(self, id: Str, number: Int) -> Bool {
  @saved_line(id, number)?.event is some(:laid(part, course))
    and @stands_since(id, number, part, course)
}

pub spec fn State.has_open_flag(self, id: Str, number: Int) -> Bool {
  @saved_flag(id, number) is some(flag) and flag.answer is none and @line_stands(id, number)
}

pub spec fn State.are_open_flags(self, id: Str, listed: [LaidCourse]) -> Bool {
  every laid in listed {
    @has_open_flag(id, laid.line)
      and @saved_line(id, laid.line)?.event == :laid(laid.part, laid.course)
  }
    and every number: Int {
      if @has_open_flag(id, number) {
        any laid in listed { laid.line == number }
      }
    }
}

pub spec fn all_stand(listed: [LaidCourse], wall: Wall) -> Bool {
  every laid in listed { laid.course <= wall.height(laid.part) }
}

// Returns none if the line is struck out, or never laid a course.
fn State.standing_course(self, id: Str, number: Int) -> LaidCourse? {
  claim (result is not none) == @line_stands(id, number)
  claim if result is some(laid) {
    laid.line == number and @saved_line(id, number)?.event == :laid(laid.part, laid.course)
  }

  some(:laid(part, course)) = @lines.get((id, number))?.event else return none
  for later in number..=line_count_of(@crews.get(id)) {
    line = try @lines.get((id, later))
    if line.after().height(part) < course { return none }
  }

  LaidCourse { line: number, part, course }
}

fn State.flagged_courses(self, id: Str) -> List<LaidCourse> {
  claim @are_open_flags(id, result)
  claim if @has_true_sheets() { all_stand(result, @standing_wall(id)) }

  keys = @flags.all().under(id).keys()
  prove every number: Int {
    if @has_open_flag(id, number) { keys.has((id, number)) }
  }

  keys.filter_map(((_, number)) => @flagged_course(id, number))
}

fn State.flagged_course(self, id: Str, number: Int) -> LaidCourse? {
  claim (result is not none) == @has_open_flag(id, number)
  claim if @has_true_sheets() and result is some(laid) {
    laid.course <= @standing_wall(id).height(laid.part)
  }

  flag = try @flags.get((id, number))
  if flag.answer is none { @standing_course(id, number) } else { none }
}
