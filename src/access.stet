// Who may see and change what. Queries get their rows from these functions, and don't test the
// caller themselves.
part of state

// Someone who is on the course, and so may see every crew. Only this module can make one, so a
// query can't skip the check.
pub check Viewer { pub readonly is_instructor: Bool, pub readonly crew_id: Text? }

// Returns none for someone who has an account, but hasn't been put on a crew.
pub fn State.admit(self, user: User) -> Viewer? {
  claim (result is none) == (user.role < Role.instructor.rank() and not @places.has(user.id))

  (is_instructor, crew_id) = (roles.is_instructor(user.role), @places.get(user.id))
  if is_instructor or crew_id is not none { Viewer { is_instructor, crew_id } } else { none }
}

// For privacy.stet. It doesn't call `admit`, or a mistake there would change that proof too.
pub spec fn State.is_outsider(self, user: User) -> Bool {
  user.role < Role.instructor.rank() and @places.row(user.id) is none
}

pub fn State.viewer(self, user: User) -> Viewer {
  @admit(user) else fail calls.forbidden("Ask your instructor to put you on a crew first.")
}

pub fn State.staff_viewer(self, staff: Staff) -> Viewer { @viewer(User.of_staff(staff)) }

pub fn State.all_crews(self, _viewer: Viewer) -> List<(Text, Crew)> { @crews.all().to_list() }

pub fn State.crews_on_board(self, viewer: Viewer) -> List<(Text, Crew)> {
  claim every (id, crew) in result { @crews.row(id) == crew and not crew.is_filed }
  claim every id: Text {
    if @crews.row(id) is some(crew) and not crew.is_filed { result.has((id, crew)) }
  }

  @all_crews(viewer).filter(((_, crew)) => not crew.is_filed)
}

pub fn State.crew(self, _viewer: Viewer, id: Str) -> Crew { @find_crew(id) }

// The id of the crew that this person is on.
pub fn State.place_of(self, _viewer: Viewer, person_id: Str) -> Text? { @places.get(person_id) }

// This is the only name that can be read without a Viewer.
pub fn State.own_name(self, user: User) -> UserName {
  @names.get(user.id) else panic("every account has a name")
}

pub fn State.name_of(self, _viewer: Viewer, person_id: Str) -> Text {
  @names.get(person_id) else ""
}

// In the order of the alphabet.
pub fn State.member_names(self, _viewer: Viewer, crew_id: Str) -> List<Text> {
  ids = @places.all_with_key(it => it.crew, crew_id).keys()
  var found: List<Text> = ids.map(id => @names.get(id) else panic("every account has a name"))
  text_order.sort_by(edit found, name => as_read(name))
  found
}

pub fn State.sheet_line(self, _viewer: Viewer, crew_id: Str, number: Int) -> Line? {
  @lines.get((crew_id, number))
}

pub fn State.sheet_flag(self, _viewer: Viewer, crew_id: Str, number: Int) -> Flag? {
  @flags.get((crew_id, number))
}

// Lowest line first.
pub fn State.open_flags(self, _viewer: Viewer, crew_id: Str) -> List<LaidCourse> {
  @flagged_courses(crew_id)
}

// Oldest first.
pub fn State.sheet_lines(self, _viewer: Viewer, crew_id: Str) -> List<Line> {
  claim result.size == line_count_of(@crews.row(crew_id))
  claim every i, line in result { @lines.row((crew_id, i + 1)) == line }
  claim if @has_true_sheets() {
    is_true_history(result) and wall_at(result, result.size) == @standing_wall(crew_id)
  }

  // So the panic below can't be reached.
  prove every number: Int {
    if @has_true_sheets() and 1 <= number <= @saved_line_count(crew_id) {
      @lines.row((crew_id, number)) is not none
    }
  } by {
    has_no_gaps(self, crew_id, number)
  }

  List.filled_by(line_count_of(@crews.get(crew_id)), i => {
    @lines.get((crew_id, i + 1)) else panic("a sheet has no gaps")
  })
}

// The refusal is the same whether or not there's such a crew, so a stranger learns nothing from it.
fn State.own_crew(self, user_id: Str, crew_id: Str, verb: Str) -> Crew {
  if @places.get(user_id) != crew_id {
    fail calls.forbidden("You can only {verb} courses on your own crew's wall.")
  }

  @open_crew(crew_id)
}

fn State.open_crew(self, id: Str) -> Crew {
  crew = @find_crew(id)
  if crew.is_filed { fail calls.invalid("That crew's sheet has been filed.") }
  crew
}

fn State.find_crew(self, id: Str) -> Crew {
  @crews.get(id) else fail calls.not_found("There's no such crew.")
}
