// Short ways to speak of the saved rows, for the other parts and for claims.
part of state

// A crew that isn't there has a bare wall, and an empty sheet.
fn wall_of(crew: Crew?) -> Wall { crew?.wall else Wall {} }
fn line_count_of(crew: Crew?) -> Int { crew?.line_count else 0 }

// For other modules' claims, since they can't name the tables.
pub spec fn State.saved_name(self, id: Str) -> UserName? { @names.row(id) }
pub spec fn State.saved_flag(self, id: Str, number: Int) -> Flag? { @flags.row((id, number)) }
pub spec fn State.saved_crew(self, id: Str) -> Crew? { @crews.row(id) }
pub spec fn State.saved_line(self, id: Str, number: Int) -> Line? { @lines.row((id, number)) }
pub spec fn State.saved_line_count(self, id: Str) -> Int { line_count_of(@crews.row(id)) }
pub spec fn State.standing_wall(self, id: Str) -> Wall { wall_of(@crews.row(id)) }
