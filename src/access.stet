// Who may see what. Queries get their rows from these functions, and don't test the caller
// themselves.
part of state

pub fn State.all_crews(self, _user: User) -> List<(Text, Crew)> { @crews.all().to_list() }

pub fn State.crew(self, _user: User, id: Str) -> Crew { @find_crew(id) }

fn State.find_crew(self, id: Str) -> Crew {
  @crews.get(id) else fail calls.not_found("There's no such crew.")
}
