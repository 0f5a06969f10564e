// Who may see what. Queries get their rows from these functions, and don't test the caller
// themselves.
part of state

pub fn State.all_crews(self, _user: User) -> List<(Text, Crew)> { @crews.all().to_list() }
