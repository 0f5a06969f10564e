// How people's names change. Two may share one, since a refusal would say who is on the course.
part of state

pub fn State.name_new_member(edit self, member: members.NewMember, name: UserName) {
  @names.insert(member.id, name)
}

pub fn State.set_own_name(edit self, user: User, name: UserName) { @names.put(user.id, name) }

pub fn State.set_name(edit self, _instructor: Staff, person_id: Str, name: UserName) {
  @names.put(person_id, name)
}

pub fn State.remove_name(edit self, _instructor: Staff, person_id: Str) { @names.remove(person_id) }
