// What instructors do to other people's accounts. They can demote or disable each other too. Nobody
// can change their own, so an instructor is always left.
//
// Nothing here sets a password or an address, since whoever can do that can sign in as anyone, and
// read what's private to them. People choose their own passwords, by a link that's mailed to them.
import calls
import fields
import server/backend { After, Staff, Tx }
import server/members
import server/password_reset
import ./account { UserName }
import ./account_mail
import ./legibility { as_read, check_legible, is_legible }
import ./roles
import ./roles { Role }
import ./state { database, State }

const placeholder_name = "Instructor"

// If the role went to whoever joined first, a stranger could take over a new server. If no
// instructor can sign in, a new ADMIN_EMAIL adds another, who can then disable the old ones.
pub fn add_first_instructor() {
  members.add_admin_from_env_with(
    "ADMIN_EMAIL",
    "ADMIN_PASSWORD",
    database,
    Role.instructor.rank(),
    (draft, instructor) => {
      // The proof of the rules needs this, since the prover can't work through Unicode's tables.
      if not is_legible(placeholder_name) { panic("a plain word can be read") }
      draft.state.name_new_member(instructor, placeholder_name)
    },
  )
}

pub data Person {
  key id: Text,
  name: Text,
  listed_as: Text,  // The name to sort by.
  email: Text,
  role: Role,
  crew_id: Text?,
  is_invited: Bool,
  is_disabled: Bool,
  may_change: Bool,
}

pub Person is fields.Fields

export query list(staff: Staff) -> List<Person> {
  db = database.state()
  viewer = db.staff_viewer(staff)
  database.members().list().items.map(member => Person {
    id: member.id,
    name: db.name_of(viewer, member.id),
    listed_as: as_read(db.name_of(viewer, member.id)),
    email: member.name,
    role: roles.with_rank(member.role),
    crew_id: db.place_of(viewer, member.id),
    is_invited: member.invited,
    is_disabled: member.disabled,
    may_change: member.id != staff.id,
  })
}

// Puts someone on a crew, or with none, takes them off theirs.
export mutation place(staff: Staff, edit db: State, edit tx: Tx, id: Text, crew_id: Text?) {
  member = tx.members.get(id) else fail calls.not_found("That person no longer has an account.")
  new_crew = crew_id else return db.take_off_crew(staff, id)
  if member.disabled {
    fail calls.invalid("Enable their account before you put them on a crew.")
  }

  db.put_on_crew(staff, id, new_crew)
}

// Adds a member, and mails them a link. Until they've used it, inviting them again sends a new one.
// Checking the mail settings needs a port, which a transaction can't use. So this returns `After`,
// and Invitation's `save` is the transaction.
export mutation invite(_: Staff, name: UserName, email: Text, role: Role) -> After<Invitation, ()> {
  account_mail.check_can_send()
  After(Invitation { name, email, role })
}

data Invitation { name: UserName, email: Text, role: Role }

Invitation is backend.Change {
  fn save(self, staff: Staff, edit db: State, edit tx: Tx) {
    check_legible(@name, "name")
    member = password_reset.invite(edit tx, @email, members.as_staff(staff), database)
    members.set_role(edit tx, member.id, @role.rank(), members.as_staff(staff), database)
    db.set_name(staff, member.id, @name)
  }
}

// Removes someone who hasn't accepted, which ends their link and frees their address.
export mutation withdraw(staff: Staff, edit db: State, edit tx: Tx, id: Text) {
  members.withdraw_invitation(edit tx, id, members.as_staff(staff), database)
  db.remove_name(staff, id)
  db.take_off_crew(staff, id)
}

export mutation set_role(staff: Staff, edit _db: State, edit tx: Tx, id: Text, role: Role) {
  members.set_role(edit tx, id, role.rank(), members.as_staff(staff), database)
}

// For someone who has left. They're signed out and taken off their crew. What they recorded stays.
export mutation set_disabled(
  staff: Staff,
  edit db: State,
  edit tx: Tx,
  id: Text,
  is_disabled: Bool,
) {
  if is_disabled {
    members.disable(edit tx, id, members.as_staff(staff), database)
    db.take_off_crew(staff, id)
  } else {
    members.enable(edit tx, id, members.as_staff(staff), database)
  }
}
