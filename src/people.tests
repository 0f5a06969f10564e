import test_tabs
import server/scenarios { TestClient, anonymous, becomes_true, checkpoint }
import ./account { joined, mailed_code, signed_in }
import ./board
import ./main { play }
import ./people
import ./reset
import ./roles { Role }
import ./scenes { crew_member, set_out }

// Returns someone whom the instructor has invited, and their account's id.
pub fn invited(name: Str, role: Role = :trainee) -> (TestClient, Text) {
  (ida, since) = (signed_in("ida"), checkpoint())
  ida.send(Server.people.invite(name, "{name}@example.com", role))
  anonymous().send(Server.reset.set_password(mailed_code(name, since), "a-password"))
  (signed_in(name), id_of(ida, name))
}

pub fn id_of(staff: TestClient, name: Str) -> Text {
  everyone = staff.send(Server.people.list())
  copy (everyone.first_where(it => it.email == "{name}@example.com") else panic("not listed")).id
}

test "an instructor invites another, demotes them, and disables them" with scenarios, test_tabs {
  play(() => {
    (office, since) = (signed_in("ida").open_tab("/account"), checkpoint())
    office.click("People")
    office.type("Their name", "ann")
    office.type("Their email", "ann@example.com")
    office.type("Their role", "instructor")
    office.click("Invite")
    anonymous().send(Server.reset.set_password(mailed_code("ann", since), "a-password"))

    ann = signed_in("ann")
    expect ann.send(Server.people.list()).size == 2
    office.click("Change ann@example.com")
    office.click("Make trainee")
    expect ann.send(Server.people.list()) fails e and e.kind is :forbidden
    office.click("Change ann@example.com")
    office.click("Disable")
    expect ann.send(Server.people.list()) fails e and e.kind is :signed_out
  })
}

test "an instructor can disable another, even the first, but not themselves" with scenarios {
  play(() => {
    ((ann, ann_id), first) = (invited("ann", :instructor), signed_in("ida"))
    ann.send(Server.people.set_disabled(id_of(ann, "ida"), true))
    expect first.send(Server.people.list()) fails e and e.kind is :signed_out
    expect ann.send(Server.people.set_disabled(ann_id, true)) fails e and e.kind is :forbidden
  })
}

test "the board appears when a trainee is put on a crew, and goes when they're taken off"
    with scenarios, test_tabs {
  play(() => {
    (ida, phone) = (signed_in("ida"), joined("ann").open_tab("/"))
    _ = set_out(ida, "Gate")
    office = ida.open_tab("/people")
    expect office.is_visible("1 trainee isn't on a crew.") and not phone.is_visible("Gate")

    office.type("ann's crew", "Gate")
    expect becomes_true(5s, () => phone.is_visible("Gate"))
    expect not office.is_visible("1 trainee isn't on a crew.")

    office.type("ann's crew", "No crew")
    expect becomes_true(5s, () => phone.is_visible("You're not on a crew yet"))
  })
}

test "a trainee can't choose their own crew" with scenarios {
  play(() => {
    ((ann, ann_id), gate) = (invited("ann"), set_out(signed_in("ida"), "Gate"))
    expect ann.send(Server.people.place(ann_id, gate)) fails e and e.kind is :forbidden
    expect ann.send(Server.board.standings()) is none
  })
}

test "someone who is disabled leaves their crew, and can't be put on one" with scenarios {
  play(() => {
    ida = signed_in("ida")
    gate = set_out(ida, "Gate")
    _ = crew_member("ann", gate)
    ann_id = id_of(ida, "ann")
    ida.send(Server.people.set_disabled(ann_id, true))
    expect ida.send(Server.people.place(ann_id, gate)) fails e and e.kind is :invalid
    expect ida.send(Server.people.list()).all(person => person.crew_id is none)
  })
}

test "a withdrawn invitation gives up its place on a crew" with scenarios {
  play(() => {
    ida = signed_in("ida")
    ida.send(Server.people.invite("Ann", "ann@example.com", :trainee))
    ann_id = id_of(ida, "ann")
    ida.send(Server.people.place(ann_id, set_out(ida, "Gate")))
    expect ida.send(Server.board.standings())?.first()?.members == ["Ann"]
    ida.send(Server.people.withdraw(ann_id))
    expect ida.send(Server.board.standings())?.first()?.members.size == 0
  })
}
