import tasks
import server/scenarios { TestClient, anonymous, kill, start }
import ../share/wall { Course, Part, Wall }
import ./account { joined }
import ./crews
import ./main { play }
import ./people { id_of }
import ./scenes {
  Site, build, crew_member, lay_on, listing_of, open_site, order_strip, replan, set_out, site_at,
  survey, wall_of,
}

// Reports a course from a screen that hasn't heard of any strip or correction.
fn lay(trainee: TestClient, crew_id: Str, part: Part, course: Course) -> Receipt {
  report = Report { part, course, last_strip: 0, last_correction: 0 }
  trainee.send(Server.walls.record(crew_id, report))
}

test "a second report of a course is told who recorded it, and changes nothing" with scenarios {
  play(() => {
    Site { ann, bo, gate, .. } = open_site()
    expect lay(ann, gate, :near, 1) == :counted
    expect lay(bo, gate, :near, 1) == :already_counted(Author { name: "ann" })
    expect lay(bo, gate, :near, 2) == :counted
    expect lay(bo, gate, :near, 1) == :already_counted(Author { name: "ann" })
    expect lay(bo, gate, :far, 1) == :counted
    expect wall_of(ann, gate) == Wall { near: 2, hearting: 0, far: 1 }
  })
}

test "of two people who report a course at once, just one is counted" with scenarios {
  play(() => {
    Site { ann, bo, gate, .. } = open_site()
    var receipts = List<Receipt>()
    simulate(only: [], () => {
      receipts = tasks.map([copy ann, copy bo], trainee => lay(trainee, gate, :hearting, 1))
    })

    expect receipts is [:counted, :already_counted(Author { name: "ann", present_name: none })]
      | [:already_counted(Author { name: "bo", present_name: none }), :counted]
    expect wall_of(ann, gate) == Wall { hearting: 1 }
  })
}

test "a report that's sent again after the server is killed counts once" with scenarios {
  play(() => {
    Site { ann, gate, .. } = open_site()
    same_call = ann.with_header("idempotency-key", "k1")
    expect lay(same_call, gate, :far, 1) == :counted
    kill()
    start([])
    expect lay(same_call, gate, :far, 1) == :counted
    expect wall_of(ann, gate) == Wall { far: 1 }
  })
}

test "a course can't float above a gap, or go above the plan" with scenarios {
  play(() => {
    Site { ann, gate, .. } = open_site()
    expect lay(ann, gate, :far, 2) fails e
      and e.message == "Course 1 of the far face has to be recorded first."
    build(ann, gate, Wall { near: 8 })
    expect lay(ann, gate, :near, 9) fails e
      and e.message == "This wall is only planned up to course 8."
  })
}

test "the plan can come down to what's standing, but no further" with scenarios {
  play(() => {
    Site { ida, ann, gate, .. } = site_at(0, 0, 3)
    expect replan(ida, gate, 2) fails e
      and e.message == "This wall is already up to course 3. Plan at least that, or strip it."
    replan(ida, gate, 3)
    expect wall_of(ann, gate) == Wall { far: 3 }
  })
}

test "only a crew's present members can add to its wall" with scenarios {
  play(() => {
    Site { ida, ann, bo, gate } = open_site()
    beck = set_out(ida, "Beck")
    ida.send(Server.people.place(id_of(ida, "bo"), beck))
    for outsider in [bo, copy ida, joined("cy")] {
      expect lay(outsider, gate, :near, 1) fails e
        and e.message == "You can only record courses on your own crew's wall."
    }

    expect lay(anonymous(), gate, :near, 1) fails e and e.kind is :signed_out
    expect wall_of(ann, gate) == Wall {}
  })
}

// ## Stripping

test "a strip lowers what stood above the course, on that wall alone" with scenarios {
  play(() => {
    Site { ida, ann, gate, .. } = open_site()
    beck = set_out(ida, "Beck")
    build(crew_member("cy", beck), beck, Wall { near: 5 })
    build(ann, gate, Wall { near: 6, hearting: 1, far: 4 })
    order_strip(ida, gate, 3)
    expect wall_of(ida, gate) == Wall { near: 3, hearting: 1, far: 3 }
    expect wall_of(ida, beck) == Wall { near: 5 }
    expect order_strip(ida, gate, 3) fails e and e.message == "Nothing stands above course 3."
  })
}

test "a trainee can't strip a wall, even their own" with scenarios {
  play(() => {
    Site { ann, gate, .. } = site_at(2, 0, 0)
    expect order_strip(ann, gate, 0) fails e and e.kind is :forbidden
    expect wall_of(ann, gate) == Wall { near: 2 }
  })
}

test "a late report doesn't put back a course that has been stripped" with scenarios {
  play(() => {
    Site { ida, ann, bo, gate } = site_at(3, 0, 0)
    order_strip(ida, gate, 2)
    expect lay(bo, gate, :near, 3) fails e and e.message.contains("has just been stripped")
    expect wall_of(bo, gate) == Wall { near: 2 }

    // Once it has really been laid again, it counts again, and is Bo's work.
    build(bo, gate, Wall { near: 3 })
    expect lay_on(ann, survey(ann, gate), :near, 3) == :already_counted(Author { name: "bo" })
  })
}

test "a late order doesn't take down a wall that has been rebuilt to the same height"
    with scenarios {
  play(() => {
    Site { ida, ann, gate, .. } = site_at(0, 0, 2)
    late_order = Server.walls.strip(Seen.of(survey(ida, gate)), 0, "Loose")
    order_strip(ida, gate, 0)
    build(ann, gate, Wall { far: 2 })
    expect ida.send(late_order) fails e and e.message.contains("has changed since you saw it")
    expect wall_of(ann, gate) == Wall { far: 2 }
  })
}

test "of a report and a strip that cross, the second is refused" with scenarios {
  play(() => {
    Site { ida, ann, gate, .. } = site_at(2, 0, 0)
    order = Server.walls.strip(Seen.of(survey(ida, gate)), 1, "Loose")
    var is_laid = false, is_stripped = false
    simulate(only: [], () => {
      (is_laid, is_stripped) =
        tasks.all(() => not (lay(ann, gate, :near, 3) fails _), () => not (ida.send(order) fails _))
    })

    expect is_laid != is_stripped
    expect wall_of(ann, gate) == Wall { near: if is_laid { 3 } else { 1 } }
  })
}

// ## When things cross, or the server fails

test "a report that crosses with a move or a filing is counted in full, or refused" with scenarios {
  play(() => {
    Site { ida, ann, gate, .. } = open_site()
    (ann_id, beck) = (id_of(ida, "ann"), set_out(ida, "Beck"))
    listed = Seen.of(listing_of(ida, gate))
    is_filing = each(false, true)
    var is_laid = false
    simulate(only: [], () => {
      (is_laid, _) = tasks.all(
        () => not (lay(ann, gate, :near, 1) fails e and e.kind is :forbidden),
        () => if is_filing {
          ida.send(Server.crews.file(listed))
        } else {
          ida.send(Server.people.place(ann_id, beck))
        },
      )
    })

    laid = if is_laid { 1 } else { 0 }
    expect wall_of(ida, gate) == Wall { near: laid } and wall_of(ida, beck) == Wall {}
    expect ida.send(Server.history.entries(gate)).size == laid
    expect lay(ann, gate, :far, 1) fails e and e.kind is :forbidden
  })
}

test "whatever fails, a strip that's sent again is stamped once, and a confirmed one isn't lost"
    with scenarios {
  play(() => {
    Site { ida, ann, gate, .. } = site_at(2, 0, 1)
    order = Server.walls.strip(Seen.of(survey(ida, gate)), 1, "Loose")
    same_call = ida.with_header("idempotency-key", "k1")
    var is_confirmed = false
    simulate(() => { is_confirmed = not (same_call.send(order) fails _) })

    stripped = Wall { near: 1, far: 1 }
    if is_confirmed { expect wall_of(ann, gate) == stripped }
    same_call.send(order)
    expect wall_of(ann, gate) == stripped
    expect ann.send(Server.history.entries(gate)).map(entry => entry.struck_out?.line)
      == [none, none, 4, none]
  })
}
