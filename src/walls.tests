import calls { Edit }
import tasks
import server/scenarios { TestClient, anonymous, kill, start }
import ../share/wall { Course, Part, Wall }
import ./account { joined, signed_in }
import ./board
import ./crews { job_for, set_out }
import ./main { play }
import ./people { crew_member, id_of }

// Ida is the instructor. Ann and Bo are the Gate crew, whose wall is planned at 8 courses.
pub data Site { ida: TestClient, ann: TestClient, bo: TestClient, gate: Text }

pub fn open_site() -> Site {
  ida = signed_in("ida")
  gate = set_out(ida, "Gate")
  Site { ida, ann: crew_member("ann", gate), bo: crew_member("bo", gate), gate }
}

pub fn wall_of(viewer: TestClient, crew_id: Str) -> Wall {
  standings = viewer.send(Server.board.standings()) else panic("they're on the course")
  standings.first_where(it => it.id == crew_id)?.wall else panic("it's on the board")
}

fn lay(trainee: TestClient, crew_id: Str, part: Part, course: Course) -> Receipt {
  trainee.send(Server.walls.record(crew_id, Report { part, course }))
}

// Records each course that's missing, a part at a time.
pub fn build(trainee: TestClient, crew_id: Str, wanted: Wall) {
  standing = wall_of(trainee, crew_id)
  for part in Part.all {
    for course in standing.height(part) + 1..=wanted.height(part) {
      expect lay(trainee, crew_id, part, course) == :counted
    }
  }
}

test "a second report of a course is told who recorded it, and changes nothing" with scenarios {
  play(() => {
    Site { ann, bo, gate, .. } = open_site()
    expect lay(ann, gate, :near, 1) == :counted
    expect lay(bo, gate, :near, 1) == :already_counted("ann")
    expect lay(bo, gate, :near, 2) == :counted
    expect lay(bo, gate, :near, 1) == :already_counted("ann")
    expect lay(bo, gate, :far, 1) == :counted
    expect wall_of(ann, gate) == Wall { near: 2, hearting: 0, far: 1 }
  })
}

test "of two people who report a course at once, just one is counted" with scenarios {
  play(() => {
    Site { ann, bo, gate, .. } = open_site()
    var receipts = List<Receipt>()
    simulate(only: [], () => {
      receipts = tasks.map([copy ann, copy bo], trainee => lay(trainee, gate, :hearting, 1))
    })

    expect receipts is [:counted, :already_counted("ann")] | [:already_counted("bo"), :counted]
    expect wall_of(ann, gate) == Wall { hearting: 1 }
  })
}

test "a report that's sent again after the server is killed counts once" with scenarios {
  play(() => {
    Site { ann, gate, .. } = open_site()
    same_call = ann.with_header("idempotency-key", "k1")
    expect lay(same_call, gate, :far, 1) == :counted
    kill()
    start([])
    expect lay(same_call, gate, :far, 1) == :counted
    expect wall_of(ann, gate) == Wall { far: 1 }
  })
}

test "a course can't float above a gap, or go above the plan" with scenarios {
  play(() => {
    Site { ann, gate, .. } = open_site()
    expect lay(ann, gate, :far, 2) fails e
      and e.message == "Course 1 of the far face has to be recorded first."
    build(ann, gate, Wall { near: 8 })
    expect lay(ann, gate, :near, 9) fails e
      and e.message == "This wall is only planned up to course 8."
  })
}

test "the plan can come down to what's standing, but no further" with scenarios {
  play(() => {
    Site { ida, ann, gate, .. } = open_site()
    build(ann, gate, Wall { far: 3 })
    expect ida.send(Server.crews.update(gate, Edit.of(job_for("Gate"), job_for("Gate", 2)))) fails e
      and e.message == "This wall is already up to course 3. Plan at least that, or strip it."
    _ = ida.send(Server.crews.update(gate, Edit.of(job_for("Gate"), job_for("Gate", 3))))
    expect wall_of(ann, gate) == Wall { far: 3 }
  })
}

test "only a crew's present members can add to its wall" with scenarios {
  play(() => {
    Site { ida, ann, bo, gate } = open_site()
    beck = set_out(ida, "Beck")
    ida.send(Server.people.place(id_of(ida, "bo"), beck))
    for outsider in [bo, copy ida, joined("cy")] {
      expect lay(outsider, gate, :near, 1) fails e
        and e.message == "You can only record courses on your own crew's wall."
    }

    expect lay(anonymous(), gate, :near, 1) fails e and e.kind is :signed_out
    expect wall_of(ann, gate) == Wall {}
  })
}
