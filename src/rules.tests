// These tests break each rule on purpose. The mutations never do, so nothing else would notice if a
// rule were weakened or removed.

const gate_job = Job { name: "Gate", stretch: "By the gate", planned: 8 }

// Ann is on the Gate crew, and has laid two courses of its near face. Bo is on the Beck crew.
fn site() -> State {
  var current = State {}
  for id in ["ann", "bo", "cy", "ida"] { current.names.insert(id, id.upper_ascii()) }
  current.crews.insert("gate", Crew { job: gate_job })
  current.crews.insert("beck", Crew { job: gate_job })
  current.places.insert("bo", "beck")
  force(edit current, "ann", :laid(:near, 1))
  force(edit current, "ann", :laid(:near, 2))
  current.places.insert("ann", "gate")
  current
}

fn gate(db: State) -> Crew { db.crews.get("gate") else panic("it's on the site") }

// Changes the Gate crew's wall and sheet, with none of the mutations' checks.
fn force(edit db: State, author_id: Str, event: Event, at: Moment = Moment.epoch()) {
  author = author_id.upper_ascii()
  write(edit db, Line { at, author_id, author, before: gate(db).wall, event })
}

fn write(edit db: State, line: Line) {
  db.crews.put("gate", gate(db).with_line(line))
  db.lines.put(("gate", gate(db).line_count), line)
}

fn set_wall(edit db: State, wall: Wall) { db.crews.put("gate", Crew { ..gate(db), wall }) }

// Returns the name of the rule that this edit breaks, or "" if it's allowed. Ida is an instructor.
fn broken_rule(user_id: Str, before: State = site(), make_edit: fn(edit State)) -> Text {
  role: Role = if user_id == "ida" { :instructor } else { :trainee }
  var after = copy before, tx = saved_state.fake_tx(user_id, Moment.epoch(), role.rank())
  make_edit(edit after)
  saved_state.run_rules(before, after, edit tx)
  if tx.broken_rule is some(broken) { "{broken.text()}" } else { "" }
}

test "only an instructor sets someone else's name" {
  expect broken_rule(each("ann", "ida"), db => db.names.put("ann", "Ann")) == ""
  expect broken_rule("bo", db => db.names.put("ann", "Ann"))
    == "only an instructor sets someone else's name"
}

test "only an instructor sets up a crew" {
  (id, crew) = (each("beck", "new"), Crew { job: Job { ..gate_job, planned: 9 } })
  expect broken_rule("ida", db => db.crews.put(id, crew)) == ""
  expect broken_rule("ann", db => db.crews.put(id, crew)) == "only an instructor sets up a crew"
}

test "only an instructor says who is on a crew" {
  rule = "only an instructor says who is on a crew"
  expect broken_rule("ida", db => db.places.put("cy", "gate")) == ""
  expect broken_rule(each("ann", "cy"), db => db.places.put("cy", "gate")) == rule
  expect broken_rule("ann", db => db.places.remove("ann")) == rule
}

test "only its own crew adds to a wall" {
  expect broken_rule("ann", db => force(edit db, "ann", :laid(:near, 3))) == ""
  outsider = each("bo", "ida", "stranger")
  expect broken_rule(outsider, db => force(edit db, outsider, :laid(each(Part.all), 3)))
    == "only its own crew adds to a wall"
}

test "a wall rises one course at a time" {
  expect broken_rule("ann", db => force(edit db, "ann", :laid(:far, 2)))
    == "a wall rises one course at a time"
}

fn force_all(edit db: State, author_id: Str, events: [Event]) {
  for event in events { force(edit db, author_id, event) }
}

test "several parts rise together only to complete the course above the score" {
  rest: List<Event> = [:laid(:far, 1), :laid(:hearting, 1)]
  expect broken_rule("ann", db => force_all(edit db, "ann", rest)) == ""
  expect broken_rule("bo", db => force_all(edit db, "bo", rest))
    == "only its own crew adds to a wall"

  too_much: List<List<Event>> = [
    [:laid(:far, 1), :laid(:far, 2)],
    [:laid(:near, 3), :laid(:far, 1)],
    [:laid(:near, 3), :laid(:far, 1), :laid(:hearting, 1)],
    [:laid(:far, 1), :laid(:hearting, 1), :laid(:far, 2), :laid(:hearting, 2)],
  ]
  for events in too_much {
    expect broken_rule("ann", db => force_all(edit db, "ann", events))
      == "a wall rises one course at a time"
  }

  // These leave out the hearting.
  var bare = site()
  force(edit bare, "ida", :stripped(0, "Loose"))
  faces: List<Event> = [:laid(:near, 1), :laid(:far, 1)]
  expect broken_rule("ann", before: bare, db => force_all(edit db, "ann", faces))
    == "a wall rises one course at a time"
}

test "only an instructor lowers a wall" {
  course = each(0, 1)
  order = each(Event.stripped(course, "Loose"), Event.corrected(:near, course, "Slip"))
  expect broken_rule("ida", db => force(edit db, "ida", order)) == ""
  trainee = each("ann", "bo")
  expect broken_rule(trainee, db => force(edit db, trainee, order))
    == "only an instructor lowers a wall"
}

test "lowering a part puts every earlier report of it out of date" {
  rule = "lowering a part puts every earlier report of it out of date"
  expect broken_rule("ida", db => set_wall(edit db, Wall { near: 1 })) == rule
  expect broken_rule("ida", db => db.crews.remove("gate")) == rule

  var stripped = site()
  force(edit stripped, "ida", :stripped(1, "Loose"))
  forgetful = Crew { ..gate(stripped), last_strip: 0 }
  expect broken_rule("ida", before: stripped, db => db.crews.put("gate", forgetful)) == rule

  var corrected = site()
  force(edit corrected, "ida", :corrected(:near, 1, "Slip"))
  unrecorded = Crew { ..gate(corrected), last_corrections: LastCorrections {} }
  expect broken_rule("ida", before: corrected, db => db.crews.put("gate", unrecorded)) == rule

  // The near face has come down, but it's the far face whose reports are put out of date.
  misplaced = broken_rule("ida", db => {
    force(edit db, "ida", :corrected(:near, 1, "Slip"))
    db.crews.put("gate", Crew { ..gate(db), last_corrections: LastCorrections { far: 3 } })
  })

  expect misplaced == rule
}

test "every change to a wall is signed on its sheet" {
  rule = "every change to a wall is signed on its sheet"
  expect broken_rule("ann", db => set_wall(edit db, Wall { near: 3 })) == rule
  expect broken_rule("ann", db => force(edit db, "bo", :laid(:near, 3))) == rule
  expect broken_rule("ann", db => force(edit db, "ann", :laid(:near, 3), Moment.epoch() + 1h))
    == rule
  unwritten_strip = Crew { ..gate(site()), wall: Wall { near: 1 }, last_strip: 2 }
  expect broken_rule("ida", db => db.crews.put("gate", unwritten_strip)) == rule

  // The line tells of the hearting, but it's the near face that went up.
  misreported = broken_rule("ann", db => {
    force(edit db, "ann", :laid(:hearting, 1))
    set_wall(edit db, Wall { near: 3 })
  })

  expect misreported == rule

  // The line corrects the near face to course 1, but more than that came down.
  overdone = broken_rule("ida", db => {
    force(edit db, "ida", :corrected(:near, 1, "Slip"))
    set_wall(edit db, Wall {})
  })

  expect overdone == rule

  // The last line is true, but another has been slipped in above it.
  padded = broken_rule("ann", db => {
    force(edit db, "ann", :laid(:near, 2))
    force(edit db, "ann", :laid(:near, 3))
  })

  expect padded == rule
}

test "a whole course has one line for each part, all signed by the caller at that time" {
  rule = "every change to a wall is signed on its sheet"
  var bare = site()
  force(edit bare, "ida", :stripped(0, "Loose"))
  (odd_part, (author_id, at)) =
    (each(Part.all), each(("bo", Moment.epoch()), ("ann", Moment.epoch() + 1h)))
  forged = broken_rule("ann", before: bare, db => {
    for part in Part.all {
      if part == odd_part {
        force(edit db, author_id, :laid(part, 1), at)
      } else {
        force(edit db, "ann", :laid(part, 1))
      }
    }
  })

  expect forged == rule

  line_missing = broken_rule("ann", db => {
    force(edit db, "ann", :laid(:far, 1))
    set_wall(edit db, Wall { near: 2, hearting: 1, far: 1 })
  })

  expect line_missing == rule

  padded: List<Event> = [:laid(:near, 1), :laid(:far, 1), :laid(:hearting, 1)]
  expect broken_rule("ann", db => force_all(edit db, "ann", padded)) == rule
}

test "a sheet only gains lines at its end" {
  rule = "a sheet only gains lines at its end"
  line = Line {
    at: Moment.epoch(),
    author_id: "ida",
    author: "Ida",
    before: Wall {},
    event: :laid(:far, 1),
  }

  expect broken_rule("ida", db => db.lines.put(("gate", each(0, 1, 2, 3)), line)) == rule
  expect broken_rule("ida", db => db.lines.remove(("gate", each(1, 2)))) == rule
}

test "a trainee can't stamp a sheet, even with a stamp that lowers nothing" {
  trainee = each("ann", "bo")
  expect broken_rule(trainee, db => force(edit db, trainee, :stripped(each(2, 8), "Rubbish")))
    == "only an instructor stamps a sheet"
}

test "an outsider can't sign for a course, even one that already stands" {
  outsider = each("bo", "cy", "ida")
  expect broken_rule(outsider, db => force(edit db, outsider, :laid(:near, each(1, 2))))
    == "only its own crew signs for a course"
}

test "a line is signed with its author's own name" {
  rule = "a line is signed with its author's own name"
  (author_id, event) = each(("ann", Event.laid(:near, 3)), ("ida", Event.stripped(1, "Loose")))
  forged = Line { at: Moment.epoch(), author_id, author: "BO", before: Wall { near: 2 }, event }
  expect broken_rule(author_id, db => write(edit db, forged)) == rule

  // It's no help to take that name in the same change.
  renamed = broken_rule(author_id, db => {
    db.names.put(author_id, "BO")
    write(edit db, forged)
  })

  expect renamed == rule
}

test "what people type can be read" {
  (rule, unseen) = ("what people type can be read", "\u{200e}")
  expect broken_rule("ann", db => db.names.put("ann", unseen)) == rule
  expect broken_rule("ida", db => force(edit db, "ida", :stripped(1, unseen))) == rule
  expect broken_rule("ida", db => force(edit db, "ida", :corrected(:near, 1, unseen))) == rule
  job = each(Job { ..gate_job, name: unseen }, Job { ..gate_job, stretch: unseen })
  expect broken_rule("ida", db => db.crews.put(each("beck", "new"), Crew { job })) == rule
}

test "a crew's unreadable name or stretch can be kept, but not swapped for another" {
  var before = site()
  odd = Job { ..gate_job, name: "???", stretch: "???" }
  before.crews.put("beck", Crew { job: odd })
  for (job, rule) in [
    (Job { ..odd, planned: 9 }, ""),
    (Job { ..odd, name: "Beck" }, ""),
    (Job { ..odd, stretch: "By the beck" }, ""),
    (Job { ..odd, name: "!!!" }, "what people type can be read"),
    (Job { ..odd, stretch: "!!!" }, "what people type can be read"),
  ] {
    expect broken_rule("ida", before: before, db => db.crews.put("beck", Crew { job })) == rule
  }
}

// Loads Gate on an empty board, as a sample with this history, which `spoil` may then tamper with.
fn broken_by_sample(events: [Event], spoil: fn(edit State) = leave_alone) -> Text {
  broken_rule("ida", before: State {}, db => {
    db.crews.put("gate", Crew { job: gate_job, is_sample: true })
    for event in events {
      write(edit db, Line {
        at: Moment.epoch(),
        author_id: "",
        author: "Morag",
        before: gate(db).wall,
        event,
      })
    }

    spoil(edit db)
  })
}

fn leave_alone(edit _db: State) {}

test "only a new sample crew can start with a wall" {
  built = Crew { job: gate_job, wall: Wall { near: 5 } }
  sample = Crew { ..built, is_sample: true }
  expect broken_by_sample([:laid(:near, 1), :laid(:near, 2), :stripped(1, "Loose")]) == ""
  expect broken_rule("ida", before: State {}, db => db.crews.put("new", sample))
    == "a sheet's lines add up to its wall"
  expect broken_rule("ann", db => db.crews.put("new", sample))
    == "only an instructor sets up a crew"
  expect broken_rule("ida", db => db.crews.put("new", built)) == "only its own crew adds to a wall"
  expect broken_rule("ida", db => db.crews.put("beck", sample))
    == "only its own crew adds to a wall"
}

test "a crew is never deleted, even if its sheet is empty" {
  deleted = broken_rule("ida", db => {
    db.crews.remove("beck")
    db.places.remove("bo")
  })

  expect deleted == "a crew is never deleted"
}

test "a crew never becomes a sample, or stops being one" {
  (user_id, is_sample) = (each("ann", "bo", "ida"), each(true, false))
  var before = site()
  before.crews.put("gate", Crew { ..gate(before), is_sample })
  flipped = Crew { ..gate(before), is_sample: not is_sample }
  expect broken_rule(user_id, before: before, db => db.crews.put("gate", flipped))
    == "a crew never becomes a sample, or stops being one"
}

test "sample crews only go on an empty board" {
  sample = Crew { job: gate_job, is_sample: true }
  expect broken_rule("ida", db => db.crews.put("new", sample))
    == "sample crews only go on an empty board"

  var last_year = State {}
  last_year.crews.insert("gate", Crew { job: gate_job, is_filed: true })
  expect broken_rule("ida", before: last_year, db => db.crews.put("new", sample)) == ""
}

fn file_gate(edit db: State) {
  db.crews.put("gate", Crew { ..gate(db), is_filed: true })
  db.places.remove("ann")
}

test "only an instructor files a sheet, and then nothing is added to it" {
  expect broken_rule("ida", db => file_gate(edit db)) == ""
  expect broken_rule("ann", db => file_gate(edit db)) == "only an instructor sets up a crew"

  var filed = site()
  file_gate(edit filed)
  expect broken_rule("ida", before: filed, db => force(edit db, "ida", :stripped(0, "Loose")))
    == "nothing is added to a filed sheet"
}

test "a filed crew can be put back, but not edited" {
  var filed = site()
  file_gate(edit filed)
  restored = Crew { ..gate(filed), is_filed: false }
  expect broken_rule("ida", before: filed, db => db.crews.put("gate", restored)) == ""
  edited = Crew { ..gate(filed), job: Job { ..gate_job, planned: 2 } }
  expect broken_rule("ida", before: filed, db => db.crews.put("gate", edited))
    == "a filed crew can't be edited"
}

test "people are only on crews that are on the board" {
  rule = "people are only on crews that are on the board"
  expect broken_rule("ida", db => db.places.put("cy", "nowhere")) == rule
  expect broken_rule("ida", db => db.crews.put("gate", Crew { ..gate(db), is_filed: true })) == rule
}

test "everyone on a crew has a name" {
  rule = "everyone on a crew has a name"
  expect broken_rule("ida", db => db.places.put("stranger", "gate")) == rule
  expect broken_rule(each("ann", "ida"), db => db.names.remove("ann")) == rule
  expect broken_rule("ida", db => db.names.remove("cy")) == ""
}

// ## A sheet is a true account of its wall

test "a line lays the next course, or takes something down" {
  rule = "a line lays the next course, or takes something down"
  expect broken_rule("ann", db => force(edit db, "ann", :laid(:near, each(1, 2)))) == rule
  expect broken_rule("ida", db => force(edit db, "ida", :stripped(each(2, 8), "Rubbish"))) == rule
  expect broken_rule("ida", db => force(edit db, "ida", :corrected(each(Part.all), 2, "Slip")))
    == rule
}

test "a crew's stamp is the latest strip on its sheet" {
  rule = "a crew's stamp is the latest strip on its sheet"
  user_id = each("ann", "bo", "ida")
  misled = Crew { ..gate(site()), last_strip: each(1, 2) }
  expect broken_rule(user_id, db => db.crews.put("gate", misled)) == rule

  var rebuilt = site()
  force(edit rebuilt, "ida", :stripped(1, "Loose"))
  force(edit rebuilt, "ann", :laid(:near, 2))
  hidden = Crew { ..gate(rebuilt), last_strip: 4 }
  expect broken_rule(user_id, before: rebuilt, db => db.crews.put("gate", hidden)) == rule
}

test "a sample's history is made up, but it has to be one that could have happened" {
  not_real = "a line lays the next course, or takes something down"
  expect broken_by_sample([:laid(:far, 2)]) == not_real
  expect broken_by_sample([:laid(:far, 1), :laid(:far, 1)]) == not_real

  events: List<Event> = [
    :laid(:far, 1), :stripped(0, "Loose"), :laid(:far, 1), :stripped(0, "Again"),
  ]
  expect broken_by_sample(events) == ""
  expect broken_by_sample(events, spoil: db => db.lines.remove(("gate", each(1..=4))))
    == "a sheet's lines add up to its wall"
  expect broken_by_sample(events, spoil: db => set_wall(edit db, Wall { far: 1 }))
    == "a sheet's lines add up to its wall"
  expect broken_by_sample(events, spoil: db => db.crews.put("gate", Crew {
    ..gate(db),
    last_strip: each(0, 2, 3),
  })) == "a crew's stamp is the latest strip on its sheet"
}

test "each line starts from the wall that the one above it left" {
  events: List<Event> = [:laid(:far, 1), :laid(:far, 2)]
  expect broken_by_sample(events, spoil: db => db.lines.put(("gate", 1), first_line(:near)))
    == "a sheet's lines add up to its wall"
}

// In a change, another rule refuses this first. A release only runs the invariants.
test "a release doesn't start on a line that no crew counts" {
  before = State {}
  var stored = copy before
  stored.crews.put("gate", Crew { job: gate_job })
  expect adds_up_to_wall(before, stored)
  stored.lines.put((each("gate", "nowhere"), 1), first_line(:near))
  expect not adds_up_to_wall(before, stored)
}

fn first_line(part: Part) -> Line {
  Line {
    at: Moment.epoch(),
    author_id: "",
    author: "Morag",
    before: Wall {},
    event: :laid(part, 1),
  }
}

// This is written from the brief, so it would notice a gap between the rules.
test "of all the lines that anyone could write, the rules allow just the honest ones" {
  var events = List<Event>()
  for course in 0..=4 {
    events.push(:stripped(course, "Loose"))
    for part in Part.all {
      events.push(:laid(part, course + 1))
      events.push(:corrected(part, course, "Slip"))
    }
  }

  user_id = each("ann", "bo", "cy", "ida")
  allowed = events.filter(event => broken_rule(user_id, db => force(edit db, user_id, event)) == "")
  honest: List<Event> = match user_id {
    "ann" => [:laid(:hearting, 1), :laid(:far, 1), :laid(:near, 3)]
    "ida" => [
      :stripped(0, "Loose"), :corrected(:near, 0, "Slip"), :stripped(1, "Loose"),
      :corrected(:near, 1, "Slip"),
    ]
    else => []
  }

  expect allowed == honest
}

// ## Flags

fn mark_by(user_id: Str) -> Mark {
  Mark { at: Moment.epoch(), author_id: user_id, author: user_id.upper_ascii() }
}

fn put_flag(edit db: State, number: Int, raised: Mark = mark_by("ann"), answer: Mark? = none) {
  db.flags.put(("gate", number), Flag { raised, answer })
}

// Ann has flagged line 2.
fn flagged_site(answer: Mark? = none) -> State {
  var current = site()
  put_flag(edit current, 2, answer: answer)
  current
}

test "only its own crew flags a course" {
  expect broken_rule("ann", db => put_flag(edit db, each(1, 2))) == ""
  outsider = each("bo", "cy", "ida")
  expect broken_rule(outsider, db => put_flag(edit db, 2, raised: mark_by(outsider)))
    == "only its own crew flags a course"
}

test "a flag or an answer is never changed or lost" {
  (rule, user_id) = ("a flag or an answer is never changed or lost", each("ann", "ida"))
  (open, answered) = (flagged_site(), flagged_site(answer: mark_by("jo")))
  expect broken_rule(user_id, before: open, db => db.flags.remove(("gate", 2))) == rule
  expect broken_rule("ida", before: open, db => put_flag(edit db, 2, raised: mark_by("ida")))
    == rule
  answer = each(none, some(mark_by(user_id)))
  expect broken_rule(user_id, before: answered, db => put_flag(edit db, 2, answer: answer)) == rule
}

test "only an instructor answers a flag" {
  (rule, open) = ("only an instructor answers a flag", flagged_site())
  expect broken_rule("ida", before: open, db => put_flag(edit db, 2, answer: mark_by("ida"))) == ""
  expect broken_rule(
    "ann",
    before: open,
    db => put_flag(edit db, each(1, 2), answer: mark_by("ann")),
  ) == rule
}

test "a flag or an answer is signed in its author's own name" {
  rule = "a flag or an answer is signed in its author's own name"
  user_id = each("ann", "ida")
  own = mark_by(user_id)
  forged = each(
    Mark { ..own, author: "BO" },
    Mark { ..own, author_id: "bo" },
    Mark { ..own, at: own.at + 1h },
  )
  broken = broken_rule(user_id, before: flagged_site(), db => {
    if user_id == "ann" {
      put_flag(edit db, 1, raised: forged)
    } else {
      put_flag(edit db, 2, answer: forged)
    }
  })

  expect broken == rule
}

test "only a standing course on the board is flagged or answered for" {
  (rule, answer) =
    ("only a standing course on the board is flagged or answered for", mark_by("ida"))
  var rebuilt = site()
  force(edit rebuilt, "ida", each(Event.stripped(1, "Loose"), Event.corrected(:near, 1, "Slip")))
  force(edit rebuilt, "ann", :laid(:near, 2))
  for number in 0..=5 {
    expect broken_rule("ann", before: rebuilt, db => put_flag(edit db, number))
      == if number is 1 | 4 { "" } else { rule }
  }

  put_flag(edit rebuilt, 2)
  expect broken_rule("ida", before: rebuilt, db => put_flag(edit db, 2, answer: answer)) == rule

  var filed = flagged_site()
  file_gate(edit filed)
  expect broken_rule("ida", before: filed, db => put_flag(edit db, 2, answer: answer)) == rule
}

test "no flag changes a wall" {
  with_work = broken_rule("ann", db => {
    put_flag(edit db, 2)
    force(edit db, "ann", :laid(:far, 1))
  })

  expect with_work == "no flag changes a wall"
}

test "a crew with an open flag isn't filed" {
  expect broken_rule("ida", before: flagged_site(), db => file_gate(edit db))
    == "a crew with an open flag isn't filed"
  var corrected = flagged_site()
  force(edit corrected, "ida", :corrected(:near, 1, "Slip"))
  closed = each(corrected, flagged_site(answer: mark_by("ida")))
  expect broken_rule("ida", before: closed, db => file_gate(edit db)) == ""
}
