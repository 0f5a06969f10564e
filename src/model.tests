// Plays random days on the real server, from screens that are often out of date, and compares each
// reply, the board and the sheets with the plain model in site_model.tests.
import calls { Edit, Seen }
import server/scenarios { TestClient, kill, start }
import ../share/reports { Survey }
import ../share/wall { Course, Part }
import ./account { signed_in }
import ./board
import ./crews
import ./flags
import ./history { Entry }
import ./main { play }
import ./people { id_of, invited }
import ./scenes { job_for, lay_whole, open_site, set_out, survey }
import ./sheets
import ./site_model { Flag, Model, ModelCrew, Person, board_row }
import ./state { Planned }
import ./walls

type Few = Int where 1 <= it <= 3

table Name     | text: Str {
  gate         | "Gate"
  shouted_gate | "GATE"
  beck         | "beck"
  stile        | "Stile"
}

type Pick = Int where 0 <= it <= 2  // One of the crews, counting round if there are fewer.

// Which course they ask for. The button is always for the next.
type Aim = next | one_lower | one_higher

type Work =
  | glance(Person)
  | record_unseen(Person, Part)  // From whatever their screen last showed.
  | record(Person, Part)
  | record_each_part(Person)
  | record_whole_unseen(Person, Aim)
  | record_whole(Person)
  | strip(Pick, courses_down: Few)
  | restart

type Back = Int where 0 <= it <= 7  // A line, counting back from one past the end of the sheet.

type Remedy =
  | flag(Person, Back)  // On whichever sheet they last opened.
  | answer(Person, Pick)
  | correct(Part, courses_down: Few)
  | correct_unseen(Person, Part, courses_down: Few)

type Upheaval =
  | visit(Person, Pick)  // They open a sheet, which may be another crew's.
  | strip_unseen(Person, courses_down: Few)
  | move(Person, Pick)
  | take_off(Person)
  | disable_briefly(Person)
  | rename(Person, like: Person)
  | set_out(Name, Few)
  | replan(Pick, Few)
  | rename_crew(Pick, Name)
  | file(Pick)
  | restore(Pick)

// Someone's phone, with the sheet that it last showed, and the model's crew as it was then.
data Phone { client: TestClient, id: Text, crew: Int = 0, seen: Survey, known: ModelCrew }

data Day { phones: List<Phone>, model: Model }

// Ann and Bo are the Gate crew, and Cy is waiting for a place.
fn begin_day() -> Day {
  site = open_site()
  (seen, known) =
    (survey(site.ida, site.gate), ModelCrew { id: site.gate, name: "Gate", planned: 8 })
  clients = [site.ann, site.bo, invited("cy").0, copy site.ida]
  phones = Person.all.map(who => Phone {
    client: clients[Int(who)],
    id: id_of(site.ida, who.name),
    seen,
    known,
  })

  var model = Model { crews: [known] }
  model.places[:ann] = 0
  model.places[:bo] = 0
  Day { phones, model }
}

fn Day.client(self, who: Person) -> TestClient { @phones[Int(who)].client }
fn Day.picked(self, pick: Pick) -> Int { pick % @model.crews.size }

// ## On the wall

fn Day.work(edit self, step: Work) {
  match step {
    :glance(who) => @open_own_sheet(who)
    :record_unseen(who, part) => @press(who, part)
    :record(who, part) => {
      @open_own_sheet(who)
      @press(who, part)
    }
    :record_each_part(who) => {
      @open_own_sheet(who)
      for part in Part.all { @press(who, part) }
    }
    :record_whole_unseen(who, aim) => @press_whole(who, aim)
    :record_whole(who) => {
      @open_own_sheet(who)
      @press_whole(who, :next)
    }
    :strip(pick, courses_down) => {
      @open_sheet(:ida, @picked(pick))
      @order(:ida, courses_down)
    }
    :restart => {
      kill()
      start([])
    }
  }
}

fn Day.open_own_sheet(edit self, who: Person) {
  @open_sheet(who, @model.places.get(who) else @phones[Int(who)].crew)
}

fn Day.open_sheet(edit self, who: Person, crew: Int) {
  known = copy @model.crews[crew]
  call = Server.sheets.sheet(known.id)
  if not @model.is_on_course(who) {
    expect @client(who).send(call) fails e and e.kind is :forbidden
    return
  }

  sheet = @client(who).send(call)
  expect sheet.may_record == (@model.places.get(who) == crew)
  expect sheet.may_lower == (who == :ida and not known.is_filed)
  @phones[Int(who)] = Phone { ..@phones[Int(who)], crew, seen: sheet.survey, known }
}

fn Day.press(edit self, who: Person, part: Part) {
  Phone { client, crew, seen, known, .. } = copy @phones[Int(who)]
  now = copy @model.crews[crew]
  course: Course = known.height(part) + 1
  call = Server.walls.record(now.id, seen.report(part, course))
  if @model.places.get(who) != crew {
    expect client.send(call) fails e and e.kind is :forbidden
  } else if known.orders != now.orders
      or known.times_corrected(part) != now.times_corrected(part)
      or course > now.planned {
    expect client.send(call) fails e and e.kind is :invalid
  } else if now.stone(part, course) is some(stone) {
    expect client.send(call) is :already_counted(author)
      and author.in_words() == @model.credit(stone.author)
  } else {
    expect client.send(call) == :counted
    @model.crews[crew].lay(part, course, @model.signer(who))
  }
}

fn Day.press_whole(edit self, who: Person, aim: Aim) {
  Phone { client, crew, seen, known, .. } = copy @phones[Int(who)]
  now = copy @model.crews[crew]
  course: Course = match aim {
    :next => known.score() + 1
    :one_lower => max(1, known.score())
    :one_higher => known.score() + 2
  }

  missing = [Part.near, Part.far, Part.hearting].filter(part => now.stone(part, course) is none)
  if @model.places.get(who) != crew {
    expect lay_whole(client, seen, course) fails e and e.kind is :forbidden
  } else if missing.is_empty() {
    expect not lay_whole(client, seen, course)
  } else if known.orders != now.orders
      or missing.any(part => known.times_corrected(part) != now.times_corrected(part))
      or course > now.planned
      or course > now.score() + 1 {
    expect lay_whole(client, seen, course) fails e and e.kind is :invalid
  } else {
    expect lay_whole(client, seen, course)
    for part in missing { @model.crews[crew].lay(part, course, @model.signer(who)) }
  }
}

fn Day.order(edit self, who: Person, courses_down: Few) {
  Phone { client, crew, seen, known, .. } = copy @phones[Int(who)]
  now = copy @model.crews[crew]
  (kept, reason) = (max(0, known.top() - courses_down), "Fault {now.line_count()}")
  call = Server.walls.strip(Seen.of(seen), kept, reason)
  if who != :ida {
    expect client.send(call) fails e and e.kind is :forbidden
  } else if known.line_count() != now.line_count() {
    expect client.send(call) fails e and e.message.contains("has changed since you saw it")
  } else if now.is_filed or now.stones.is_empty() {
    expect client.send(call) fails e and e.kind is :invalid
  } else {
    client.send(call)
    @model.crews[crew].strip(kept, reason, @model.signer(who))
  }
}

// ## Putting it right

fn Day.remedy(edit self, step: Remedy) {
  match step {
    :flag(who, back) => @flag(who, back)
    :answer(who, pick) => @answer(who, pick)
    :correct(part, courses_down) => {
      @open_sheet(:ida, @phones[Int(Person.ida)].crew)
      @correct(:ida, part, courses_down)
    }
    :correct_unseen(who, part, courses_down) => @correct(who, part, courses_down)
  }
}

fn Day.flag(edit self, who: Person, back: Back) {
  Phone { client, crew, known, .. } = copy @phones[Int(who)]
  (now, line) = (copy @model.crews[crew], known.line_count() + 1 - back)
  call = Server.flags.raise(now.id, line)
  if @model.places.get(who) != crew {
    expect client.send(call) fails e and e.kind is :forbidden
  } else if not now.stones.any(stone => stone.line == line) {
    expect client.send(call) fails e and e.kind is :invalid
  } else if now.flags.get(line) is some(earlier) {
    expect client.send(call) is :already_flagged(author)
      and author.in_words() == @model.credit(earlier.author)
  } else {
    expect client.send(call) == :flagged
    @model.crews[crew].flags[line] = Flag { author: @model.signer(who) }
  }
}

// They pick one of the sheet's latest flags, open or not, or else line 1.
fn Day.answer(edit self, who: Person, pick: Pick) {
  Phone { client, crew, .. } = copy @phones[Int(who)]
  now = copy @model.crews[crew]
  line = now.flags.keys().reversed().get(pick) else 1
  call = Server.flags.let_stand(now.id, line)
  if who != :ida {
    expect client.send(call) fails e and e.kind is :forbidden
  } else if now.flags.get(line) is some(flag) and flag.is_open {
    client.send(call)
    @model.crews[crew].flags[line] = Flag { ..flag, answerer: @model.signer(who), is_open: false }
  } else {
    expect client.send(call) fails e and e.kind is :invalid
  }
}

fn Day.correct(edit self, who: Person, part: Part, courses_down: Few) {
  Phone { client, crew, seen, known, .. } = copy @phones[Int(who)]
  now = copy @model.crews[crew]
  (kept, reason) = (max(0, known.height(part) - courses_down), "Slip {now.line_count()}")
  call = Server.walls.correct(Seen.of(seen), part, kept, reason)
  if who != :ida {
    expect client.send(call) fails e and e.kind is :forbidden
  } else if known.line_count() != now.line_count() {
    expect client.send(call) fails e and e.message.contains("has changed since you saw it")
  } else if now.is_filed or now.height(part) == 0 {
    expect client.send(call) fails e and e.kind is :invalid
  } else {
    client.send(call)
    @model.crews[crew].correct(part, kept, reason, @model.signer(who))
  }
}

// ## In the office

fn Day.upheave(edit self, step: Upheaval) {
  ida = @client(:ida)
  match step {
    :visit(who, pick) => @open_sheet(who, @picked(pick))
    :strip_unseen(who, courses_down) => @order(who, courses_down)
    :move(who, pick) => {
      crew = @picked(pick)
      call = Server.people.place(@phones[Int(who)].id, @model.crews[crew].id)
      if @model.crews[crew].is_filed {
        expect ida.send(call) fails e and e.kind is :invalid
      } else {
        ida.send(call)
        @model.places[who] = crew
      }
    }
    :take_off(who) => {
      ida.send(Server.people.place(@phones[Int(who)].id, none))
      _ = @model.places.swap_remove(who)
    }
    :disable_briefly(who) => if who != :ida {
      for is_disabled in [true, false] {
        ida.send(Server.people.set_disabled(@phones[Int(who)].id, is_disabled))
      }

      @phones[Int(who)].client = signed_in(who.name)
      _ = @model.places.swap_remove(who)
    }
    :rename(who, like) => {
      _ = @client(who).send(Server.account.rename(Edit.of(@model.name_of(who), like.name)))
      @model.names[Int(who)] = like.name
    }
    :set_out(name, planned) => if @model.is_name_taken(name.text, "") {
      expect set_out(ida, name.text, planned) fails e and e.kind is :invalid
    } else {
      @model.crews.push(ModelCrew {
        id: set_out(ida, name.text, planned),
        name: name.text,
        planned,
      })
    }
    :replan(pick, planned) =>
      @edit_crew(@picked(pick), copy @model.crews[@picked(pick)].name, planned)
    :rename_crew(pick, name) =>
      @edit_crew(@picked(pick), name.text, @model.crews[@picked(pick)].planned)
    :file(pick) => {
      crew = @picked(pick)
      call = Server.crews.file(Seen.of(ida.send(Server.crews.list())[crew]))
      if @model.crews[crew].flags.any((_, flag) => flag.is_open) {
        expect ida.send(call) fails e and e.message.contains("has an open flag")
      } else {
        ida.send(call)
        @model.crews[crew].is_filed = true
        @model.places.retain((_, place) => place != crew)
      }
    }
    :restore(pick) => {
      ModelCrew { id, name, .. } = copy @model.crews[@picked(pick)]
      if @model.is_name_taken(name, id) {
        expect ida.send(Server.crews.restore(id)) fails e and e.kind is :invalid
      } else {
        ida.send(Server.crews.restore(id))
        @model.crews[@picked(pick)].is_filed = false
      }
    }
  }
}

fn Day.edit_crew(edit self, crew: Int, name: Text, planned: Planned) {
  now = copy @model.crews[crew]
  call =
    Server.crews.update(now.id, Edit.of(job_for(now.name, now.planned), job_for(name, planned)))
  if now.is_filed or planned < now.top() or @model.is_name_taken(name, now.id) {
    expect @client(:ida).send(call) fails e and e.kind is :invalid
  } else {
    _ = @client(:ida).send(call)
    @model.crews[crew] = ModelCrew { ..now, name, planned }
  }
}

// ## Comparing

fn Day.compare_board(self, who: Person) {
  shown = @client(who).send(Server.board.standings())
  expect (shown is not none) == @model.is_on_course(who)
  rows = shown else return
  in_words = rows.map(
    row => board_row(
      "{if row.place.is_shared { "=" } else { "" }}{row.place.number}",
      row.job.name,
      Part.all.map(part => Int(row.wall.height(part))),
      row.wall.score(),
      row.job.planned,
      row.members,
      row.stamp.map(stamp => Text("{stamp.reason} to {stamp.course} by {stamp.author.in_words()}")),
      row.flagged.map(laid => Text("{laid.part.name} {laid.course}")),
    )
  )

  expect in_words == @model.board()
  own_id = @model.places.get(who).map(crew => copy @model.crews[crew].id)
  expect rows.all(row => row.is_own == (own_id == row.id))
}

fn Day.compare_sheet(self, crew: ModelCrew) {
  viewer = @client(:ida)
  expect viewer.send(Server.history.entries(crew.id)).map(entry_in_words) == crew.history(@model)
  credited = viewer.send(Server.sheets.sheet(crew.id)).top_courses.map(top => top.author.in_words())
  top_stones = Part.all.filter_map(part => crew.stone(part, crew.height(part)))
  expect credited == top_stones.map(stone => @model.credit(stone.author))
}

fn entry_in_words(entry: Entry) -> Text {
  var words: Text = match entry.event {
    :laid(part, course) => "{entry.author.in_words()}: {part.name} {course}"
    :stripped(course, reason) => "{entry.author.in_words()}: down to {course}, {reason}"
    :corrected(part, course, reason) =>
      "{entry.author.in_words()}: {part.name} to {course}, {reason}"
  }

  if entry.struck_out is some(strike) {
    words.add(", {if strike.is_correction { "corrected" } else { "stripped" }} at {strike.line}")
  }

  if entry.flag is some(flag) {
    words.add(", flagged by {flag.raised.author.in_words()}")
    if flag.answer is some(answer) { words.add(", stands by {answer.author.in_words()}") }
  }

  words
}

fn Day.compare(self, who: Person) {
  @compare_board(who)
  for crew in @model.crews { @compare_sheet(crew) }
}

test "the board and the history match a list of stones" (steps: [Work; 30]) with scenarios {
  set_time_limit(2m)
  play(() => {
    var day = begin_day()

    // With everyone on one crew, their reports cross more often.
    for who in [Person.cy, :ida] { day.upheave(:move(who, 0)) }
    for step in steps {
      day.work(step)
      day.compare(:bo)
    }
  })
}

test "they still match while people move, plans change and crews are filed" (
  rounds: [(Upheaval, [Work; 2]); 16],
) with scenarios {
  set_time_limit(2m)
  play(() => {
    var day = begin_day()
    day.upheave(:set_out(:beck, 3))
    day.upheave(:move(:cy, 1))
    for (upheaval, steps) in rounds {
      day.upheave(upheaval)
      for who in Person.all { day.compare_board(who) }
      for step in steps {
        day.work(step)
        day.compare(:ida)
      }
    }
  })
}

test "everyone is credited with their own work, however they swap names" (
  rounds: [(Person, Person, Part, Work); 10],
) with scenarios {
  set_time_limit(2m)
  play(() => {
    var day = begin_day()
    for who in [Person.cy, :ida] { day.upheave(:move(who, 0)) }
    for (who, like, part, step) in rounds {
      day.upheave(:rename(who, like))
      day.work(:record(who, part))
      day.work(step)
      day.compare(:bo)
    }
  })
}

test "they still match while courses are flagged, answered for and corrected" (
  rounds: [(Upheaval?, [(Work, Remedy); 3]); 10],
) with scenarios {
  set_time_limit(2m)
  play(() => {
    var day = begin_day()
    for who in [Person.cy, :ida] { day.upheave(:move(who, 0)) }
    for who in Person.all { day.work(:record_each_part(who)) }
    for (upheaval, steps) in rounds {
      if upheaval is some(step) { day.upheave(step) }
      for (work, remedy) in steps {
        day.work(work)
        day.remedy(remedy)
        day.compare(:ida)
      }
    }
  })
}
