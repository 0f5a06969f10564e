// Plays random days on the real server, from screens that are often out of date, and compares the
// board and the history with a plain model that keeps a list of the stones in the wall.
import calls { Seen }
import server/scenarios { TestClient, kill, start }
import ../share/wall { Course, Part }
import ./board
import ./history
import ./main { play }
import ./state { Report }
import ./walls { Survey, open_site, survey }

type Trainee = ann | bo
type Few = Int where 1 <= it <= 3

type Step =
  | glance(Trainee)
  | record_unseen(Trainee, Part)  // From whatever their screen last showed.
  | record(Trainee, Part)
  | lay_whole_course(Trainee)
  | strip(courses_down: Few)
  | restart

type Model { stones: List<(Part, Int)> = [], strips: Int = 0, lines: Int = 0 }

fn Model.height(self, part: Part) -> Int { @stones.count(stone => stone.0 == part) }

fn Model.score(self) -> Int {
  var whole = 0
  while Part.all.all(part => @stones.has((part, whole + 1))) { whole += 1 }
  whole
}

// A trainee's phone, with what it last showed and how many strips there had been by then.
type Phone { client: TestClient, seen: Survey, strips_seen: Int = 0 }

fn Phone.refresh(edit self, model: Model) {
  @seen = survey(@client, @seen.crew_id)
  @strips_seen = model.strips
}

fn Phone.press(self, part: Part, edit model: Model) {
  course: Course = @seen.wall.height(part) + 1
  call = Server.walls.record(@seen.crew_id, Report { part, course, last_strip: @seen.last_strip })
  if @strips_seen != model.strips or course > 8 {
    expect @client.send(call) fails e and e.kind is :invalid
  } else if model.stones.has((part, course)) {
    expect @client.send(call) is :already_counted(_)
  } else {
    expect @client.send(call) is :counted
    model.stones.push((part, course))
    model.lines += 1
  }
}

fn strip_down(instructor: TestClient, crew_id: Str, courses_down: Int, edit model: Model) {
  highest = model.stones.map(stone => stone.1).max() else return
  kept = max(0, highest - courses_down)
  instructor.send(Server.walls.strip(Seen.of(survey(instructor, crew_id)), kept, "Loose"))
  model.stones.retain(stone => stone.1 <= kept)
  model.strips += 1
  model.lines += 1
}

fn compare(viewer: TestClient, crew_id: Str, model: Model) {
  shown = viewer.send(Server.board.standings())?.first()?.wall else panic("it's on the board")
  expect shown.score() == model.score()
  expect Part.all.all(part => shown.height(part) == model.height(part))

  entries = viewer.send(Server.history.entries(crew_id)).reversed()
  not_struck_out = entries.filter_map(entry => match entry.event {
    :laid(part, course) if entry.stripped_at is none => some((part, Int(course)))
    else => none
  })

  expect entries.size == model.lines and not_struck_out == model.stones
}

test "the board and the history match a list of stones" (steps: [Step; 30]) with scenarios {
  set_time_limit(2m)
  play(() => {
    site = open_site()
    bare = survey(site.ida, site.gate)
    var phones = [Phone { client: site.ann, seen: bare }, Phone { client: site.bo, seen: bare }]
    var model = Model {}
    for step in steps {
      match step {
        :glance(who) => phones[Int(who)].refresh(model)
        :record_unseen(who, part) => phones[Int(who)].press(part, edit model)
        :record(who, part) => {
          phones[Int(who)].refresh(model)
          phones[Int(who)].press(part, edit model)
        }
        :lay_whole_course(who) => {
          phones[Int(who)].refresh(model)
          for part in Part.all { phones[Int(who)].press(part, edit model) }
        }
        :strip(courses_down) => strip_down(site.ida, site.gate, courses_down, edit model)
        :restart => {
          kill()
          start([])
        }
      }

      compare(site.bo, site.gate, model)
    }
  })
}
