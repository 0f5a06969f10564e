// A made-up day's walling, so that an instructor can try the board before her trainees arrive.
import calls
import server/backend { Staff, Tx }
import ../share/wall { Height, Wall, building_order }
import ./state { Event, Job, Line, Reason, Sample, State }

type Step = build(Wall) | strip(Height, Reason)

data Story { job: Job, hands: List<Text>, steps: List<Step> }

const instructor = "Edith Raistrick"

const stories: List<Story> = [
  Story {
    job: Job { name: "Throughstones", stretch: "Top field, gate to the ash", planned: 10 },
    hands: ["Morag Bell", "Tom Airey", "Priya Nair"],
    steps: [:build(Wall { near: 7, hearting: 7, far: 7 })],
  },
  Story {
    job: Job { name: "Hares", stretch: "Ash tree to the water trough", planned: 10 },
    hands: ["Callum Reid", "Jess Okafor"],
    steps: [
      :build(Wall { near: 6, hearting: 2, far: 3 }),
      :strip(2, "Hollow. I can get my arm in up to the elbow."),
      :build(Wall { near: 8, hearting: 3, far: 6 }),
    ],
  },
  Story {
    job: Job { name: "Lunky Gang", stretch: "Either side of the sheep creep", planned: 10 },
    hands: ["Owen Pryce", "Hana Sato", "Bill Thwaite"],
    steps: [:build(Wall { near: 7, hearting: 6, far: 5 })],
  },
  Story {
    job: Job { name: "Cheek Enders", stretch: "Wall end at the lane", planned: 10 },
    hands: ["Ruth Alderson", "Dev Patel"],
    steps: [
      :build(Wall { near: 5, hearting: 5, far: 5 }),
      :strip(3, "Running joint on the far face. One on two, two on one."),
      :build(Wall { near: 5, hearting: 6, far: 5 }),
    ],
  },
  Story {
    job: Job { name: "Beck Side", stretch: "Low garden wall by the ford", planned: 6 },
    hands: ["Nia Morgan", "Sam Fell"],
    steps: [:build(Wall { near: 6, hearting: 6, far: 6 })],
  },
]

export mutation load(staff: Staff, edit db: State, edit tx: Tx) {
  if not db.crews_on_board(db.staff_viewer(staff)).is_empty() {
    fail calls.invalid("The sample crews can only go on an empty board.")
  }

  var samples = List<Sample>()
  for story in stories {
    samples.push(Sample { id: tx.new_id(), job: story.job, lines: lines_of(story, tx.now) })
  }

  db.add_samples(staff, samples)
}

// The work is spread over the last five hours.
fn lines_of(story: Story, now: Moment) -> List<Line> {
  var lines = List<Line>()
  for step in story.steps {
    for event in events_of(step, wall_after(lines)) {
      author = if event is :laid(_, _) {
        story.hands[lines.size % story.hands.size]
      } else {
        Text(instructor)
      }

      at = now - 5h + 9m * lines.size
      lines.push(Line { at, author_id: "", author, before: wall_after(lines), event })
    }
  }

  lines
}

fn wall_after(lines: [Line]) -> Wall { lines.last()?.after() else Wall {} }

fn events_of(step: Step, standing: Wall) -> List<Event> {
  match step {
    :strip(course, reason) => [:stripped(course, reason)]
    :build(wanted) => courses_between(standing, wanted)
  }
}

fn courses_between(standing: Wall, wanted: Wall) -> List<Event> {
  var events = List<Event>()
  for course in 1..=wanted.top() {
    for part in building_order {
      if standing.height(part) < course <= wanted.height(part) { events.push(:laid(part, course)) }
    }
  }

  events
}
