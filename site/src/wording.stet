// How the screens put things into words.
import locale
import ../../share/wall { Course, Height, Part, Wall }
import ../../src/ranking { Place }

pub fn heights(wall: Wall) -> Text {
  Part.all.map(part => "{part.noun} {wall.height(part)}").join(", ")
}

pub fn progress(wall: Wall, planned: Course) -> Text {
  if wall.score() == planned { return "Finished" }
  if wall.top() == 0 { return "Not started" }
  if wall.is_level() { return "Level" }
  "Held back by {names_of(Part.all.filter(part => wall.is_held_back_by(part)))}"
}

// What recording this course would do for the crew's score.
pub fn outlook(wall: Wall, part: Part, course: Course) -> Text {
  raised = wall.raised_to(part, course)
  if raised.score() > wall.score() {
    return "Course {course} brings your score to {raised.score()}."
  }

  lowest = names_of(Part.all.filter(other => raised.is_held_back_by(other)))
  lead = course - raised.score()
  if lead == 1 {
    return "Course {course} will count once you've brought up {lowest}."
  }

  "Course {course} is {lead} above {lowest}, and adds nothing to your score."
}

// What a strip or a correction takes off a wall, part by part.
pub fn losses(wall: Wall, left: Wall) -> Text {
  var amounts = List<Text>()
  for part in Part.all {
    lost = wall.height(part) - left.height(part)
    if lost <= 0 { continue }
    amount = if amounts.is_empty() { lost.with_noun("course", "courses") } else { "{lost}" }
    amounts.push("{amount} of the {part.noun}")
  }

  if amounts.is_empty() { "nothing" } else { locale.list(amounts) }
}

// What an instructor is told before she lowers a wall.
pub fn forecast(wall: Wall, left: Wall) -> Text {
  change = if left.score() == wall.score() { "stays at" } else { "drops from {wall.score()} to" }
  "Takes off {losses(wall, left)}. The score {change} {left.score()}."
}

fn names_of(parts: [Part]) -> Text {
  if parts == [:near, :far] { "both faces" } else { "the {parts.map(it => it.noun).join(" and ")}" }
}

// `locale.list` would put a comma before "and" for some readers.
pub fn each_of(parts: [Part]) -> Text {
  var words = ""
  for i, part in parts {
    if i > 0 {
      words.add(if i == parts.size - 1 { " and " } else { ", " })
    }

    words.add("the {part.noun}")
  }

  words
}

pub fn level_name(course: Height) -> Text {
  if course == 0 { "the ground" } else { "course {course}" }
}

pub fn place(rank: Place) -> Text {
  if rank.is_shared { "={rank.number}" } else { "{rank.number}" }
}

// Sheets are kept for years, so even this year's dates have their year.
pub fn when(at: Moment) -> Text { locale.date_time(at) }

test "a wall's progress names what's holding it back" {
  expect progress(Wall {}, 4) == "Not started"
  expect progress(Wall { near: 1 }, 4) == "Held back by the hearting and far face"
  expect progress(Wall { near: 2, hearting: 3, far: 2 }, 4) == "Held back by both faces"
  expect progress(Wall { near: 4, hearting: 4, far: 3 }, 4) == "Held back by the far face"
  expect progress(Wall { near: 3, hearting: 3, far: 3 }, 4) == "Level"
  expect progress(Wall { near: 4, hearting: 4, far: 4 }, 4) == "Finished"
}

test "a trainee is told what a course would do for their score" {
  expect outlook(Wall { near: 3, far: 1 }, :hearting, 1) == "Course 1 brings your score to 1."
  expect outlook(Wall {}, :hearting, 1) == "Course 1 will count once you've brought up both faces."
  expect outlook(Wall { near: 2 }, :far, 1)
    == "Course 1 will count once you've brought up the hearting."
  expect outlook(Wall { near: 1, hearting: 1 }, :near, 2)
    == "Course 2 is 2 above the far face, and adds nothing to your score."
}
