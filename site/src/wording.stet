// How the screens put things into words.
import locale
import ../../share/wall { Course, Height, Part, Wall }
import ../../src/ranking { Place }

pub fn heights(wall: Wall) -> Text {
  Part.all.map(part => "{part.noun} {wall.height(part)}").join(", ")
}

pub fn progress(wall: Wall, planned: Course) -> Text {
  if wall.score() == planned { return "Finished" }
  if wall.top() == 0 { return "Not started" }
  if wall.is_level() { return "Level" }
  lagging = Part.all.filter(part => wall.is_held_back_by(part))
  if lagging == [:near, :far] { return "Held back by both faces" }
  "Held back by the {lagging.map(part => part.noun).join(" and ")}"
}

pub fn level_name(course: Height) -> Text {
  if course == 0 { "the ground" } else { "course {course}" }
}

pub fn place(rank: Place) -> Text {
  if rank.is_shared { "={rank.number}" } else { "{rank.number}" }
}

pub fn when(at: Moment) -> Text {
  "{locale.moment_date(at, :month_and_day)}, {locale.moment_time(at)}"
}

test "a wall's progress names what's holding it back" {
  expect progress(Wall {}, 4) == "Not started"
  expect progress(Wall { near: 1 }, 4) == "Held back by the hearting and far face"
  expect progress(Wall { near: 2, hearting: 3, far: 2 }, 4) == "Held back by both faces"
  expect progress(Wall { near: 4, hearting: 4, far: 3 }, 4) == "Held back by the far face"
  expect progress(Wall { near: 3, hearting: 3, far: 3 }, 4) == "Level"
  expect progress(Wall { near: 4, hearting: 4, far: 4 }, 4) == "Finished"
}
