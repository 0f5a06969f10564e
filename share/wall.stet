// A stretch of wall, and how it's scored. The server and the page both use this.

// The parts are in the order that they stand across the wall.
pub table Part | label: Str  | noun: Str {
  near         | "Near face" | "near face"
  hearting     | "Hearting"  | "hearting"
  far          | "Far face"  | "far face"
}

// A waller puts up both faces of a course before its hearting.
pub const building_order: [Part] = [:near, :far, :hearting]

pub const max_courses = 30

// How many courses stand, which is also the number of the top one. The ground is 0.
pub type Height = Int where 0 <= it <= max_courses, "Choose a course from 0 to 30."

pub type Course = Int where 1 <= it <= max_courses, "Choose a course from 1 to 30."

pub data Wall { near: Height = 0, hearting: Height = 0, far: Height = 0 }

pub fn Wall.height(self, part: Part) -> Height {
  match part {
    :near => @near
    :hearting => @hearting
    :far => @far
  }
}

pub fn Wall.score(self) -> Height {
  // A course counts if both faces and the hearting are up to it, and not otherwise.
  claim every course: Int {
    (course <= result) == (course <= @near and course <= @hearting and course <= @far)
  }

  min(@near, min(@hearting, @far))
}

pub fn Wall.top(self) -> Height {
  claim every course: Int {
    (course <= result) == (course <= @near or course <= @hearting or course <= @far)
  }

  max(@near, max(@hearting, @far))
}

pub fn Wall.is_level(self) -> Bool { @score() == @top() }

// Whether this part is keeping a course that's been started from counting.
pub fn Wall.is_held_back_by(self, part: Part) -> Bool {
  claim result
    == (every other: Part { @height(part) <= @height(other) }
      and any other: Part { @height(part) < @height(other) })

  @height(part) == @score() and not @is_level()
}

// In the order that they're built.
pub fn Wall.parts_lacking(self, course: Course) -> List<Part> {
  claim every part: Part { result.has(part) == (@height(part) < course) }

  building_order.filter(part => @height(part) < course)
}

// How many courses this wall has that the other lacks, counting each part separately.
pub fn Wall.courses_above(self, other: Wall) -> Int {
  claim (result == 0) == every part: Part { @height(part) <= other.height(part) }
  claim every part: Part { @height(part) - other.height(part) <= result }

  max(0, @near - other.near) + max(0, @hearting - other.hearting) + max(0, @far - other.far)
}

pub fn Wall.raised_to(self, part: Part, course: Height) -> Wall {
  claim result.height(part) == max(course, @height(part))
  claim every other: Part { other == part or result.height(other) == @height(other) }

  match part {
    :near => Wall { ..self, near: max(@near, course) }
    :hearting => Wall { ..self, hearting: max(@hearting, course) }
    :far => Wall { ..self, far: max(@far, course) }
  }
}

// The course itself is left standing.
pub fn Wall.stripped_to(self, course: Height) -> Wall {
  claim every part: Part {
    result.height(part) == if @height(part) > course { course } else { @height(part) }
  }

  // A crew never gains by a strip, and never loses a course that it wasn't told to take down.
  claim min(course, @score()) <= result.score() <= @score()

  Wall { near: min(@near, course), hearting: min(@hearting, course), far: min(@far, course) }
}

// As in a strip, the course itself is left standing.
pub fn Wall.corrected_to(self, part: Part, course: Height) -> Wall {
  claim result.height(part) == min(course, @height(part))
  claim every other: Part { other == part or result.height(other) == @height(other) }

  match part {
    :near => Wall { ..self, near: min(@near, course) }
    :hearting => Wall { ..self, hearting: min(@hearting, course) }
    :far => Wall { ..self, far: min(@far, course) }
  }
}

// For each part, the number of the line that last corrected it, or 0 if none has.
pub data LastCorrections { near: Int = 0, hearting: Int = 0, far: Int = 0 }

pub fn LastCorrections.line_for(self, part: Part) -> Int {
  match part {
    :near => @near
    :hearting => @hearting
    :far => @far
  }
}

pub fn LastCorrections.with_line(self, part: Part, number: Int) -> LastCorrections {
  claim every other: Part {
    result.line_for(other) == if other == part { number } else { @line_for(other) }
  }

  match part {
    :near => LastCorrections { ..self, near: number }
    :hearting => LastCorrections { ..self, hearting: number }
    :far => LastCorrections { ..self, far: number }
  }
}

pub fn LastCorrections.latest(self) -> Int { max(@near, max(@hearting, @far)) }

// Racing upward earns nothing, however high that part goes.
pub proof fn racing_earns_nothing(wall: Wall, part: Part, course: Height) {
  claim if any other: Part { other != part and wall.height(other) <= wall.height(part) } {
    wall.raised_to(part, course).score() == wall.score()
  }
}
