// The two ways that an instructor lowers a wall.
import ../../share/wall { Height, Part, Wall }

// Each holds the course that's left standing.
pub type Lowering = strip(course: Height) | correction(part: Part, course: Height)

pub fn Lowering.leaves(self, wall: Wall) -> Wall {
  match self {
    :strip(course) => wall.stripped_to(course)
    :correction(part, course) => wall.corrected_to(part, course)
  }
}
