// The shapes in a wall's cross-section. The near face is on the left, and y runs down the page.
import ../../share/wall { Course, Part, Wall }

pub const centre = 100.0
pub const ground = 150.0

const tallest_wall = 128.0
const thickest_course = 17.0
const half_base = 60.0
const batter = 0.2  // How far a face leans in for each unit that it rises.
const hearting_share = 0.36
const joint = 0.7

// A course that's `missing` is one that the part holding the crew back still needs. One that's
// `condemned` comes down in a strip or a correction.
pub type Condition = counted | uncounted | missing | condemned

// One course of one part. `outline` is an SVG path.
pub data Block { part: Part, course: Course, condition: Condition, outline: Text }

// `left` is what such an order leaves standing. Returns none where there's nothing to draw.
pub fn condition_of(wall: Wall, part: Part, course: Course, left: Wall?) -> Condition? {
  claim (result is some(:counted | :uncounted | :condemned)) == (course <= wall.height(part))
  claim if left is none { (result == :counted) == (course <= wall.score()) }
  claim if left is some(kept) {
    (result == :condemned) == (kept.height(part) < course <= wall.height(part))
  }

  if course > wall.height(part) {
    is_needed = left is none and wall.is_held_back_by(part) and course <= wall.top()
    return if is_needed { :missing } else { none }
  }

  if left is some(kept) and course > kept.height(part) { return :condemned }
  if course <= wall.score() { :counted } else { :uncounted }
}

// The scale of one drawing. A wall of many courses gets thinner ones, so that it fits.
pub type Profile { planned: Course, course_height: F64 }

pub fn Profile.new(planned: Course) -> Profile {
  Profile { planned, course_height: min(thickest_course, tallest_wall / F64(planned)) }
}

// The y of the top of this course.
pub fn Profile.level(self, course: Int) -> F64 { ground - F64(course) * @course_height }

pub fn Profile.blocks(self, wall: Wall, left: Wall?) -> List<Block> {
  var blocks = List<Block>()
  for course in 1..=wall.top() {
    for part in Part.all {
      condition = condition_of(wall, part, course, left) else continue
      outline = if condition is :missing { @gap(part, course) } else { @stones(part, course) }
      blocks.push(Block { part, course, condition, outline })
    }
  }

  blocks
}

// The outline of the wall as it's planned, which a waller would set out with a wooden frame.
pub fn Profile.frame(self) -> Text {
  top = @level(@planned)
  reach = half_width(top)
  polygon([(-half_base, ground), (-reach, top), (reach, top), (half_base, ground)])
}

// The half-round stone that finishes a wall.
pub fn Profile.cope(self) -> Text {
  top = @level(@planned) - joint
  reach = half_width(top)
  polygon([
    (-reach, top),
    (-reach * 0.85, top - 11.0),
    (-reach * 0.35, top - 18.0),
    (reach * 0.3, top - 19.0),
    (reach * 0.88, top - 10.0),
    (reach, top),
  ])
}

fn half_width(y: F64) -> F64 { half_base - (ground - y) * batter }

// Where a part starts and ends across the wall, as shares of its half width.
table span(part: Part) -> (F64, F64) {
  :near     => (-1.0, -hearting_share)
  :hearting => (-hearting_share, hearting_share)
  :far      => (hearting_share, 1.0)
}

fn Profile.gap(self, part: Part, course: Course) -> Text {
  ((left, right), top, bottom) = (span(part), @level(course) + joint, @level(course - 1) - joint)
  polygon([
    (left * half_width(bottom) + joint, bottom),
    (left * half_width(top) + joint, top),
    (right * half_width(top) - joint, top),
    (right * half_width(bottom) - joint, bottom),
  ])
}

fn Profile.stones(self, part: Part, course: Course) -> Text {
  (top, bottom) = (@level(course) + joint, @level(course - 1) - joint)
  match part {
    :near => face_stone(-1.0, top, bottom, seed: course)
    :hearting => packing(top, bottom, seed: course)
    :far => face_stone(1.0, top, bottom, seed: course + 50)
  }
}

// A face stone is laid with its length into the wall, and tapers toward the hearting.
fn face_stone(side: F64, top: F64, bottom: F64, seed: Int = 0) -> Text {
  thickness = bottom - top
  tail = half_width(bottom) * hearting_share + joint
  polygon([
    (side * (half_width(bottom) - 1.5), bottom),
    (side * (half_width(bottom) + wobble(seed)), bottom - thickness * 0.3),
    (side * (half_width(top) + wobble(seed + 1) - 1.0), top),
    (side * (tail + 3.0 + 6.0 * wobble(seed + 2)), top + thickness * 0.14 * wobble(seed + 3)),
    (side * tail, top + thickness * (0.35 + 0.3 * wobble(seed + 4))),
    (side * (tail + 1.0 + 3.0 * wobble(seed + 5)), bottom),
  ])
}

// A row of small stones, or two rows if the course is thick enough to show them.
fn packing(top: F64, bottom: F64, seed: Int = 0) -> Text {
  rows = if bottom - top > 9.0 { 2 } else { 1 }
  (reach, height) = (half_width(bottom) * hearting_share, (bottom - top) / F64(rows))
  var outline = ""
  for row in 0..rows {
    count = 3 + (seed + row) % 2
    width = 2.0 * reach / F64(count)
    for i in 0..count {
      (left, y) = (F64(i) * width - reach, top + F64(row) * height)
      outline.add(lump(left, y, width, height, seed * 31 + row * 7 + i))
    }
  }

  outline
}

fn lump(left: F64, top: F64, width: F64, height: F64, seed: Int) -> Text {
  polygon([
    (left + joint, top + height * (0.3 + 0.4 * wobble(seed))),
    (left + width * (0.2 + 0.4 * wobble(seed + 1)), top + 0.3),
    (left + width - joint, top + height * 0.35 * wobble(seed + 2)),
    (left + width * (0.75 + 0.2 * wobble(seed + 3)), top + height - 0.3),
    (left + width * 0.2, top + height - 0.3),
  ])
}

// A number from 0 to 1 that looks random. It's always the same, so a stone keeps its shape.
fn wobble(seed: Int) -> F64 { F64((seed * seed * 37 + seed * 11) % 23) / 22.0 }

// Each x is measured from the wall's centre line.
fn polygon(corners: [(F64, F64)]) -> Text {
  "M{corners.map(((x, y)) => "{(centre + x).to_fixed(1)},{y.to_fixed(1)}").join("L")}Z"
}
