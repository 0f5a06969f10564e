fn courses(wall: Wall, part: Part, condition: Condition) -> List<Int> {
  blocks = Profile(10).blocks(wall, none)
  blocks.filter(it => it.part == part and it.condition == condition).map(it => Int(it.course))
}

fn corners(outline: Str) -> List<(F64, F64)> {
  outline.replace("M", "").replace("Z", " ").replace("L", " ").words().list().map(pair => {
    (x, y) = pair.cut(',')
    (x.to_float() else panic("no x"), y?.to_float() else panic("no y"))
  })
}

test "only the part that holds a crew back is drawn with a gap, up to the top of the wall" {
  raced = Wall { near: 4, hearting: 1, far: 2 }
  expect courses(raced, :near, :counted) == [1] and courses(raced, :near, :uncounted) == [2, 3, 4]
  expect courses(raced, :hearting, :missing) == [2, 3, 4]
  expect courses(raced, :far, :uncounted) == [2] and courses(raced, :far, :missing).is_empty()
}

test "every stone is drawn in its own course, and on its own side" (planned: Course, wall: Wall) {
  profile = Profile(planned)
  for block in profile.blocks(wall.stripped_to(planned), none) {
    for (x, y) in corners(block.outline) {
      expect 0.0 < profile.level(block.course) <= y <= profile.level(block.course - 1)
      expect match block.part {
        :near => 35.0 < x < 90.0
        :hearting => 78.0 < x < 122.0
        :far => 110.0 < x < 165.0
      }
    }
  }
}
