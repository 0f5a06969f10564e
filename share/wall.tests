fn holding_back(wall: Wall) -> List<Part> { Part.all.filter(part => wall.is_held_back_by(part)) }

test "the score is the lowest part, whichever that is" {
  expect Wall { near: 2, hearting: 5, far: 4 }.score() == 2
  expect Wall { near: 9, hearting: 0, far: 9 }.score() == 0
  expect Wall { near: 4, hearting: 5, far: 3 }.score() == 3
}

test "only the lowest parts hold a crew back, and none does on a level wall" {
  expect holding_back(Wall { near: 6, hearting: 2, far: 4 }) == [:hearting]
  expect holding_back(Wall { near: 3, hearting: 2, far: 2 }) == [:hearting, :far]
  expect holding_back(Wall { near: 3, hearting: 3, far: 3 }).is_empty()
  expect holding_back(Wall {}).is_empty()
}

test "a strip lowers what stood above the course, and doesn't raise what stood below" {
  raced = Wall { near: 7, hearting: 2, far: 4 }
  expect raced.stripped_to(4) == Wall { near: 4, hearting: 2, far: 4 }
  expect raced.stripped_to(3) == Wall { near: 3, hearting: 2, far: 3 }
  expect raced.stripped_to(0) == Wall {}
}
