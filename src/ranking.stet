// The crews' places on the board. Those who tie share one, and the next is skipped: 1, =2, =2, 4.

pub data Place { number: Int, is_shared: Bool }

// `scores` has every crew's, including this one's.
pub fn place_among(scores: [Int], score: Int) -> Place {
  Place {
    number: scores.count(other => other > score) + 1,
    is_shared: scores.count(other => other == score) > 1,
  }
}

// No crew is placed level with or behind one that has scored less.
pub proof fn higher_score_is_ahead(scores: [Int], higher: Int, lower: Int) {
  claim if scores.has(higher) and higher > lower {
    place_among(scores, higher).number < place_among(scores, lower).number
  }
}

test "crews that tie share a place, and the next is skipped" {
  scores = [3, 5, 0, 3]
  places = scores.map(score => place_among(scores, score))
  expect places.map(place => place.number) == [2, 1, 4, 2]
  expect places.map(place => place.is_shared) == [true, false, false, true]
}
