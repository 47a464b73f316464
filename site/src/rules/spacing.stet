// Keeps a row of labels apart.

// Gives each label a place along the row, as near to its point as the labels before it allow. None
// is to the left of its point, so the lines that join them to a falling curve never cross.
pub fn spread(points: [Int], from: Int, gap: Size) -> List<Int> {
  claim result.size == points.size

  // No label covers another, and they're in the order of their points.
  claim every later in 0..result.size {
    every earlier in 0..later { result[earlier] + gap <= result[later] }
  }

  // A label only leaves its point to make room.
  claim every at, place in result {
    place >= points[at]
      and place >= from
      and (place == points[at] or place == if at == 0 { from } else { result[at - 1] + gap })
  }

  var places = List<Int>()
  for point in points {
    first_free = if places.last() is some(last) { last + gap } else { from }
    places.push(max(point, first_free))
  }

  places
}

expect spread([], 12, 24) == []
expect spread([0, 0, 100, 110, 150], 12, 24) == [12, 36, 100, 124, 150]
