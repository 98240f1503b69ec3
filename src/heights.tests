type Node = Int where 0 <= it <= 3
data SmallBound { from: Node, to: Node, most: Climb }

fn widen(bounds: [SmallBound]) -> List<Bound> {
  bounds.map(bound => Bound { from: bound.from, to: bound.to, most: bound.most })
}

// Tries all the heights of four nodes, with the first at 0 and the others within three of it.
fn solutions(bounds: [Bound]) -> List<List<Height>> {
  var found = List<List<Height>>()
  for i in 0..7 * 7 * 7 {
    heights: List<Height> = [0, i % 7 - 3, i / 7 % 7 - 3, i / 49 - 3]
    if bounds.all(bound => heights[bound.to] - heights[bound.from] <= bound.most) {
      found.push(heights)
    }
  }

  found
}

test "a contradiction is found just when no heights will do" (small: List<SmallBound>) {
  bounds = widen(small)
  found = find_contradiction(4, bounds)
  expect (found is not none) == solutions(bounds).is_empty()
  if found is some(indexes) { expect is_falling_loop(indexes.map(index => bounds[index])) }
}

test "a falling loop has to be joined up, closed and falling" {
  down = Bound { from: 0, to: 1, most: -1 }
  expect is_falling_loop([down, Bound { from: 1, to: 0, most: 0 }])
  expect not is_falling_loop([down, Bound { from: 1, to: 0, most: 1 }])
  expect not is_falling_loop([down, Bound { from: 2, to: 0, most: 0 }])
  expect not is_falling_loop([down]) and not is_falling_loop([])
}
