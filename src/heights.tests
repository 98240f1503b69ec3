type Node = Int where 0 <= it <= 3
type Climb = Int where -1 <= it <= 1
data SmallBound { from: Node, to: Node, most: Climb }

fn widen(bounds: [SmallBound]) -> List<Bound> {
  bounds.map(bound => Bound { from: bound.from, to: bound.to, most: bound.most })
}

// Tries all the heights of four nodes, with the first at 0 and the others within three of it.
fn solutions(bounds: [Bound]) -> List<List<Height>> {
  var found = List<List<Height>>()
  for i in 0..7 * 7 * 7 {
    heights: List<Height> = [0, i % 7 - 3, i / 7 % 7 - 3, i / 49 - 3]
    if bounds.all(bound => heights[bound.to] - heights[bound.from] <= bound.most) {
      found.push(heights)
    }
  }

  found
}

test "a contradiction is found just when no heights will do" (small: List<SmallBound>) {
  bounds = widen(small)
  found = find_contradiction(4, bounds)
  expect (found is not none) == solutions(bounds).is_empty()
  expect (Leeway.of(4, bounds, 0) is none) == solutions(bounds).is_empty()
  if found is some(indexes) { expect is_falling_loop(indexes.map(index => bounds[index])) }
}

test "a falling loop has to be joined up, closed and falling" {
  down = Bound { from: 0, to: 1, most: -1 }
  expect is_falling_loop([down, Bound { from: 1, to: 0, most: 0 }])
  expect not is_falling_loop([down, Bound { from: 1, to: 0, most: 1 }])
  expect not is_falling_loop([down, Bound { from: 2, to: 0, most: 0 }])
  expect not is_falling_loop([down]) and not is_falling_loop([])
}

// These join the four nodes in a row, as a plan's edges join its vertices.
fn row() -> List<Bound> {
  List.filled_by(3, node => node).flat_map(node => [
    Bound { from: node, to: node + 1, most: 1 },
    Bound { from: node + 1, to: node, most: 1 },
  ])
}

type Wish = Int where -5 <= it <= 5

test "ranges and choices agree with trying every height" (
  small: List<SmallBound>,
  wishes: [Wish; 4],
) {
  // Bounds that would make a contradiction are left out, so that there are ranges to compare.
  var bounds = row()
  for bound in widen(small) {
    if not solutions(bounds + [bound]).is_empty() { bounds.push(bound) }
  }

  all = solutions(bounds)
  wanted: List<Height> = wishes.map(wish => wish)
  leeway = Leeway.of(4, bounds, 0) else panic("the bounds can hold")
  fitted = leeway.fit(wanted)
  expect all.has(fitted)
  for node in 0..4 {
    expect leeway.lowest[node] == all.map(heights => heights[node]).min()
    expect leeway.highest[node] == all.map(heights => heights[node]).max()
    expect fitted[node] <= max(wanted[node], leeway.lowest[node])
  }

  if all.has(wanted) { expect fitted == wanted }

  // Lifting gives the lowest heights that drop no node, and leave none hanging needlessly.
  unhung = all.filter(heights => every node in 0..4 {
    heights[node] >= fitted[node] and (heights[node] >= 0 or heights[node] == leeway.highest[node])
  })

  expect leeway.lift_to_base(fitted) == unhung.min_by(heights => heights.sum())
}

expect Leeway.of(4, row(), 0)?.fit([0, 5, 1, 5]) == [0, 1, 1, 2]

test "a bound can span several tiers" (node: Node, height: Wish) {
  bounds =
    row() + [Bound { from: 0, to: node, most: height }, Bound { from: node, to: 0, most: -height }]
  is_in_reach = height.abs() <= node
  expect (find_contradiction(4, bounds) is none) == is_in_reach
  expect Leeway.of(4, bounds, 0).map(leeway => solutions(bounds).has(leeway.fit([0; 4])))
    == if is_in_reach { true } else { none }
}

test "a chain that settles only one node in each pass is solved, and closing it is noticed" {
  chain = List.filled_by(50, node => Bound { from: node, to: node + 1, most: -1 }).reversed()
  expect Leeway.of(51, chain, 0)?.highest == List.filled_by(51, node => Height(-node))
  expect Leeway.of(51, chain + [Bound { from: 50, to: 0, most: 1 }], 0) is none
}
