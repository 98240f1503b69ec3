// Finds whole-number heights for numbered nodes, given bounds on the differences between them.
import graph

// This is higher than any plan that fits in memory could climb, so it stands for "no ceiling".
const sky = 1 << 60

pub type Height = Int where -sky <= it <= sky
pub type Climb = Int where -1 <= it <= 1

// Going from one node to the other climbs at most this much.
pub data Bound { from: Size, to: Size, most: Climb }

pub spec fn holds(bound: Bound, heights: [Height]) -> Bool {
  bound.from < heights.size
    and bound.to < heights.size
    and heights[bound.to] - heights[bound.from] <= bound.most
}

pub spec fn all_hold(bounds: [Bound], heights: [Height]) -> Bool {
  every bound in bounds { holds(bound, heights) }
}

// Returns the indexes of some bounds that can't all hold, or none if there are heights that suit
// every bound. They form a loop, in order, that would have to end lower than it began.
pub fn find_contradiction(node_count: Size, bounds: [Bound]) -> List<Int>? {
  network = graph.Network.from_edges(
    node_count,
    bounds.map(bound => (Int(bound.from), Int(bound.to))),
  ) else panic("every bound joins two of the nodes")
  starts = List.filled_by(node_count, node => Int(node))
  _ = network.bellman_ford(starts, bounds.map(bound => i32(bound.most))) catch cycle {
    return cycle.edges.map(edge => Int(edge))
  }

  none
}

// Whether these bounds lead from a node back to itself, and say that it's below itself.
pub fn is_falling_loop(bounds: [Bound]) -> Bool {
  claim if result {
    every heights: [Height] { not all_hold(bounds, heights) }
  }

  first = bounds.first() else return false
  var node = first.from, climb = 0
  for bound in bounds {
    invariant every heights: [Height] {
      if all_hold(bounds, heights) {
        node < heights.size
          and first.from < heights.size
          and heights[node] - heights[first.from] <= climb
      }
    }

    if bound.from != node { return false }
    node = bound.to
    climb += bound.most
  }

  node == first.from and climb < 0
}

// Each list has a height for every node.
pub data Solution { lowest: List<Height>, highest: List<Height>, chosen: List<Height> }

// Whether these are heights for all the nodes, that suit every bound and put the base at 0.
pub spec fn is_allowed(heights: [Height], node_count: Int, bounds: [Bound], base: Size) -> Bool {
  heights.size == node_count
    and base < node_count
    and heights[base] == 0
    and all_hold(bounds, heights)
}

pub spec fn is_under(low: [Height], high: [Height]) -> Bool {
  low.size == high.size and every node in 0..low.size { low[node] <= high[node] }
}

// Finds the range of each node's height above the base, and chooses heights near the wanted ones. A
// node is only put above its wanted height if it has to be. The bounds mustn't contradict each
// other, or this won't finish.
pub fn solve(bounds: [Bound], base: Size, wanted: [Height]) -> Solution {
  require base < wanted.size
  claim is_allowed(result.chosen, wanted.size, bounds, base)
  claim is_allowed(result.lowest, wanted.size, bounds, base)
  claim is_allowed(result.highest, wanted.size, bounds, base)
  claim every other: [Height] {
    if is_allowed(other, wanted.size, bounds, base) {
      is_under(result.lowest, other) and is_under(other, result.highest)
    }
  }

  var ceiling = List<Height>.filled(wanted.size, sky)
  var floor = List<Height>.filled(wanted.size, -sky)
  ceiling[base] = 0
  floor[base] = 0
  highest = highest_under(ceiling, bounds)
  lowest = lowest_over(floor, bounds)
  if highest[base] != 0 { panic("only a contradiction could push the base down") }

  var aim: List<Height> = List.filled_by(wanted.size, node => max(wanted[node], lowest[node]))
  aim[base] = 0
  Solution { lowest, highest, chosen: highest_under(aim, bounds) }
}

// Lowers nodes from the ceiling, only as far as the bounds force them, until every bound holds.
fn highest_under(ceiling: [Height], bounds: [Bound]) -> List<Height> {
  claim all_hold(bounds, result) and is_under(result, ceiling)
  claim every other: [Height] {
    if all_hold(bounds, other) and is_under(other, ceiling) { is_under(other, result) }
  }

  var heights = copy ceiling
  loop {
    var has_moved = false
    for bound in bounds {
      limit = heights[bound.from] + bound.most
      if heights[bound.to] > limit {
        heights[bound.to] = limit
        has_moved = true
      }
    }

    if not has_moved { return heights }
  }
}

// Raises nodes from the floor in the same way.
fn lowest_over(floor: [Height], bounds: [Bound]) -> List<Height> {
  claim all_hold(bounds, result) and is_under(floor, result)
  claim every other: [Height] {
    if all_hold(bounds, other) and is_under(floor, other) { is_under(result, other) }
  }

  var heights = copy floor
  loop {
    var has_moved = false
    for bound in bounds {
      limit = heights[bound.to] - bound.most
      if heights[bound.from] < limit {
        heights[bound.from] = limit
        has_moved = true
      }
    }

    if not has_moved { return heights }
  }
}
