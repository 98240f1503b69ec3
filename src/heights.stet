// Finds whole-number heights for numbered nodes, given bounds on the differences between them.
part proofs/settling

import graph

// This is higher than any plan that fits in memory could climb, so it stands for "no ceiling".
const sky = 1 << 60

pub type Height = Int where -sky <= it <= sky

// Going from one node to the other climbs at most this much.
pub data Bound { from: Size, to: Size, most: Height }

pub fn Bound.allows(self, heights: [Height]) -> Bool { heights[@to] - heights[@from] <= @most }

pub spec fn holds(bound: Bound, heights: [Height]) -> Bool {
  bound.from < heights.size
    and bound.to < heights.size
    and heights[bound.to] - heights[bound.from] <= bound.most
}

pub spec fn all_hold(bounds: [Bound], heights: [Height]) -> Bool {
  every bound in bounds { holds(bound, heights) }
}

pub spec fn can_hold(bounds: [Bound], node_count: Int) -> Bool {
  any heights: [Height] { heights.size == node_count and all_hold(bounds, heights) }
}

// Returns the indexes of some bounds that can't all hold, or none if there are heights that suit
// every bound. They form a loop, in order, that would have to end lower than it began.
pub fn find_contradiction(node_count: Size, bounds: [Bound]) -> List<Int>? {
  claim if result is none { can_hold(bounds, node_count) }

  network = graph.Network.from_edges(
    node_count,
    bounds.map(bound => (Int(bound.from), Int(bound.to))),
  ) else panic("every bound joins two of the nodes")
  starts = List.filled_by(node_count, node => Int(node))
  paths = network.bellman_ford(starts, bounds.map(bound => i32(bound.most))) catch cycle {
    return cycle.edges.map(edge => Int(edge))
  }

  // The search isn't proved. But if it missed nothing, its costs are heights that suit every bound.
  heights = starts.map(node => Height(paths.cost(node) else panic("every node is a start")))
  if bounds.any(bound => not bound.allows(heights)) { panic("a contradiction was missed") }

  none
}

// Whether these bounds lead from a node back to itself, and say that it's below itself.
pub fn is_falling_loop(bounds: [Bound]) -> Bool {
  claim if result {
    every heights: [Height] { not all_hold(bounds, heights) }
  }

  first = bounds.first() else return false
  var node = first.from, climb = 0
  for bound in bounds {
    invariant every heights: [Height] {
      if all_hold(bounds, heights) {
        node < heights.size
          and first.from < heights.size
          and heights[node] - heights[first.from] <= climb
      }
    }

    if bound.from != node { return false }
    node = bound.to
    climb += bound.most
  }

  node == first.from and climb < 0
}

// Whether these are heights for all the nodes, that suit every bound and put the base at 0.
pub spec fn is_allowed(heights: [Height], node_count: Int, bounds: [Bound], base: Size) -> Bool {
  heights.size == node_count
    and base < node_count
    and heights[base] == 0
    and all_hold(bounds, heights)
}

pub spec fn is_under(low: [Height], high: [Height]) -> Bool {
  low.size == high.size and every node in 0..low.size { low[node] <= high[node] }
}

// Bounds that can all hold, and the range that they leave each node's height above the base.
pub type Leeway {
  pub readonly bounds: List<Bound>,
  pub readonly base: Size,
  pub readonly lowest: List<Height>,
  pub readonly highest: List<Height>,
}
  // Each end of a range can really be reached, and nothing outside it can.
  claim is_allowed(@lowest, @lowest.size, @bounds, @base)
  claim is_allowed(@highest, @lowest.size, @bounds, @base)
  claim every other: [Height] {
    if is_allowed(other, @lowest.size, @bounds, @base) {
      is_under(@lowest, other) and is_under(other, @highest)
    }
  }

pub spec fn Leeway.allows(self, heights: [Height]) -> Bool {
  is_allowed(heights, @lowest.size, @bounds, @base)
}

// Whether each node that's below the base is at the top of its range.
pub spec fn Leeway.hangs_none_needlessly(self, heights: [Height]) -> Bool {
  heights.size == @highest.size
    and every node in 0..heights.size { heights[node] >= min(0, @highest[node]) }
}

// Returns none if the bounds contradict each other.
pub fn Leeway.of(node_count: Size, bounds: [Bound], base: Size) -> Leeway? {
  require base < node_count
  claim terminates
  claim (result is not none) == can_hold(bounds, node_count)
  claim if result is some(leeway) { leeway.base == base and leeway.lowest.size == node_count }
  claim every other: [Height] {
    if result is some(leeway) { all_hold(leeway.bounds, other) == all_hold(bounds, other) }
  }

  distinct = Set.of(bounds).keys()  // Each copy of a wedge repeats the same bounds.
  var ceiling = List<Height>.filled(node_count, sky)
  var floor = List<Height>.filled(node_count, -sky)
  ceiling[base] = 0
  floor[base] = 0
  highest = try highest_under(ceiling, distinct)
  lowest = try lowest_over(floor, distinct)
  if highest[base] != 0 { panic("only a contradiction could push the base down") }

  Leeway { bounds: distinct, base, lowest, highest }
}

// Heights near the wanted ones. A node is only put above its wanted height if it has to be.
pub fn Leeway.fit(self, wanted: [Height]) -> List<Height> {
  require wanted.size == @lowest.size
  claim terminates
  claim @allows(result)

  var aim: List<Height> = List.filled_by(wanted.size, node => max(wanted[node], @lowest[node]))
  aim[@base] = 0
  highest_under(aim, @bounds) else panic("the lowest heights are under the aim")
}

// Lifts each node that's below 0 to 0, or to the top of its range if that's lower. The others only
// move if the bounds make them follow.
pub fn Leeway.lift_to_base(self, heights: [Height]) -> List<Height> {
  proved require @allows(heights)
  claim @allows(result) and @hangs_none_needlessly(result)

  floor: List<Height> =
    List.filled_by(heights.size, node => { max(heights[node], min(0, @highest[node])) })

  lowest_over(floor, @bounds) else panic("the highest heights are over the floor")
}

// Lowers nodes from the ceiling, only as far as the bounds force them, until every bound holds.
// Each pass settles at least one more node, so only a contradiction could need more passes.
fn highest_under(ceiling: [Height], bounds: [Bound]) -> List<Height>? {
  claim if can_hold(bounds, ceiling.size) { result is not none }
  claim if result is some(highest) { all_hold(bounds, highest) and is_under(highest, ceiling) }
  claim every other: [Height] {
    if result is some(highest) and all_hold(bounds, other) and is_under(other, ceiling) {
      is_under(other, highest)
    }
  }

  var heights = copy ceiling
  proof none_need_be_settled_at_first(bounds, heights)
  for pass in 0..ceiling.size + 1 {
    invariant if can_hold(bounds, ceiling.size) { has_settled(bounds, heights, pass) }

    spec before = heights
    if not lower_once(edit heights, bounds) { return heights }
    proof a_pass_settles_another(bounds, before, heights, pass)
  }

  none
}

// Goes through the bounds once, and returns whether any node had to move.
fn lower_once(edit heights: List<Height>, bounds: [Bound]) -> Bool {
  claim is_pass(bounds, old heights, heights)
  claim if result { not all_hold(bounds, old heights) } else { all_hold(bounds, heights) }
  claim every other: [Height] {
    if all_hold(bounds, other) and is_under(other, old heights) { is_under(other, heights) }
  }

  var has_moved = false
  for bound in bounds {
    limit = heights[bound.from] + bound.most
    if heights[bound.to] > limit {
      heights[bound.to] = limit
      has_moved = true
    }
  }

  has_moved
}

// Raising nodes from the floor is the same job, upside down.
fn lowest_over(floor: [Height], bounds: [Bound]) -> List<Height>? {
  claim if can_hold(bounds, floor.size) { result is not none }
  claim if result is some(lowest) { all_hold(bounds, lowest) and is_under(floor, lowest) }
  claim every other: [Height] {
    if result is some(lowest) and all_hold(bounds, other) and is_under(floor, other) {
      is_under(lowest, other)
    }
  }

  backward = bounds.map(bound => Bound { ..bound, from: bound.to, to: bound.from })
  prove every other: [Height] {
    all_hold(bounds, other) == all_hold(backward, upside_down(other))
  }

  upside_down(try highest_under(upside_down(floor), backward))
}

fn upside_down(heights: [Height]) -> List<Height> {
  claim result.size == heights.size and every i, height in heights { result[i] == -height }

  heights.map(height => Height(-height))
}
