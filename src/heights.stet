// Finds whole-number heights for numbered nodes, given bounds on the differences between them.
import graph

// This is higher than any plan that fits in memory could climb, so it stands for "no ceiling".
const sky = 1 << 60

pub type Height = Int where -sky <= it <= sky
pub type Climb = Int where -1 <= it <= 1

// Going from one node to the other climbs at most this much.
pub data Bound { from: Size, to: Size, most: Climb }

pub spec fn holds(bound: Bound, heights: [Height]) -> Bool {
  bound.from < heights.size
    and bound.to < heights.size
    and heights[bound.to] - heights[bound.from] <= bound.most
}

pub spec fn all_hold(bounds: [Bound], heights: [Height]) -> Bool {
  every bound in bounds { holds(bound, heights) }
}

// Returns the indexes of some bounds that can't all hold, or none if there are heights that suit
// every bound. They form a loop, in order, that would have to end lower than it began.
pub fn find_contradiction(node_count: Size, bounds: [Bound]) -> List<Int>? {
  network = graph.Network.from_edges(
    node_count,
    bounds.map(bound => (Int(bound.from), Int(bound.to))),
  ) else panic("every bound joins two of the nodes")
  starts = List.filled_by(node_count, node => Int(node))
  _ = network.bellman_ford(starts, bounds.map(bound => i32(bound.most))) catch cycle {
    return cycle.edges.map(edge => Int(edge))
  }

  none
}

// Whether these bounds lead from a node back to itself, and say that it's below itself.
pub fn is_falling_loop(bounds: [Bound]) -> Bool {
  claim if result {
    every heights: [Height] { not all_hold(bounds, heights) }
  }

  first = bounds.first() else return false
  var node = first.from, climb = 0
  for bound in bounds {
    invariant every heights: [Height] {
      if all_hold(bounds, heights) {
        node < heights.size
          and first.from < heights.size
          and heights[node] - heights[first.from] <= climb
      }
    }

    if bound.from != node { return false }
    node = bound.to
    climb += bound.most
  }

  node == first.from and climb < 0
}
