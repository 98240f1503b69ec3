// Pins points at the heights that the maker gave them, and refuses heights that can't hold.
import ./edge_rules
import ./heights { Bound, Height, Solution }
import ./plan { Plan }
import ./wedge { GivenHeight, Refusal }

// A given height that's on a corner, and in that corner's range.
data Pin { given: GivenHeight, orbit: Size, height: Height }

fn Pin.ceiling(self, base: Size) -> Bound { Bound { from: base, to: @orbit, most: @height } }

fn Pin.floor(self, base: Size) -> Bound { Bound { from: @orbit, to: base, most: -@height } }

// The bounds that the given heights add to the edges'. The edges mustn't contradict each other.
pub fn bounds_of(plan: Plan, base: Size) -> List<Bound> {
  if plan.wedge.heights.is_empty() { return [] }

  edge_bounds = edge_rules.bounds_of(plan, plan.edges)
  ranges = heights.solve(edge_bounds, base, List<Height>.filled(plan.orbit_count, 0))
    else panic("the edges can hold")
  pins = plan.wedge.heights.map(given => place(plan, given, ranges))
  bounds = pins.flat_map(pin => [pin.ceiling(base), pin.floor(base)])
  if heights.find_contradiction(plan.orbit_count, edge_bounds + bounds) is not none {
    fail Refusal { message: "contradictory markings: the heights can't all hold" }
  }

  bounds
}

fn place(plan: Plan, given: GivenHeight, ranges: Solution) -> Pin {
  subject = "line {given.line}: {plan.wedge.points[given.point].name}"
  vertex = plan.find_vertex(given.point)
    else fail Refusal { message: "{subject} isn't a corner of any cell" }
  orbit = plan.vertices[vertex].orbit
  (lowest, highest) = (ranges.lowest[orbit], ranges.highest[orbit])
  if given.tiers is some(height) and lowest <= height <= highest {
    return Pin { given, orbit, height }
  }

  fail Refusal { message: "{subject} can only have a height from {lowest} to {highest}" }
}
