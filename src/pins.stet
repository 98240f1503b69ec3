// Pins points at the heights that the maker gave them, and refuses heights that can't hold.
import ./edge_rules { Crossing }
import ./heights { Bound, Height, Solution }
import ./plan { Edge, Plan }
import ./wedge { GivenHeight, Refusal }

// A given height that's on a corner, and in that corner's range.
data Pin { line: Int, name: Text, orbit: Size, height: Height }

fn Pin.ceiling(self, base: Size) -> Bound { Bound { from: base, to: @orbit, most: @height } }

fn Pin.floor(self, base: Size) -> Bound { Bound { from: @orbit, to: base, most: -@height } }

// Two bounds for each pin.
fn bounds_for(pins: [Pin], base: Size) -> List<Bound> {
  pins.flat_map(pin => [pin.ceiling(base), pin.floor(base)])
}

// The bounds that the given heights add to the edges'. The edges mustn't contradict each other.
pub fn bounds_of(plan: Plan, base: Size) -> List<Bound> {
  if plan.wedge.heights.is_empty() { return [] }

  edge_bounds = edge_rules.bounds_of(plan, plan.edges)
  ranges = heights.solve(edge_bounds, base, List<Height>.filled(plan.orbit_count, 0))
    else panic("the edges can hold")
  pins = plan.wedge.heights.map(given => place(plan, given, ranges))
  if find_clash(plan, base, pins) is some(clash) { fail Refusal { message: clash.explain(plan) } }

  bounds_for(pins, base)
}

fn place(plan: Plan, given: GivenHeight, ranges: Solution) -> Pin {
  (line, name) = (given.line, plan.wedge.points[given.point].name)
  vertex = plan.find_vertex(given.point)
    else fail Refusal { message: "line {line}: {name} isn't a corner of any cell" }
  orbit = plan.vertices[vertex].orbit
  (lowest, highest) = (ranges.lowest[orbit], ranges.highest[orbit])
  if given.tiers is some(height) and lowest <= height <= highest {
    return Pin { line, name, orbit, height }
  }

  fail Refusal { message: "line {line}: {name} can only have a height from {lowest} to {highest}" }
}

// A walk from one pin that has to end above the other.
data Clash { start: Pin, walk: List<Crossing>, end: Pin }

// Unmarked edges are only blamed if the markings alone could all hold.
fn find_clash(plan: Plan, base: Size, pins: [Pin]) -> Clash? {
  clash_among(plan, plan.edges.filter(edge => edge.slope is not none), base, pins)
    else clash_among(plan, plan.edges, base, pins)
}

fn clash_among(plan: Plan, edges: [Edge], base: Size, pins: [Pin]) -> Clash? {
  edge_bounds = edge_rules.bounds_of(plan, edges)
  bounds = edge_bounds + bounds_for(pins, base)
  indexes = try heights.find_contradiction(plan.orbit_count, bounds)

  // The edges can hold along with any one pin, so the loop leaves the base by one and comes back by
  // another. It's followed backward from there, so that it reads as a climb.
  first = indexes.find_where(index => bounds[index].from == base) else panic("it takes a pin")
  steps = (indexes[first..] + indexes[..first]).reversed()
  last = steps.size - 1
  clash = Clash {
    start: pins[(steps[0] - edge_bounds.size) / 2],
    walk: steps[1..last].map(index => edge_rules.crossing_at(edges, index).reversed()),
    end: pins[(steps[last] - edge_bounds.size) / 2],
  }

  if not clash.is_real(plan, base) { panic("the heights that were found don't clash") }
  clash
}

fn Clash.is_real(self, plan: Plan, base: Size) -> Bool {
  way_back = @walk.reversed().map(step => step.reversed().bound(plan))
  heights.is_falling_loop(way_back + [@start.floor(base), @end.ceiling(base)])
}

fn Clash.explain(self, plan: Plan) -> Text {
  between = edge_rules.describe_walk(plan, @start.name, @walk, @end.name)
  reasons = "{@start.describe()}{between}{@end.describe()}"
  "contradictory markings: these heights can't both hold{reasons}"
}

fn Pin.describe(self) -> Text { "\n  line {@line}: {@name} has height {@height}" }
