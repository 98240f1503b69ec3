// Pins points at the heights that the maker gave them, and refuses heights that can't hold.
import ./edge_rules { Crossing }
import ./heights { Bound, Height, Leeway }
import ./plan { Edge, Plan }
import ./wedge { GivenHeight, Refusal }

// Whether the point is a corner and is as high as the maker asked, if each orbit has this height.
spec fn is_kept(plan: Plan, given: GivenHeight, by_orbit: [Height]) -> Bool {
  point = plan.wedge.points.get(given.point) else return false
  index = plan.vertex_at.get(point.at) else return false
  vertex = plan.vertices.get(index) else return false
  vertex.orbit < by_orbit.size and given.tiers is some(tiers) and by_orbit[vertex.orbit] == tiers
}

pub spec fn are_kept(plan: Plan, by_orbit: [Height]) -> Bool {
  every given in plan.wedge.heights { is_kept(plan, given, by_orbit) }
}

// Whether there's a height for each orbit, and the base's is 0.
pub spec fn is_measured_from(plan: Plan, base: Size, by_orbit: [Height]) -> Bool {
  by_orbit.size == plan.orbit_count and base < by_orbit.size and by_orbit[base] == 0
}

// A given height that's on a corner, and in that corner's range.
data Pin { line: Int, name: Text, orbit: Size, height: Height }

spec fn Pin.holds(self, by_orbit: [Height]) -> Bool {
  @orbit < by_orbit.size and by_orbit[@orbit] == @height
}

fn Pin.ceiling(self, base: Size) -> Bound { Bound { from: base, to: @orbit, most: @height } }

fn Pin.floor(self, base: Size) -> Bound { Bound { from: @orbit, to: base, most: -@height } }

fn bounds_for(pins: [Pin], base: Size) -> List<Bound> {
  claim every by_orbit: [Height] {
    if by_orbit.get(base) == 0 {
      heights.all_hold(result, by_orbit) == every pin in pins { pin.holds(by_orbit) }
    }
  }

  pins.flat_map(pin => [pin.ceiling(base), pin.floor(base)])
}

// The bounds that the given heights add to the edges'.
pub fn bounds_of(plan: Plan, by_edges: Leeway) -> List<Bound> {
  proved require every by_orbit: [Height] {
    by_edges.allows(by_orbit)
      == (is_measured_from(plan, by_edges.base, by_orbit)
        and edge_rules.suits_all(plan, plan.edges, by_orbit))
  }

  claim every by_orbit: [Height] {
    if succeeds and is_measured_from(plan, by_edges.base, by_orbit) {
      heights.all_hold(result, by_orbit) == are_kept(plan, by_orbit)
    }
  }

  claim every by_orbit: [Height] {
    if fails and is_measured_from(plan, by_edges.base, by_orbit) {
      not (edge_rules.suits_all(plan, plan.edges, by_orbit) and are_kept(plan, by_orbit))
    }
  }

  claim if plan.wedge.heights.is_empty() { succeeds and result.is_empty() }

  if plan.wedge.heights.is_empty() { return [] }

  base = by_edges.base
  pins = plan.wedge.heights.map(given => place(plan, given, by_edges))
  if edge_rules.find_blame(plan, edges => clash_among(plan, edges, base, pins)) is some(clash) {
    fail Refusal { message: clash.explain(plan) }
  }

  bounds_for(pins, base)
}

fn place(plan: Plan, given: GivenHeight, by_edges: Leeway) -> Pin {
  claim every by_orbit: [Height] {
    if succeeds { result.holds(by_orbit) == is_kept(plan, given, by_orbit) }
  }

  (line, name) = (given.line, plan.wedge.points[given.point].name)
  vertex = plan.find_vertex(given.point)
    else fail Refusal { message: "line {line}: {name} isn't a corner of any cell" }
  orbit = plan.vertices[vertex].orbit
  (lowest, highest) = (by_edges.lowest[orbit], by_edges.highest[orbit])
  if given.tiers is some(height) and lowest <= height <= highest {
    return Pin { line, name, orbit, height }
  }

  fail Refusal { message: "line {line}: {name} can only have a height from {lowest} to {highest}" }
}

// A walk from one pin that has to end above the other.
data Clash { start: Pin, walk: List<Crossing>, end: Pin }

spec fn Clash.is_impossible(self, plan: Plan, base: Size) -> Bool {
  every by_orbit: [Height] {
    if is_measured_from(plan, base, by_orbit) and @start.holds(by_orbit) and @end.holds(by_orbit) {
      any step in @walk { not edge_rules.suits(plan, step.edge, by_orbit) }
    }
  }
}

fn clash_among(plan: Plan, edges: [Edge], base: Size, pins: [Pin]) -> Clash? {
  claim if result is some(clash) {
    pins.has(clash.start)
      and pins.has(clash.end)
      and edge_rules.is_among(clash.walk, edges)
      and clash.is_impossible(plan, base)
  }

  // The edges' bounds come first, so that they keep the indexes that `crossing_at` expects.
  var bounds = edge_rules.bounds_of(plan, edges)
  var pin_at = Map<Int, Int>()  // From a bound's index to that of the pin that it came from.
  for index, pin in pins {
    for bound in [pin.ceiling(base), pin.floor(base)] {
      pin_at[bounds.size] = index
      bounds.push(bound)
    }
  }

  indexes = try heights.find_contradiction(plan.orbit_count, bounds)

  // The edges can hold along with any one pin, so the loop leaves the base by one and comes back by
  // another. It's followed backward from there, so that it reads as a climb.
  first = indexes.find_where(index => bounds[index].from == base) else panic("it takes a pin")
  steps = (indexes[first..] + indexes[..first]).reversed()
  last = steps.size - 1
  clash = Clash {
    start: pins[pin_at[steps[0]]],
    walk: steps[1..last].map(index => edge_rules.crossing_at(edges, index).reversed()),
    end: pins[pin_at[steps[last]]],
  }

  if not clash.is_real(plan, base) { panic("the heights that were found don't clash") }
  clash
}

fn Clash.is_real(self, plan: Plan, base: Size) -> Bool {
  claim if result { @is_impossible(plan, base) }

  way_back = @walk.reversed().map(step => step.reversed().bound(plan))
  heights.is_falling_loop(way_back + [@start.floor(base), @end.ceiling(base)])
}

fn Clash.explain(self, plan: Plan) -> Text {
  between = edge_rules.describe_walk(plan, @start.name, @walk, @end.name)
  reasons = "{@start.describe()}{between}{@end.describe()}"
  "contradictory markings: these heights can't both hold{reasons}"
}

fn Pin.describe(self) -> Text { "\n  line {@line}: {@name} has height {@height}" }
