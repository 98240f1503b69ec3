// Proposes heights where the markings leave a choice. This is only taste: `vault.raise` has the
// last word, and keeps every rule whatever is proposed here.
import ./heights { Bound, Height }
import ./niches { Form, Frame }
import ./plan { Plan }

// The search starts from cones that climb this many tiers for each edge's length toward the center.
const pitches = [0.7, 0.8, 0.9, 1.0, 1.1, 1.2]

// Whole niches and brackets make star-shaped tiers, where coves and panels make plain rings.
table merit(form: Form) -> Int {
  :niche                       => 5
  :bracket                     => 4
  :half_niche or :half_bracket => 1
  :cove                        => 0
  :panel                       => -4
}

// A cell of the wedge, by the orbits of its corners.
data Tile { orbits: List<Size>, angle: niches.Angle }

fn Tile.merit(self, by_orbit: [Height]) -> Int {
  [a, b, c, d] = @orbits else panic("a cell has four corners")
  frame = Frame { heights: [by_orbit[a], by_orbit[b], by_orbit[c], by_orbit[d]], angle: @angle }
  frame.parts().sum(part => merit(part.kind.form))
}

// All that has to be looked at again when one orbit's height changes.
data Neighborhood { tiles: List<Tile> = [], bounds: List<Bound> = [] }

fn Neighborhood.merit(self, by_orbit: [Height]) -> Int { @tiles.sum(tile => tile.merit(by_orbit)) }

fn Neighborhood.allows(self, by_orbit: [Height]) -> Bool {
  @bounds.all(bound => bound.allows(by_orbit))
}

// Returns a height for each orbit. They suit the bounds, which mustn't contradict each other, and
// none hangs needlessly, so they're the ones that a vault with just those bounds gets.
pub fn propose(plan: Plan, bounds: [Bound], base: Size) -> List<Height> {
  claim result.size == plan.orbit_count

  tiles = plan.cells.filter(cell => cell.is_original()).map(cell => Tile {
    orbits: cell.corners.map(corner => plan.vertices[corner].orbit),
    angle: plan.first_angle(cell),
  })

  distinct = Set.of(bounds).keys()  // Each copy of the wedge repeats the same bounds.
  var around = List.filled(plan.orbit_count, Neighborhood {})
  for tile in tiles {
    for orbit in Set.of(tile.orbits) { around[orbit].tiles.push(tile) }
  }

  for bound in distinct {
    around[bound.from].bounds.push(bound)
    around[bound.to].bounds.push(bound)
  }

  candidates = pitches.map(pitch => {
    start = heights.solve(distinct, base, cone(plan, pitch)) else panic("the bounds can hold")
    improve(start.chosen, around, base)
  })

  best = candidates.max_by(by_orbit => tiles.sum(tile => tile.merit(by_orbit)))
    else panic("there is a pitch")
  if best.all(height => height >= 0) { return best }

  // Points that hang needlessly will be lifted, so the cells around them get another look. Lifting
  // every start instead would change vaults in which nothing hangs.
  hanging = heights.solve(distinct, base, best) else panic("the bounds can hold")
  improve(heights.lift_to_base(distinct, base, hanging), around, base)
}

fn cone(plan: Plan, pitch: F64) -> List<Height> {
  claim result.size == plan.orbit_count

  radii = plan.vertices.map(vertex => vertex.at.position().length())
  rim = radii.max_by(radius => radius) else panic("a plan has vertices")
  var by_orbit = List<Height>.filled(plan.orbit_count, 0)
  for i, vertex in plan.vertices {
    height = (pitch * (rim - radii[i])).round()
    by_orbit[vertex.orbit] = height.to_int() else panic("a height fits in an Int")
  }

  by_orbit
}

// Moves one orbit up or down a tier at a time, for as long as that adds merit. It never chooses
// to hang a point below the base.
fn improve(take by_orbit: List<Height>, around: [Neighborhood], base: Size) -> List<Height> {
  claim result.size == (old by_orbit).size

  loop {
    var has_moved = false
    for orbit, neighborhood in around {
      if orbit == base { continue }
      for step in [1, -1] {
        if step < 0 and by_orbit[orbit] <= 0 { continue }
        before = neighborhood.merit(by_orbit)
        by_orbit[orbit] += step
        if neighborhood.allows(by_orbit) and neighborhood.merit(by_orbit) > before {
          has_moved = true
        } else {
          by_orbit[orbit] -= step
        }
      }
    }

    if not has_moved { return by_orbit }
  }
}
