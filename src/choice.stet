// Chooses heights where the markings leave a choice. What's promised of them is claimed on
// `choose`, and the rest is taste.
import ./heights { Bound, Height, Leeway }
import ./niches { Form, Frame }
import ./plan { Plan }

// The search starts from cones that climb this many tiers for each edge's length toward the center.
const pitches = [0.7, 0.8, 0.9, 1.0, 1.1, 1.2]

// Whole niches and brackets make star-shaped tiers, where coves and panels make plain rings.
table merit(form: Form) -> Int {
  :niche                       => 5
  :bracket                     => 4
  :half_niche or :half_bracket => 1
  :cove                        => 0
  :panel                       => -4
}

// A cell of the wedge, by the orbits of its corners.
data Tile { orbits: List<Size>, angle: niches.Angle }

fn Tile.merit(self, by_orbit: [Height]) -> Int {
  [a, b, c, d] = @orbits else panic("a cell has four corners")
  frame = Frame { heights: [by_orbit[a], by_orbit[b], by_orbit[c], by_orbit[d]], angle: @angle }
  frame.parts().sum(part => merit(part.kind.form))
}

// All that has to be looked at again when one orbit's height changes.
data Neighborhood { tiles: List<Tile> = [], bounds: List<Bound> = [] }

fn Neighborhood.merit(self, by_orbit: [Height]) -> Int { @tiles.sum(tile => tile.merit(by_orbit)) }

fn Neighborhood.allows(self, by_orbit: [Height]) -> Bool {
  @bounds.all(bound => bound.allows(by_orbit))
}

// Returns a height for each orbit.
pub fn choose(plan: Plan, leeway: Leeway) -> List<Height> {
  proved require leeway.lowest.size == plan.orbit_count
  claim leeway.allows(result) and leeway.hangs_none_needlessly(result)

  tiles = plan.cells.filter(cell => cell.is_original()).map(cell => Tile {
    orbits: cell.corners.map(corner => plan.vertices[corner].orbit),
    angle: plan.first_angle(cell),
  })

  around = neighborhoods(tiles, leeway)
  best = best_cone(plan, tiles, around, leeway)

  // It's the lift that keeps points from hanging. The cells around those that it moved then get
  // another look, which can't undo it.
  improve(leeway.lift_to_base(best), around, leeway)
}

// Whether each bound is in the neighborhoods of both its ends.
spec fn has_every_bound(around: [Neighborhood], leeway: Leeway) -> Bool {
  around.size == leeway.lowest.size and every bound in leeway.bounds {
    bound.from < around.size
      and bound.to < around.size
      and around[bound.from].bounds.has(bound)
      and around[bound.to].bounds.has(bound)
  }
}

fn neighborhoods(tiles: [Tile], leeway: Leeway) -> List<Neighborhood> {
  claim has_every_bound(result, leeway)

  var around = List.filled(leeway.lowest.size, Neighborhood {})
  for tile in tiles {
    for orbit in Set.of(tile.orbits) { around[orbit].tiles.push(tile) }
  }

  for bound in leeway.bounds {
    around[bound.from].bounds.push(bound)
    around[bound.to].bounds.push(bound)
  }

  around
}

// Improves a cone of each pitch, and returns the one that ends up with the most merit.
fn best_cone(plan: Plan, tiles: [Tile], around: [Neighborhood], leeway: Leeway) -> List<Height> {
  proved require has_every_bound(around, leeway)
  claim leeway.allows(result)

  candidates = pitches.map(pitch => improve(leeway.fit(cone(plan, pitch)), around, leeway))
  candidates.max_by(by_orbit => tiles.sum(tile => tile.merit(by_orbit)))
    else panic("there is a pitch")
}

fn cone(plan: Plan, pitch: F64) -> List<Height> {
  claim result.size == plan.orbit_count

  radii = plan.vertices.map(vertex => vertex.at.position().length())
  rim = radii.max_by(radius => radius) else panic("a plan has vertices")
  var by_orbit = List<Height>.filled(plan.orbit_count, 0)
  for i, vertex in plan.vertices {
    height = (pitch * (rim - radii[i])).round()
    by_orbit[vertex.orbit] = height.to_int() else panic("a height fits in an Int")
  }

  by_orbit
}

// Moves one orbit up or down a tier at a time, for as long as that adds merit.
fn improve(take by_orbit: List<Height>, around: [Neighborhood], leeway: Leeway) -> List<Height> {
  proved require leeway.allows(by_orbit), has_every_bound(around, leeway)
  claim leeway.allows(result)

  // No move goes down past the base.
  claim every orbit, height in result { height >= min(0, (old by_orbit)[orbit]) }

  loop {
    var has_moved = false
    for orbit, neighborhood in around {
      if orbit == leeway.base { continue }
      for step in [1, -1] {
        if step < 0 and by_orbit[orbit] <= 0 { continue }
        before = neighborhood.merit(by_orbit)
        by_orbit[orbit] += step
        if neighborhood.allows(by_orbit) and neighborhood.merit(by_orbit) > before {
          has_moved = true
        } else {
          by_orbit[orbit] -= step
        }
      }
    }

    if not has_moved { return by_orbit }
  }
}
