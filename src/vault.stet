// Gives every vertex of a plan its height, and every cell its parts.
import ./choice
import ./edge_rules { suits_all }
import ./heights { Height, Solution }
import ./niches { Frame, Part }
import ./plan { Cell, Plan, Vertex }
import ./tally { Tally }
import ./wedge { Refusal }
import ./lattice { Point }

// `base` is the orbit of the corner that's farthest from the center. The solution is by orbit.
pub type Vault { pub readonly plan: Plan, pub readonly base: Size, pub readonly solution: Solution }
  claim @plan.is_faithful()
  claim is_allowed(@plan, @base, @solution.chosen)

  // Each end of a height's range can really be reached, and nothing outside it can.
  claim is_allowed(@plan, @base, @solution.lowest) and is_allowed(@plan, @base, @solution.highest)
  claim every other: [Height] {
    if is_allowed(@plan, @base, other) {
      heights.is_under(@solution.lowest, other) and heights.is_under(other, @solution.highest)
    }
  }

// Whether these heights put the base at 0, and make every edge as the maker asked.
spec fn is_allowed(plan: Plan, base: Size, by_orbit: [Height]) -> Bool {
  by_orbit.size == plan.orbit_count
    and base < by_orbit.size
    and by_orbit[base] == 0
    and suits_all(plan, plan.edges, by_orbit)
}

pub fn raise(take plan: Plan) -> Vault {
  proved require plan.is_faithful()
  claim if succeeds { identical(result.plan, old plan) }

  // It only refuses markings that no heights could satisfy.
  claim if fails {
    every by_orbit: [Height] { not suits_all(old plan, old plan.edges, by_orbit) }
  }

  if edge_rules.find_conflict(plan) is some(conflict) {
    fail Refusal { message: edge_rules.explain(plan, conflict) }
  }

  base = outermost(plan).orbit
  bounds = edge_rules.bounds_of(plan, plan.edges)
  solution = heights.solve(bounds, base, choice.propose(plan, bounds, base))
    else panic("there is no conflict")
  Vault { plan, base, solution }
}

// Of the corners that are farthest from the center, the one that the cells mention first.
fn outermost(plan: Plan) -> Vertex {
  var farthest = plan.vertices[0]
  for point in plan.wedge.cells.flat_map(cell => cell.as_written()) {
    vertex = plan.vertices[plan.find_vertex(point) else panic("corners are placed")]
    if farthest.at.is_nearer_than(vertex.at) { farthest = vertex }
  }

  farthest
}

// A vertex's height in tiers, and the range that the markings leave it.
pub data Elevation { height: Height, lowest: Height, highest: Height }

pub fn Elevation.is_free(self) -> Bool { @lowest < @highest }

pub fn Vault.elevation(self, vertex: Size) -> Elevation {
  orbit = @plan.vertices[vertex].orbit
  Elevation {
    height: @solution.chosen[orbit],
    lowest: @solution.lowest[orbit],
    highest: @solution.highest[orbit],
  }
}

// A height is called free exactly when the markings would allow another.
pub proof fn free_means_another_is_allowed(vault: Vault, vertex: Size) {
  require vertex < vault.plan.vertices.size

  spec orbit = vault.plan.vertices[vertex].orbit

  claim vault.elevation(vertex).is_free() == any other: [Height] {
    is_allowed(vault.plan, vault.base, other) and other[orbit] != vault.elevation(vertex).height
  }
}

// Wherever the symmetry takes a vertex, there's one with the same height and the same range.
pub proof fn copies_are_equally_high(vault: Vault, vertex: Size, at: Point) {
  require vertex < vault.plan.vertices.size
  require vault.plan.wedge.symmetry.are_copies(vault.plan.vertices[vertex].at, at)
  claim vault.plan.vertex_at.get(at) is some(image)
    and vault.plan.vertices[image].at == at
    and vault.elevation(image) == vault.elevation(vertex)
}

pub fn Vault.parts(self, cell: Cell) -> List<Part> {
  [a, b, c, d] = cell.corners
  heights = [@elevation(a).height, @elevation(b).height, @elevation(c).height, @elevation(d).height]
  Frame { heights, angle: @plan.first_angle(cell) }.parts()
}

pub fn Vault.tally(self) -> Tally { Tally(@plan.cells.flat_map(cell => @parts(cell))) }
