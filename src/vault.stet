// Gives every vertex of a plan its height, and every cell its parts.
part matching

import ./choice
import ./edge_rules { suits_all }
import ./heights { Height, Leeway }
import ./lattice { Point }
import ./niches { Corner, Frame, Kind, Part }
import ./pins
import ./plan { Cell, Plan, Vertex }
import ./symmetry { Motion }
import ./tally { Tally }
import ./wedge { GivenHeight, Mark, Refusal }

// `base` is the orbit of the corner that's farthest from the center. The lists are by orbit.
pub type Vault {
  pub readonly plan: Plan,
  pub readonly base: Size,
  pub readonly chosen: List<Height>,
  lowest: List<Height>,
  highest: List<Height>,
}
  claim @plan.is_faithful()
  claim is_allowed(@plan, @base, @chosen)

  // Each end of a height's range can really be reached, and nothing outside it can.
  claim is_allowed(@plan, @base, @lowest) and is_allowed(@plan, @base, @highest)
  claim every other: [Height] {
    if is_allowed(@plan, @base, other) {
      heights.is_under(@lowest, other) and heights.is_under(other, @highest)
    }
  }

  // Nothing hangs below the base, unless it has to. Then it's as high as it can be.
  claim every orbit, height in @chosen { height >= min(0, @highest[orbit]) }

// Whether these heights put the base at 0, and make every edge and point as the maker asked.
spec fn is_allowed(plan: Plan, base: Size, by_orbit: [Height]) -> Bool {
  pins.is_measured_from(plan, base, by_orbit)
    and suits_all(plan, plan.edges, by_orbit)
    and pins.are_kept(plan, by_orbit)
}

pub fn raise(take plan: Plan) -> Vault {
  proved require plan.is_faithful()
  claim if succeeds {
    identical(result.plan, old plan) and result.base == outermost(old plan).orbit
  }

  // It only refuses markings that no heights could satisfy.
  claim if fails {
    every by_orbit: [Height] {
      not is_allowed(old plan, outermost(old plan).orbit, by_orbit)
    }
  }

  claim if fails and (old plan).wedge.heights.is_empty() {
    every by_orbit: [Height] { not suits_all(old plan, old plan.edges, by_orbit) }
  }

  if edge_rules.find_conflict(plan) is some(conflict) {
    fail Refusal { message: edge_rules.explain(plan, conflict) }
  }

  base = outermost(plan).orbit
  by_edges = Leeway.of(plan.orbit_count, edge_rules.bounds_of(plan, plan.edges), base)
    else panic("the edges have no conflict")
  pin_bounds = pins.bounds_of(plan, by_edges)
  leeway = Leeway.of(plan.orbit_count, by_edges.bounds + pin_bounds, base)
    else panic("the given heights don't clash")

  // Given heights only lead to a fresh choice if the vault wouldn't have them anyway.
  var chosen = choice.choose(plan, by_edges)
  if not pin_bounds.all(bound => bound.allows(chosen)) { chosen = choice.choose(plan, leeway) }

  Vault { plan, base, chosen, lowest: leeway.lowest, highest: leeway.highest }
}

// Of the corners that are farthest from the center, the one that the cells mention first.
fn outermost(plan: Plan) -> Vertex {
  var farthest = plan.vertices[0]
  for point in plan.wedge.cells.flat_map(cell => cell.as_written()) {
    vertex = plan.vertices[plan.find_vertex(point) else panic("corners are placed")]
    if farthest.at.is_nearer_than(vertex.at) { farthest = vertex }
  }

  farthest
}

// A vertex's height in tiers, and the range that the markings leave it.
pub data Elevation { height: Height, lowest: Height, highest: Height }

pub fn Elevation.is_free(self) -> Bool { @lowest < @highest }

pub spec fn Vault.height(self, vertex: Int) -> Height {
  found = @plan.vertices.get(vertex) else return 0
  @chosen.get(found.orbit) else 0
}

pub fn Vault.elevation(self, vertex: Size) -> Elevation {
  claim result.height == @height(vertex)

  orbit = @plan.vertices[vertex].orbit
  Elevation { height: @chosen[orbit], lowest: @lowest[orbit], highest: @highest[orbit] }
}

// A height is called free exactly when the markings would allow another.
pub proof fn free_means_another_is_allowed(vault: Vault, vertex: Size) {
  require vertex < vault.plan.vertices.size

  spec orbit = vault.plan.vertices[vertex].orbit

  claim vault.elevation(vertex).is_free() == any other: [Height] {
    is_allowed(vault.plan, vault.base, other) and other[orbit] != vault.elevation(vertex).height
  }
}

// If a vertex is below the base, no other vault with the same markings has it any higher.
pub proof fn nothing_hangs_needlessly(vault: Vault, vertex: Size, other: [Height]) {
  require vertex < vault.plan.vertices.size, is_allowed(vault.plan, vault.base, other)

  spec height = vault.elevation(vertex).height

  claim height >= 0 or other[vault.plan.vertices[vertex].orbit] <= height
}

// Wherever the symmetry takes a vertex, there's one with the same height and the same range.
pub proof fn copies_are_equally_high(vault: Vault, vertex: Size, at: Point) {
  require vertex < vault.plan.vertices.size
  require vault.plan.wedge.symmetry.are_copies(vault.plan.vertices[vertex].at, at)
  claim vault.plan.vertex_at.get(at) is some(image)
    and vault.plan.vertices[image].at == at
    and vault.elevation(image) == vault.elevation(vertex)
}

// Every copy of a rising edge climbs exactly one tier, and every copy of a level one is level.
pub proof fn every_copy_of_a_marking_holds(vault: Vault, mark: Mark, motion: Motion) {
  require vault.plan.wedge.marks.has(mark), vault.plan.wedge.symmetry.includes(motion)
  claim any from: Size, to: Size {
    vault.plan.carries(motion, mark.from, from)
      and vault.plan.carries(motion, mark.to, to)
      and vault.height(to) - vault.height(from) == if mark.slope is :rising { 1 } else { 0 }
  }
}

// A point that was given a height has exactly that height, and is called fixed.
pub proof fn every_given_height_holds(vault: Vault, given: GivenHeight) {
  require vault.plan.wedge.heights.has(given)
  claim vault.plan.vertex_at.get(vault.plan.wedge.points[given.point].at) is some(vertex)
    and given.tiers is some(tiers)
    and vault.elevation(vertex).height == tiers
    and not vault.elevation(vertex).is_free()
}

// A cell's side only drops toward the center if it's a copy of an edge that was marked to do that.
pub proof fn only_a_marking_drops_toward_the_center(
  vault: Vault,
  cell: Cell,
  outer: Corner,
  inner: Corner,
) {
  require vault.plan.cells.has(cell), inner == (outer + 1) % 4 or outer == (inner + 1) % 4

  spec plan = vault.plan
  spec high = cell.corners[outer]
  spec low = cell.corners[inner]

  claim if plan.vertices[low].at.exact().is_nearer_than(plan.vertices[high].at.exact())
      and vault.height(low) < vault.height(high) {
    plan.is_marked_to_rise(low, high)
  }

  prove every edge in plan.edges {
    if edge.joins(low, high)
        and plan.vertices[low].at.exact().is_nearer_than(plan.vertices[high].at.exact())
        and vault.height(low) < vault.height(high) {
      plan.is_marked_to_rise(low, high)
    }
  } by {
    prove edge_rules.suits(plan, edge, vault.chosen)
  }

  prove any edge in plan.edges { edge.joins(low, high) }
}

spec fn Vault.has_frame(self, cell: Cell, frame: Frame) -> Bool {
  @plan.has_angle(cell, frame.angle)
    and every i in 0..4 { frame.heights[i] == @height(cell.corners[i]) }
}

fn Vault.frame(self, cell: Cell) -> Frame {
  claim if @plan.cells.has(cell) { @has_frame(cell, result) and niches.is_buildable(result) }

  prove if @plan.cells.has(cell) {
    any angle in 1..4 { @plan.has_angle(cell, angle) }
  } by {
    plan.cell_has_an_angle(@plan, cell)
  }

  [a, b, c, d] = cell.corners
  heights = [@elevation(a).height, @elevation(b).height, @elevation(c).height, @elevation(d).height]
  prove every edge in @plan.edges { -1 <= @height(edge.from) - @height(edge.to) <= 1 }
  Frame { heights, angle: @plan.first_angle(cell) }
}

pub fn Vault.parts(self, cell: Cell) -> List<Part> {
  claim if @plan.cells.has(cell) { niches.covers_once(result) }
  claim if @plan.cells.has(cell) {
    any frame: Frame { @has_frame(cell, frame) and niches.are_right(result, frame) }
  }

  claim if @plan.cells.has(cell) {
    every part in result {
      any vertex in 0..@plan.vertices.size { @height(vertex) == part.tier }
    }
  }

  @frame(cell).parts()
}

pub fn Vault.tally(self) -> Tally {
  claim every tier: Int, kind: Kind {
    result.count(tier, kind) == @plan.cells.sum(cell => {
      @parts(cell).count(part => part.tier == tier and part.kind == kind)
    })
  }

  var parts = List<Part>()
  for done, next in @plan.cells {
    invariant every tier: Int, kind: Kind {
      parts.count(part => part.tier == tier and part.kind == kind)
        == @plan.cells[..done].sum(cell => {
          @parts(cell).count(part => part.tier == tier and part.kind == kind)
        })
    }

    parts.append(@parts(next))
  }

  Tally(parts)
}
