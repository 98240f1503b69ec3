// Repeats a wedge around the center, and joins the copies into one plan.
part plan_rules

import graph
import ./lattice { Point }
import ./overlap
import ./symmetry { Motion, Symmetry }
import ./wedge { Mark, Refusal, Slope, Wedge }

// Vertices that are copies of each other have the same orbit.
pub data Vertex { at: Point, orbit: Size }

// The corners are indexes of vertices, and run counterclockwise. `source` is a cell of the wedge.
pub data Cell { corners: [Int; 4], source: Int, is_original: Bool }

// Where the wedge gives an edge: the line of its marking or else its cell, and its two points.
pub data Source { line: Int, from: Int, to: Int }

// Whether an edge ends nearer to the center than it starts, farther from it, or neither.
pub type Heading = inward | outward | sideways

// `from` and `to` are indexes of vertices. An unmarked edge has no slope.
pub data Edge { from: Size, to: Size, heading: Heading, slope: Slope?, source: Source }

pub data Plan {
  wedge: Wedge,
  vertices: List<Vertex> = [],
  vertex_at: Map<Point, Size> = Map(),
  orbit_count: Size = 0,
  cells: List<Cell> = [],
  edges: List<Edge> = [],  // An edge whose markings disagree is here once for each.
  openings: Int = 0,       // Gaps that have cells all around them.
}

pub fn repeat(take wedge: Wedge) -> Plan {
  claim if succeeds { result.wedge == old wedge and result.is_faithful() }

  motions = wedge.symmetry.motions()
  var plan = Plan { wedge }
  plan.add_vertices(motions)
  plan.add_cells(motions)
  plan.check_fit()
  sides = plan.sides(motions)
  plan.add_edges(sides, motions)
  plan.check_joined()
  plan.openings = 1 - plan.vertices.size + sides.size - plan.cells.size  // Euler's formula.
  plan
}

pub fn Plan.corner_points(self, cell: Cell) -> [Point; 4] {
  [a, b, c, d] = cell.corners
  [@vertices[a].at, @vertices[b].at, @vertices[c].at, @vertices[d].at]
}

// The angle at the cell's first corner, in eighths of a turn.
pub fn Plan.first_angle(self, cell: Cell) -> Int {
  [corner, next, _, previous] = @corner_points(cell)
  from = corner.direction_to(next) else panic("a side is one edge long")
  to = corner.direction_to(previous) else panic("a side is one edge long")
  (Int(to) - Int(from)).floor_mod(8)
}

// Returns the vertex at a copy of one of the wedge's points, or none if no cell has a corner there.
pub fn Plan.find_vertex(self, point: Int, motion: Motion = Motion {}) -> Size? {
  claim if is_indexed(@vertices, @vertex_at) and result is some(vertex) {
    @carries(motion, point, vertex)
  }

  @vertex_at.get(motion.apply(@wedge.points[point].at))
}

fn Plan.copy_corners(self, cell: wedge.Cell, motion: Motion) -> [Int; 4] {
  proved require is_indexed(@vertices, @vertex_at)
  claim every i in 0..4 { @carries(motion, cell.corners[i], result[i]) }

  corners = cell.corners.map(point => @find_vertex(point, motion) else panic("corners are placed"))
  [corners[0], corners[1], corners[2], corners[3]]
}

fn Plan.add_vertices(edit self, motions: [Motion]) {
  proved require @wedge.symmetry.is_listed_by(motions), @has_faithful_vertices()
  claim @has_faithful_vertices()

  for point in @wedge.cells.flat_map(cell => cell.corners.map(corner => corner)) {
    invariant @has_faithful_vertices()

    at = @wedge.points[point].at
    if not @vertex_at.has(at) { @add_orbit(at, motions) }
  }
}

fn Plan.add_orbit(edit self, original: Point, motions: [Motion]) {
  proved require @wedge.symmetry.is_listed_by(motions), @has_faithful_vertices()
  proved require not @vertex_at.has(original)
  claim @has_faithful_vertices()

  spec earlier = @vertices
  proof symmetry.a_point_is_its_own_copy(@wedge.symmetry, original)
  prove every vertex in earlier { not @wedge.symmetry.are_copies(original, vertex.at) }
  for done, motion in motions {
    invariant is_indexed(@vertices, @vertex_at) and earlier.is_prefix_of(@vertices)
    invariant every i in earlier.size..@vertices.size {
      @vertices[i].orbit == @orbit_count and @wedge.symmetry.are_copies(original, @vertices[i].at)
    }

    invariant every i in 0..done {
      every at: Point {
        if motions[i].carries(original, at) { @vertex_at.has(at) }
      }
    }

    at = motion.apply(original)
    prove @wedge.symmetry.are_copies(original, at)
    if @vertex_at.has(at) { continue }
    @vertex_at[at] = @vertices.size
    @vertices.push(Vertex { at, orbit: @orbit_count })
  }

  prove every at: Point {
    if @wedge.symmetry.are_copies(original, at) { @vertex_at.has(at) }
  }

  @orbit_count += 1
}

// A cell that lies across the wedge's border is a copy of itself, and is only added once.
fn Plan.add_cells(edit self, motions: [Motion]) {
  proved require @wedge.symmetry.is_listed_by(motions), is_indexed(@vertices, @vertex_at)
  proved require @cells.is_empty()
  claim @has_faithful_cells()

  var seen = Set<List<Int>>()
  for done, motion in motions {
    invariant is_noted(@cells, seen) and are_different(@cells)
    invariant every cell in @cells { @is_from_wedge(cell) }
    invariant every i in 0..done {
      every original in @wedge.cells { @has_copy_of_cell(original, motions[i]) }
    }

    for source, cell in @wedge.cells {
      invariant is_noted(@cells, seen) and are_different(@cells)
      invariant every other in @cells { @is_from_wedge(other) }
      invariant every i in 0..done {
        every original in @wedge.cells { @has_copy_of_cell(original, motions[i]) }
      }

      invariant every i in 0..source { @has_copy_of_cell(@wedge.cells[i], motion) }

      var corners = @copy_corners(cell, motion)
      if motion.is_mirrored { corners.swap(1, 3) }
      prove @carries_cell(motion, cell, corners)
      add_once(edit @cells, edit seen, Cell { corners, source, is_original: motion == Motion {} })
    }
  }
}

spec fn is_noted(cells: [Cell], seen: Set<List<Int>>) -> Bool {
  every key: List<Int> {
    seen.has(key) == (key.is_sorted() and any cell in cells { is_permutation(cell.corners, key) })
  }
}

fn add_once(edit cells: List<Cell>, edit seen: Set<List<Int>>, cell: Cell) {
  proved require is_noted(cells, seen), are_different(cells)
  claim is_noted(cells, seen) and are_different(cells) and has_cell_at(cells, cell.corners)
  claim cells == old cells or cells == old cells + [cell]
  claim every corners: [Int; 4] {
    if has_cell_at(old cells, corners) { has_cell_at(cells, corners) }
  }

  if seen.add(cell.corners.sorted()) { cells.push(cell) }
}

fn Plan.describe(self, cell: Cell) -> Text {
  original = @wedge.describe(@wedge.cells[cell.source])
  if cell.is_original { original } else { "a copy of {original}" }
}

fn Plan.check_fit(self) {
  clash = overlap.first_clash(@cells.map(cell => @corner_points(cell))) else return
  (later, earlier) = (@describe(@cells[clash.later]), @describe(@cells[clash.earlier]))
  message = match clash.fault {
    :overlap => "{later} overlaps {earlier}"
    :partial_edge => "{later} meets {earlier} partway along an edge"
  }

  fail Refusal { message }
}

fn unordered(a: Int, b: Int) -> (Int, Int) { (min(a, b), max(a, b)) }

fn Plan.edge(self, from: Size, to: Size, slope: Slope?, source: Source) -> Edge {
  (start, end) = (@vertices[from].at, @vertices[to].at)
  var heading = Heading.sideways
  if end.is_nearer_than(start) { heading = :inward }
  if start.is_nearer_than(end) { heading = :outward }
  Edge { from, to, heading, slope, source }
}

// Every side of every cell, as an unmarked edge, by its two ends.
fn Plan.sides(self, motions: [Motion]) -> Map<(Int, Int), Edge> {
  proved require is_indexed(@vertices, @vertex_at)

  var sides = Map<(Int, Int), Edge>()
  for motion in motions {
    for cell in @wedge.cells {
      corners = @copy_corners(cell, motion)
      for i in 0..4 {
        next = (i + 1) % 4
        source = Source { line: cell.line, from: cell.corners[i], to: cell.corners[next] }
        edge = @edge(corners[i], corners[next], none, source)
        _ = sides.get_or_insert(unordered(edge.from, edge.to), edge)
      }
    }
  }

  sides
}

fn Plan.copy_mark(self, mark: Mark, motion: Motion) -> Edge? {
  (from, to) = (try @find_vertex(mark.from, motion), try @find_vertex(mark.to, motion))
  @edge(from, to, mark.slope, Source { line: mark.line, from: mark.from, to: mark.to })
}

fn Plan.add_edges(edit self, sides: Map<(Int, Int), Edge>, motions: [Motion]) {
  var marked = Set<(Int, Int)>(), seen = Set<(Slope, (Int, Int))>()
  for motion in motions {
    for mark in @wedge.marks {
      edge = @copy_mark(mark, motion) else fail @stray(mark)
      ends = unordered(edge.from, edge.to)
      if not sides.has(ends) { fail @stray(mark) }
      marked.add(ends)
      if seen.add((mark.slope, if mark.slope is :level { ends } else { (edge.from, edge.to) })) {
        @edges.push(edge)
      }
    }
  }

  for ends, edge in sides {
    if not marked.has(ends) { @edges.push(edge) }
  }
}

fn Plan.stray(self, mark: Mark) -> Refusal {
  (from, to) = (@wedge.points[mark.from].name, @wedge.points[mark.to].name)
  Refusal { message: "line {mark.line}: no cell has an edge from {from} to {to}" }
}

// Nothing would relate the heights of two separate pieces.
fn Plan.check_joined(self) {
  var pieces = graph.UnionFind.new()
  for edge in @edges { _ = pieces.union(edge.from, edge.to) }
  first = @cells[0]
  for cell in @cells {
    if pieces.find(cell.corners[0]) != pieces.find(first.corners[0]) {
      fail Refusal { message: "nothing joins {@describe(cell)} to {@describe(first)}" }
    }
  }
}
