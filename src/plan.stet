// Repeats a wedge around the center, and joins the copies into one plan.
part plan_rules, proofs/images, proofs/repeating

import graph
import ./lattice { Exact, Point }
import ./overlap
import ./symmetry { Motion, Symmetry }
import ./wedge { Mark, Refusal, Slope, Wedge }

// Vertices that are copies of each other have the same orbit.
pub data Vertex { at: Point, orbit: Size }

// The corners are indexes of vertices, and run counterclockwise. `source` is the first of the
// wedge's cells that this is a copy of, and `sector` counts which copy of the wedge it's in.
pub data Cell { corners: [Int; 4], source: Int, sector: Int }

// Of a cell and all its copies, just one is the original, however many were written out.
pub fn Cell.is_original(self) -> Bool { @sector == 0 }

// Where the wedge gives an edge: the line of its marking or else its cell, and its two points.
pub data Source { line: Int, from: Int, to: Int }

// Whether an edge ends nearer to the center than it starts, farther from it, or neither.
pub type Heading = inward | outward | sideways

// `from` and `to` are indexes of vertices. An unmarked edge has no slope.
pub data Edge { from: Size, to: Size, heading: Heading, slope: Slope?, source: Source }

pub data Plan {
  wedge: Wedge,
  vertices: List<Vertex> = [],
  vertex_at: Map<Point, Size> = Map(),
  orbit_count: Size = 0,
  cells: List<Cell> = [],
  edges: List<Edge> = [],  // An edge whose markings disagree is here once for each.
  openings: Int = 0,       // Gaps that have cells all around them.
}

pub fn repeat(take wedge: Wedge) -> Plan {
  claim if succeeds { result.wedge == old wedge and result.is_faithful() }

  motions = wedge.symmetry.motions()
  var plan = Plan { wedge }
  plan.add_vertices(motions)
  plan.add_cells(motions)
  plan.check_fit()
  sides = plan.sides(motions)
  plan.add_marked_edges(sides, motions)
  plan.add_unmarked_edges(sides)
  plan.check_joined()
  plan.openings = 1 - plan.vertices.size + sides.size - plan.cells.size  // Euler's formula.
  plan
}

pub fn Plan.corner_points(self, cell: Cell) -> [Point; 4] {
  [a, b, c, d] = cell.corners
  [@vertices[a].at, @vertices[b].at, @vertices[c].at, @vertices[d].at]
}

// The angle at the cell's first corner, in eighths of a turn.
pub fn Plan.first_angle(self, cell: Cell) -> Int {
  claim every angle in 1..4 {
    if @has_angle(cell, angle) { result == angle }
  }

  [corner, next, _, previous] = @corner_points(cell)
  from = corner.direction_to(next) else panic("a side is one edge long")
  to = corner.direction_to(previous) else panic("a side is one edge long")
  (Int(to) - Int(from)).floor_mod(8)
}

// Returns the vertex at a copy of one of the wedge's points, or none if no cell has a corner there.
pub fn Plan.find_vertex(self, point: Int, motion: Motion = Motion {}) -> Size? {
  claim if is_indexed(@vertices, @vertex_at) and result is some(vertex) {
    @carries(motion, point, vertex)
  }

  @vertex_at.get(motion.apply(@wedge.points[point].at))
}

fn Plan.copy_corners(self, cell: wedge.Cell, motion: Motion) -> [Int; 4] {
  proved require is_indexed(@vertices, @vertex_at)
  claim every i in 0..4 { @carries(motion, cell.corners[i], result[i]) }

  corners = cell.corners.map(point => @find_vertex(point, motion) else panic("corners are placed"))
  [corners[0], corners[1], corners[2], corners[3]]
}

fn Plan.add_vertices(edit self, motions: [Motion]) {
  proved require @wedge.symmetry.is_listed_by(motions), @has_faithful_vertices()
  claim @has_faithful_vertices()

  for point in @wedge.cells.flat_map(cell => cell.corners.map(corner => corner)) {
    at = @wedge.points[point].at
    if not @vertex_at.has(at) { @add_orbit(at, motions) }
  }
}

fn Plan.add_orbit(edit self, original: Point, motions: [Motion]) {
  proved require @wedge.symmetry.is_listed_by(motions), @has_faithful_vertices()
  proved require not @vertex_at.has(original)
  claim @has_faithful_vertices()

  spec earlier = @vertices
  proof symmetry.a_point_is_its_own_copy(@wedge.symmetry, original)
  prove every vertex in earlier { not @wedge.symmetry.are_copies(original, vertex.at) }
  for done, motion in motions {
    invariant is_indexed(@vertices, @vertex_at) and earlier.is_prefix_of(@vertices)
    invariant every i in earlier.size..@vertices.size {
      @vertices[i].orbit == @orbit_count and @wedge.symmetry.are_copies(original, @vertices[i].at)
    }

    invariant every i in 0..done {
      every at: Point {
        if motions[i].carries(original, at) { @vertex_at.has(at) }
      }
    }

    at = motion.apply(original)
    if @vertex_at.has(at) { continue }
    @vertex_at[at] = @vertices.size
    @vertices.push(Vertex { at, orbit: @orbit_count })
  }

  prove every at: Point {
    if @wedge.symmetry.are_copies(original, at) { @vertex_at.has(at) }
  }

  @orbit_count += 1
}

// A cell that lies across the wedge's border is a copy of itself, and is only added once. All of a
// cell's copies are added before the next line's, so a line that repeats one of them adds nothing.
fn Plan.add_cells(edit self, motions: [Motion]) {
  proved require @wedge.symmetry.is_listed_by(motions), is_indexed(@vertices, @vertex_at)
  proved require @cells.is_empty()
  claim @has_faithful_cells()

  var seen = Set<List<Int>>()
  for source, cell in @wedge.cells {
    invariant is_noted(@cells, seen) and are_different(@cells)
    invariant every other in @cells { @is_from_wedge(other) }
    invariant every i in 0..source {
      every motion in motions { @has_copy_of_cell(@wedge.cells[i], motion) }
    }

    for sector, motion in motions {
      invariant is_noted(@cells, seen) and are_different(@cells)
      invariant every other in @cells { @is_from_wedge(other) }
      invariant every i in 0..source {
        every other in motions { @has_copy_of_cell(@wedge.cells[i], other) }
      }

      invariant every i in 0..sector { @has_copy_of_cell(cell, motions[i]) }

      var corners = @copy_corners(cell, motion)
      if motion.is_mirrored { corners.swap(1, 3) }
      prove @carries_cell(motion, cell, corners)
      add_once(edit @cells, edit seen, Cell { corners, source, sector })
    }
  }

  // The wedge's own cells come first, so that a refusal names them sooner than their copies.
  spec unsorted = @cells
  @cells.sort_by(cell => cell.sector)
  proof stay_different(unsorted, @cells)
}

fn add_once(edit cells: List<Cell>, edit seen: Set<List<Int>>, cell: Cell) {
  proved require is_noted(cells, seen), are_different(cells)
  claim is_noted(cells, seen) and are_different(cells) and has_cell_at(cells, cell.corners)
  claim cells == old cells or cells == old cells + [cell]
  claim every corners: [Int; 4] {
    if has_cell_at(old cells, corners) { has_cell_at(cells, corners) }
  }

  if seen.add(cell.corners.sorted()) { cells.push(cell) }
}

fn Plan.describe(self, cell: Cell) -> Text {
  original = @wedge.describe(@wedge.cells[cell.source])
  if cell.is_original() { original } else { "a copy of {original}" }
}

fn Plan.check_fit(self) {
  misfit = overlap.first_misfit(@cells.map(cell => @corner_points(cell))) else return
  (later, earlier) = (@describe(@cells[misfit.later]), @describe(@cells[misfit.earlier]))
  message = match misfit.fault {
    :overlap => "{later} overlaps {earlier}"
    :partial_edge => "{later} meets {earlier} partway along an edge"
  }

  fail Refusal { message }
}

fn unordered(a: Int, b: Int) -> (Int, Int) { (min(a, b), max(a, b)) }

fn Edge.ends(self) -> (Int, Int) { unordered(@from, @to) }

// This is the same for two markings that say the same thing.
fn Edge.meaning(self) -> (Slope?, (Int, Int)) {
  (@slope, if @slope == :level { @ends() } else { (@from, @to) })
}

fn Plan.edge(self, from: Size, to: Size, slope: Slope?, source: Source) -> Edge {
  claim @has_true_heading(result)

  (start, end) = (@vertices[from].at, @vertices[to].at)
  var heading = Heading.sideways
  if end.is_nearer_than(start) { heading = :inward }
  if start.is_nearer_than(end) { heading = :outward }
  Edge { from, to, heading, slope, source }
}

// Every side of every cell, as an unmarked edge, by its two ends.
type Sides = Map<(Int, Int), Edge>

fn Plan.sides(self, motions: [Motion]) -> Sides {
  proved require @wedge.symmetry.is_listed_by(motions), is_indexed(@vertices, @vertex_at)
  proved require @has_faithful_cells()
  claim @are_as_given(result)
  claim every cell in @cells { surround(result, cell.corners) }

  var sides = Sides()
  for done, motion in motions {
    for source, cell in @wedge.cells {
      invariant every i in 0..done {
        every original in @wedge.cells { @surround_copy(sides, original, motions[i]) }
      }

      invariant every i in 0..source { @surround_copy(sides, @wedge.cells[i], motion) }

      @add_sides(edit sides, cell, motion)
    }
  }

  sides
}

fn Plan.add_sides(self, edit sides: Sides, cell: wedge.Cell, motion: Motion) {
  proved require @wedge.symmetry.includes(motion), @wedge.cells.has(cell)
  proved require is_indexed(@vertices, @vertex_at), @are_as_given(sides)
  claim @are_as_given(sides) and @surround_copy(sides, cell, motion)
  claim every ends: (Int, Int) {
    if (old sides).has(ends) { sides.has(ends) }
  }

  corners = @copy_corners(cell, motion)
  for i in 0..4 {
    invariant @are_as_given(sides)

    invariant every j in 0..i { sides.has(unordered(corners[j], corners[(j + 1) % 4])) }

    next = (i + 1) % 4
    source = Source { line: cell.line, from: cell.corners[i], to: cell.corners[next] }
    edge = @edge(corners[i], corners[next], none, source)
    prove @is_as_given(edge)
    _ = sides.get_or_insert(edge.ends(), edge)
  }

  prove surround(sides, corners)
}

fn Plan.copy_mark(self, mark: Mark, motion: Motion) -> Edge? {
  proved require @wedge.symmetry.includes(motion), @wedge.marks.has(mark)
  proved require is_indexed(@vertices, @vertex_at)
  claim if result is some(edge) { @is_as_given(edge) and @carries_mark(motion, mark, edge) }

  (from, to) = (try @find_vertex(mark.from, motion), try @find_vertex(mark.to, motion))
  @edge(from, to, mark.slope, Source { line: mark.line, from: mark.from, to: mark.to })
}

fn Plan.add_marked_edges(edit self, sides: Sides, motions: [Motion]) {
  proved require @wedge.symmetry.is_listed_by(motions), is_indexed(@vertices, @vertex_at)
  proved require @edges.is_empty()
  claim if succeeds { @has_every_mark() and @has_only_marks() }

  var seen = Set<(Slope?, (Int, Int))>()
  for done, motion in motions {
    invariant @has_only_marks() and are_meant(@edges, seen)

    for index, mark in @wedge.marks {
      invariant @has_only_marks() and are_meant(@edges, seen)
      invariant every i in 0..done {
        every original in @wedge.marks { @has_copy_of_mark(original, motions[i]) }
      }

      invariant every i in 0..index { @has_copy_of_mark(@wedge.marks[i], motion) }

      edge = @copy_mark(mark, motion) else fail @stray(mark)
      if not sides.has(edge.ends()) { fail @stray(mark) }
      if seen.add(edge.meaning()) { @edges.push(edge) }
    }
  }
}

fn Plan.add_unmarked_edges(edit self, sides: Sides) {
  proved require @has_every_mark(), @has_only_marks(), @are_as_given(sides)
  proved require every cell in @cells { surround(sides, cell.corners) }
  claim @has_faithful_edges()

  marked = Set.of(@edges.map(edge => edge.ends()))
  unmarked = sides.values().filter(edge => not marked.has(edge.ends()))

  @edges.append(unmarked)
  prove every ends, _ in sides { has_edge(@edges, ends) }
}

fn Plan.stray(self, mark: Mark) -> Refusal {
  (from, to) = (@wedge.points[mark.from].name, @wedge.points[mark.to].name)
  Refusal { message: "line {mark.line}: no cell has an edge from {from} to {to}" }
}

// Nothing would relate the heights of two separate pieces.
fn Plan.check_joined(self) {
  var pieces = graph.UnionFind.new()
  for edge in @edges { _ = pieces.union(edge.from, edge.to) }
  first = @cells[0]
  for cell in @cells {
    if pieces.find(cell.corners[0]) != pieces.find(first.corners[0]) {
      fail Refusal { message: "nothing joins {@describe(cell)} to {@describe(first)}" }
    }
  }
}
