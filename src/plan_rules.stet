// What it means for a plan to be its wedge, repeated. `repeat` is proved to make such a plan.
part of plan

pub spec fn Plan.is_faithful(self) -> Bool {
  @has_faithful_vertices() and @has_faithful_cells() and @has_faithful_edges()
}

spec fn Plan.has_faithful_vertices(self) -> Bool {
  is_indexed(@vertices, @vertex_at)
    and has_every_copy(@wedge.symmetry, @vertices, @vertex_at)
    and has_true_orbits(@wedge.symmetry, @vertices, @orbit_count)
}

// There's one vertex in each place, and it can be looked up.
spec fn is_indexed(vertices: [Vertex], vertex_at: Map<Point, Size>) -> Bool {
  (every i, vertex in vertices { vertex_at.get(vertex.at) is some(found) and found == i })
    and every at, i in vertex_at { i < vertices.size and vertices[i].at == at }
}

spec fn has_every_copy(
  symmetry: Symmetry,
  vertices: [Vertex],
  vertex_at: Map<Point, Size>,
) -> Bool {
  every vertex in vertices {
    every at: Point {
      if symmetry.are_copies(vertex.at, at) { vertex_at.has(at) }
    }
  }
}

// Copies share an orbit, and so a height. Nothing else does, or a free height could seem fixed.
spec fn has_true_orbits(symmetry: Symmetry, vertices: [Vertex], orbit_count: Int) -> Bool {
  every a in vertices {
    a.orbit < orbit_count
      and every b in vertices { (a.orbit == b.orbit) == symmetry.are_copies(a.at, b.at) }
  }
}

// Whether the motion takes this point of the wedge to this vertex.
pub spec fn Plan.carries(self, motion: Motion, point: Int, vertex: Int) -> Bool {
  0 <= point < @wedge.points.size
    and 0 <= vertex < @vertices.size
    and motion.carries(@wedge.points[point].at, @vertices[vertex].at)
}

// The cells are the copies of the wedge's, with none left out and none there twice.
spec fn Plan.has_faithful_cells(self) -> Bool {
  (every cell in @cells { @is_from_wedge(cell) })
    and are_different(@cells)
    and every motion: Motion {
      if @wedge.symmetry.includes(motion) {
        every original in @wedge.cells { @has_copy_of_cell(original, motion) }
      }
    }
}

spec fn Plan.is_from_wedge(self, cell: Cell) -> Bool {
  original = @wedge.cells.get(cell.source) else return false
  any motion: Motion {
    @wedge.symmetry.includes(motion) and @carries_cell(motion, original, cell.corners)
  }
}

// A reflection's corners are put in the opposite order, so that they still run counterclockwise.
spec fn Plan.carries_cell(self, motion: Motion, original: wedge.Cell, corners: [Int; 4]) -> Bool {
  [a, b, c, d] = original.corners
  @carries(motion, a, corners[0])
    and @carries(motion, if motion.is_mirrored { d } else { b }, corners[1])
    and @carries(motion, c, corners[2])
    and @carries(motion, if motion.is_mirrored { b } else { d }, corners[3])
}

spec fn Plan.has_copy_of_cell(self, original: wedge.Cell, motion: Motion) -> Bool {
  any corners: [Int; 4] {
    @carries_cell(motion, original, corners) and has_cell_at(@cells, corners)
  }
}

spec fn has_cell_at(cells: [Cell], corners: [Int; 4]) -> Bool {
  any cell in cells { is_permutation(cell.corners, corners) }
}

spec fn are_different(cells: [Cell]) -> Bool {
  every j in 0..cells.size {
    every i in 0..j { not is_permutation(cells[i].corners, cells[j].corners) }
  }
}

// Every copy of a marking is an edge, and so is every side of every cell. None is made up.
spec fn Plan.has_faithful_edges(self) -> Bool {
  (every edge in @edges { @is_as_given(edge) })
    and @has_every_mark()
    and @has_every_side()
    and every edge in @edges { edge.slope is not none or not is_marked(@edges, edge.ends()) }
}

// The edge is a copy of what its source says, and that's what the wedge has on that line.
spec fn Plan.is_as_given(self, edge: Edge) -> Bool {
  is_written(@wedge, edge.source, edge.slope) and @has_true_heading(edge) and any motion: Motion {
    @wedge.symmetry.includes(motion)
      and @carries(motion, edge.source.from, edge.from)
      and @carries(motion, edge.source.to, edge.to)
  }
}

spec fn is_written(given: Wedge, source: Source, slope: Slope?) -> Bool {
  Source { line, from, to } = source
  if slope is some(marked) {
    return given.marks.has(Mark { line, slope: marked, from, to })
  }

  any cell in given.cells {
    cell.line == line
      and any i in 0..4 { cell.corners[i] == from and cell.corners[(i + 1) % 4] == to }
  }
}

spec fn Plan.has_true_heading(self, edge: Edge) -> Bool {
  from = @vertices.get(edge.from) else return false
  to = @vertices.get(edge.to) else return false
  (edge.heading == :inward) == to.at.exact().is_nearer_than(from.at.exact())
    and (edge.heading == :outward) == from.at.exact().is_nearer_than(to.at.exact())
}

spec fn is_marked(edges: [Edge], ends: (Int, Int)) -> Bool {
  any edge in edges { edge.slope is not none and edge.ends() == ends }
}

spec fn Plan.has_every_mark(self) -> Bool {
  every motion: Motion {
    if @wedge.symmetry.includes(motion) {
      every mark in @wedge.marks { @has_copy_of_mark(mark, motion) }
    }
  }
}

spec fn Plan.has_copy_of_mark(self, mark: Mark, motion: Motion) -> Bool {
  any edge in @edges { @carries_mark(motion, mark, edge) }
}

spec fn Plan.carries_mark(self, motion: Motion, mark: Mark, edge: Edge) -> Bool {
  is_forward = @carries(motion, mark.from, edge.from) and @carries(motion, mark.to, edge.to)
  is_backward = @carries(motion, mark.from, edge.to) and @carries(motion, mark.to, edge.from)
  edge.slope == mark.slope and (is_forward or (is_backward and mark.slope is :level))
}

pub spec fn Plan.is_marked_to_rise(self, from: Int, to: Int) -> Bool {
  any mark in @wedge.marks {
    mark.slope is :rising and any motion: Motion {
      @wedge.symmetry.includes(motion)
        and @carries(motion, mark.from, from)
        and @carries(motion, mark.to, to)
    }
  }
}

spec fn Plan.has_every_side(self) -> Bool {
  every cell in @cells { has_edges_around(@edges, cell.corners) }
}

spec fn has_edges_around(edges: [Edge], corners: [Int; 4]) -> Bool {
  [a, b, c, d] = corners
  has_edge(edges, unordered(a, b))
    and has_edge(edges, unordered(b, c))
    and has_edge(edges, unordered(c, d))
    and has_edge(edges, unordered(d, a))
}

pub spec fn Edge.joins(self, a: Int, b: Int) -> Bool { @ends() == unordered(a, b) }

spec fn has_edge(edges: [Edge], ends: (Int, Int)) -> Bool {
  any edge in edges { edge.ends() == ends }
}
