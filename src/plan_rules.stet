// What it means for a plan to be its wedge, repeated. `repeat` is proved to make such a plan.
part of plan

pub spec fn Plan.is_faithful(self) -> Bool { @has_faithful_vertices() and @has_faithful_cells() }

spec fn Plan.has_faithful_vertices(self) -> Bool {
  is_indexed(@vertices, @vertex_at)
    and has_every_copy(@wedge.symmetry, @vertices, @vertex_at)
    and has_true_orbits(@wedge.symmetry, @vertices, @orbit_count)
}

// There's one vertex in each place, and it can be looked up.
spec fn is_indexed(vertices: [Vertex], vertex_at: Map<Point, Size>) -> Bool {
  (every i, vertex in vertices { vertex_at.get(vertex.at) is some(found) and found == i })
    and every at, i in vertex_at { i < vertices.size and vertices[i].at == at }
}

spec fn has_every_copy(
  symmetry: Symmetry,
  vertices: [Vertex],
  vertex_at: Map<Point, Size>,
) -> Bool {
  every vertex in vertices {
    every at: Point {
      if symmetry.are_copies(vertex.at, at) { vertex_at.has(at) }
    }
  }
}

// Copies share an orbit, and so a height. Nothing else does, or a free height could seem fixed.
spec fn has_true_orbits(symmetry: Symmetry, vertices: [Vertex], orbit_count: Int) -> Bool {
  every a in vertices {
    a.orbit < orbit_count
      and every b in vertices { (a.orbit == b.orbit) == symmetry.are_copies(a.at, b.at) }
  }
}

// Whether the motion takes this point of the wedge to this vertex.
spec fn Plan.carries(self, motion: Motion, point: Int, vertex: Int) -> Bool {
  0 <= point < @wedge.points.size
    and 0 <= vertex < @vertices.size
    and motion.carries(@wedge.points[point].at, @vertices[vertex].at)
}

// The cells are the copies of the wedge's, with none left out and none there twice.
spec fn Plan.has_faithful_cells(self) -> Bool {
  (every cell in @cells { @is_from_wedge(cell) })
    and are_different(@cells)
    and every motion: Motion {
      if @wedge.symmetry.includes(motion) {
        every original in @wedge.cells { @has_copy_of_cell(original, motion) }
      }
    }
}

spec fn Plan.is_from_wedge(self, cell: Cell) -> Bool {
  original = @wedge.cells.get(cell.source) else return false
  any motion: Motion {
    @wedge.symmetry.includes(motion) and @carries_cell(motion, original, cell.corners)
  }
}

// A reflection's corners are put in the opposite order, so that they still run counterclockwise.
spec fn Plan.carries_cell(self, motion: Motion, original: wedge.Cell, corners: [Int; 4]) -> Bool {
  [a, b, c, d] = original.corners
  @carries(motion, a, corners[0])
    and @carries(motion, if motion.is_mirrored { d } else { b }, corners[1])
    and @carries(motion, c, corners[2])
    and @carries(motion, if motion.is_mirrored { b } else { d }, corners[3])
}

spec fn Plan.has_copy_of_cell(self, original: wedge.Cell, motion: Motion) -> Bool {
  any corners: [Int; 4] {
    @carries_cell(motion, original, corners) and has_cell_at(@cells, corners)
  }
}

spec fn has_cell_at(cells: [Cell], corners: [Int; 4]) -> Bool {
  any cell in cells { is_permutation(cell.corners, corners) }
}

spec fn are_different(cells: [Cell]) -> Bool {
  every j in 0..cells.size {
    every i in 0..j { not is_permutation(cells[i].corners, cells[j].corners) }
  }
}
