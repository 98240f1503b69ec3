// What it means for a plan to be its wedge, repeated. `repeat` is proved to make such a plan.
part of plan

pub spec fn Plan.is_faithful(self) -> Bool { @has_faithful_vertices() }

spec fn Plan.has_faithful_vertices(self) -> Bool {
  is_indexed(@vertices, @vertex_at)
    and has_every_copy(@wedge.symmetry, @vertices, @vertex_at)
    and has_true_orbits(@wedge.symmetry, @vertices, @orbit_count)
}

// There's one vertex in each place, and it can be looked up.
spec fn is_indexed(vertices: [Vertex], vertex_at: Map<Point, Size>) -> Bool {
  (every i, vertex in vertices { vertex_at.get(vertex.at) is some(found) and found == i })
    and every at, i in vertex_at { i < vertices.size and vertices[i].at == at }
}

spec fn has_every_copy(
  symmetry: Symmetry,
  vertices: [Vertex],
  vertex_at: Map<Point, Size>,
) -> Bool {
  every vertex in vertices {
    every at: Point {
      if symmetry.are_copies(vertex.at, at) { vertex_at.has(at) }
    }
  }
}

// Copies share an orbit, and so a height. Nothing else does, or a free height could seem fixed.
spec fn has_true_orbits(symmetry: Symmetry, vertices: [Vertex], orbit_count: Int) -> Bool {
  every a in vertices {
    a.orbit < orbit_count
      and every b in vertices { (a.orbit == b.orbit) == symmetry.are_copies(a.at, b.at) }
  }
}
