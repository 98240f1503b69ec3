// Where a motion of the symmetry takes a cell of the plan, and how their corners line up.
part of plan

spec fn Plan.place(self, cell: Cell, corner: Int) -> Exact {
  (@vertices.get(cell.corners[corner.floor_mod(4)])?.at else lattice.origin).exact()
}

spec fn Plan.has_corner_at(self, cell: Cell, at: Exact) -> Bool {
  at == @place(cell, 0) or at == @place(cell, 1) or at == @place(cell, 2) or at == @place(cell, 3)
}

// Whether the motion puts each of the cell's corners on one of the image's.
pub spec fn Plan.lays_on(self, motion: Motion, cell: Cell, image: Cell) -> Bool {
  every i in 0..4 { @has_corner_at(image, motion.image(@place(cell, i))) }
}

pub spec fn Plan.has_angle(self, cell: Cell, angle: Int) -> Bool {
  lattice.is_cell(@place(cell, 0), @place(cell, 1), @place(cell, 2), @place(cell, 3), angle)
}

spec fn Plan.orbit(self, cell: Cell, corner: Int) -> Size? {
  @vertices.get(cell.corners[corner.floor_mod(4)])?.orbit
}

// The cell's first corner is like the image's corner `shift`, and the others follow in order.
pub spec fn Plan.lines_up(self, motion: Motion, cell: Cell, image: Cell, shift: Int) -> Bool {
  (every i in 0..4 {
    @orbit(cell, i) == @orbit(image, if motion.is_mirrored { shift - i } else { shift + i })
  })
    and any angle in 1..4 {
      @has_angle(cell, angle) and @has_angle(image, if shift % 2 == 0 { angle } else { 4 - angle })
    }
}

pub proof fn cell_has_an_angle(plan: Plan, cell: Cell) {
  require plan.is_from_wedge(cell)
  claim any angle in 1..4 { plan.has_angle(cell, angle) }

  places = plan.wedge.points.map(point => point.at.exact())
  [i, j, k, l] = plan.wedge.cells[cell.source].corners
  (a, b, c, d) = (places[i], places[j], places[k], places[l])
  prove every motion: Motion, angle: Int {
    if plan.carries_cell(motion, plan.wedge.cells[cell.source], cell.corners)
        and lattice.is_cell(a, b, c, d, angle) {
      plan.has_angle(cell, angle)
    }
  } by {
    symmetry.motion_keeps_a_cell(motion, a, b, c, d, angle)
  }
}

pub proof fn corners_line_up(plan: Plan, cell: Cell, motion: Motion, image: Cell) {
  require plan.has_faithful_vertices(), plan.is_from_wedge(cell), plan.is_from_wedge(image)
  require plan.wedge.symmetry.includes(motion), plan.lays_on(motion, cell, image)
  claim any shift in 0..4 { plan.lines_up(motion, cell, image, shift) }

  cell_has_an_angle(plan, cell)
  cell_has_an_angle(plan, image)
  prove any i in 0..4 { plan.place(image, i) == motion.image(plan.place(cell, 0)) }
  angle = range_list(1, 4).first_where(each => plan.has_angle(cell, each)) else return
  other = range_list(1, 4).first_where(each => plan.has_angle(image, each)) else return
  shift = range_list(0, 4)
      .first_where(i => plan.place(image, i) == motion.image(plan.place(cell, 0)))
    else return
  line_up(plan, cell, motion, image, angle, other, shift)
}

proof fn line_up(
  plan: Plan,
  cell: Cell,
  motion: Motion,
  image: Cell,
  angle: Int,
  other: Int,
  shift: Int,
) {
  require has_true_orbits(plan.wedge.symmetry, plan.vertices, plan.orbit_count)
  require every i in 0..4 {
    plan.orbit(cell, i) is not none and plan.orbit(image, i) is not none
  }

  require plan.wedge.symmetry.includes(motion), plan.lays_on(motion, cell, image)
  require plan.has_angle(cell, angle), plan.has_angle(image, other)
  require 0 <= shift < 4, plan.place(image, shift) == motion.image(plan.place(cell, 0))
  claim plan.lines_up(motion, cell, image, shift)

  symmetry.motion_keeps_a_cell(
    motion,
    plan.place(cell, 0),
    plan.place(cell, 1),
    plan.place(cell, 2),
    plan.place(cell, 3),
    angle,
  )
  way = if motion.is_mirrored { -1 } else { 1 }
  moved = [
    motion.image(plan.place(cell, 0)),
    motion.image(plan.place(cell, way)),
    motion.image(plan.place(cell, 2)),
    motion.image(plan.place(cell, -way)),
  ]
  there = [plan.place(image, 0), plan.place(image, 1), plan.place(image, 2), plan.place(image, 3)]
  lattice.same_corners_come_in_order(moved, angle, there, other, shift)
  prove every i in 0..4 {
    plan.orbit(cell, i) == plan.orbit(image, if motion.is_mirrored { shift - i } else { shift + i })
  } by {
    j = (if motion.is_mirrored { shift - i } else { shift + i }).floor_mod(4)
    prove motion.image(plan.place(cell, i)) == plan.place(image, j)

    prove plan.wedge.symmetry.are_copies(
      plan.vertices[cell.corners[i]].at,
      plan.vertices[image.corners[j]].at,
    )
  }
}

pub proof fn cell_has_an_image(plan: Plan, cell: Cell, motion: Motion) {
  require plan.has_faithful_cells(), plan.cells.has(cell), plan.wedge.symmetry.includes(motion)
  claim any image in plan.cells { plan.lays_on(motion, cell, image) }

  original = plan.wedge.cells[cell.source]
  prove every first: Motion {
    if plan.wedge.symmetry.includes(first) and plan.carries_cell(first, original, cell.corners) {
      any image in plan.cells { plan.lays_on(motion, cell, image) }
    }
  } by {
    symmetry.motions_follow(plan.wedge.symmetry, first, motion)
    prove plan.has_copy_of_cell(original, first.then(motion))
    prove every corners: [Int; 4], image: Cell {
      if plan.carries_cell(first.then(motion), original, corners)
          and is_permutation(image.corners, corners) {
        plan.lays_on(motion, cell, image)
      }
    } by {
      prove every i in 0..4 { image.corners.has(corners[i]) }
    }
  }
}
