import ./samples { grid, star }

fn plan_of(text: Str) -> Plan { repeat(wedge.parse(text)) }

fn complaint(text: Str) -> Text {
  _ = plan_of(text) catch refusal { return refusal.message }
  "accepted"
}

// Cells, vertices, edges, orbits and openings.
fn counts(text: Str) -> (Int, Int, Int, Int, Int) {
  plan = plan_of(text)
  (plan.cells.size, plan.vertices.size, plan.edges.size, plan.orbit_count, plan.openings)
}

test "copies share their corners and edges" {
  expect counts(star) == (16, 25, 40, 4, 0)
  expect counts(grid) == (9, 16, 24, 4, 0)
}

test "a cell that is its own copy, or is given twice, is counted once" {
  expect counts("{star}mirror E") == counts(star)
  expect counts("{star}rhombus C B O A") == counts(star)
  expect counts("{grid}mirror NE") == (9, 16, 24, 3, 0)
}

expect counts(grid.replace("square O A B C", "")) == (8, 16, 24, 4, 1)

test "mirrored cells still run counterclockwise" {
  plan = plan_of("{star.replace("symmetry 8", "symmetry 1")}mirror E")
  expect plan.cells.size == 3
  for cell in plan.cells {
    corners = plan.corner_points(cell).map(corner => corner.position())
    expect (corners[1] - corners[0]).cross(corners[3] - corners[0]) > 0
  }
}

test "a marking is repeated with the wedge" {
  plan = plan_of("{star}rise B O\nrise A O\nlevel C F\nlevel F C")
  rising = plan.edges.filter(edge => edge.slope == :rising)
  expect rising.size == 8 and rising.all(edge => plan.vertices[edge.to].at == lattice.origin)
  expect plan.edges.count(edge => edge.slope == :level) == 8
  expect plan.edges.size == 40
}

test "markings that disagree about an edge are all kept" {
  expect plan_of("{star}rise A O\nrise O B\nlevel A O").edges.size == 40 + 2 * 8
}

test "a wedge that doesn't make one plan is refused" {
  expect complaint("{star}point G = O N\npoint H = A N\nsquare O A H G")
    == "cell O A H G (line 11) overlaps cell O A C B (line 7)"
  expect complaint("symmetry 8\npoint A = O E\npoint B = A N\npoint C = O N\nsquare O A B C")
    == "a copy of cell O A B C (line 5) overlaps cell O A B C (line 5)"
  expect complaint(grid.replace("square A D F B", "").replace("square O A B C", ""))
    == "nothing joins a copy of cell B F G H (line 11) to cell B F G H (line 11)"

  offset = "point P = G NE SE W\npoint Q = P N\npoint R = Q W\npoint T = P W\nsquare P Q R T"
  expect complaint("{grid}{offset}")
    == "cell P Q R T (line 17) meets cell B F G H (line 11) partway along an edge"
}

test "a marking has to be on an edge" {
  expect complaint("{star}point G = F E\nrise G F") == "line 10: no cell has an edge from G to F"

  // This leaves a notch in each side of the grid, with a corner at D and another at F.
  expect complaint("{grid.replace("square A D F B", "")}level D F")
    == "line 13: no cell has an edge from D to F"
}
