import ./ruler { Place, place, shape_key }
import ./samples { grid, star }
import ./sketches { Recipe, Sketch }
import ./stages { plan_of, verdict }

// Cells, vertices, edges, orbits and openings.
fn counts(text: Str) -> (Int, Int, Int, Int, Int) {
  plan = plan_of(text)
  (plan.cells.size, plan.vertices.size, plan.edges.size, plan.orbit_count, plan.openings)
}

test "copies share their corners and edges" {
  expect counts(star) == (16, 25, 40, 4, 0)
  expect counts(grid) == (9, 16, 24, 4, 0)
}

test "a cell that is its own copy, or is given twice, is counted once" {
  expect counts("{star}mirror E") == counts(star)
  expect counts("{star}rhombus C B O A") == counts(star)
  expect counts("{grid}mirror NE") == (9, 16, 24, 3, 0)
}

expect counts(grid.replace("square O A B C", "")) == (8, 16, 24, 4, 1)

test "mirrored cells still run counterclockwise" {
  plan = plan_of("{star.replace("symmetry 8", "symmetry 1")}mirror E")
  expect plan.cells.size == 3
  for cell in plan.cells {
    corners = plan.corner_points(cell).map(corner => corner.position())
    expect (corners[1] - corners[0]).cross(corners[3] - corners[0]) > 0
  }
}

test "a marking is repeated with the wedge" {
  plan = plan_of("{star}rise B O\nrise A O\nlevel C F\nlevel F C")
  rising = plan.edges.filter(edge => edge.slope == :rising)
  expect rising.size == 8 and rising.all(edge => plan.vertices[edge.to].at == lattice.origin)
  expect plan.edges.count(edge => edge.slope == :level) == 8
  expect plan.edges.size == 40
}

test "markings that disagree about an edge are all kept" {
  expect plan_of("{star}rise A O\nrise O B\nlevel A O").edges.size == 40 + 2 * 8
}

test "a wedge that doesn't make one plan is refused" {
  expect verdict("{star}point G = O N\npoint H = A N\nsquare O A H G")
    == "cell O A H G (line 11) overlaps cell O A C B (line 7)"
  expect verdict("symmetry 8\npoint A = O E\npoint B = A N\npoint C = O N\nsquare O A B C")
    == "a copy of cell O A B C (line 5) overlaps cell O A B C (line 5)"
  expect verdict(grid.replace("square A D F B", "").replace("square O A B C", ""))
    == "nothing joins a copy of cell B F G H (line 11) to cell B F G H (line 11)"

  offset = "point P = G NE SE W\npoint Q = P N\npoint R = Q W\npoint T = P W\nsquare P Q R T"
  expect verdict("{grid}{offset}")
    == "cell P Q R T (line 17) meets cell B F G H (line 11) partway along an edge"
}

test "a marking has to be on an edge" {
  expect verdict("{star}point G = F E\nrise G F") == "line 10: no cell has an edge from G to F"

  // This leaves a notch in each side of the grid, with a corner at D and another at F.
  expect verdict("{grid.replace("square A D F B", "")}level D F")
    == "line 13: no cell has an edge from D to F"
}

fn expect_as_sketched(sketch: Sketch) {
  plan = plan_of(sketch.text())
  positions = plan.vertices.map(vertex => vertex.at.position())
  expect shape_key(positions) == sketch.corners().keys().sorted()
  for i, vertex in plan.vertices {
    orbit = plan.vertices.filter(other => other.orbit == vertex.orbit)
    expect Set.of(orbit.map(other => place(other.at.position())))
      == Set.of(sketch.copies([positions[i]]).map(image => place(image[0])))
  }

  outlines = plan.cells.map(cell => cell.corners.map(corner => positions[corner]))
  expect outlines.map(outline => shape_key(outline)).sorted() == sketch.tiles.keys().sorted()
  originals = sketch.cells
    .filter(cell => not sketch.is_repeat(cell))
    .map(cell => shape_key(sketch.outline(cell)))
  for i, cell in plan.cells {
    expect ruler.degrees_at(outlines[i], 0) == 45 * plan.first_angle(cell)
    expect cell.is_original() == originals.has(shape_key(outlines[i]))
  }

  var climbs = Set<(Place, Place, Int)>(), unmarked = List<List<Place>>()
  for edge in plan.edges {
    (from, to) = (positions[edge.from], positions[edge.to])
    nearing = from.length() - to.length()
    expect (edge.heading == :inward) == (nearing > 1e-9)
    expect (edge.heading == :outward) == (nearing < -1e-9)
    if edge.slope is some(slope) {
      climb = if slope is :rising { 1 } else { 0 }
      climbs.extend([(place(from), place(to), climb), (place(to), place(from), -climb)])
    } else {
      unmarked.push(shape_key([from, to]))
    }
  }

  expect climbs == sketch.marked_climbs()
  expect unmarked.sorted() == sketch.sides().difference(sketch.marked_sides()).keys().sorted()
  expect plan.openings == gaps_in(sketch)
}

// Follows each border with the cells on its left, and keeps to the right wherever cells only touch
// at a corner. One border is the plan's rim, and each of the others goes around a gap.
fn gaps_in(sketch: Sketch) -> Int {
  sides = sketch.tiles.values().flat_map(tile => ruler.sides(tile))
  known = Set.of(sides.map(([from, to]) => (place(from), place(to))))
  border = sides.filter(([from, to]) => not known.has((place(to), place(from))))
  var followed = Set<Int>(), loops = 0
  for first in 0..border.size {
    if not followed.has(first) { loops += 1 }
    var i = first
    while followed.add(i) {
      (corner, ahead) = (border[i][1], border[i][1] - border[i][0])
      i = border.find_min_by(([from, to]) => {
        ((from - corner).length() > 1e-9, ahead.cross(to - from).atan2(ahead.dot(to - from)))
      }) else panic("there is a border")
    }
  }

  loops - 1
}

test "a plan is as it was sketched, for every symmetry, mirror line and center" {
  all = sketches.every_layout().filter_map(recipe => sketches.marked(recipe))
  for sketch in all { expect_as_sketched(sketch) }

  // These would notice if the sketches stopped trying something.
  expect Set.of(all.map(sketch => (sketch.recipe.folds, sketch.recipe.mirror))).size == 4 * 17
  expect Set.of(all.map(sketch => sketch.recipe.center)).size == sketches.Center.all.size
  expect all.count(sketch => gaps_in(sketch) > 0) > 20
}

test "a random plan is as it was sketched" (recipe: Recipe) {
  expect_as_sketched(sketches.marked(recipe) else return)
}

test "a carelessly placed cell is refused just when it doesn't fit" (recipe: Recipe) {
  (sketch, faults) = sketches.careless(recipe) else return
  text = verdict(sketch.text())
  expect if faults.is_empty() {
    text == "accepted"
  } else {
    faults.any(fault => text.contains(fault.words))
  }
}
