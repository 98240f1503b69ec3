import vectors { vec2 }

// A grid of three squares by three. Vertex 4y + x is x to the east and y to the north.
fn positions() -> List<Vec2<F64>> { List.filled_by(16, i => vec2(F64(i % 4), F64(i / 4))) }

// Each square is given by its southwest corner.
fn border_of(squares: [Int]) -> List<Side> {
  all = squares.flat_map(i => sides_of([i, i + 1, i + 5, i + 4]))
  all.filter(((from, to)) => not all.has((to, from)))
}

test "squares that touch at a corner get an outline each" {
  expect trace(border_of([0, 5]), positions()) == [[0, 1, 5, 4], [5, 6, 10, 9]]
}

test "a ring that closes at a point has one outline, which untangles into two" {
  [outline] = trace(border_of([0, 1, 2, 4, 6, 8, 9]), positions()) else panic("it's one piece")
  expect untangle(outline).map(simple => area(simple, positions())).sorted_by(n => n) == [-1.0, 8.0]
}

test "any choice of squares is outlined by each of its sides once, in simple loops" {
  chosen = each(0..512)
  squares = [0, 1, 2, 4, 5, 6, 8, 9, 10].filter(i => ((chosen >> (i - i / 4)) & 1) == 1)
  loops = trace(border_of(squares), positions()).flat_map(outline => untangle(outline))
  expect loops.flat_map(simple => sides_of(simple)).sorted() == border_of(squares).sorted()
  expect loops.all(simple => Set.of(simple).size == simple.size)
  expect loops.sum(simple => area(simple, positions())) == F64(squares.size)
}
