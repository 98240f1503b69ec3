// Exact geometry for plans whose edges all have one length and run in the eight compass directions.
// Nothing here rounds, so two copies of a corner are either the same point or different points.
import vectors { Vec2, vec2 }

// Counterclockwise from east, in steps of 45 degrees.
pub table Direction | word: Str {
  east              | "E"
  northeast         | "NE"
  north             | "N"
  northwest         | "NW"
  west              | "W"
  southwest         | "SW"
  south             | "S"
  southeast         | "SE"
}

// The number `whole + roots * √2`.
pub data Surd { whole: Int, roots: Int }

pub fn Surd.is_below(self, other: Surd) -> Bool {
  claim result == is_positive(other.whole - @whole, other.roots - @roots)

  // This asks whether whole < roots * √2. Squaring both sides, with their signs, keeps the order.
  whole = i128(@whole - other.whole)
  roots = i128(other.roots - @roots)
  signed_square(whole) < 2 * signed_square(roots)
}

fn signed_square(n: i128) -> i128 {
  if n < 0 { -n * n } else { n * n }
}

// A sum of moves in four directions. No other sum reaches the same place, so `==` is exact. The
// unit is half an edge, so that the center of a plan can be the middle of a cell.
pub data Point { east: Int = 0, northeast: Int = 0, north: Int = 0, northwest: Int = 0 }

pub const origin = Point {}

// A point for claims to work with, whose numbers can't overflow.
pub spec data Exact { east: Int, northeast: Int, north: Int, northwest: Int }

pub spec fn Point.exact(self) -> Exact {
  Exact { east: @east, northeast: @northeast, north: @north, northwest: @northwest }
}

// How many of its moves go in the direction that's this far counterclockwise from east.
spec fn Exact.moves(self, eighths: Int) -> Int {
  match eighths.floor_mod(8) {
    0 => @east
    1 => @northeast
    2 => @north
    3 => @northwest
    4 => -@east
    5 => -@northeast
    6 => -@north
    else => -@northwest
  }
}

pub spec fn Exact.turned(self, eighths: Int) -> Exact {
  Exact {
    east: @moves(-eighths),
    northeast: @moves(1 - eighths),
    north: @moves(2 - eighths),
    northwest: @moves(3 - eighths),
  }
}

pub spec fn Exact.flipped(self) -> Exact {
  Exact { east: @moves(0), northeast: @moves(-1), north: @moves(-2), northwest: @moves(-3) }
}

pub spec fn Exact.minus(self, other: Exact) -> Exact {
  Exact {
    east: @east - other.east,
    northeast: @northeast - other.northeast,
    north: @north - other.north,
    northwest: @northwest - other.northwest,
  }
}

pub spec fn one_edge(eighths: Int) -> Exact {
  opaque

  Point { east: 2 }.exact().turned(eighths)
}

// Whether these run counterclockwise around a square or a rhombus, with this angle at the first.
pub spec fn is_cell(a: Exact, b: Exact, c: Exact, d: Exact, angle: Int) -> Bool {
  opaque

  1 <= angle <= 3 and c.minus(b) == d.minus(a) and any side in 0..8 {
    b.minus(a) == one_edge(side) and d.minus(a) == one_edge(side + angle)
  }
}

// One edge in this direction.
pub fn Direction.step(self) -> Point {
  claim result.exact() == one_edge(Int(self))

  Point { east: 2 }.turned(Int(self))
}

pub fn Point.plus(self, other: Point) -> Point {
  Point {
    east: @east + other.east,
    northeast: @northeast + other.northeast,
    north: @north + other.north,
    northwest: @northwest + other.northwest,
  }
}

pub fn Point.minus(self, other: Point) -> Point {
  claim result.exact() == @exact().minus(other.exact())

  @plus(other.turned(4))
}

// Both points have to be a whole number of edges from the origin.
pub fn Point.halfway_to(self, other: Point) -> Point {
  sum = @plus(other)
  Point {
    east: sum.east / 2,
    northeast: sum.northeast / 2,
    north: sum.north / 2,
    northwest: sum.northwest / 2,
  }
}

// Returns none unless `other` is exactly one edge away.
pub fn Point.direction_to(self, other: Point) -> Direction? {
  claim if result is some(direction) { other.exact().minus(@exact()) == one_edge(Int(direction)) }

  move = other.minus(self)
  Direction.all.first_where(direction => direction.step() == move)
}

// Turns counterclockwise about the origin, by 45 degrees for each eighth.
pub fn Point.turned(self, eighths: Int) -> Point {
  claim result.squared_radius() == @squared_radius()
  claim result.exact() == @exact().turned(eighths)

  var point = self
  for done in 0..eighths.floor_mod(8) {
    invariant point.exact() == @exact().turned(done)
    invariant point.squared_radius() == @squared_radius()

    point = Point {
      east: -point.northwest,
      northeast: point.east,
      north: point.northeast,
      northwest: point.north,
    }
  }

  point
}

// Swaps north and south.
pub fn Point.flipped(self) -> Point {
  claim result.squared_radius() == @squared_radius()
  claim result.exact() == @exact().flipped()

  Point { east: @east, northeast: -@northwest, north: -@north, northwest: -@northeast }
}

// The square of the distance from the origin, in half edges.
pub fn Point.squared_radius(self) -> Surd {
  Surd {
    whole: @east * @east + @northeast * @northeast + @north * @north + @northwest * @northwest,
    roots: @east * @northeast + @northeast * @north + @north * @northwest - @northwest * @east,
  }
}

spec fn Exact.dot(self, other: Exact) -> Int {
  @east * other.east
    + @northeast * other.northeast
    + @north * other.north
    + @northwest * other.northwest
}

// The other's squared radius is greater by `whole + roots * √2`, so this asks if that's positive.
pub spec fn Exact.is_nearer_than(self, other: Exact) -> Bool {
  opaque

  whole = other.dot(other) - @dot(self)
  roots = other.dot(other.turned(1)) - @dot(@turned(1))
  is_positive(whole, roots)
}

pub spec fn is_positive(whole: Int, roots: Int) -> Bool {
  if whole > 0 {
    roots >= 0 or whole * whole > 2 * roots * roots
  } else {
    roots > 0 and 2 * roots * roots > whole * whole
  }
}

pub fn Point.is_nearer_than(self, other: Point) -> Bool {
  claim result == @exact().is_nearer_than(other.exact())

  @squared_radius().is_below(other.squared_radius())
}

// A Surd for claims to work with, whose numbers can't overflow.
pub spec data Reach { whole: Int, roots: Int }

pub spec fn Surd.exact(self) -> Reach { Reach { whole: @whole, roots: @roots } }

pub spec fn Exact.reach(self, direction: Direction) -> Reach {
  opaque

  ahead = Int(direction)
  Reach { whole: 2 * @moves(ahead), roots: @moves(ahead + 1) + @moves(ahead - 1) }
}

// How far the point lies in this direction, in quarter edges.
pub fn Point.reach(self, direction: Direction) -> Surd {
  claim result.exact() == @exact().reach(direction)

  point = @turned(-Int(direction))
  Surd { whole: 2 * point.east, roots: point.northeast - point.northwest }
}

// The approximate position, in edges to the east and to the north.
pub fn Point.position(self) -> Vec2<F64> {
  diagonal = F64(0.5).sqrt()
  vec2(
    F64(@east) + diagonal * F64(@northeast - @northwest),
    F64(@north) + diagonal * F64(@northeast + @northwest),
  ).scale(0.5)
}

// Four equal sides always make a rhombus, unless they fold back on themselves.
pub proof fn four_edges_make_a_cell(a: Exact, b: Exact, c: Exact, d: Exact, sides: [Direction; 4]) {
  require b.minus(a) == one_edge(Int(sides[0])), c.minus(b) == one_edge(Int(sides[1]))
  require d.minus(c) == one_edge(Int(sides[2])), a.minus(d) == one_edge(Int(sides[3]))
  require a != c, b != d

  spec turn = (Int(sides[1]) - Int(sides[0])).floor_mod(8)

  claim if turn > 4 { is_cell(a, d, c, b, 8 - turn) } else { is_cell(a, b, c, d, turn) }

  prove c.minus(b) == d.minus(a)
}

// Two cells with the same corners only differ in which one they start from.
pub proof fn same_corners_come_in_order(
  a: [Exact; 4],
  a_angle: Int,
  b: [Exact; 4],
  b_angle: Int,
  shift: Int,
) {
  require is_cell(a[0], a[1], a[2], a[3], a_angle), is_cell(b[0], b[1], b[2], b[3], b_angle)
  require every i in 0..4 { a[i] == b[0] or a[i] == b[1] or a[i] == b[2] or a[i] == b[3] }
  require 0 <= shift < 4, a[0] == b[shift]
  claim a[1] == b[(shift + 1) % 4] and a[2] == b[(shift + 2) % 4] and a[3] == b[(shift + 3) % 4]
  claim b_angle == (if shift % 2 == 0 { a_angle } else { 4 - a_angle })

  // `b` is a cell from whichever corner it starts, so start it where `a` does.
  start_from_the_next(b[0], b[1], b[2], b[3], b_angle)
  start_from_the_next(b[1], b[2], b[3], b[0], 4 - b_angle)
  start_from_the_next(b[2], b[3], b[0], b[1], b_angle)  // This reaches the last corner.
  angle = if shift % 2 == 0 { b_angle } else { 4 - b_angle }
  has_one_order(a, a_angle, b[(shift + 1) % 4], b[(shift + 2) % 4], b[(shift + 3) % 4], angle)
}

proof fn start_from_the_next(a: Exact, b: Exact, c: Exact, d: Exact, angle: Int) {
  require is_cell(a, b, c, d, angle)
  claim is_cell(b, c, d, a, 4 - angle)

  prove every side in 0..8 {
    if b.minus(a) == one_edge(side) and d.minus(a) == one_edge(side + angle) {
      c.minus(b) == one_edge((side + angle) % 8)
        and a.minus(b) == one_edge((side + angle) % 8 + (4 - angle))
    }
  } by {
    cases side
  }
}

proof fn has_one_order(a: [Exact; 4], a_angle: Int, b: Exact, c: Exact, d: Exact, angle: Int) {
  require is_cell(a[0], a[1], a[2], a[3], a_angle), is_cell(a[0], b, c, d, angle)
  require [a[0], b, c, d].has(a[1]), [a[0], b, c, d].has(a[3])
  claim a[1] == b and a[2] == c and a[3] == d and a_angle == angle

  // A diagonal is never one edge long, so the two neighbors could only be swapped.
  prove every side in 0..11 {
    one_edge(side) != c.minus(a[0]) and one_edge(side) != a[0].minus(a[0])
  }

  prove a[1] == b and a[3] == d
}

pub proof fn a_cell_has_one_angle(a: Exact, b: Exact, c: Exact, d: Exact, angle: Int, other: Int) {
  about is_cell(a, b, c, d, angle), is_cell(a, b, c, d, other)
  claim if is_cell(a, b, c, d, angle) and is_cell(a, b, c, d, other) { angle == other }
}
