import math { pi }

type Small = Int where -40 <= it <= 40
data Moves { east: Small, northeast: Small, north: Small, northwest: Small }

fn Moves.point(self) -> Point {
  Point { east: @east, northeast: @northeast, north: @north, northwest: @northwest }
}

fn is_close(a: Vec2<F64>, b: Vec2<F64>) -> Bool { (a - b).length() < 1e-9 }

test "each direction is one edge long, and 45 degrees past the one before" {
  direction = each(Direction.all)
  angle = F64(Int(direction)) * pi / 4
  expect is_close(direction.step().position(), vec2(angle.cos(), angle.sin()))
  expect origin.direction_to(direction.step()) == direction
  expect origin.direction_to(direction.step().plus(direction.step())) is none
}

test "turning and flipping agree with trigonometry" (moves: Moves, eighths: Small) {
  point = moves.point()
  position = point.position()
  angle = F64(eighths) * pi / 4
  expect is_close(point.turned(eighths).position(), position.rotate(vec2(angle.cos(), angle.sin())))
  expect is_close(point.flipped().position(), vec2(position.x, -position.y))
}

test "exact distances are in the same order as measured ones" (a: Moves, b: Moves) {
  gap = b.point().position().length_squared() - a.point().position().length_squared()
  expect a.point().is_nearer_than(b.point()) == (gap > 1e-9)
}

test "numbers too close for a float are told apart" {
  // The square of the first number is 1 more than twice the square of the second.
  whole = Surd { whole: 4_478_554_083, roots: 0 }
  roots = Surd { whole: 0, roots: 3_166_815_962 }
  expect roots.is_below(whole) and not whole.is_below(roots) and not whole.is_below(whole)
}
