import math { pi }
import vectors { vec2 }

// No turn or mirror leaves this point where it is.
const lopsided = Point { east: 6, northeast: 2 }

test "the copies are all different, and copying a copy gives nothing new" {
  mirror: Axis? = if each(false, true) { each(Axis.all) } else { none }
  symmetry = Symmetry { folds: each(1, 2, 4, 8), mirror }
  motions = symmetry.motions()
  copies = Set.of(motions.map(motion => motion.apply(lopsided)))
  expect motions[0].apply(lopsided) == lopsided
  expect copies.size == symmetry.folds * (if mirror is none { 1 } else { 2 })
  for point in copies {
    expect Set.of(motions.map(motion => motion.apply(point))) == copies
  }
}

test "a mirror reflects across the line that it names" {
  axis = each(Axis.all)
  angle = F64(Int(axis)) * pi / 8
  along = vec2(angle.cos(), angle.sin())
  expected = along.scale(2 * lopsided.position().dot(along)) - lopsided.position()
  reflected = Symmetry { folds: 1, mirror: axis }.motions()[1].apply(lopsided)
  expect (reflected.position() - expected).length() < 1e-9
}
