// The turns and reflections that repeat a wedge around the center.
import ./lattice { Exact, Point, one_edge }

pub type Folds = Int where it is 1 | 2 | 4 | 8

// A mirror line through the center. Each is 22.5 degrees counterclockwise from the one before.
pub table Axis | word: Str | opposite: Str {
  e            | "E"       | "W"
  ene          | "ENE"     | "WSW"
  ne           | "NE"      | "SW"
  nne          | "NNE"     | "SSW"
  n            | "N"       | "S"
  nnw          | "NNW"     | "SSE"
  nw           | "NW"      | "SE"
  wnw          | "WNW"     | "ESE"
}

pub data Symmetry { folds: Folds, mirror: Axis? = none }

pub type Eighths = Int where 0 <= it < 8

// Swaps north and south if `is_mirrored`, and then turns.
pub data Motion { eighths: Eighths = 0, is_mirrored: Bool = false }

pub spec fn Motion.image(self, point: Exact) -> Exact {
  opaque

  (if @is_mirrored { point.flipped() } else { point }).turned(@eighths)
}

pub spec fn Motion.carries(self, from: Point, to: Point) -> Bool {
  @image(from.exact()) == to.exact()
}

pub fn Motion.apply(self, point: Point) -> Point {
  claim @carries(point, result)

  (if @is_mirrored { point.flipped() } else { point }).turned(@eighths)
}

// How far the motion turns, after any reflection in the mirror line.
spec fn Symmetry.turn_of(self, motion: Motion) -> Int {
  if motion.is_mirrored and @mirror is some(axis) {
    (motion.eighths - Int(axis)).floor_mod(8)
  } else {
    motion.eighths
  }
}

pub spec fn Symmetry.includes(self, motion: Motion) -> Bool {
  if motion.is_mirrored and @mirror is none { return false }
  match @folds {
    1 => @turn_of(motion) == 0
    2 => @turn_of(motion) is 0 | 4
    4 => @turn_of(motion) is 0 | 2 | 4 | 6
    else => true
  }
}

pub spec fn Symmetry.is_listed_by(self, motions: [Motion]) -> Bool {
  every motion: Motion { motions.has(motion) == @includes(motion) }
}

// One motion for each copy of the wedge. The first leaves the wedge where it is.
pub fn Symmetry.motions(self) -> List<Motion> {
  claim @is_listed_by(result)

  var motions = List<Motion>()
  for fold in 0..@folds {
    invariant every motion: Motion {
      motions.has(motion) == (@includes(motion) and @turn_of(motion) < fold * 8 / @folds)
    }

    eighths = fold * 8 / @folds
    motions.push(Motion { eighths })
    if @mirror is some(axis) {
      motions.push(Motion { eighths: (eighths + Int(axis)) % 8, is_mirrored: true })
    }
  }

  motions
}

pub spec fn Symmetry.are_copies(self, a: Point, b: Point) -> Bool {
  opaque

  any motion: Motion { @includes(motion) and motion.carries(a, b) }
}

// The motion that undoes this one, and then makes the other.
spec fn Motion.on_to(self, other: Motion) -> Motion {
  is_mirrored = @is_mirrored != other.is_mirrored
  eighths = if is_mirrored { other.eighths + @eighths } else { other.eighths - @eighths }
  Motion { eighths: eighths.floor_mod(8), is_mirrored }
}

proof fn motions_combine(symmetry: Symmetry, first: Motion, second: Motion, point: Exact) {
  require symmetry.includes(first), symmetry.includes(second)
  claim symmetry.includes(first.on_to(second))
  claim first.on_to(second).image(first.image(point)) == second.image(point) by {
    cases first.eighths
  }
}

pub proof fn a_point_is_its_own_copy(symmetry: Symmetry, point: Point) {
  claim symmetry.are_copies(point, point)

  prove symmetry.includes(Motion {}) and Motion {}.carries(point, point)
}

pub proof fn copies_are_copies_of_each_other(
  symmetry: Symmetry,
  original: Point,
  a: Point,
  b: Point,
) {
  about symmetry.are_copies(original, a), symmetry.are_copies(original, b)
  claim if symmetry.are_copies(original, a) and symmetry.are_copies(original, b) {
    symmetry.are_copies(a, b)
  }

  prove every first: Motion, second: Motion {
    if symmetry.includes(first)
        and first.carries(original, a)
        and symmetry.includes(second)
        and second.carries(original, b) {
      symmetry.are_copies(a, b)
    }
  } by {
    motions_combine(symmetry, first, second, original.exact())
  }
}

// This motion, and then the other.
pub spec fn Motion.then(self, other: Motion) -> Motion { @on_to(Motion {}).on_to(other) }

pub proof fn motions_follow(symmetry: Symmetry, first: Motion, second: Motion) {
  require symmetry.includes(first), symmetry.includes(second)
  claim symmetry.includes(first.then(second))
  claim every point: Exact {
    first.then(second).image(point) == second.image(first.image(point))
  } by {
    motions_combine(symmetry, first, Motion {}, point)
    prove Motion {}.image(point) == point
    motions_combine(symmetry, first.on_to(Motion {}), second, first.image(point))
  }
}

pub proof fn motion_keeps_a_cell(
  motion: Motion,
  a: Exact,
  b: Exact,
  c: Exact,
  d: Exact,
  angle: Int,
) {
  require lattice.is_cell(a, b, c, d, angle)
  claim lattice.is_cell(
    motion.image(a),
    motion.image(if motion.is_mirrored { d } else { b }),
    motion.image(c),
    motion.image(if motion.is_mirrored { b } else { d }),
    angle,
  )

  side = range_list(0, 8)
      .first_where(each => b.minus(a) == one_edge(each) and d.minus(a) == one_edge(each + angle))
    else return
  motion_keeps_an_edge(motion, a, b, side)
  motion_keeps_an_edge(motion, d, c, side)
  motion_keeps_an_edge(motion, a, d, side + angle)
  first = motion.direction(if motion.is_mirrored { side + angle } else { side })
  prove one_edge(first + angle)
    == one_edge(motion.direction(if motion.is_mirrored { side } else { side + angle }))
}

spec fn Motion.direction(self, eighths: Int) -> Int {
  (if @is_mirrored { @eighths - eighths } else { @eighths + eighths }).floor_mod(8)
}

proof fn motion_keeps_an_edge(motion: Motion, from: Exact, to: Exact, eighths: Int) {
  require to.minus(from) == one_edge(eighths)
  claim motion.image(to).minus(motion.image(from)) == one_edge(motion.direction(eighths)) by {
    cases motion.eighths
  }
}
