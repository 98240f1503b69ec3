// The turns and reflections that repeat a wedge around the center.
import ./lattice { Point }

pub type Folds = Int where it is 1 | 2 | 4 | 8

// A mirror line through the center. Each is 22.5 degrees counterclockwise from the one before.
pub table Axis | word: Str | opposite: Str {
  e            | "E"       | "W"
  ene          | "ENE"     | "WSW"
  ne           | "NE"      | "SW"
  nne          | "NNE"     | "SSW"
  n            | "N"       | "S"
  nnw          | "NNW"     | "SSE"
  nw           | "NW"      | "SE"
  wnw          | "WNW"     | "ESE"
}

pub data Symmetry { folds: Folds, mirror: Axis? = none }

// Swaps north and south if `is_mirrored`, and then turns.
pub data Motion { eighths: Int = 0, is_mirrored: Bool = false }

pub fn Motion.apply(self, point: Point) -> Point {
  (if @is_mirrored { point.flipped() } else { point }).turned(@eighths)
}

// One motion for each copy of the wedge. The first leaves the wedge where it is.
pub fn Symmetry.motions(self) -> List<Motion> {
  var motions = List<Motion>()
  for fold in 0..@folds {
    eighths = fold * 8 / @folds
    motions.push(Motion { eighths })
    if @mirror is some(axis) {
      motions.push(Motion { eighths: eighths + Int(axis), is_mirrored: true })
    }
  }

  motions
}
