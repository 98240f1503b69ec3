// Geometry for the tests' models. It measures in floats, and shares no code with the program.
import vectors { Vec2 }

// In edges to the east and to the north of the center.
pub type Position = Vec2<F64>

// A position that has been rounded, so that it can be compared and sorted.
pub type Place = (Int, Int)

pub fn place(at: Position) -> Place { (rounded(at.x), rounded(at.y)) }

fn rounded(n: F64) -> Int { (n * 1e5).round().to_int() else panic("plans are small") }

// This is the same for a cell or an edge, whichever way around it's given.
pub fn shape_key(corners: [Position]) -> List<Place> { corners.map(at => place(at)).sorted() }

pub fn sides(corners: [Position]) -> List<[Position; 2]> {
  List.filled_by(corners.size, i => [corners[i], corners[(i + 1) % corners.size]])
}

// The angle at one corner of a cell or a triangle that runs counterclockwise.
pub fn degrees_at(corners: [Position], i: Int) -> Int {
  next = corners[(i + 1) % corners.size] - corners[i]
  previous = corners[(i - 1).floor_mod(corners.size)] - corners[i]
  angle = next.cross(previous).atan2(next.dot(previous))
  angle.to_degrees().round().to_int() else panic("an angle is finite")
}

pub fn do_overlap(a: [Position], b: [Position]) -> Bool { shared_area(a, b) > 1e-9 }

pub fn meet_partway(a: [Position], b: [Position]) -> Bool {
  has_corner_on_side(a, b) or has_corner_on_side(b, a)
}

// Cuts one cell by each side of the other. Both run counterclockwise.
fn shared_area(a: [Position], b: [Position]) -> F64 {
  var rest = copy a
  for i, start in b {
    side = b[(i + 1) % 4] - start
    var kept = List<Position>()
    for j, p in rest {
      q = rest[(j + 1) % rest.size]
      (p_depth, q_depth) = (side.cross(p - start), side.cross(q - start))
      if p_depth >= 0 { kept.push(p) }
      if p_depth * q_depth < 0 { kept.push(p.mix(q, p_depth / (p_depth - q_depth))) }
    }

    rest = kept
  }

  var area = 0.0
  for j, p in rest { area += p.cross(rest[(j + 1) % rest.size]) / 2 }
  area
}

fn has_corner_on_side(a: [Position], b: [Position]) -> Bool {
  for corner in a {
    for i, start in b {
      (side, offset) = (b[(i + 1) % 4] - start, corner - start)
      if side.cross(offset).abs() < 1e-9 and 1e-9 < side.dot(offset) < 1 - 1e-9 { return true }
    }
  }

  false
}
