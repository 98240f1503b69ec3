// Joins the sides of a region into closed outlines.
import vectors { Vec2 }

// Two indexes of vertices. The region is on the left, going from the first to the second.
pub type Side = (Int, Int)

// Indexes of vertices, in order. The last one leads back to the first.
pub type Outline = List<Int>

pub fn sides_of(outline: [Int]) -> List<Side> {
  List.filled_by(outline.size, i => (outline[i], outline[(i + 1) % outline.size]))
}

// It's negative for an outline that runs clockwise.
pub fn area(outline: [Int], positions: [Vec2<F64>]) -> F64 {
  sides_of(outline).sum(((from, to)) => positions[from].cross(positions[to])) / 2
}

// Uses each side once. Where pieces of the region touch at a point, an outline takes the sharpest
// turn to the left, so that it stays with its own piece and crosses no other.
pub fn trace(sides: [Side], positions: [Vec2<F64>]) -> List<Outline> {
  var onward = Map<Int, List<Int>>()
  for (from, to) in sides { onward.get_or_insert(from, []).push(to) }

  var outlines = List<Outline>(), used = Set<Side>()
  for first in sides {
    var outline = Outline(), side = first
    while used.add(side) {
      (from, to) = side
      outline.push(from)
      heading = positions[to] - positions[from]
      next = onward.get(to)?.max_by(end => left_turn(heading, positions[end] - positions[to]))
        else panic("a region's border has no dead end")
      side = (to, next)
    }

    if not outline.is_empty() { outlines.push(outline) }
  }

  outlines
}

fn left_turn(before: Vec2<F64>, after: Vec2<F64>) -> F64 {
  before.cross(after).atan2(before.dot(after))
}

// Splits an outline wherever it touches itself, as it does between two holes that share a corner.
pub fn untangle(outline: [Int]) -> List<Outline> {
  var loops = List<Outline>(), path = Outline(), places = Map<Int, Int>()
  for vertex in outline {
    if places.get(vertex) is some(start) {
      closed = path.split_off(start)
      for passed in closed { _ = places.swap_remove(passed) }
      loops.push(closed)
    }

    places[vertex] = path.size
    path.push(vertex)
  }

  loops.push(path)
  loops
}
