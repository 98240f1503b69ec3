import ./ruler

type Angle = Int where 1 <= it <= 3

fn cell(walk: [Direction], side: Direction, angle: Angle) -> [Point; 4] {
  var start = lattice.origin
  for direction in walk { start = start.plus(direction.step()) }
  (u, v) = (side.step(), side.step().turned(angle))
  [start, start.plus(u), start.plus(u).plus(v), start.plus(v)]
}

fn fault(a: [Point; 4], b: [Point; 4]) -> Fault? { first_misfit([a, b])?.fault }

test "cells may share a whole edge or a corner, and nothing else" {
  square = cell([], :east, 2)
  expect fault(square, cell([:east], :east, 2)) is none
  expect fault(square, cell([:east, :north], :east, 1)) is none
  expect fault(square, square) == :overlap
  expect fault(square, cell([], :east, 1)) == :overlap

  // This rhombus starts 0.41 of the way along the square's lower edge.
  expect fault(square, cell([:northeast, :southeast, :west], :southeast, 1)) == :partial_edge
}

fn modeled_fault(first: [Point; 4], second: [Point; 4]) -> Fault? {
  (a, b) = (first.map(point => point.position()), second.map(point => point.position()))
  if ruler.do_overlap(a, b) { return :overlap }
  if ruler.meet_partway(a, b) { :partial_edge } else { none }
}

test "every cell that starts three steps away is judged as the model judges it" {
  first = cell([], each(Direction.east, Direction.southwest), each(1, 2))
  for i in 0..512 {
    walk = [Direction.all[i % 8], Direction.all[i / 8 % 8], Direction.all[i / 64]]
    for side in Direction.all {
      for angle in 1..=3 {
        second = cell(walk, side, angle)
        expect fault(first, second) == modeled_fault(first, second)
      }
    }
  }
}

type Distance = Int where 0 <= it <= 20
data Placement { walk: [Direction; 4], side: Direction, angle: Angle }

// Cells that fit are kept, so buckets fill up. The whole heap is moved across the buckets' borders.
test "a misfit is found among many cells, wherever they are" (
  way: Direction,
  distance: Distance,
  placements: [Placement; 30],
) {
  var cells = List<[Point; 4]>()
  for Placement { walk, side, angle } in placements {
    next = cell(List.filled(distance, way) + walk, side, angle)
    if first_misfit(cells + [next]) is some(misfit) {
      expect misfit.later == cells.size
        and misfit.fault == modeled_fault(cells[misfit.earlier], next)
    } else {
      expect cells.all(earlier => modeled_fault(earlier, next) is none)
      cells.push(next)
    }
  }
}
