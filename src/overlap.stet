// Finds cells that don't fit together edge to edge.
import ./extent { Extent }
import ./lattice { Direction, Point }

// `partial_edge` means that a corner of one cell is partway along an edge of the other.
pub type Fault = overlap | partial_edge

// `earlier` and `later` are indexes of cells.
pub data Misfit { fault: Fault, earlier: Int, later: Int }

// Every side is at right angles to one of these, so a cell is just where its four extents cross.
const axes: [Direction; 4] = [:east, :northeast, :north, :northwest]

data MeasuredCell { corners: [Point; 4], extents: List<Extent> }

fn MeasuredCell.new(corners: [Point; 4]) -> MeasuredCell {
  MeasuredCell { corners, extents: axes.map(axis => Extent(corners, axis)) }
}

fn MeasuredCell.overlaps(self, other: MeasuredCell) -> Bool {
  for i, extent in @extents {
    if not extent.low.is_below(other.extents[i].high) { return false }
    if not other.extents[i].low.is_below(extent.high) { return false }
  }

  true
}

// Whether the point is in the cell or on its border, and isn't one of its corners.
fn MeasuredCell.is_touched_by(self, point: Point) -> Bool {
  for i, extent in @extents {
    reach = point.reach(axes[i])
    if reach.is_below(extent.low) or extent.high.is_below(reach) { return false }
  }

  not @corners.has(point)
}

fn fault_between(a: MeasuredCell, b: MeasuredCell) -> Fault? {
  if a.overlaps(b) { return :overlap }
  is_touching = a.corners.any(corner => b.is_touched_by(corner))
    or b.corners.any(corner => a.is_touched_by(corner))
  if is_touching { :partial_edge } else { none }
}

// A cell is less than two edges across, so cells that touch are in the same or neighboring buckets.
fn bucket_of(corners: [Point; 4]) -> (Int, Int) {
  middle = corners[0].position().mix(corners[2].position(), 0.5)
  column = (middle.x / 2).floor().to_int() else panic("a position fits in an Int")
  row = (middle.y / 2).floor().to_int() else panic("a position fits in an Int")
  (column, row)
}

// Each cell is given by its corners, in order around it.
pub fn first_misfit(cells: [[Point; 4]]) -> Misfit? {
  measured = cells.map(corners => MeasuredCell(corners))
  var buckets = Map<(Int, Int), List<Int>>()
  for later, cell in measured {
    (column, row) = bucket_of(cell.corners)
    for x in column - 1..=column + 1 {
      for y in row - 1..=row + 1 {
        nearby = buckets.get((x, y)) else continue
        for earlier in nearby {
          if fault_between(measured[earlier], cell) is some(fault) {
            return Misfit { fault, earlier, later }
          }
        }
      }
    }

    buckets.get_or_insert((column, row), []).push(later)
  }

  none
}
