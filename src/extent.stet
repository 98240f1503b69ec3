// The least and the most that some points reach in one direction.
part proofs/ordering

import ./lattice { Direction, Point, Reach, Surd, is_positive }

pub data Extent { low: Surd, high: Surd }

pub fn Extent.new(points: [Point], axis: Direction) -> Extent {
  claim result.is_around(points, axis)

  var low = points[0].reach(axis), high = low
  for done, point in points {
    invariant Extent { low, high }.is_around(points[..max(done, 1)], axis)

    reach = point.reach(axis)
    proof order_carries_over(reach.exact(), low.exact())
    proof order_carries_over(high.exact(), reach.exact())
    if reach.is_below(low) { low = reach }
    if high.is_below(reach) { high = reach }
  }

  Extent { low, high }
}
