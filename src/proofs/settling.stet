// Why lowering heights takes at most one pass for each node, if the bounds can hold at all.
//
// Imagine heights that suit every bound, lying under the ones that are being lowered. No pass goes
// through that bed, so a node that touches it has settled. After a pass, the rest of the bed can be
// lifted in one piece until it touches another node, and it still suits every bound.
part of heights

spec data Bed { levels: List<Int> }

spec fn is_bed(bed: Bed, bounds: [Bound], heights: [Height]) -> Bool {
  bed.levels.size == heights.size
    and (every node in 0..heights.size { bed.levels[node] <= heights[node] })
    and every bound in bounds {
      bound.from < heights.size
        and bound.to < heights.size
        and bed.levels[bound.to] - bed.levels[bound.from] <= bound.most
    }
}

spec fn touches(bed: Bed, heights: [Height], node: Int) -> Bool {
  0 <= node < heights.size and node < bed.levels.size and bed.levels[node] == heights[node]
}

// How many of the nodes before `end` touch the bed.
spec fn touching(bed: Bed, heights: [Height], end: Int) -> Int {
  claim 0 <= result <= max(end, 0)
  claim if result == end {
    every node in 0..end { touches(bed, heights, node) }
  }

  if end <= 0 {
    0
  } else {
    touching(bed, heights, end - 1) + Int(touches(bed, heights, end - 1))
  }
}

spec fn has_settled(bounds: [Bound], heights: [Height], count: Int) -> Bool {
  any bed: Bed {
    is_bed(bed, bounds, heights) and touching(bed, heights, heights.size) >= count
  }
}

spec fn is_applied(bound: Bound, before: [Height], after: [Height]) -> Bool {
  bound.from < before.size
    and bound.to < after.size
    and after[bound.to] <= before[bound.from] + bound.most
}

spec fn is_pass(bounds: [Bound], before: [Height], after: [Height]) -> Bool {
  is_under(after, before)
    and (every bound in bounds { is_applied(bound, before, after) })
    and every bed: Bed {
      if is_bed(bed, bounds, before) { is_bed(bed, bounds, after) }
    }
}

proof fn none_need_be_settled_at_first(bounds: [Bound], heights: [Height]) {
  claim if can_hold(bounds, heights.size) { has_settled(bounds, heights, 0) }

  prove every other: [Height] {
    if other.size == heights.size and all_hold(bounds, other) { has_settled(bounds, heights, 0) }
  } by {
    prove is_bed(Bed { levels: other.map(height => height - 2 * sky) }, bounds, heights)
  }
}

proof fn a_pass_settles_another(bounds: [Bound], before: [Height], after: [Height], count: Int) {
  require is_pass(bounds, before, after), not all_hold(bounds, before)
  claim if has_settled(bounds, before, count) { has_settled(bounds, after, count + 1) }

  prove every bed: Bed {
    if is_bed(bed, bounds, before) and touching(bed, before, before.size) >= count {
      has_settled(bounds, after, count + 1)
    }
  } by {
    lift(bed, bounds, before, after, count)
  }
}

proof fn lift(bed: Bed, bounds: [Bound], before: [Height], after: [Height], count: Int) {
  require is_pass(bounds, before, after), not all_hold(bounds, before)
  require is_bed(bed, bounds, before), touching(bed, before, before.size) >= count
  claim has_settled(bounds, after, count + 1)

  // If every node touched the bed, every bound would have held.
  prove any node in 0..before.size { not touches(bed, before, node) }

  nodes = range_list(0, before.size)
  closest = closest_loose(bed, before, after, before.size)
  gap = after[closest] - bed.levels[closest]
  lifted = Bed {
    levels: nodes.map(node => bed.levels[node] + if touches(bed, before, node) { 0 } else { gap }),
  }

  // Only a bound from a settled node to a lifted one could break, and the pass has applied it.
  prove is_bed(lifted, bounds, after)
  more_touch(bed, before, lifted, after, closest, before.size)
}

// Of the nodes before `end` that didn't touch the bed, the one that's now closest to it, or -1.
spec fn closest_loose(bed: Bed, before: [Height], after: [Height], end: Int) -> Int {
  require 0 <= end <= after.size, end <= bed.levels.size
  claim -1 <= result < end and not touches(bed, before, result)
  claim every node in 0..end {
    touches(bed, before, node)
      or (result >= 0 and after[result] - bed.levels[result] <= after[node] - bed.levels[node])
  }

  if end == 0 { return -1 }
  (best, last) = (closest_loose(bed, before, after, end - 1), end - 1)
  if touches(bed, before, last) { return best }
  if best >= 0 and after[best] - bed.levels[best] <= after[last] - bed.levels[last] {
    best
  } else {
    last
  }
}

proof fn more_touch(
  bed: Bed,
  before: [Height],
  lifted: Bed,
  after: [Height],
  added: Int,
  end: Int,
) {
  require every node in 0..end {
    if touches(bed, before, node) { touches(lifted, after, node) }
  }

  require touches(lifted, after, added), not touches(bed, before, added)
  claim touching(lifted, after, end) >= touching(bed, before, end) + Int(added < end)

  if end > 0 { more_touch(bed, before, lifted, after, added, end - 1) }
}
