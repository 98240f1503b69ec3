// Turns the wedge's size line into real lengths.
part proofs/spanning

import decimal
import ./extent { Extent, a_sum_needs_a_positive, is_at_most }
import ./lattice { Direction, Reach, Surd, is_positive }
import ./plan { Plan, Vertex }
import ./wedge { Refusal, Tenths }

// An edge's length and a tier's height.
pub data Scale { edge: Tenths, tier: Tenths }

pub fn Scale.edge_mm(self) -> F64 { F64(@edge) / 10 }

pub fn Scale.tier_mm(self) -> F64 { F64(@tier) / 10 }

pub fn Scale.describe(self) -> Text {
  "edge {decimal.text(@edge, 1)}, tier {decimal.text(@tier, 1)}"
}

// Whether, with this edge, any vertex is more than the span to the east or the north of another.
spec fn exceeds(plan: Plan, edge: Int, span: Int) -> Bool {
  exceeds_along(plan.vertices, :east, edge, span)
    or exceeds_along(plan.vertices, :north, edge, span)
}

spec fn exceeds_along(vertices: [Vertex], axis: Direction, edge: Int, span: Int) -> Bool {
  any a in vertices {
    any b in vertices {
      is_too_far(a.at.exact().reach(axis), b.at.exact().reach(axis), edge, span)
    }
  }
}

// A reach is in quarter edges.
spec fn is_too_far(from: Reach, to: Reach, edge: Int, span: Int) -> Bool {
  is_positive((to.whole - from.whole) * edge - 4 * span, (to.roots - from.roots) * edge)
}

// Returns none if the wedge gives no size.
pub fn of(plan: Plan) -> Scale? {
  claim match plan.wedge.sizing {
    none => succeeds and result is none
    some(given) if given.measure is :edge => succeeds
      and result == Scale { edge: given.length, tier: given.tier }
    some(given) => if succeeds {
      result is some(scale)
        and scale.tier == given.tier
        and not exceeds(plan, scale.edge, given.length)
        and (scale.edge == given.length or exceeds(plan, scale.edge + 1, given.length))
    } else {
      exceeds(plan, 10, given.length)
    }
  }

  sizing = try plan.wedge.sizing
  if sizing.measure is :edge { return Scale { edge: sizing.length, tier: sizing.tier } }

  edge = longest_edge(plan, sizing.length) else {
    span = decimal.text(sizing.length, 1)
    fail Refusal { message: "line {sizing.line}: a span of {span} makes the edge less than 1 mm" }
  }

  Scale { edge, tier: sizing.tier }
}

// This is exact, since dividing in floats can lose a tenth where the plan just fills the span. No
// plan is less than an edge across, so the edge is never longer than the span.
fn longest_edge(plan: Plan, span: Tenths) -> Tenths? {
  claim if result is some(edge) {
    not exceeds(plan, edge, span) and (edge == span or exceeds(plan, edge + 1, span))
  } else {
    exceeds(plan, 10, span)
  }

  points = plan.vertices.map(vertex => vertex.at)
  (width, depth) = (Extent(points, :east), Extent(points, :north))
  proof only_the_ends_matter(width, plan.vertices, :east, span)
  proof only_the_ends_matter(depth, plan.vertices, :north, span)
  var longest = 9, too_long = span + 1
  while too_long - longest > 1 {
    invariant 9 <= longest < too_long <= span + 1

    // Each end of the search has been tried, unless it's still where it began.
    invariant longest == 9 or not exceeds(plan, longest, span)
    invariant too_long == span + 1 or exceeds(plan, too_long, span)

    edge = (longest + too_long) / 2
    if fits(width, edge, span) and fits(depth, edge, span) {
      longest = edge
    } else {
      too_long = edge
    }
  }

  Tenths.of(longest)
}

fn fits(extent: Extent, edge: Int, span: Tenths) -> Bool {
  claim result == not is_too_far(extent.low.exact(), extent.high.exact(), edge, span)

  length = Surd {
    whole: (extent.high.whole - extent.low.whole) * edge,
    roots: (extent.high.roots - extent.low.roots) * edge,
  }

  not Surd { whole: 4 * span, roots: 0 }.is_below(length)
}
