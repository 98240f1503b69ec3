// Turns the wedge's size line into real lengths.
import decimal
import ./lattice { Direction, Surd }
import ./plan { Plan }
import ./wedge { Refusal, Tenths }

// An edge's length and a tier's height.
pub data Scale { edge: Tenths, tier: Tenths }

pub fn Scale.edge_mm(self) -> F64 { F64(@edge) / 10 }

pub fn Scale.tier_mm(self) -> F64 { F64(@tier) / 10 }

pub fn Scale.describe(self) -> Text {
  "edge {decimal.text(@edge, 1)}, tier {decimal.text(@tier, 1)}"
}

// Returns none if the wedge gives no size.
pub fn of(plan: Plan) -> Scale? {
  sizing = try plan.wedge.sizing
  if sizing.measure is :edge { return Scale { edge: sizing.length, tier: sizing.tier } }

  edge = longest_edge(extent(plan, :east), extent(plan, :north), sizing.length) else {
    span = decimal.text(sizing.length, 1)
    fail Refusal { message: "line {sizing.line}: a span of {span} makes the edge less than 1 mm" }
  }

  Scale { edge, tier: sizing.tier }
}

// How far the plan stretches along this direction, in quarter edges.
fn extent(plan: Plan, axis: Direction) -> Surd {
  var low = plan.vertices[0].at.reach(axis), high = low
  for vertex in plan.vertices {
    reach = vertex.at.reach(axis)
    if reach.is_below(low) { low = reach }
    if high.is_below(reach) { high = reach }
  }

  Surd { whole: high.whole - low.whole, roots: high.roots - low.roots }
}

// This is exact, since dividing in floats can lose a tenth where the plan just fills the span. No
// plan is less than an edge across, so the edge is never longer than the span.
fn longest_edge(width: Surd, depth: Surd, span: Tenths) -> Tenths? {
  var longest = 0, too_long = span + 1
  while too_long - longest > 1 {
    edge = (longest + too_long) / 2
    if fits(width, edge, span) and fits(depth, edge, span) {
      longest = edge
    } else {
      too_long = edge
    }
  }

  Tenths.of(longest)
}

fn fits(extent: Surd, edge: Int, span: Tenths) -> Bool {
  length = Surd { whole: extent.whole * edge, roots: extent.roots * edge }
  not Surd { whole: 4 * span, roots: 0 }.is_below(length)
}
