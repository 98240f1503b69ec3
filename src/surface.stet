// The shape of each part in space, as flat facets. Every rising edge follows the same curve, so
// neighboring parts meet with no gap. x is east, y is north and z is up, all in edge lengths.
import vectors { Vec2, Vec3 }
import ./niches { Form, Part }

pub type Location = Vec3<F64>

// The curve of a rising edge, as (how far along it, how far up), both from 0 to 1. It starts as an
// upright wall, and then leans over into half of a pointed arch.
pub const profile: List<(F64, F64)> = [
  (0.0, 0.0),
  (0.0, 0.2),
  (0.0, 0.38),
  (0.03, 0.5),
  (0.1, 0.61),
  (0.22, 0.72),
  (0.38, 0.82),
  (0.57, 0.9),
  (0.78, 0.96),
  (1.0, 1.0),
]

// The corners are the two ends of its lower side, and then of its upper side, counterclockwise in
// the plan. `rise` is how far up its tier it is, from 0 to 1. `layer` orders facets by height: all
// of one layer is below all of the next. `seams` are its sides that lie on the border of the part.
pub data Facet { corners: [Location; 4], layer: Int, rise: F64, seams: List<(Location, Location)> }

// Points out of the surface and into the room.
pub fn Facet.normal(self) -> Location {
  (@corners[3] - @corners[1]).cross(@corners[2] - @corners[0]).normalize_or_zero()
}

pub fn Facet.middle(self) -> Location {
  (@corners[0] + @corners[1] + @corners[2] + @corners[3]).scale(0.25)
}

// A part is stretched between ribs. Each climbs from one corner to another, which are counted from
// the part's own.
fn ribs_of(form: Form) -> List<(Int, Int)> {
  match form {
    :niche => [(1, 0), (2, 0), (3, 0)]
    :bracket => [(0, 3), (0, 2), (0, 1)]
    :half_niche => [(1, 0), (3, 0)]
    :half_bracket => [(0, 3), (0, 1)]
    :cove => [(0, 3), (1, 2)]
    :panel => []
  }
}

// `cell` has the positions of the cell's corners in the plan.
pub fn facets(part: Part, cell: [Vec2<F64>], tier_height: F64) -> List<Facet> {
  corners = List.filled_by(4, i => cell[(part.corner + i) % 4])
  if part.kind.form is :panel { return [panel(part.tier, corners, tier_height)] }

  curves = ribs_of(part.kind.form)
    .map(((low, high)) => curve(part.tier, corners[low], corners[high], tier_height))
  var facets = List<Facet>()
  for i in 1..curves.size {
    (left, right) = (curves[i - 1], curves[i])
    for step in 1..profile.size {
      // A bracket's ribs share their upright stretch, so there's nothing between them there.
      if left[step - 1] == right[step - 1] and left[step] == right[step] { continue }
      var seams = List<(Location, Location)>()
      if i == 1 { seams.push((left[step - 1], left[step])) }
      if i == curves.size - 1 { seams.push((right[step - 1], right[step])) }
      if step == 1 { seams.push((left[0], right[0])) }
      if step == profile.size - 1 { seams.push((left[step], right[step])) }
      facets.push(Facet {
        corners: [left[step - 1], right[step - 1], right[step], left[step]],
        layer: (part.tier - 1) * profile.size + step,
        rise: (profile[step - 1].1 + profile[step].1) / 2,
        seams: seams.filter(((from, to)) => from != to),
      })
    }
  }

  facets
}

fn curve(tier: Int, low: Vec2<F64>, high: Vec2<F64>, tier_height: F64) -> List<Location> {
  profile.map(((along, up)) => {
    Vec3.of(low.scale(1 - along) + high.scale(along), (F64(tier - 1) + up) * tier_height)
  })
}

fn panel(tier: Int, corners: [Vec2<F64>], tier_height: F64) -> Facet {
  locations = corners.map(corner => Vec3.of(corner, F64(tier) * tier_height))
  Facet {
    corners: [locations[0], locations[1], locations[2], locations[3]],
    layer: tier * profile.size,
    rise: 1,
    seams: List.filled_by(4, i => (locations[i], locations[(i + 1) % 4])),
  }
}
