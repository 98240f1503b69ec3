import math { pi }
import vectors { vec2 }
import ./niches { Angle, Frame }

const tier_height = 0.8

fn outline(angle: Angle) -> List<Vec2<F64>> {
  slant = vec2((F64(angle) * pi / 4).cos(), (F64(angle) * pi / 4).sin())
  [vec2(0.0, 0.0), vec2(1.0, 0.0), vec2(1.0, 0.0) + slant, slant]
}

test "every cell's facets face the room, cover its floor once, and follow its sides" {
  (b, c, d) = (each(-1..=1), each(-2..=2), each(-1..=1))
  if (b - c).abs() > 1 or (c - d).abs() > 1 { return }
  frame = Frame { heights: [0, b, c, d], angle: each(1, 2, 3) }
  cell = outline(frame.angle)
  all = frame.parts().flat_map(part => facets(part, cell, tier_height))

  var area = 0.0
  for facet in all {
    [p, q, r, s] = facet.corners
    area += (r - p).xy().cross((s - q).xy()) / 2
    expect facet.normal().z < 1e-9 and facet.normal().length() > 0.999
  }

  expect (area - cell[3].y).abs() < 1e-9

  // The neighbor across a side follows the same points, so there is no gap. A bracket has no width
  // until its ribs lean apart, so it starts at the top of their upright stretch.
  for from in 0..4 {
    is_foot =
      frame.parts().any(part => part.corner == from and part.kind.form is :bracket | :half_bracket)
    for to in [(from + 1) % 4, (from + 3) % 4] {
      (low, high) = (frame.heights[from], frame.heights[to])
      if low == high {
        expect has_corner(all, Vec3.of(cell[from], F64(low) * tier_height))
      }

      if low < high {
        locations = curve(high, cell[from], cell[to], tier_height)
        for location in locations[if is_foot { 2 } else { 0 }..] {
          expect has_corner(all, location)
        }
      }
    }
  }
}

fn has_corner(all: [Facet], location: Location) -> Bool {
  all.any(facet => facet.corners.any(corner => (corner - location).length() < 1e-9))
}
