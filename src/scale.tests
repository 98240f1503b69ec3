import ./samples { grid, star }
import ./sketches { Recipe }
import ./stages { plan_of }

fn scale_of(text: Str) -> Scale? { of(plan_of(text)) }

expect scale_of(star) is none
expect scale_of("{star}size edge 30 tier 12.5") == Scale { edge: 300, tier: 125 }

test "a plan may fill its span exactly" {
  edge = each(10..400)
  span = 3 * edge + each(0..3)
  expect scale_of("{grid}size span {span / 10}.{span % 10} tier 1")?.edge == edge
}

test "a span that makes the edge less than 1 is refused" {
  expect scale_of("{star}size span 4.9 tier 40") == Scale { edge: 10, tier: 400 }
  expect scale_of("{star}size span 4.8 tier 40") fails Refusal {
    message: "line 9: a span of 4.8 makes the edge less than 1 mm",
  }
}

test "the edge is the longest that keeps a random plan within its span" (
  recipe: Recipe,
  span: Tenths,
) {
  sketch = sketches.solvable(recipe) else return
  corners = sketch.tiles.values().flat_map(tile => tile)
  across = corners.flat_map(a => corners.map(b => (a - b).max_abs_component())).max() else 0.0
  text = "{sketch.text()}\nsize span {span / 10}.{span % 10} tier 1"
  if 10 * across > F64(span) + 1e-7 {
    expect scale_of(text) fails Refusal { .. }
    return
  }

  edge = scale_of(text)?.edge else panic("it has a size")
  expect F64(edge) * across < F64(span) + 1e-7 < F64(edge + 1) * across
}
