import ./boards { Model, vault_of }
import ./printouts { Label, Millimeters, Printout }
import ./samples { star }
import ./sketches { Recipe }
import ./wedge { Tenths }
import ./ruler

fn printed(text: Str, scale: Scale) -> Printout { Printout(draw(vault_of(text).tally(), scale)) }

fn box_around(spots: [Millimeters]) -> List<Millimeters> {
  Bounds { low, high } = Bounds(spots)
  [low, vec2(high.x, low.y), high, vec2(low.x, high.y)]
}

// The label that's centered just below a shape.
fn Printout.caption_of(self, shape: [Millimeters]) -> Text {
  box = box_around(shape)
  spot = box[0].mix(box[1], 0.5) - vec2(0.0, 5.0)
  [caption] = @labels("labels").filter(label => boards.is_inside(spot, [label.box]))
    else panic("a shape has one caption")
  caption.text
}

test "each kind of part has its footprint, code and count, and a ring on its own corner" (
  recipe: Recipe,
  edge: Tenths,
) {
  sketch = sketches.varied(recipe) else return
  printout = printed(sketch.text(), Scale { edge, tier: 400 })
  (shapes, rings) = (printout.shapes("footprints", "polygon"), printout.rings("corners"))
  by_code = Model(sketch).pieces.group_by(piece => piece.code)
  expect shapes.size == by_code.size and rings == shapes.map(shape => shape[0])
  for code, same in by_code {
    shape = shapes.first_where(shape => printout.caption_of(shape) == "{code} x {same.size}")
      else panic("{code} has no template")
    expect ruler.degrees_at(shape, 0) == code.trim_chars(letters).to_int()

    // The model's far halves don't start at their own corner.
    outline = same[0].outline
    expect shape.size == outline.size and any first in 0..outline.size {
      is_scaled_copy(shape, outline[first..] + outline[..first], F64(edge) / 10)
    }
  }
}

const letters = ascii_set("BCHNP")

fn is_scaled_copy(shape: [Millimeters], outline: [Millimeters], edge: F64) -> Bool {
  turn = outline[1] - outline[0]
  every i in 0..shape.size {
    ((shape[i] - shape[0]).rotate(turn) - (outline[i] - outline[0]).scale(edge)).length() < 0.001
  }
}

test "the curve is the view's, an edge across and a tier up, and the bar is 50 mm" (
  edge: Tenths,
  tier: Tenths,
) {
  printout = printed(star, Scale { edge, tier })
  [curve] = printout.shapes("curve", "polyline") else panic("there's one curve")
  cove = Part { kind: Kind { form: :cove, angle: 2 }, tier: 1, corner: 0 }
  square = [vec2(0.0, 0.0), vec2(1.0, 0.0), vec2(1.0, 1.0), vec2(0.0, 1.0)]
  facets = surface.facets(cove, square, F64(tier) / F64(edge))
  expect curve.size == facets.size + 1
  for i, facet in facets {
    in_view = vec2(facet.corners[3].y, facet.corners[3].z).scale(F64(edge) / 10)
    expect (curve[i + 1] - curve[0] - in_view).length() < 0.001
  }

  [[from, to]] = printout.shapes("bar", "polyline") else panic("there's one bar")
  expect (to - from - vec2(50.0, 0.0)).length() < 0.001
  expect printout.caption_of(curve) == "rising edge" and printout.caption_of([from, to]) == "50 mm"
}

test "everything is on the page, and clear of everything else" (
  recipe: Recipe,
  edge: Tenths,
  tier: Tenths,
) {
  sketch = sketches.varied(recipe) else return
  printout = printed(sketch.text(), Scale { edge, tier })
  bar = printout.shapes("bar", "polyline")[0]
  shapes = printout.shapes("footprints", "polygon") + printout.shapes("curve", "polyline")
  boxes = shapes.map(shape => box_around(shape))
    + printout.labels("labels").map(label => label.box)
    + [box_around([bar[0] - vec2(0.0, 1.0), bar[1] + vec2(0.0, 1.0)])]
  for i, box in boxes {
    expect box.all(at => 0 < at.x < printout.size.x and 0 < at.y < printout.size.y)
    expect not boxes[..i].any(other => ruler.do_overlap(box, other))
  }

  expect printout.size.x <= 190 or edge > 1000
}
