import ./boards { Model }
import ./printouts { Label, Millimeters, Printout }
import ./samples { star }
import ./sketches { Recipe }
import ./stages { vault_of }
import ./wedge { Tenths }
import ./ruler

fn printed(text: Str, scale: Scale) -> List<Printout> {
  draw(vault_of(text).tally(), scale).map(svg => Printout(svg))
}

fn box_around(spots: [Millimeters]) -> List<Millimeters> {
  Bounds { low, high } = Bounds(spots)
  [low, vec2(high.x, low.y), high, vec2(low.x, high.y)]
}

fn Printout.footprints(self) -> List<List<Millimeters>> { @shapes("footprints", "polygon") }

fn Printout.curves(self) -> List<List<Millimeters>> { @shapes("curve", "polyline") }

// The label that's centered just below a shape.
fn Printout.caption_of(self, shape: [Millimeters]) -> Text {
  box = box_around(shape)
  spot = box[0].mix(box[1], 0.5) - vec2(0.0, 5.0)
  [caption] = @labels("labels").filter(label => boards.is_inside(spot, [label.box]))
    else panic("a shape has one caption")
  caption.text
}

test "each kind of part has its footprint, code and count, and a ring on its own corner" (
  recipe: Recipe,
  edge: Tenths,
) {
  sketch = sketches.varied(recipe) else return
  pages = printed(sketch.text(), Scale { edge, tier: 400 })
  shapes = pages.flat_map(page => page.footprints())
  captions = pages.flat_map(page => page.footprints().map(shape => page.caption_of(shape)))
  rings = pages.flat_map(page => page.rings("corners"))
  by_code = Model(sketch).parts.group_by(part => part.code)
  expect shapes.size == by_code.size and rings == shapes.map(shape => shape[0])
  for code, same in by_code {
    shape = shapes[captions.find("{code} x {same.size}") else panic("{code} has no template")]
    expect ruler.degrees_at(shape, 0) == code.trim_chars(letters).to_int()

    // The model's far halves don't start at their own corner.
    outline = same[0].outline
    expect shape.size == outline.size and any first in 0..outline.size {
      is_scaled_copy(shape, outline[first..] + outline[..first], F64(edge) / 10)
    }
  }
}

const letters = ascii_set("BCHNP")

fn is_scaled_copy(shape: [Millimeters], outline: [Millimeters], edge: F64) -> Bool {
  turn = outline[1] - outline[0]
  every i in 0..shape.size {
    ((shape[i] - shape[0]).rotate(turn) - (outline[i] - outline[0]).scale(edge)).length() < 0.001
  }
}

test "the curve is the view's, an edge across and a tier up, and the bar is 50 mm" (
  edge: Tenths,
  tier: Tenths,
) {
  pages = printed(star, Scale { edge, tier })
  [printout] = pages.filter(page => not page.curves().is_empty()) else panic("it's on one page")
  [curve] = printout.curves() else panic("there's one curve")
  cove = Part { kind: Kind { form: :cove, angle: 2 }, tier: 1, corner: 0 }
  square = [vec2(0.0, 0.0), vec2(1.0, 0.0), vec2(1.0, 1.0), vec2(0.0, 1.0)]
  facets = surface.facets(cove, square, F64(tier) / F64(edge))
  expect curve.size == facets.size + 1
  for i, facet in facets {
    in_view = vec2(facet.corners[3].y, facet.corners[3].z).scale(F64(edge) / 10)
    expect (curve[i + 1] - curve[0] - in_view).length() < 0.001
  }

  expect printout.caption_of(curve) == "rising edge"
  for page in pages {
    [[from, to]] = page.shapes("bar", "polyline") else panic("there's one bar")
    expect (to - from - vec2(50.0, 0.0)).length() < 0.001 and page.caption_of([from, to]) == "50 mm"
  }
}

fn expect_all_clear(page: Printout) {
  bar = page.shapes("bar", "polyline")[0]
  boxes = (page.footprints() + page.curves()).map(shape => box_around(shape))
    + page.labels("labels").map(label => label.box)
    + [box_around([bar[0] - vec2(0.0, 1.0), bar[1] + vec2(0.0, 1.0)])]
  for i, box in boxes {
    expect box.all(at => 0 < at.x < page.size.x and 0 < at.y < page.size.y)
    expect not boxes[..i].any(other => ruler.do_overlap(box, other))
  }
}

// What the margins, the heading and a caption add to a figure's size.
const surround = vec2(12.0, 41.5)

// A page is only larger than the paper for a lone figure, and only as far as that needs.
fn expect_to_fit_the_paper(page: Printout) {
  figures = page.footprints() + page.curves()
  expect not figures.is_empty()
  if page.size.x <= 190 and page.size.y <= 260 { return }

  expect figures.size == 1
  needed = Bounds(figures[0]).size() + surround
  expect page.size.x <= max(190, needed.x + 0.001) and page.size.y <= max(260, needed.y + 0.001)
}

// At these sizes, some figures fit on the paper and some don't.
type Modest = Int where 10 <= it <= 2500

test "each page fits the paper, and has its heading, its number and everything clear" (
  recipe: Recipe,
  any_size: (Tenths, Tenths),
  modest_size: (Modest, Modest),
) {
  sketch = sketches.varied(recipe) else return
  scale = each(
    Scale { edge: any_size.0, tier: any_size.1 },
    Scale { edge: modest_size.0, tier: modest_size.1 },
  )
  pages = printed(sketch.text(), scale)
  for i, page in pages {
    expect_all_clear(page)
    expect_to_fit_the_paper(page)
    expect page.size.x <= 190 or scale.edge > 1000

    texts = page.labels("labels").map(label => label.text)
    expect texts.has("Templates, in mm: {scale.describe()}")
    expect texts.has("page {i + 1} of {pages.size}")
  }
}

test "a figure that's too large for the paper gets a page to itself" {
  pages = printed(star, Scale { edge: 300, tier: 3000 })
  expect pages.map(page => (page.footprints().size, page.curves().size)) == [(2, 0), (0, 1)]
}

test "every page's file is named as a page" (page: Size) {
  expect is_file_name(file_name(page + 1))
}
