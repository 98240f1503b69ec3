import ./model_parts
import ./ruler { Place, Position, place, shape_key }
import ./samples { star }
import ./sketches { Recipe, Sketch }
import ./stages { vault_of }
import ./svg_reader { Element, group }

fn drawn(text: Str) -> Text { draw(vault_of(text)).body.into_text() }

// How often some text appears in the group with this id.
fn count(svg: Str, id: Str, text: Str) -> Int { group(svg, id).count(text) }

test "every part, edge and height is drawn, and shows whether it was given" {
  svg = drawn("{star}rise F C\nlevel C A")
  expect count(svg, "parts", "<polygon") == 16
  expect count(svg, "codes", ">N45<") == 8 and count(svg, "codes", ">B90<") == 8
  expect count(svg, "marked", "<polyline") == 16 and count(svg, "unmarked", "<polyline") == 24
  expect count(svg, "arrows", "<polygon") == 24
  expect count(svg, "free", "<circle") == 1 and count(svg, "free", ">2<") == 1
  expect count(svg, "fixed", ">1<") == 16 and count(svg, "fixed", ">0<") == 8
  expect count(svg, "wedge", "<polygon") == 2 and count(svg, "names", "<text") == 6
}

test "a point that's given a height is drawn as fixed" {
  svg = drawn("{star}height O 2")
  expect count(svg, "fixed", ">2<") == 1 and count(svg, "fixed", ">0<") == 8
  expect count(svg, "fixed", "<circle") == 9 and count(svg, "free", "<circle") == 16
  expect count(svg, "marked", "<polyline") == 0
}

test "north is at the top, and an arrow points uphill" {
  // O is at (24, 184) on the page and C at (24, 24), so this arrow points up the page.
  svg = drawn(
    "symmetry 1\npoint A = O E\npoint B = A N\npoint C = O N\nsquare O A B C\nrise O C B\nrise O A B"
  )
  expect count(svg, "arrows", "'24,99 28.5,109 19.5,109'") == 1
  expect count(svg, "names", "x='32' y='11'>C<") == 1
}

// An element of the drawing, with its pixels turned back into positions in the plan.
data Shape { at: List<Position>, element: Element }

// A sketch's drawing, and what it should show. `center` is where the plan's center is on the page.
data Page {
  svg: Text,
  center: Pixel,
  scale: F64,
  corners: List<Position>,
  elevations: Map<Text, Elevation>,
  heights: Map<Place, Int>,
}

fn Page.new(sketch: Sketch) -> Page {
  built = vault_of(sketch.text())
  var elevations = Map<Text, Elevation>()
  for index, point in built.plan.wedge.points {
    elevations[point.name] = built.elevation(built.plan.find_vertex(index) else continue)
  }

  // The plan fills the picture, apart from the padding.
  picture = draw(built)
  corners = sketch.tiles.values().flat_map(tile => tile)
  bounds = Bounds(corners)
  scale = (picture.size.x - 2 * padding) / bounds.size().x
  expect (picture.size.y - 2 * padding - scale * bounds.size().y).abs() < 1e-6
  Page {
    svg: picture.body.xml(),
    center: vec2(padding - scale * bounds.low.x, padding + scale * bounds.high.y),
    scale,
    corners,
    heights: model_parts.spread(
      sketch,
      Map.of_pairs(elevations.map((name, found) => (name, Int(found.height)))),
    ),
    elevations,
  }
}

fn Page.shapes(self, id: Str, tag: Str) -> List<Shape> {
  svg_reader.elements(@svg, id, tag).map(element => {
    at = element.points().map(pixel => vec2(pixel.x - @center.x, @center.y - pixel.y))
    Shape { at: at.map(offset => offset.scale(1 / @scale)), element }
  })
}

fn Page.is_within(self, pixels: F64, a: Position, b: Position) -> Bool {
  (a - b).length() * @scale < pixels
}

// The vertices that a shape is drawn through.
fn Page.key_of(self, shape: Shape) -> List<Place> {
  shape_key(shape.at.map(at => {
    @corners.first_where(corner => @is_within(0.1, at, corner)) else panic("no vertex is there")
  }))
}

fn Page.keys_in(self, id: Str, tag: Str) -> List<List<Place>> {
  @shapes(id, tag).map(shape => @key_of(shape)).sorted()
}

fn Page.texts_near(self, labels: [Shape], at: Position, pixels: F64 = 5) -> List<Text> {
  labels.filter(label => @is_within(pixels, label.at[0], at)).map(label => label.element.text)
}

fn middle_of(corners: [Position]) -> Position {
  vec2(corners.sum(at => at.x), corners.sum(at => at.y)).scale(1 / F64(corners.size))
}

test "each height and name sits on its own vertex, as fixed or as free" (recipe: Recipe) {
  sketch = each(sketches.solvable(recipe), sketches.pinned(recipe)) else return
  page = Page(sketch)
  for (id, is_free) in [("fixed", false), ("free", true)] {
    labels = page.shapes(id, "text")
    var dots = Set<List<Place>>()
    for name, elevation in page.elevations {
      if elevation.is_free() != is_free { continue }
      for image in sketch.copies([sketch.points[name]]) {
        expect page.texts_near(labels, image[0]) == ["{elevation.height}"]
        dots.add(shape_key(image))
      }
    }

    expect page.keys_in(id, "circle") == dots.keys().sorted() and labels.size == dots.size
  }

  names = page.shapes("names", "text")
  expect names.map(label => label.element.text) == page.elevations.keys()
  for label in names {
    expect page.is_within(16, label.at[0], sketch.points[label.element.text])
  }
}

test "each part is drawn over its own cell, with its code and its tier's color" (recipe: Recipe) {
  sketch = sketches.solvable(recipe) else return
  page = Page(sketch)
  expected = model_parts.of_plan(sketch, page.heights)
  painted = page.shapes("parts", "polygon")
    .map(shape => { (page.key_of(shape), "{shape.element.attribute("fill")}") })

  expect painted.sorted()
    == expected
      .map(part => {
        (shape_key(part.outline), sheet.hex(sheet.tier_color(part.tier)))
      })
      .sorted()

  // A polygon whose corners were out of order would cross itself.
  for shape in page.shapes("parts", "polygon") + page.shapes("wedge", "polygon") {
    for i in 0..shape.at.size { expect ruler.degrees_at(shape.at, i) > 0 }
  }

  codes = page.shapes("codes", "text")
  expect codes.size == expected.size
  for part in expected {
    expect page.texts_near(codes, middle_of(part.outline)) == [part.code]
  }

  written = Set.of(sketch.cells.map(cell => shape_key(sketch.outline(cell))))
  expect page.keys_in("wedge", "polygon") == written.keys().sorted()
}

test "each edge is thick if it was marked, and has an uphill arrow if it climbs" (recipe: Recipe) {
  sketch = sketches.solvable(recipe) else return
  page = Page(sketch)
  marked = sketch.marked_sides()
  expect page.keys_in("marked", "polyline") == marked.keys().sorted()
  expect page.keys_in("unmarked", "polyline") == sketch.sides().difference(marked).keys().sorted()

  arrows = page.shapes("arrows", "polygon")
  var rising = Set<List<Place>>()
  for [from, to] in sketch.tiles.values().flat_map(tile => ruler.sides(tile)) {
    climb = page.heights[place(to)] - page.heights[place(from)]
    if climb == 0 { continue }
    rising.add(shape_key([from, to]))
    [arrow] = arrows.filter(arrow => page.is_within(3, middle_of(arrow.at), from.mix(to, 0.5)))
      else panic("a rising edge has one arrow")
    tip = (arrow.at[0] - middle_of(arrow.at[1..])).normalize_or_zero()
    expect tip.dot(to - from) * F64(climb) > 0.99
  }

  expect arrows.size == rising.size
}
