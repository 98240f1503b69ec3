import ./boards { Model, is_inside }
import ./printouts { Label, Millimeters, Printout }
import ./ruler { Position }
import ./samples { pendant }
import ./scale { Scale }
import ./sketches { Recipe }
import ./stages { vault_of }
import ./wedge { Tenths }

// A plate as it was drawn, and what it should show. `center` is where the plan's center should be.
data Drawn { plate: Int, printout: Printout, model: Model, edge: F64, center: Millimeters }

fn draw_all(recipe: Recipe, edge: Tenths) -> List<Drawn> {
  sketch = sketches.varied(recipe) else return []
  (model, stack) = (Model(sketch), Stack(vault_of(sketch.text()), Scale { edge, tier: 10 }))
  corners = sketch.tiles.values().flat_map(tile => tile).map(at => at.scale(F64(edge) / 10))
  var low = corners[0], high = low
  for corner in corners { (low, high) = (low.min(corner), high.max(corner)) }
  model.plates.map(plate => {
    printout = Printout(draw(stack, plate))
    expect is_at(printout.size, high - low + vec2(20.0, 20.0))
    Drawn { plate, printout, model, edge: F64(edge) / 10, center: vec2(10.0, 10.0) - low }
  })
}

fn is_at(a: Millimeters, b: Millimeters) -> Bool { (a - b).length() < 0.001 }

fn Drawn.real(self, positions: [Position]) -> List<Millimeters> {
  positions.map(at => @center + at.scale(@edge))
}

fn have_same_corners(a: [Millimeters], b: [Millimeters]) -> Bool {
  a.size == b.size and a.all(p => b.any(q => is_at(p, q))) and b.all(q => a.any(p => is_at(p, q)))
}

fn Drawn.is_on(self, label: Label, part: Int) -> Bool {
  label.box.all(corner => is_inside(corner, [@real(@model.parts[part].outline)]))
}

test "the cuts run just where wood meets hole, once each, and then around the board" (
  recipe: Recipe,
  edge: Tenths,
) {
  for drawn in draw_all(recipe, edge) {
    var paths = drawn.printout.closed_paths("cuts")
    (size, outline) = (drawn.printout.size, paths.pop() else [])
    expect outline == [vec2(0.0, size.y), size, vec2(size.x, 0.0), vec2(0.0, 0.0)]

    stretches = paths.flat_map(path => ruler.sides(path))
    expected = drawn.model.cuts(drawn.plate).map(ends => drawn.real(ends))
    expect stretches.size == expected.size
    for ends in expected {
      expect stretches.any(stretch => have_same_corners(stretch, ends))
    }

    length = stretches.sum(ends => (ends[1] - ends[0]).length())
    expect (length - drawn.edge * drawn.model.cut_length(drawn.plate)).abs() < 0.01
  }
}

test "a footprint is wood from its own tier up, and hole below" (recipe: Recipe, edge: Tenths) {
  for drawn in draw_all(recipe, edge) {
    paths = drawn.printout.closed_paths("cuts")
    for rim in drawn.model.rims {
      spots = drawn.real([0.01, -0.01].map(mm => boards.beside(rim.ends, mm / drawn.edge)))
      expect is_inside(spots[0], paths) == (drawn.model.parts[rim.part].tier <= drawn.plate)
      if rim.across is none { expect is_inside(spots[1], paths) != rim.faces_opening }
    }
  }
}

fn runs_counterclockwise(path: [Millimeters]) -> Bool {
  ruler.sides(path).sum(ends => ends[0].cross(ends[1])) > 0
}

test "each loose piece has a cut of its own, and no cut touches itself" (recipe: Recipe) {
  for drawn in draw_all(recipe, 300) {
    paths = drawn.printout.closed_paths("cuts")
    expect paths.count(path => runs_counterclockwise(path)) == drawn.model.loose(drawn.plate).size
    for path in paths { expect Set.of(ruler.shape_key(path)).size == path.size }
  }
}

test "each part is outlined and coded on its own tier's plate, and no other" (
  recipe: Recipe,
  edge: Tenths,
) {
  for drawn in draw_all(recipe, edge) {
    shapes = drawn.printout.shapes("marks", "polygon")
    codes = drawn.printout.labels("labels")[2..].filter(label => label.text != "{drawn.plate}")
    count = drawn.model.parts.count(part => part.tier == drawn.plate)
    expect shapes.size == count and codes.size == count
    expect shapes.all(shape => runs_counterclockwise(shape))
    for index, part in drawn.model.parts {
      if part.tier != drawn.plate { continue }
      expect shapes.any(shape => have_same_corners(shape, drawn.real(part.outline)))
      expect codes.filter(code => drawn.is_on(code, index)).map(code => code.text) == [part.code]
    }
  }
}

test "each loose piece is numbered, and no lettering runs into another" (
  recipe: Recipe,
  edge: Tenths,
) {
  for drawn in draw_all(recipe, edge) {
    (labels, loose) = (drawn.printout.labels("labels"), drawn.model.loose(drawn.plate))
    numbers = labels.filter(label => label.text == "{drawn.plate}")
    expect numbers.size == loose.size
    for group in loose {
      expect numbers.any(label => group.any(part => drawn.is_on(label, part)))
    }

    for i, label in labels {
      expect not labels[..i].any(other => ruler.do_overlap(label.box, other.box))
    }
  }
}

test "north and the plate's number fit in the border of even the smallest board" {
  rhombus = "symmetry 1\npoint A = O N\npoint B = A NE\npoint C = O NE\nrhombus O A B C"
  stack = Stack(vault_of(rhombus), Scale { edge: each(10, 300), tier: 10 })
  plate = each(0, -12_345)
  printout = Printout(draw(stack, plate))
  [north, name, ..] = printout.labels("labels") else panic("the border has two labels")
  [arrow] = printout.shapes("marks", "polyline") else panic("there's one arrow")
  size = printout.size
  expect north.text == "N" and name.text == "plate {plate}"
  expect (north.box + arrow).all(at => 0 < at.x < size.x and size.y - 10 < at.y < size.y)
  expect name.box.all(at => 0 < at.x < size.x and 0 < at.y < 10)
  expect arrow[0].x == arrow[1].x and arrow[2..4].all(barb => arrow[0].y < barb.y < arrow[1].y)
}

test "cuts are red and unfilled, marks are blue, and a loose piece is cut before its hole" {
  svg = draw(Stack(vault_of(pendant), Scale { edge: 200, tier: 10 }), 0)
  expect svg.contains(`<g id="cuts" fill="none" stroke="#ff0000"`)
  expect svg.contains(`<g id="marks" fill="none" stroke="#0000ff"`)
  expect svg.contains(`<g id="labels" fill="#0000ff"`)
  expect Printout(svg).closed_paths("cuts").map(path => path.size) == [4, 16, 4]
}
