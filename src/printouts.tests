// Reads a drawing that's true to size back from its text.
import vectors { Vec2, vec2 }
import ./svg_reader { Element, elements, number }

// In millimeters to the right of the page's bottom left corner, and above it.
pub type Millimeters = Vec2<F64>

pub data Printout { svg: Text, size: Millimeters }

// `box` runs counterclockwise around the letters.
pub data Label { text: Text, box: List<Millimeters> }

pub fn Printout.new(svg: Str) -> Printout {
  [width, height] = ["width", "height"].map(name => {
    rest = svg.cut_text(" {name}=\"").1 else panic("the page has a size")
    "{rest.cut_text("mm\"").0}"
  }) else panic("there are two")

  expect svg.contains(" viewBox=\"0 0 {width} {height}\"") and not svg.contains("transform")
  Printout { svg, size: vec2(number(width), number(height)) }
}

fn Printout.spots(self, element: Element) -> List<Millimeters> {
  element.points().map(at => vec2(at.x, @size.y - at.y))
}

// The corners of each polygon or polyline in a group.
pub fn Printout.shapes(self, id: Str, tag: Str) -> List<List<Millimeters>> {
  elements(@svg, id, tag).map(element => @spots(element))
}

pub fn Printout.rings(self, id: Str) -> List<Millimeters> {
  @shapes(id, "circle").map(spots => spots[0])
}

pub fn Printout.closed_paths(self, id: Str) -> List<List<Millimeters>> { @shapes(id, "path") }

// A monospaced letter is 0.6 of the font's size across, and reaches 0.8 above its line and 0.25
// below.
pub fn Printout.labels(self, id: Str) -> List<Label> {
  elements(@svg, id, "text").map(element => {
    (text, at) = (element.text, @spots(element)[0])
    (font_size, half) = (number(element.attribute("font-size")), 0.3 * F64(text.size))
    box = [vec2(-half, -0.25), vec2(half, -0.25), vec2(half, 0.8), vec2(-half, 0.8)]
    Label { text, box: box.map(corner => at + corner.scale(font_size)) }
  })
}
