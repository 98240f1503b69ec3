// Reads a drawing that's true to size back from its text.
import vectors { Vec2, vec2 }

// In millimeters to the right of the page's bottom left corner, and above it.
pub type Millimeters = Vec2<F64>

pub data Printout { svg: Text, size: Millimeters }

// `box` runs counterclockwise around the letters.
pub data Label { text: Text, box: List<Millimeters> }

pub fn Printout.new(svg: Str) -> Printout {
  [width, height] = ["width", "height"].map(name => {
    rest = svg.cut_text(" {name}=\"").1 else panic("the page has a size")
    "{rest.cut_text("mm\"").0}"
  }) else panic("there are two")

  expect svg.contains(" viewBox=\"0 0 {width} {height}\"") and not svg.contains("transform")
  Printout { svg, size: vec2(number(width), number(height)) }
}

fn number(digits: Str) -> F64 { digits.to_float() else panic("not a number") }

fn attribute(element: Str, name: Str) -> Str {
  rest = element.cut_text(" {name}='").1 else panic("there is no such attribute")
  rest.cut('\'').0
}

fn Printout.elements(self, id: Str, tag: Str) -> List<Text> {
  rest = @svg.cut_text("id=\"{id}\"").1 else panic("there is no such group")
  rest.cut_text("</g>").0.split_text("<{tag}").map(element => "{element}")[1..]
}

fn Printout.spots(self, pairs: Str) -> List<Millimeters> {
  pairs.words().map(pair => {
    (x, some(y)) = pair.cut(',') else panic("not a point")
    vec2(number(x), @size.y - number(y))
  })
}

// The corners of each polygon or polyline in a group.
pub fn Printout.shapes(self, id: Str, tag: Str) -> List<List<Millimeters>> {
  @elements(id, tag).map(element => @spots(attribute(element, "points")))
}

pub fn Printout.rings(self, id: Str) -> List<Millimeters> {
  @elements(id, "circle")
    .flat_map(ring => @spots("{attribute(ring, "cx")},{attribute(ring, "cy")}"))
}

pub fn Printout.closed_paths(self, id: Str) -> List<List<Millimeters>> {
  @elements(id, "path").map(element => {
    steps = attribute(element, "d").strip_prefix("M")?.strip_suffix(" Z") else panic("it's open")
    @spots(steps.replace("L", ""))
  })
}

// A monospaced letter is 0.6 of the font's size across, and reaches 0.8 above its line and 0.25
// below.
pub fn Printout.labels(self, id: Str) -> List<Label> {
  @elements(id, "text").map(element => {
    text = "{element.cut('<').0.cut('>').1 else ""}"
    at = @spots("{attribute(element, "x")},{attribute(element, "y")}")[0]
    (font_size, half) = (number(attribute(element, "font-size")), 0.3 * F64(text.size))
    box = [vec2(-half, -0.25), vec2(half, -0.25), vec2(half, 0.8), vec2(-half, 0.8)]
    Label { text, box: box.map(corner => at + corner.scale(font_size)) }
  })
}
