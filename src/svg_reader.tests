// Picks a drawing's text apart. It shares no code with the program.
import vectors { Vec2, vec2 }

// `attributes` is the rest of the opening tag after its name, and `text` is what follows that.
pub data Element { tag: Text, attributes: Text, text: Text }

// The text of the group with this id.
pub fn group(svg: Str, id: Str) -> Str {
  rest = svg.cut_text("id=\"{id}\"").1 else panic("there is no such group")
  rest.cut_text("</g>").0
}

// The elements of one kind in a group.
pub fn elements(svg: Str, id: Str, tag: Str) -> List<Element> {
  group(svg, id).split_text("<{tag}").list()[1..].map(source => {
    (attributes, some(text)) = source.cut('<').0.cut('>') else panic("a tag isn't closed")
    Element { tag, attributes, text }
  })
}

pub fn Element.attribute(self, name: Str) -> Str {
  rest = @attributes.cut_text(" {name}='").1 else panic("there is no attribute {name}")
  rest.cut('\'').0
}

// A text's anchor, a circle's center, or the corners of anything else, in the page's own units.
pub fn Element.points(self) -> List<Vec2<F64>> {
  pairs: Text = match @tag {
    "text" => "{@attribute("x")},{@attribute("y")}"
    "circle" => "{@attribute("cx")},{@attribute("cy")}"
    "path" => corners_of_closed_path(@attribute("d"))
    else => @attribute("points")
  }

  pairs.words().map(pair => {
    (x, some(y)) = pair.cut(',') else panic("not a point")
    vec2(number(x), number(y))
  })
}

fn corners_of_closed_path(path: Str) -> Text {
  steps = path.strip_prefix("M")?.strip_suffix(" Z") else panic("it's open")
  steps.replace("L", "")
}

pub fn number(digits: Str) -> F64 { digits.to_float() else panic("not a number") }
