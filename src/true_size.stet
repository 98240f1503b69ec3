// What the plates and the templates share: a page whose unit is one millimeter.
import markup
import vectors { Vec2 }

// In millimeters to the right of the page's top left corner, and below it.
pub type Spot = Vec2<F64>

// A little more than a monospaced letter takes up, as a fraction of the font's size.
pub const letter_width = 0.65

pub fn number(n: F64) -> Text { "{n.round_to(4)}" }

pub fn points(spots: [Spot]) -> Text {
  spots.map(spot => "{number(spot.x)},{number(spot.y)}").join(" ")
}

// The text is centered on the spot, both across and down.
pub fn label(at: Spot, font_size: F64, text: Str) -> Html {
  (x, baseline) = (number(at.x), number(at.y + 0.35 * font_size))
  "<text x='{x}' y='{baseline}' font-size='{number(font_size)}'>{text}</text>\n"
}

pub fn page(title: Str, size: Spot, body: Html) -> Text {
  (width, height) = (number(size.x), number(size.y))
  svg: Html = """
    <svg xmlns="http://www.w3.org/2000/svg" width="{width}mm" height="{height}mm"
      viewBox="0 0 {width} {height}" font-family="monospace" text-anchor="middle"
      stroke-linejoin="round">
    <title>{title}</title>
    {body}
    </svg>

    """
  svg.xml()
}
