// Draws a template for each kind of part, true to size and seen as the plan is.
import markup
import math { pi }
import vectors { vec2 }
import ./bounds { Bounds }
import ./niches { Kind, Part }
import ./scale { Scale }
import ./surface
import ./tally { Tally }
import ./true_size { Spot, label, letter_width, number, points }

// In millimeters. A page fits on A4 or Letter paper, unless its one figure is too large for that.
const paper_width = 190.0
const paper_length = 260.0
const gap = 6.0
const font_size = 3.5
const bar_length = 50.0

// A footprint starts at the part's own corner.
type Style = footprint | curve | bar

data Figure { style: Style, spots: List<Spot>, caption: Text }

// Returns the pages in order. Each figure goes on the first that has room for it.
pub fn draw(tally: Tally, scale: Scale) -> List<Text> {
  var by_page = List<List<Figure>>()
  for figure in figures(tally, scale) {
    if edit by_page.first_where(others => fit_together(others + [figure], scale)) is some(page) {
      page.push(figure)
    } else {
      by_page.push([figure])
    }
  }

  List.filled_by(by_page.size, i => lay_out(by_page[i], scale, i + 1, by_page.size).finish())
}

// Pages are numbered from 1.
pub fn file_name(page: Int) -> Text {
  if page == 1 { "templates.svg" } else { "templates{page}.svg" }
}

// Whether `file_name` could have made this, for a number of any size. The first page has no digits.
pub fn is_file_name(name: Str) -> Bool {
  digits = name.strip_prefix("templates")?.strip_suffix(".svg") else return false
  digits != "1" and not digits.starts_with("0") and digits.bytes.all(byte => byte.is_digit())
}

fn figures(tally: Tally, scale: Scale) -> List<Figure> {
  footprints = tally.kinds().map(kind => {
    caption = "{kind.code()} x {tally.total(kind)}"
    Figure { style: :footprint, spots: footprint(kind, scale), caption }
  })

  curve = surface.profile.map(((along, up)) => vec2(along * scale.edge_mm(), -up * scale.tier_mm()))
  footprints + [Figure { style: :curve, spots: curve, caption: "rising edge" }]
}

// A page's number never changes its size, since the row below that is wider.
fn fit_together(on_page: [Figure], scale: Scale) -> Bool {
  size = lay_out(on_page, scale, 1, 1).size
  size.x <= paper_width and size.y <= paper_length
}

fn lay_out(on_page: [Figure], scale: Scale, page_number: Int, page_count: Int) -> Page {
  var page = Page { ring_radius: min(1.5, scale.edge_mm() / 5) }
  page.write("Templates, in mm: {scale.describe()}")
  page.write("page {page_number} of {page_count}")
  page.end_row()

  page.write("Seen from below. A ring marks the part's own corner.")
  bar = [vec2(0.0, 0.0), vec2(bar_length, 0.0)]
  page.place(Figure { style: :bar, spots: bar, caption: "{bar_length} mm" })
  page.end_row()

  for figure in on_page { page.place(figure) }
  page
}

// The side that leaves the part's own corner counterclockwise runs to the right.
fn footprint(kind: Kind, scale: Scale) -> List<Spot> {
  angle = F64(kind.angle) * pi / 4
  (first, last) = (vec2(1.0, 0.0), vec2(angle.cos(), -angle.sin()))
  cell = [vec2(0.0, 0.0), first, first + last, last]
  Part { kind, tier: 0, corner: 0 }.corners().map(corner => cell[corner].scale(scale.edge_mm()))
}

// It's filled in rows. `next` is the top left corner of the next figure, if that fits in the row.
type Page {
  ring_radius: F64,
  next: Spot = vec2(gap, gap),
  size: Spot = vec2(0.0, 0.0),
  footprints: List<Html> = [],
  rings: List<Html> = [],
  curves: List<Html> = [],
  bars: List<Html> = [],
  labels: List<Html> = [],
}

fn width_of(text: Str) -> F64 { F64(text.size) * letter_width * font_size }

// Returns the top left corner of a free space of this size.
fn Page.reserve(edit self, space: Spot) -> Spot {
  if @next.x > gap and @next.x + space.x + gap > paper_width { @end_row() }
  corner = @next
  @size = @size.max(corner + space + vec2(gap, gap))
  @next.x += space.x + gap
  corner
}

fn Page.end_row(edit self) { @next = vec2(gap, @size.y) }

fn Page.write(edit self, text: Str) {
  space = vec2(width_of(text), font_size)
  @labels.push(label(@reserve(space) + space.scale(0.5), font_size, text))
}

fn Page.place(edit self, figure: Figure) {
  bounds = Bounds(figure.spots)
  space = vec2(max(bounds.size().x, width_of(figure.caption)), bounds.size().y + 2 * font_size)
  corner = @reserve(space)
  shift = corner + vec2((space.x - bounds.size().x) / 2, 0.0) - bounds.low
  spots = figure.spots.map(spot => spot + shift)
  @labels.push(
    label(corner + vec2(space.x / 2, space.y - font_size / 2), font_size, figure.caption)
  )
  match figure.style {
    :footprint => {
      @footprints.push("<polygon points='{points(spots)}'/>\n")
      (x, y, radius) = (number(spots[0].x), number(spots[0].y), number(@ring_radius))
      @rings.push("<circle cx='{x}' cy='{y}' r='{radius}'/>\n")
    }
    :curve => @curves.push("<polyline points='{points(spots)}'/>\n")
    :bar => @bars.push("<polyline points='{points(spots)}'/>\n")
  }
}

fn Page.finish(self) -> Text {
  body: Html = """
    <g id="footprints" fill="none" stroke="#000" stroke-width="0.2">{@footprints}</g>
    <g id="corners" fill="none" stroke="#000" stroke-width="0.2">{@rings}</g>
    <g id="curve" fill="none" stroke="#000" stroke-width="0.2">{@curves}</g>
    <g id="bar" fill="none" stroke="#000" stroke-width="2">{@bars}</g>
    <g id="labels">{@labels}</g>
    """
  true_size.page("Templates", @size, body)
}
