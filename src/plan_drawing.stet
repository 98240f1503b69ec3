// Draws the plan as it's seen from below, with north at the top.
import markup
import vectors { Vec2, vec2 }
import ./bounds { Bounds }
import ./niches { Part }
import ./plan { Cell, Edge }
import ./sheet { Picture, Pixel, number }
import ./vault { Elevation, Vault }

// In pixels. A large plan gets a larger page, so that its labels can still be read.
const usual_size = 860.0
const shortest_edge = 60.0
const longest_edge = 160.0
const padding = 24.0

const notes: List<Text> = [
  "The number in a code is the angle of the part's own corner.",
  "",
  "An arrow climbs one tier, and an edge without one is level.",
  "Thick edges were marked, and thin ones inferred.",
  "A black dot is a fixed height, and a red ring one chosen freely.",
  "The wedge's own cells are edged in white, and its points named.",
]

pub fn draw(vault: Vault) -> Picture {
  plan = vault.plan
  positions = plan.vertices.map(vertex => vertex.at.position())
  bounds = Bounds(positions)
  scale = (usual_size / bounds.size().max_abs_component()).clamp(shortest_edge, longest_edge)
  pixels = positions.map(position => {
    vec2(position.x - bounds.low.x, bounds.high.y - position.y).scale(scale)
      + vec2(padding, padding)
  })

  written = Set.of(plan.wedge.cells.map(cell => {
    cell.corners
      .map(point => Int(plan.find_vertex(point) else panic("corners are placed")))
      .sorted()
  }))

  var layers = Layers {}
  for cell in plan.cells {
    for part in vault.parts(cell) { layers.add_part(part, cell, pixels) }
    if written.has(cell.corners.sorted()) {
      outline = sheet.points(cell.corners.map(corner => pixels[corner]))
      layers.wedge.push("<polygon points='{outline}'/>\n")
    }
  }

  for edge in plan.edges {
    climb = vault.elevation(edge.to).height - vault.elevation(edge.from).height
    layers.add_edge(edge, climb, pixels)
  }

  for vertex, pixel in pixels { layers.add_height(vault.elevation(vertex), pixel) }
  for index, point in plan.wedge.points {
    vertex = plan.find_vertex(index) else continue
    layers.names.push(sheet.label(pixels[vertex] + vec2(8.0, -13.0), point.name))
  }

  size = bounds.size().scale(scale) + vec2(padding, padding).scale(2)
  Picture { title: "Plan", size, body: layers.stack(), notes }
}

// Each is a group of its own, so that it can be hidden or restyled in a drawing program.
type Layers {
  parts: List<Html> = [],
  wedge: List<Html> = [],
  unmarked: List<Html> = [],
  marked: List<Html> = [],
  arrows: List<Html> = [],
  codes: List<Html> = [],
  fixed: List<Html> = [],
  free: List<Html> = [],
  names: List<Html> = [],
}

fn Layers.stack(self) -> Html {
  """
    <g id="parts" stroke="#6b6157" stroke-width="0.5" stroke-dasharray="3 3">{@parts}</g>
    <g id="wedge" fill="none" stroke="#fff" stroke-width="7" stroke-linejoin="round">{@wedge}</g>
    <g id="unmarked" stroke="#5c544b">{@unmarked}</g>
    <g id="marked" stroke="#1d1a17" stroke-width="3">{@marked}</g>
    <g id="arrows" fill="#1d1a17">{@arrows}</g>
    <g id="codes" text-anchor="middle" font-size="9">{@codes}</g>
    <g id="fixed" text-anchor="middle" font-size="11" fill="#fff">{@fixed}</g>
    <g id="free" text-anchor="middle" font-size="11" fill="#a83210">{@free}</g>
    <g id="names" text-anchor="middle" font-size="13" font-weight="bold" stroke="#fff"
      stroke-width="3" paint-order="stroke">{@names}</g>
    """
}

fn Layers.add_part(edit self, part: Part, cell: Cell, pixels: [Pixel]) {
  outline = part.corners().map(corner => pixels[cell.corners[corner]])
  fill = sheet.hex(sheet.tier_color(part.tier))
  @parts.push("<polygon points='{sheet.points(outline)}' fill='{fill}'/>\n")

  var sum = Vec2<F64>.zero()
  for pixel in outline { sum += pixel }
  @codes.push(sheet.label(sum.scale(1 / F64(outline.size)) + vec2(0.0, 3.0), part.kind.code()))
}

fn Layers.add_edge(edit self, edge: Edge, climb: Int, pixels: [Pixel]) {
  (from, to) = (pixels[edge.from], pixels[edge.to])
  edit lines = if edge.slope is none { @unmarked } else { @marked }
  lines.push("<polyline points='{sheet.points([from, to])}'/>\n")
  if climb == 0 { return }

  uphill = (to - from).normalize_or_zero().scale(5 * F64(climb))
  (middle, across) = (from.mix(to, 0.5), uphill.perpendicular().scale(0.9))
  head = [middle + uphill, middle - uphill + across, middle - uphill - across]
  @arrows.push("<polygon points='{sheet.points(head)}'/>\n")
}

fn Layers.add_height(edit self, elevation: Elevation, at: Pixel) {
  (x, y) = (number(at.x), number(at.y))
  height = sheet.label(at + vec2(0.0, 4.0), "{elevation.height}")
  if elevation.is_free() {
    @free.push("<circle cx='{x}' cy='{y}' r='9' fill='#fff' stroke='#c8401b'/>{height}")
  } else {
    @fixed.push("<circle cx='{x}' cy='{y}' r='9' fill='#1d1a17'/>{height}")
  }
}
