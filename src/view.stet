// Draws the vault in perspective, as someone standing under it would see it.
import markup
import math { tau }
import shading { Rgb }
import vectors { Vec2, vec2, vec3 }
import ./bounds { Bounds }
import ./lattice
import ./niches { Part }
import ./plan { Plan }
import ./scale { Scale }
import ./sheet { Picture, Pixel }
import ./surface { Facet, Location }
import ./vault { Vault }

const picture_size = 940.0
const padding = 30.0

// In edges, for a wedge that gives no size.
const usual_tier_height = 1.35

// The eye is this far north of the middle, and this far below the lowest corner, as fractions of
// the plan's width.
const step_back = 0.4
const depth = 0.8

const plaster = shading.srgb(0xf4e9d4)
const sunlight = shading.rgb(1.0, 0.9, 0.74)
const shade = shading.rgb(0.24, 0.24, 0.3)
const toward_sun: Location = vec3(-0.66, 0.42, -0.62)

// It looks up and to the south, so that east is on the right and north at the top, as in the plan.
data Camera { eye: Location, forward: Location }

fn Camera.under(corners: [Location]) -> Camera {
  bounds = Bounds(corners.map(corner => corner.xy()))
  (middle, width) = (bounds.low.mix(bounds.high, 0.5), bounds.size().max_abs_component())
  floor = corners.min_by(corner => corner.z) else panic("a vault has corners")
  offset = vec3(0.0, step_back, -depth)
  Camera {
    eye: vec3(middle.x, middle.y, floor.z) + offset.scale(width),
    forward: offset.scale(-1).normalize_or_zero(),
  }
}

fn Camera.project(self, location: Location) -> Vec2<F64> {
  ray = location - @eye
  down = vec3(0.0, -@forward.z, @forward.y)
  vec2(ray.x, ray.dot(down)).scale(1 / ray.dot(@forward))
}

// Far more than a float's rounding, and far less than any gap that could be seen.
const slack = 1e-9

// Whether there's a cell in every direction from the center. Only the sides that face the center
// count, so a cell that touches it doesn't: even half a vault may have a whole crown.
fn goes_around(plan: Plan) -> Bool {
  var arcs = List<(F64, F64)>()  // The bearings that each side lies between, counterclockwise.
  for cell in plan.cells {
    corners = plan.corner_points(cell).map(corner => corner.position())
    for i, to in corners {
      from = corners[(i + 1) % 4]
      if from.cross(to) <= slack { continue }
      start = from.y.atan2(from.x)
      arcs.push((start, start + from.cross(to).atan2(from.dot(to))))
    }
  }

  (_, last_end) = arcs.max_by(((_, end)) => end) else return false
  var reached = last_end - tau
  for (start, end) in arcs.sorted_by(((start, _)) => start) {
    if start > reached + slack { return false }
    reached = max(reached, end)
  }

  true
}

// The eighths of a turn that put most of the plan to the south, so that a half vault faces the eye.
// It's 0 for a plan that goes all the way around.
fn facing_turn(plan: Plan) -> Int {
  if goes_around(plan) { return 0 }

  var sum = lattice.origin, best = 0
  for vertex in plan.vertices { sum = sum.plus(vertex.at) }
  for eighths in 1..8 {
    if sum.turned(eighths).reach(:north).is_below(sum.turned(best).reach(:north)) { best = eighths }
  }

  best
}

// Hoods are glazed in their tier's color and the rest is nearly bare, so that the niches stand out.
// Less light reaches the top of a hood than its foot.
fn color_of(part: Part, facet: Facet) -> Rgb {
  is_hood = part.kind.form is :niche | :half_niche | :panel
  paint = plaster.mix(sheet.tier_color(part.tier), if is_hood { 1 } else { 0.3 })
  openness = if is_hood { 1.05 - 0.35 * facet.rise } else { 1 - 0.15 * facet.rise }
  facing = (facet.normal().dot(toward_sun) + 0.25).clamp(0, 1.25) / 1.25
  light = shade + sunlight.times(shading.gray(F32(0.95 * facing * facing)))
  paint.times(light).times(shading.gray(F32(openness)))
}

data Patch { facet: Facet, color: Rgb }

// The facets that face the eye, farthest first. Every line of sight climbs, so nothing can be
// hidden by a higher layer.
fn visible_patches(
  vault: Vault,
  corners: [Location],
  eye: Location,
  tier_height: F64,
) -> List<Patch> {
  var patches = List<Patch>()
  for cell in vault.plan.cells {
    outline = cell.corners.map(corner => corners[corner].xy())
    for part in vault.parts(cell) {
      for facet in surface.facets(part, outline, tier_height) {
        if facet.normal().dot(eye - facet.middle()) > 0 {
          patches.push(Patch { facet, color: color_of(part, facet) })
        }
      }
    }
  }

  patches.sort_by(patch => (-patch.facet.layer, -(patch.facet.middle() - eye).length_squared()))
  patches
}

fn corners_of(vault: Vault, tier_height: F64) -> List<Location> {
  turn = facing_turn(vault.plan)
  List.filled_by(vault.plan.vertices.size, vertex => {
    position = vault.plan.vertices[vertex].at.turned(turn).position()
    vec3(position.x, position.y, F64(vault.elevation(vertex).height) * tier_height)
  })
}

pub fn draw(vault: Vault, real_size: Scale?) -> Picture {
  tier_height = real_size.map(real => real.tier_mm() / real.edge_mm()) else usual_tier_height
  corners = corners_of(vault, tier_height)
  camera = Camera.under(corners)
  patches = visible_patches(vault, corners, camera.eye, tier_height)

  // The curves bulge past the corners, so both are kept in the frame.
  locations = corners + patches.flat_map(patch => patch.facet.corners.map(corner => corner))
  bounds = Bounds(locations.map(location => camera.project(location)))
  scale = (picture_size - 2 * padding) / bounds.size().max_abs_component()
  lens = Lens { camera, scale, shift: vec2(padding, padding) - bounds.low.scale(scale) }
  size = bounds.size().scale(scale) + vec2(padding, padding).scale(2)

  shapes = patches.chunks_by(patch => patch.facet.layer).map(layer => draw_layer(layer, lens))
  body: Html = """
    <rect width="{sheet.number(size.x)}" height="{sheet.number(size.y)}" rx="8" fill="#171a24"/>
    <g stroke-width="0.7" stroke-linejoin="round" stroke-linecap="round">{shapes}</g>
    """
  Picture { title: "View from below", size, body }
}

data Lens { camera: Camera, scale: F64, shift: Pixel }

fn Lens.points(self, locations: [Location]) -> Text {
  sheet.points(locations.map(location => @camera.project(location).scale(@scale) + @shift))
}

// Each facet is outlined in its own color, or hairline cracks would show between them.
fn draw_layer(patches: [Patch], lens: Lens) -> Html {
  var facets = List<Html>(), seams = ""
  for patch in patches {
    (points, color) = (lens.points(patch.facet.corners), sheet.hex(patch.color))
    facets.push("<polygon points='{points}' fill='{color}' stroke='{color}'/>\n")
    for (from, to) in patch.facet.seams { seams.add("M{lens.points([from, to])}") }
  }

  "{facets}<path d='{seams}' fill='none' stroke='#3d2f22'/>\n"
}
