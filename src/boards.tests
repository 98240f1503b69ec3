// Works out a sketch's plates by the rules in README.md, asking what's at one spot at a time. It
// takes only the heights from the program.
import vectors { vec2 }
import ./model_parts { ModelPart }
import ./ruler { Place, Position, place, shape_key }
import ./sketches { Sketch }
import ./stages { vault_of }

// A side of a part, with the part across it, if any. If there's none, it may face an opening.
pub data Rim { part: Int, ends: [Position; 2], across: Int?, faces_opening: Bool }

// `plates` has the plates' numbers, from the top down.
pub data Model { plates: List<Int>, parts: List<ModelPart>, rims: List<Rim> }

pub fn Model.new(sketch: Sketch) -> Model {
  built = vault_of(sketch.text())
  heights = Map.of_pairs(List.filled_by(built.plan.vertices.size, vertex => {
    (place(built.plan.vertices[vertex].at.position()), Int(built.elevation(vertex).height))
  }))

  all = model_parts.of_plan(sketch, heights)
  plates = Set.of(heights.values()).keys().sorted().reversed()
  Model { plates, rims: rims_of(all), parts: all }
}

fn rims_of(parts: [ModelPart]) -> List<Rim> {
  var rims = List<Rim>()
  for part, own in parts {
    for ends in ruler.sides(own.outline) {
      spot = beside(ends, -1e-3)
      across = parts.find_where(other => is_inside(spot, [other.outline]))
      faces_opening = across is none and is_ringed(spot, parts)
      rims.push(Rim { part, ends, across, faces_opening })
    }
  }

  rims
}

// The spot that's this far to the left of a side's middle.
pub fn beside(ends: [Position; 2], distance: F64) -> Position {
  along = ends[1] - ends[0]
  ends[0].mix(ends[1], 0.5) + vec2(-along.y, along.x).scale(distance)
}

// Whether a ray from the spot crosses this side. It's slanted, so that it meets no corner.
fn is_crossed(spot: Position, ends: [Position; 2]) -> Bool {
  (ray, a, b) = (vec2(1.0, 0.123456), ends[0] - spot, ends[1] - spot)
  (ray.cross(a) < 0) != (ray.cross(b) < 0) and (a.cross(b) > 0) == (ray.cross(b) > ray.cross(a))
}

// Whether the spot is inside an odd number of these outlines.
pub fn is_inside(spot: Position, outlines: [List<Position>]) -> Bool {
  outlines.sum(outline => ruler.sides(outline).count(ends => is_crossed(spot, ends))) % 2 == 1
}

// Whether some loop of sides goes around the spot. Then there are two ways to a corner, of which
// one crosses the ray an odd number of times, and the other an even number.
fn is_ringed(spot: Position, parts: [ModelPart]) -> Bool {
  sides = parts
    .flat_map(part => ruler.sides(part.outline))
    .map(ends => (place(ends[0]), place(ends[1]), is_crossed(spot, ends)))
  var is_odd = Map<Place, Bool>(), before = 0
  is_odd[sides[0].0] = false
  while is_odd.size > before {
    before = is_odd.size
    for (from, to, crosses) in sides {
      so_far = (is_odd.get(from) else continue) != crosses
      if is_odd.get_or_insert(to, so_far) != so_far { return true }
    }
  }

  false
}

pub fn Model.is_wood(self, part: Int, plate: Int) -> Bool { not (@parts[part].tier > plate) }

pub fn Model.is_wood_across(self, rim: Rim, plate: Int) -> Bool {
  if rim.across is some(other) { @is_wood(other, plate) } else { not rim.faces_opening }
}

// Every stretch where wood meets hole, once.
pub fn Model.cuts(self, plate: Int) -> List<[Position; 2]> {
  found = @rims.filter(rim => @is_wood(rim.part, plate) != @is_wood_across(rim, plate))
  Map.of(found, rim => (shape_key(rim.ends), rim.ends)).values()
}

// In edges.
pub fn Model.cut_length(self, plate: Int) -> F64 {
  @cuts(plate).sum(ends => (ends[1] - ends[0]).length())
}

// Each is a list of indexes of parts.
pub fn Model.loose(self, plate: Int) -> List<List<Int>> {
  joins = @rims.filter(rim => @is_wood(rim.part, plate) and @is_wood_across(rim, plate))
  var loose = List<List<Int>>(), seen = Set<Int>()
  for first in 0..@parts.size {
    if not @is_wood(first, plate) or not seen.add(first) { continue }
    var group: List<Int> = [first], done = 0, is_held = false
    while done < group.size {
      for rim in joins {
        if rim.part != group[done] { continue }
        if rim.across is none { is_held = true }
        if rim.across is some(other) and seen.add(other) { group.push(other) }
      }

      done += 1
    }

    if not is_held { loose.push(group) }
  }

  loose
}
