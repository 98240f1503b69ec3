// Works out the boards that the vault is stacked from: one at each height, with the parts above it
// cut out.
import graph
import vectors { Vec2, vec2 }
import ./bounds { Bounds }
import ./niches { Kind, Part }
import ./outlines { Outline, Side }
import ./scale { Scale }
import ./vault { Vault }

// The wood all around the plan, in millimeters.
pub const border_width = 10.0

// The corners run counterclockwise from the part's own.
pub data Footprint { part: Part, corners: Outline }

// Each stretch of the board is one of these. The outside is all that's around the plan.
type Region = footprint(Size) | opening | outside

// Where two regions meet. Each is listed twice, once from either end.
data Joint { side: Side, left: Region, right: Region }

// The positions are those of the vertices, in millimeters from the board's southwest corner.
pub type Stack {
  pub readonly scale: Scale,
  pub readonly lowest: Int,
  pub readonly highest: Int,
  pub readonly board: Vec2<F64>,
  pub readonly positions: List<Vec2<F64>>,
  pub readonly footprints: List<Footprint>,
  joints: List<Joint>,
}
  claim every footprint in @footprints { @lowest <= footprint.part.tier <= @highest }

spec fn count(footprints: [Footprint], tier: Int, kind: Kind) -> Int {
  footprints.count(footprint => footprint.part.tier == tier and footprint.part.kind == kind)
}

pub fn Stack.new(vault: Vault, scale: Scale) -> Stack {
  // There's a footprint for each part that the table of parts counts.
  claim every tier: Int, kind: Kind {
    count(result.footprints, tier, kind) == vault.plan.cells.sum(
      other => vault.parts(other).count(part => part.tier == tier and part.kind == kind)
    )
  }

  // The plates run from the lowest vertex to the highest.
  claim every vertex in 0..vault.plan.vertices.size {
    result.lowest <= vault.height(vertex) <= result.highest
  }

  claim any vertex in 0..vault.plan.vertices.size { vault.height(vertex) == result.lowest }
  claim any vertex in 0..vault.plan.vertices.size { vault.height(vertex) == result.highest }

  vertices = vault.plan.vertices
  heights = List.filled_by(vertices.size, vertex => Int(vault.elevation(vertex).height))
  from_center = vertices.map(vertex => vertex.at.position().scale(scale.edge_mm()))
  (bounds, border) = (Bounds(from_center), vec2(border_width, border_width))
  positions = from_center.map(position => position - bounds.low + border)
  footprints = footprints_of(vault)
  Stack {
    scale,
    lowest: heights.min() else panic("a vault has corners"),
    highest: heights.max() else panic("a vault has corners"),
    board: bounds.size() + border.scale(2),
    joints: joints_between(footprints, positions),
    positions,
    footprints,
  }
}

fn footprints_of(vault: Vault) -> List<Footprint> {
  claim every tier: Int, kind: Kind {
    count(result, tier, kind) == vault.plan.cells.sum(
      other => vault.parts(other).count(part => part.tier == tier and part.kind == kind)
    )
  }

  claim every footprint in result {
    any vertex in 0..vault.plan.vertices.size { vault.height(vertex) == footprint.part.tier }
  }

  var footprints = List<Footprint>()
  for done, cell in vault.plan.cells {
    invariant every tier: Int, kind: Kind {
      count(footprints, tier, kind) == vault.plan.cells[..done].sum(
        other => vault.parts(other).count(part => part.tier == tier and part.kind == kind)
      )
    }

    footprints.append(vault.parts(cell).map(part => {
      Footprint { part, corners: part.corners().map(corner => cell.corners[corner]) }
    }))
  }

  footprints
}

fn joints_between(footprints: [Footprint], positions: [Vec2<F64>]) -> List<Joint> {
  var on_left = Map<Side, Region>()
  for index, footprint in footprints {
    for side in outlines.sides_of(footprint.corners) { on_left[side] = :footprint(index) }
  }

  // The plan is in one piece, so each gap has one outline. Only the outside's runs clockwise.
  bare = on_left.keys().map(((from, to)) => (to, from)).filter(side => not on_left.has(side))
  for gap in outlines.trace(bare, positions) {
    region: Region = if outlines.area(gap, positions) < 0 { :outside } else { :opening }
    for side in outlines.sides_of(gap) { on_left[side] = region }
  }

  on_left.map((side, left) => Joint { side, left, right: on_left[(side.1, side.0)] })
}

// The plates' numbers, from the top down.
pub fn Stack.numbers(self) -> List<Int> {
  claim result.all_distinct(plate => plate)
  claim every plate: Int { result.has(plate) == (@lowest <= plate <= @highest) }

  List.filled_by(@highest - @lowest + 1, below => @highest - below)
}

// How far a plate is above the lowest one, in tenths of a millimeter.
pub fn Stack.level(self, plate: Int) -> Int { (plate - @lowest) * @scale.tier }

// The indexes of the footprints whose parts are glued beneath a plate.
pub fn Stack.marked(self, plate: Int) -> List<Int> {
  claim result.all_distinct(index => index)
  claim every index: Int {
    result.has(index) == (0 <= index < @footprints.size and @footprints[index].part.tier == plate)
  }

  List
    .filled_by(@footprints.size, index => index)
    .filter(index => @footprints[index].part.tier == plate)
}

fn Stack.is_wood(self, region: Region, plate: Int) -> Bool {
  match region {
    :footprint(index) => @footprints[index].part.tier <= plate
    :opening => false
    :outside => true
  }
}

// A part is marked on just one of the plates. It has wood from there up, and a hole below.
pub proof fn each_part_has_one_plate(stack: Stack, index: Size, plate: Int) {
  require index < stack.footprints.size

  spec tier = stack.footprints[index].part.tier

  claim if stack.numbers() returns numbers { numbers.has(tier) }
  claim stack.marked(plate).has(index) == (plate == tier)
  claim stack.is_wood(:footprint(index), plate) == (plate >= tier)
}

// Where wood meets hole, with the wood on the left. The board's outline isn't among them.
pub fn Stack.cuts(self, plate: Int) -> List<Side> {
  @joints
    .filter(joint => @is_wood(joint.left, plate) and not @is_wood(joint.right, plate))
    .map(joint => joint.side)
}

// In millimeters.
pub fn Stack.cut_length(self, plate: Int) -> F64 {
  @cuts(plate).sum(((from, to)) => (@positions[to] - @positions[from]).length())
}

// The pieces of wood that aren't joined to the border. Each is a list of indexes of footprints.
pub fn Stack.loose_pieces(self, plate: Int) -> List<List<Int>> {
  border = @footprints.size
  var joined = graph.UnionFind.new()
  for joint in @joints {
    :footprint(index) = joint.left else continue
    if @is_wood(joint.left, plate) and @is_wood(joint.right, plate) {
      _ = joined.union(index, if joint.right is :footprint(other) { other } else { border })
    }
  }

  var pieces = Map<Int, List<Int>>()
  for index in 0..@footprints.size {
    if @is_wood(:footprint(index), plate) and joined.find(index) != joined.find(border) {
      pieces.get_or_insert(joined.find(index), []).push(index)
    }
  }

  pieces.values()
}

pub fn file_name(plate: Int) -> Text { "plate{plate}.svg" }

// Whether `file_name` could have made this, for a number of any size.
pub fn is_file_name(name: Str) -> Bool {
  number = name.strip_prefix("plate")?.strip_suffix(".svg") else return false
  digits = number.trim_prefix("-")
  number == "0" or (digits.get(0) is some('1'..='9') and digits.bytes.all(byte => byte.is_digit()))
}
