// Picks the niche for a cell from its shape and the heights of its corners.
import ./heights { Height }

pub table Form | code: Str | title: Str     | halves: Int | description: Str {
  niche        | "N"       | "niche"        | 2           | "a hood that closes at one high corner"
  bracket      | "B"       | "bracket"      | 2           | "a fan that spreads from one low corner"
  half_niche   | "HN"      | "half niche"   | 1           | "a niche cut off at the cell's diagonal"
  half_bracket | "HB"      | "half bracket" | 1           | "a bracket cut off at the cell's diagonal"
  cove         | "C"       | "cove"         | 2           | "a curve from one low edge to one high edge"
  panel        | "P"       | "panel"        | 2           | "a flat ceiling"
}

// In eighths of a turn: 45, 90 or 135 degrees.
pub type Angle = Int where 1 <= it <= 3

pub type Corner = Int where 0 <= it <= 3

// Parts of one kind come from one mold. The angle is that of the part's own corner.
pub data Kind { form: Form, angle: Angle }

pub fn Kind.code(self) -> Text { "{@form.code}{@angle * 45}" }

// A part's own corner is the high one of a niche, the low one of a bracket, the sharp one of a
// panel, and where a cove's low edge starts. Tier n lies between the heights n - 1 and n.
pub data Part { kind: Kind, tier: Int, corner: Corner }

// The cell's corners that the part covers, counterclockwise from its own.
pub fn Part.corners(self) -> List<Corner> {
  offsets: List<Int> = if @kind.form.halves == 2 { [0, 1, 2, 3] } else { [0, 1, 3] }
  offsets.map(offset => (@corner + offset) % 4)
}

// The corners run counterclockwise, and the angle is the first one's.
pub data Frame { heights: [Height; 4], angle: Angle }

// No side climbs more than one tier.
pub spec fn is_buildable(frame: Frame) -> Bool {
  [a, b, c, d] = frame.heights
  -1 <= a - b <= 1 and -1 <= b - c <= 1 and -1 <= c - d <= 1 and -1 <= d - a <= 1
}

// The form that belongs to a corner, by how far the other three are above it. A saddle could be two
// half niches, but those would leave a wall with no thickness hanging between them.
table form_at(next: Int, opposite: Int, previous: Int) -> Form? {
  -1 | -1     | -1 => :niche
  -1 | -2     | -1 => :half_niche
  1  | 1      | 1  => :bracket
  1  | 0 or 2 | 1  => :half_bracket
  0  | 1      | 1  => :cove
  0  | 0      | 0  => :panel
  _  | _      | _  => none
}

fn Frame.part_at(self, corner: Corner) -> Part? {
  height = @heights[corner]
  form = try form_at(
    @heights[(corner + 1) % 4] - height,
    @heights[(corner + 2) % 4] - height,
    @heights[(corner + 3) % 4] - height,
  )
  angle = if corner % 2 == 0 { @angle } else { 4 - @angle }

  // Every corner of a flat cell looks like a panel's, so only the first sharpest one is taken.
  if form is :panel and corner != (if @angle == 3 { 1 } else { 0 }) { return none }
  tier = if form is :bracket | :half_bracket | :cove { height + 1 } else { height }
  Part { kind: Kind { form, angle }, tier, corner }
}

// One whole part, or two halves.
pub fn Frame.parts(self) -> List<Part> {
  claim if is_buildable(self) { are_right(result, self) }
  claim every part in result { fits(part, self) }

  var parts = List<Part>()
  if @part_at(0) is some(part) { parts.push(part) }
  if @part_at(1) is some(part) { parts.push(part) }
  if @part_at(2) is some(part) { parts.push(part) }
  if @part_at(3) is some(part) { parts.push(part) }
  parts
}

// Only a saddle and a flat cell could be filled in two ways. One takes half brackets, and the other
// is named by its sharpest corner.
pub spec fn are_right(parts: [Part], frame: Frame) -> Bool {
  covers_once(parts)
    and (every part in parts {
      fits(part, frame) and part.kind != Kind { form: :panel, angle: 3 }
    })
    and any part in parts { part.kind.form != :half_niche }
}

pub spec fn covers_once(parts: [Part]) -> Bool {
  match parts {
    [whole] => whole.kind.form.halves == 2
    [a, b] => a.kind.form.halves == 1 and b.kind.form.halves == 1 and b.corner == a.corner + 2
    else => false
  }
}

// Set in its tier, the part has the cell's angle and reaches each of its corners at the right
// height.
spec fn fits(part: Part, frame: Frame) -> Bool {
  own = frame.heights[part.corner]
  next = frame.heights[(part.corner + 1) % 4]
  opposite = frame.heights[(part.corner + 2) % 4]
  previous = frame.heights[(part.corner + 3) % 4]
  (low, high) = (part.tier - 1, part.tier)
  if part.kind.angle != (if part.corner is 0 | 2 { frame.angle } else { 4 - frame.angle }) {
    return false
  }

  match part.kind.form {
    :niche => own == high and next == low and opposite == low and previous == low
    :bracket => own == low and next == high and opposite == high and previous == high
    :half_niche => own == high and next == low and previous == low
    :half_bracket => own == low and next == high and previous == high
    :cove => own == low and next == low and opposite == high and previous == high
    :panel => own == high and next == high and opposite == high and previous == high
  }
}

// Whether `image` is the frame, with its first corner moved to `shift`, and perhaps mirrored.
pub spec fn is_copy(frame: Frame, image: Frame, shift: Int, is_mirrored: Bool) -> Bool {
  image.angle == (if shift % 2 == 0 { frame.angle } else { 4 - frame.angle }) and every i in 0..4 {
    frame.heights[i]
      == image.heights[(if is_mirrored { shift - i } else { shift + i }).floor_mod(4)]
  }
}

spec fn matches(part: Part, image: Part, is_mirrored: Bool) -> Bool {
  angle = if is_mirrored and part.kind.form is :cove {
    4 - part.kind.angle
  } else {
    part.kind.angle
  }

  image.kind == Kind { ..part.kind, angle } and image.tier == part.tier
}

// Whether two cells' parts can be paired off.
pub spec fn do_match(parts: [Part], images: [Part], is_mirrored: Bool) -> Bool {
  opaque

  match (parts, images) {
    ([a], [x]) => matches(a, x, is_mirrored)
    ([a, b], [x, y]) => (matches(a, x, is_mirrored) and matches(b, y, is_mirrored))
      or (matches(a, y, is_mirrored) and matches(b, x, is_mirrored))
    else => false
  }
}

// A copy of a cell may start at any corner, and gets the same parts, except that a slanting cove
// slants the other way in a mirror.
pub proof fn copied_frames_match(
  frame: Frame,
  parts: [Part],
  image: Frame,
  images: [Part],
  is_mirrored: Bool,
) {
  require are_right(parts, frame), are_right(images, image)
  require any shift in 0..4 { is_copy(frame, image, shift, is_mirrored) }
  claim do_match(parts, images, is_mirrored)

  prove every shift in 0..4 {
    if is_copy(frame, image, shift, is_mirrored) { do_match(parts, images, is_mirrored) }
  } by {
    prove fits(parts[0], frame) and fits(parts[parts.size - 1], frame)
    prove fits(images[0], image) and fits(images[images.size - 1], image)
  }
}
