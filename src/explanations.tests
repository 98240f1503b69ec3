// Reads the explanation of a contradiction back from its text.
import ./ruler { shape_key }
import ./sketches { Sketch, WrittenMark }

// One line of an explanation says that going from one point to another climbs at least this much.
pub data Reason { from: Text, to: Text, least: Int }

// Reads a line of an explanation as the maker would, and expects it to be true of their file.
pub fn read_reason(text: Str, sketch: Sketch) -> Reason {
  (label, some(rest)) = text.trim().cut(':') else panic("a reason has a label")
  words = rest.words().list()
  if label == "symmetry" {
    [from, "is", "as", "high", "as", to] = words else panic("unknown reason: {text}")
    expect from != to and sketch.are_copies(sketch.points[from], sketch.points[to])
    return Reason { from, to, least: 0 }
  }

  line = label.trim_prefix("line ").to_int() else panic("unknown label: {text}")
  if words is [from, "to", to, ..] {
    (start, end) = (sketch.points[from], sketch.points[to])
    cell = sketch.cells.first_where(cell => cell.line == line) else panic("no cell: {text}")
    expect ruler.sides(sketch.outline(cell)).any(side => shape_key(side) == shape_key([start, end]))
    expect not sketch.marked_sides().has(shape_key([start, end]))

    is_inward = end.length() < start.length() - 1e-9
    expect words[3..].join(" ")
      == if is_inward {
        "is unmarked and leads toward the center, so it can't drop"
      } else {
        "is unmarked, so it drops one tier at most"
      }

    return Reason { from, to, least: if is_inward { 0 } else { -1 } }
  }

  reason = match words {
    [from, "rises", "to", to] => Reason { from, to, least: 1 }
    [from, "drops", "to", to] => Reason { from, to, least: -1 }
    [from, "is", "level", "with", to] => Reason { from, to, least: 0 }
    else => panic("unknown reason: {text}")
  }

  forward = WrittenMark { line, from: reason.from, to: reason.to, climb: reason.least }
  backward = WrittenMark { line, from: reason.to, to: reason.from, climb: -reason.least }
  expect sketch.marks.has(forward) or sketch.marks.has(backward)
  reason
}
