// Draws one plate for cutting, true to size and seen as the plan is.
import markup
import vectors { vec2 }
import ./outlines
import ./plates { Stack, border_width }
import ./true_size { Spot, label, letter_width, points }

const largest_font = 5.0

// As a fraction of the font's size.
const line_height = 1.2

pub fn draw(stack: Stack, plate: Int) -> Text {
  var shapes: List<Html> = [north_arrow(stack.board)], labels = border_labels(stack.board, plate)
  var lettering = Map<Int, List<Text>>()  // The lines to write on each footprint.
  for index in stack.marked(plate) {
    footprint = stack.footprints[index]
    shapes.push("<polygon points='{points(on_page(stack, footprint.corners))}'/>\n")
    lettering[index] = [footprint.part.kind.code()]
  }

  for piece in stack.loose_pieces(plate) {
    roomiest = piece.max_by(index => circle_in(stack, index).radius) else panic("it isn't empty")
    lettering.get_or_insert(roomiest, []).push("{plate}")
  }

  for index, lines in lettering { labels.append(write_in(circle_in(stack, index), lines)) }

  // A cutter may work in this order, and the board has to stay in place until the end.
  body: Html = """
    <g id="marks" fill="none" stroke="#0000ff" stroke-width="0.1">{shapes}</g>
    <g id="labels" fill="#0000ff">{labels}</g>
    <g id="cuts" fill="none" stroke="#ff0000" stroke-width="0.1">{cuts(stack, plate)}</g>
    """
  true_size.page("Plate {plate}", stack.board, body)
}

fn on_page(stack: Stack, outline: [Int]) -> List<Spot> {
  outline.map(vertex => vec2(stack.positions[vertex].x, stack.board.y - stack.positions[vertex].y))
}

// From the smallest loop to the board's outline, so each comes before any that's around it.
fn cuts(stack: Stack, plate: Int) -> List<Html> {
  var loops = outlines.trace(stack.cuts(plate), stack.positions)
    .flat_map(outline => outlines.untangle(outline))
    .sorted_by(outline => outlines.area(outline, stack.positions).abs())
    .map(outline => on_page(stack, outline))
  board = stack.board
  loops.push([vec2(0.0, 0.0), vec2(board.x, 0.0), board, vec2(0.0, board.y)])
  loops.map(spots => closed_path(spots))
}

fn closed_path(spots: [Spot]) -> Html {
  "<path d='M{points(spots[..1])} L{points(spots[1..])} Z'/>\n"
}

fn north_arrow(board: Spot) -> Html {
  strokes = [vec2(0.0, 3.0), vec2(0.0, -3.0), vec2(-1.5, -0.5), vec2(1.5, -0.5), vec2(0.0, -3.0)]
  middle = vec2(board.x / 2 + 2.5, border_width / 2)
  "<polyline points='{points(strokes.map(offset => middle + offset))}'/>\n"
}

fn border_labels(board: Spot, plate: Int) -> List<Html> {
  name = "plate {plate}"
  font_size = min(largest_font, 0.9 * board.x / (letter_width * F64(name.size)))
  [
    label(vec2(board.x / 2 - 2.5, border_width / 2), largest_font, "N"),
    label(vec2(board.x / 2, board.y - border_width / 2), font_size, name),
  ]
}

data Circle { center: Spot, radius: F64 }

// The circle that touches every side of a footprint, as one does in any triangle or rhombus.
fn circle_in(stack: Stack, footprint: Int) -> Circle {
  corners = stack.footprints[footprint].corners
  spots = on_page(stack, corners)
  var sum = vec2(0.0, 0.0), perimeter = 0.0
  for i, spot in spots {
    far_side = (spots[(i + 2) % spots.size] - spots[(i + 1) % spots.size]).length()
    sum += spot.scale(far_side)
    perimeter += far_side
  }

  Circle {
    center: sum.scale(1 / perimeter),
    radius: 2 * outlines.area(corners, stack.positions) / perimeter,
  }
}

fn write_in(circle: Circle, lines: [Text]) -> List<Html> {
  letters = lines.map(line => line.size).max() else panic("there's something to write")
  block = vec2(letter_width * F64(letters), line_height * F64(lines.size))
  font_size = min(largest_font, 1.8 * circle.radius / block.length())
  List.filled_by(lines.size, i => {
    down = (F64(i) - F64(lines.size - 1) / 2) * line_height * font_size
    label(circle.center + vec2(0.0, down), font_size, lines[i])
  })
}
