// Picks a sketch's parts by the table in README.md, as a maker would by hand.
import ./ruler { Place, Position, place }
import ./sketches { Sketch }

pub data ModelPart { code: Text, tier: Int, outline: List<Position> }

// Gives each named point's height to all of its copies.
pub fn spread(sketch: Sketch, by_name: Map<Text, Int>) -> Map<Place, Int> {
  var by_place = Map<Place, Int>()
  for name, height in by_name {
    for image in sketch.copies([sketch.points[name]]) { by_place[place(image[0])] = height }
  }

  by_place
}

pub fn of_plan(sketch: Sketch, heights: Map<Place, Int>) -> List<ModelPart> {
  sketch.tiles.values().flat_map(tile => of_cell(tile, tile.map(at => heights[place(at)])))
}

fn of_cell(cell: [Position], heights: [Int]) -> List<ModelPart> {
  low = heights.min() else panic("a cell has corners")
  for first in 0..4 {
    corners = cell[first..] + cell[..first]
    angle = ruler.degrees_at(corners, 0)
    (near_half, far_half) = (corners[..2] + corners[3..], corners[1..])
    part = ModelPart { code: "", tier: low + 1, outline: corners }
    half_bracket = ModelPart { ..part, code: "HB{angle}", outline: near_half }
    match (heights[first..] + heights[..first]).map(height => height - low) {
      [1, 0, 0, 0] => return [ModelPart { ..part, code: "N{angle}" }]
      [0, 1, 1, 1] => return [ModelPart { ..part, code: "B{angle}" }]
      [0, 1, 2, 1] =>
        return [half_bracket, ModelPart { code: "HN{angle}", tier: low + 2, outline: far_half }]
      [0, 1, 0, 1] => return [half_bracket, ModelPart { ..half_bracket, outline: far_half }]
      [0, 0, 1, 1] => return [ModelPart { ..part, code: "C{angle}" }]
      [0, 0, 0, 0] if angle <= 90 => return [ModelPart { ..part, code: "P{angle}", tier: low }]
      else => {}
    }
  }

  panic("no part has the heights {heights}")
}
