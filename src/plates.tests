import ./boards { Model }
import ./samples { pendant }
import ./sketches { Recipe }
import ./stages { vault_of }

const tiny = Scale { edge: 25, tier: 10 }

test "a hanging center is one loose piece" {
  stack = Stack(vault_of(pendant), tiny)
  expect stack.numbers() == [1, 0, -1]
  expect stack.numbers().map(plate => stack.loose_pieces(plate).map(piece => piece.size))
    == [[], [4], []]
}

test "a piece that only touches the border at its corners is loose" {
  square =
    "symmetry 4\nmirror E\npoint A = O E\npoint B = O N\npoint C = A N\nsquare O A C B\nrise O A C"
  stack = Stack(vault_of(square), tiny)
  expect stack.numbers().map(plate => stack.loose_pieces(plate).size) == [0, 1, 0]
}

test "a gap is an opening even if the cells around it only touch at their corners" {
  cross = "symmetry 4\npoint A = O E\npoint B = A N\npoint C = A E\npoint D = B E\ncenter O B\n"
  stack = Stack(vault_of("{cross}square A C D B\nlevel A C D B A"), tiny)
  expect stack.numbers() == [0] and stack.cuts(0).size == 4 and stack.loose_pieces(0).is_empty()
}

test "a random vault's plates have the model's cut lengths and loose pieces" (recipe: Recipe) {
  sketch = sketches.varied(recipe) else return
  (model, stack) = (Model(sketch), Stack(vault_of(sketch.text()), tiny))
  expect stack.numbers() == model.plates
  for plate in model.plates {
    expect (stack.cut_length(plate) - 2.5 * model.cut_length(plate)).abs() < 1e-9
    expect stack.loose_pieces(plate).map(piece => piece.size).sorted()
      == model.loose(plate).map(piece => piece.size).sorted()
  }
}

test "rugged sketches often have loose pieces and openings" {
  models = List
    .filled_by(40, seed => u32(seed))
    .filter_map(seed => sketches.rugged(seed))
    .map(sketch => Model(sketch))
  expect models.count(model => model.plates.any(plate => model.loose(plate).size > 0)) >= 10
  expect models.count(model => model.rims.any(rim => rim.faces_opening)) >= 10
}

test "every plate's file is named as a plate" (plate: Int) { expect is_file_name(file_name(plate)) }
