// The text that the command prints about a vault.
import decimal
import unicode { Align }
import ./plates { Stack }
import ./tally { Tally }
import ./vault { Vault }

pub fn write(vault: Vault, tally: Tally, stack: Stack?) -> Text {
  var text = "{summary(vault, tally)}\n\n{parts_section(tally)}\n{heights_section(vault)}"
  if stack is some(sized) { text.add("\n{plates_section(sized)}") }
  text
}

pub fn summary(vault: Vault, tally: Tally) -> Text {
  plan = vault.plan
  var text = plan.cells.size.with_noun("cell", "cells")
  text.add(" in {tally.tiers().size.with_noun("tier", "tiers")}")
  if plan.openings > 0 {
    text.add(", with {plan.openings.with_noun("opening", "openings")}")
  }

  text
}

fn parts_section(tally: Tally) -> Text {
  rows = tally.rows()
  counts = unicode.format_table(rows, List.filled(rows[0].size, Align.right))
  key = tally.forms().map(form => List<Text>() + [form.code, "{form.title}: {form.description}"])
  "Parts by tier\n{counts}\n{unicode.format_table(key, [])}"
}

fn heights_section(vault: Vault) -> Text {
  var rows = List<List<Text>>(), base: Text? = none
  for index, point in vault.plan.wedge.points {
    vertex = vault.plan.find_vertex(index) else continue  // Some points only lead to others.
    if base is none and vault.plan.vertices[vertex].orbit == vault.base { base = point.name }
    elevation = vault.elevation(vertex)
    note: Text = if elevation.is_free() {
      "chosen freely, from {elevation.lowest} to {elevation.highest}"
    } else {
      "fixed"
    }

    rows.push([point.name, "{elevation.height}", note])
  }

  base_name = base else panic("every vertex is a copy of a named point")
  "Heights, in tiers above {base_name}\n{unicode.format_table(rows, [:left, :right])}"
}

fn plates_section(stack: Stack) -> Text {
  var rows: List<List<Text>> = [["plate", "level", "cut", "loose"]]
  for plate in stack.numbers() {
    (level, cut) = (decimal.text(stack.level(plate), 1), stack.cut_length(plate).to_fixed(1))
    rows.push(["{plate}", level, cut, "{stack.loose_pieces(plate).size}"])
  }

  board = "board {stack.board.x.to_fixed(1)} by {stack.board.y.to_fixed(1)}"
  lengths = unicode.format_table(rows, List.filled(rows[0].size, Align.right))
  "Plates, in mm: {stack.scale.describe()}, {board}\n{lengths}"
}
