import ./niches { Kind, Part }

type Tier = Int where -3 <= it <= 9

test "the table has each count in its own row and column, on its tier's color" (
  given: List<(Tier, Kind)>,
) {
  counts = Tally(given.map(((tier, kind)) => Part { kind, tier, corner: 0 }))
  svg = compose(Picture { title: "Plan", size: vec2(100.0, 100.0), body: "" }, "", counts)
  drawn = svg.cut_text("Parts by tier</text>").1 else panic("there is a table")
  rows = counts.rows()
  expect drawn.count("<text") == rows.sum(row => row.size) and drawn.count("<rect") == rows.size - 2
  for i, row in rows {
    baseline = F64(i + 1) * row_height
    for j, text in row {
      expect drawn.contains("x='{F64(j + 1) * column_width}' y='{baseline}'>{text}<")
    }

    tier = row[0].to_int() else continue
    band = drawn.cut_text("<rect y='{baseline - 16}'").1 else panic("a tier's row has a band")
    expect band.cut('>').0.contains(hex(tier_color(tier)))
  }
}
