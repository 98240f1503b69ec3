// Counts the parts to make for each tier.
import ./niches { Form, Kind, Part }

pub type Tally { counts: Map<(Int, Kind), Int> }

pub fn Tally.new(parts: [Part]) -> Tally {
  claim every tier: Int, kind: Kind {
    result.count(tier, kind) == parts.count(part => part.tier == tier and part.kind == kind)
  }

  var counts = Map<(Int, Kind), Int>()
  for part in parts { counts.increment((part.tier, part.kind)) }
  Tally { counts }
}

pub fn Tally.count(self, tier: Int, kind: Kind) -> Int { @counts.get((tier, kind)) else 0 }

// The tiers that have parts, from the top down.
pub fn Tally.tiers(self) -> List<Int> {
  claim result.all_distinct(tier => tier)
  claim every tier: Int, kind: Kind { @count(tier, kind) == 0 or result.has(tier) }

  Set.of(@counts.keys().map(key => key.0)).keys().sorted().reversed()
}

pub fn Tally.kinds(self) -> List<Kind> {
  claim result.all_distinct(kind => kind)
  claim every tier: Int, kind: Kind { @count(tier, kind) == 0 or result.has(kind) }

  kinds = Set.of(@counts.keys().map(key => key.1)).keys()
  kinds.sorted_by(kind => (Int(kind.form), kind.angle))
}

pub fn Tally.total(self, kind: Kind) -> Int { @tiers().sum(tier => @count(tier, kind)) }

pub fn Tally.forms(self) -> List<Form> { Set.of(@kinds().map(kind => kind.form)).keys() }

// A row of headings, a row for each of `tiers`, and a row of totals.
pub fn Tally.rows(self) -> List<List<Text>> {
  claim result.size == @tiers().size + 2
  claim every j, kind in @kinds() { result[0][j + 1] == kind.code() }
  claim every i, tier in @tiers() {
    result[i + 1][0] == "{tier}"
      and every j, kind in @kinds() { shows(result[i + 1][j + 1], @count(tier, kind)) }
  }

  (tiers, kinds) = (@tiers(), @kinds())
  var headings: List<Text> = ["tier"]
  headings.append(kinds.map(kind => kind.code()))
  headings.push("all")

  var rows: List<List<Text>> = [headings]
  for tier in tiers {
    rows.push(row("{tier}", kinds.map(kind => @count(tier, kind))))
  }

  rows.push(row("all", kinds.map(kind => @total(kind))))
  rows
}

spec fn shows(text: Str, count: Int) -> Bool {
  if count == 0 { text == "-" } else { text == signed_decimal(count) }
}

fn row(label: Str, counts: [Int]) -> List<Text> {
  claim result.size == counts.size + 2 and result[0] == label
  claim every j, count in counts { shows(result[j + 1], count) }

  var cells: List<Text> = [label]
  for count in counts {
    cells.push(if count == 0 { "-" } else { "{count}" })
  }

  cells.push("{counts.sum()}")
  cells
}

test "parts are counted by tier and kind, with totals" {
  niche = Part { kind: Kind { form: :niche, angle: 2 }, tier: 1, corner: 0 }
  panel = Part { kind: Kind { form: :panel, angle: 1 }, tier: 1, corner: 0 }
  tally = Tally([panel, niche, Part { ..niche, tier: 10 }, Part { ..niche, corner: 3 }])
  expect tally.rows().map(cells => cells.join(" ")).join("\n") == """
    tier N90 P45 all
    10 1 - 1
    1 2 1 3
    all 3 1 4
    """
}
