import ./samples { grid, star }
import ./vault
import ./wedge

fn forms(text: Str) -> List<Form> { vault.raise(plan.repeat(wedge.parse(text))).tally().forms() }

test "with nothing marked, the star is all whole niches and brackets" {
  expect forms(star) == [:niche, :bracket]
}

test "the grid's only panel is the one that it has to have" {
  // The symmetry makes the middle square's four corners equally high.
  built = vault.raise(plan.repeat(wedge.parse(grid)))
  flat = built.plan.cells.filter(cell => built.parts(cell)[0].kind.form is :panel)
  expect flat.map(cell => cell.source) == [2]
}
