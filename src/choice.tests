import ./samples { grid, star }
import ./stages { vault_of }

fn forms(text: Str) -> List<Form> { vault_of(text).tally().forms() }

test "with nothing marked, the star is all whole niches and brackets" {
  expect forms(star) == [:niche, :bracket]
}

test "the grid's only panel is the one that it has to have" {
  // The symmetry makes the middle square's four corners equally high.
  built = vault_of(grid)
  flat = built.plan.cells.filter(cell => built.parts(cell)[0].kind.form is :panel)
  expect flat.map(cell => cell.source) == [2]
}
