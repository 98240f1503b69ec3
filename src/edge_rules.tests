import ./explanations { read_reason }
import ./samples { star }
import ./sketches { Recipe }
import ./stages { verdict }

// The verdict, without the words that every conflict begins with.
fn conflict_in(marks: Str, cells: Str = star) -> Text {
  verdict("{cells}{marks}").trim_prefix("contradictory markings: these edges would put ")
}

expect conflict_in("") == "accepted"
expect conflict_in("rise F C A O") == "accepted"
expect conflict_in("rise O A") == "accepted"  // The center hangs down.

test "an edge can't be both rising and level" {
  expect conflict_in("level F C\nrise F C") == """
    F above itself
      line 10: F rises to C
      line 9: C is level with F
    """
}

// With no symmetry, the cells are only related by the edge that they share.
const lone = star.replace("symmetry 8", "symmetry 1")

test "the rises around a cell have to cancel, and other markings aren't blamed" {
  expect conflict_in("rise A O\nrise F C A\nrise D A\nlevel D F", lone) == """
    F above itself
      line 10: F rises to C
      line 10: C rises to A
      line 11: A drops to D
      line 12: D is level with F
    """
}

test "an unmarked edge is named if it would have to drop too far" {
  expect conflict_in("rise F C A D", lone) == """
    F above itself
      line 9: F rises to C
      line 9: C rises to A
      line 9: A rises to D
      line 8: D to F is unmarked, so it drops one tier at most
    """
}

test "markings can contradict each other through the symmetry" {
  expect conflict_in("rise A O\nlevel B O") == """
    A above itself
      line 9: A rises to O
      line 10: O is level with B
      symmetry: B is as high as A
    """
}

test "an unmarked edge is named if it would have to drop toward the center" {
  expect conflict_in("rise A C") == """
    A above itself
      line 9: A rises to C
      line 7: C to B is unmarked and leads toward the center, so it can't drop
      symmetry: B is as high as A
    """
}

test "markings are refused just when they can't hold, in words that add up" (recipe: Recipe) {
  sketch = each(sketches.marked(recipe), sketches.fully_marked(recipe)) else return
  text = conflict_in("", sketch.text())
  expect (text == "accepted") == sketch.climbs().can_hold()
  if text == "accepted" { return }

  lines = text.lines()
  reasons = lines[1..].map(line => read_reason(line, sketch))
  expect lines[0] == "{reasons[0].from} above itself"
  for i, reason in reasons { expect reason.to == reasons[(i + 1) % reasons.size].from }
  expect reasons[0].least == 1 and reasons.sum(reason => reason.least) > 0

  // It takes no detours, and leaves unmarked edges out if it can.
  expect Set.of(reasons.map(reason => reason.from)).size == reasons.size
  expect text.contains("unmarked") == sketch.climbs(only_marked: true).can_hold()
}

test "the sketches lead to every kind of reason" {
  recipes = sketches.every_layout()
  all = recipes.filter_map(sketches.marked) + recipes.filter_map(sketches.fully_marked)
  texts = all.map(sketch => conflict_in("", sketch.text()))
  for words in ["accepted", "rises", "drops to", "is level", "at most", "can't drop", "symmetry"] {
    expect texts.any(text => text.contains(words))
  }
}
