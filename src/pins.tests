import ./explanations { read_reason }
import ./samples { star }
import ./sketches { Recipe, Sketch, WrittenHeight }
import ./stages { verdict }

test "a height outside its range is refused, however many digits it has" {
  huge = each("4294967297", "9223372036854775807", "9223372036854775808", "18446744073709551617")
  expect verdict("{star}height O {each("4", "-1", "{huge}", "-{huge}")}")
    == "line 9: O can only have a height from 0 to 3"
}

test "a fixed point only takes its own height, even if later lines fix it" {
  expect verdict("{star}height C 1\nheight F 0\nrise F C") == "accepted"
  expect verdict("{star}height C 0\nrise F C") == "line 9: C can only have a height from 1 to 1"
  expect verdict("{star}height F 1") == "line 9: F can only have a height from 0 to 0"
}

test "the range that's named is the one with no height lines" {
  expect verdict("{star}height A 0\nheight O 4") == "line 10: O can only have a height from 0 to 3"
}

test "a height can be on a corner of a later cell, or of a cell's copy" {
  expect verdict("height O 2\n{star}") == "accepted"
  expect verdict("{star}point W = O W\nheight W 2") == "accepted"
}

test "contradictory edges are reported before any height" {
  edges = "{star}rise A O\nlevel B O\n"
  expect verdict("{edges}height O 9") == verdict(edges)
}

test "heights that are each in range are refused if they can't hold together" {
  expect verdict("{star}rise A O\nheight O 2\nheight B 2") == """
    contradictory markings: these heights can't both hold
      line 11: B has height 2
      symmetry: B is as high as A
      line 9: A rises to O
      line 10: O has height 2
    """
}

test "a height that has no part in a clash isn't blamed" {
  expect verdict("{star}rise A O\nheight C 0\nheight O 2\nheight B 2") == """
    contradictory markings: these heights can't both hold
      line 12: B has height 2
      symmetry: B is as high as A
      line 9: A rises to O
      line 11: O has height 2
    """
}

test "an unmarked edge is named if two heights would make it drop toward the center" {
  expect verdict("{star}height A 2\nheight O 1") == """
    contradictory markings: these heights can't both hold
      line 9: A has height 2
      line 7: A to O is unmarked and leads toward the center, so it can't drop
      line 10: O has height 1
    """
}

test "a point and its copies can be given the same height again, but not another" {
  expect verdict("{star}height A 1\nheight A 1\nheight B 1") == "accepted"
  expect verdict("{star}height A 2\nheight A 1") == """
    contradictory markings: these heights can't both hold
      line 9: A has height 2
      line 10: A has height 1
    """
  expect verdict("{star}height A 2\nheight B 1") == """
    contradictory markings: these heights can't both hold
      line 9: A has height 2
      symmetry: A is as high as B
      line 10: B has height 1
    """
}

test "a lone height is refused just when it's outside the model's range" (
  recipe: Recipe,
  pick: u8,
) {
  sketch = sketches.solvable(recipe) else return
  climbs = sketch.climbs()
  name = climbs.names[Int(pick) % climbs.names.size]
  (lowest, highest) = climbs.range(name, sketch.outermost())
  line = sketch.lines.size + 1
  refusal = "line {line}: {name} can only have a height from {lowest} to {highest}"
  for height in lowest - 1..=highest + 1 {
    expect verdict("{sketch.text()}\nheight {name} {height}")
      == if lowest <= height <= highest { "accepted" } else { refusal }
  }
}

// The height that a line of an explanation gives, which has to be in the maker's file.
fn read_height(text: Str, sketch: Sketch) -> WrittenHeight {
  sketch.heights.first_where(given => {
    text == "  line {given.line}: {given.name} has height {given.height}"
  }) else panic("no such height: {text}")
}

test "heights are refused just when they can't hold, in words that add up" (recipe: Recipe) {
  sketch = sketches.carelessly_pinned(recipe) else return
  text = verdict(sketch.text())
  expect (text == "accepted") == sketch.climbs().can_hold()
  if text == "accepted" { return }

  lines = text.lines()
  last = lines.size - 1
  (start, end) = (read_height(lines[1], sketch), read_height(lines[last], sketch))
  reasons = lines[2..last].map(line => read_reason(line, sketch))
  visited = reasons.map(reason => reason.from) + [end.name]
  expect visited[0] == start.name and visited[1..] == reasons.map(reason => reason.to)
  expect start.height + reasons.sum(reason => reason.least) > end.height

  // It takes no detours, and leaves unmarked edges out if it can.
  expect Set.of(visited).size == visited.size
  expect text.contains("unmarked") == sketch.climbs(only_marked: true).can_hold()
}

test "the sketches' heights clash for every kind of reason" {
  all = sketches.every_layout().filter_map(sketches.carelessly_pinned)
  texts = all.map(sketch => verdict(sketch.text()))
  for words in ["accepted", "rises", "drops to", "is level", "at most", "can't drop", "symmetry"] {
    expect texts.any(text => text.contains(words))
  }
}
