import ./samples { star }
import ./vault

fn verdict(text: Str) -> Text {
  _ = vault.raise(plan.repeat(wedge.parse(text))) catch refusal { return refusal.message }
  "accepted"
}

test "a height outside its range is refused, however many digits it has" {
  huge = each("4294967297", "9223372036854775807", "9223372036854775808", "18446744073709551617")
  expect verdict("{star}height O {each("4", "-1", "{huge}", "-{huge}")}")
    == "line 9: O can only have a height from 0 to 3"
}

test "a fixed point only takes its own height, even if later lines fix it" {
  expect verdict("{star}height C 1\nheight F 0\nrise F C") == "accepted"
  expect verdict("{star}height C 0\nrise F C") == "line 9: C can only have a height from 1 to 1"
  expect verdict("{star}height F 1") == "line 9: F can only have a height from 0 to 0"
}

test "the range that's named is the one with no height lines" {
  expect verdict("{star}height A 0\nheight O 4") == "line 10: O can only have a height from 0 to 3"
}

test "a height can be on a corner of a later cell, or of a cell's copy" {
  expect verdict("height O 2\n{star}") == "accepted"
  expect verdict("{star}point W = O W\nheight W 2") == "accepted"
}

test "contradictory edges are reported before any height" {
  edges = "{star}rise A O\nlevel B O\n"
  expect verdict("{edges}height O 9") == verdict(edges)
}

test "heights that are each in range are refused if they can't hold together" {
  expect verdict("{star}rise A O\nheight O 2\nheight B 2") == """
    contradictory markings: these heights can't both hold
      line 11: B has height 2
      symmetry: B is as high as A
      line 9: A rises to O
      line 10: O has height 2
    """
}

test "an unmarked edge is named if two heights would make it drop toward the center" {
  expect verdict("{star}height A 2\nheight O 1") == """
    contradictory markings: these heights can't both hold
      line 9: A has height 2
      line 7: A to O is unmarked and leads toward the center, so it can't drop
      line 10: O has height 1
    """
}

test "a point and its copies can be given the same height again, but not another" {
  expect verdict("{star}height A 1\nheight A 1\nheight B 1") == "accepted"
  expect verdict("{star}height A 2\nheight A 1") == """
    contradictory markings: these heights can't both hold
      line 9: A has height 2
      line 10: A has height 1
    """
  expect verdict("{star}height A 2\nheight B 1") == """
    contradictory markings: these heights can't both hold
      line 9: A has height 2
      symmetry: A is as high as B
      line 10: B has height 1
    """
}
