import ./samples { star }
import ./vault

fn verdict(text: Str) -> Text {
  _ = vault.raise(plan.repeat(wedge.parse(text))) catch refusal { return refusal.message }
  "accepted"
}

test "a height outside its range is refused, however many digits it has" {
  huge = each("4294967297", "9223372036854775807", "9223372036854775808", "18446744073709551617")
  expect verdict("{star}height O {each("4", "-1", "{huge}", "-{huge}")}")
    == "line 9: O can only have a height from 0 to 3"
}

test "a fixed point only takes its own height, even if later lines fix it" {
  expect verdict("{star}height C 1\nheight F 0\nrise F C") == "accepted"
  expect verdict("{star}height C 0\nrise F C") == "line 9: C can only have a height from 1 to 1"
  expect verdict("{star}height F 1") == "line 9: F can only have a height from 0 to 0"
}

test "the range that's named is the one with no height lines" {
  expect verdict("{star}height A 0\nheight O 4") == "line 10: O can only have a height from 0 to 3"
}

test "a height can be on a corner of a later cell, or of a cell's copy" {
  expect verdict("height O 2\n{star}") == "accepted"
  expect verdict("{star}point W = O W\nheight W 2") == "accepted"
}

test "contradictory edges are reported before any height" {
  edges = "{star}rise A O\nlevel B O\n"
  expect verdict("{edges}height O 9") == verdict(edges)
}

test "heights that are each in range are refused if they can't hold together" {
  expect verdict("{star}height A 2\nheight O 1").starts_with("contradictory markings")
}
