import ./plan
import ./samples { star }
import ./wedge

fn drawn(text: Str) -> Text {
  draw(vault.raise(plan.repeat(wedge.parse(text)))).body.into_text()
}

// How often some text appears in the group with this id.
fn count(svg: Str, id: Str, text: Str) -> Int {
  rest = svg.cut_text("id=\"{id}\"").1 else panic("there is no such group")
  rest.cut_text("</g>").0.count(text)
}

test "every part, edge and height is drawn, and shows whether it was given" {
  svg = drawn("{star}rise F C\nlevel C A")
  expect count(svg, "parts", "<polygon") == 16
  expect count(svg, "codes", ">N45<") == 8 and count(svg, "codes", ">B90<") == 8
  expect count(svg, "marked", "<polyline") == 16 and count(svg, "unmarked", "<polyline") == 24
  expect count(svg, "arrows", "<polygon") == 24
  expect count(svg, "free", "<circle") == 1 and count(svg, "free", ">2<") == 1
  expect count(svg, "fixed", ">1<") == 16 and count(svg, "fixed", ">0<") == 8
  expect count(svg, "wedge", "<polygon") == 2 and count(svg, "names", "<text") == 6
}

test "north is at the top, and an arrow points uphill" {
  // O is at (24, 184) on the page and C at (24, 24), so this arrow points up the page.
  svg = drawn(
    "symmetry 1\npoint A = O E\npoint B = A N\npoint C = O N\nsquare O A B C\nrise O C B\nrise O A B"
  )
  expect count(svg, "arrows", "'24,99 28.5,109 19.5,109'") == 1
  expect count(svg, "names", "x='32' y='11'>C<") == 1
}
