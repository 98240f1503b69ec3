// What the two drawings share: the page, the tiers' colors and the table of parts beside the
// picture.
import markup
import shading { Rgb }
import vectors { Vec2, vec2 }
import ./tally { Tally }

pub type Pixel = Vec2<F64>

const margin = 40.0
const heading_height = 84.0
const row_height = 24.0
const column_width = 52.0

// Sand, turquoise, terracotta, lapis, saffron and sage, which repeat in a tall vault.
const glazes: [u32; 6] = [0xead7ae, 0x6cc5c0, 0xe3a07c, 0x86a6dd, 0xf0c566, 0xa6c894]

pub fn tier_color(tier: Int) -> Rgb { shading.srgb(glazes[(tier - 1).floor_mod(glazes.size)]) }

pub fn hex(color: Rgb) -> Text {
  packed = Int(color.opaque().to_packed())
  "#{(packed & 255).hex(2)}{((packed >> 8) & 255).hex(2)}{((packed >> 16) & 255).hex(2)}"
}

pub fn number(n: F64) -> Text { "{n.round_to(1)}" }

pub fn points(pixels: [Pixel]) -> Text {
  pixels.map(pixel => "{number(pixel.x)},{number(pixel.y)}").join(" ")
}

pub fn label(at: Pixel, text: Str) -> Html {
  "<text x='{number(at.x)}' y='{number(at.y)}'>{text}</text>\n"
}

// `body` is drawn from (0, 0) to `size`. The notes go below the table of parts.
pub data Picture { title: Text, size: Pixel, body: Html, notes: List<Text> = [] }

pub fn compose(picture: Picture, summary: Str, tally: Tally) -> Text {
  rows = tally.rows()
  notes =
    tally.forms().map(form => "{form.code} is a {form.title}: {form.description}.") + picture.notes
  table_left = picture.size.x + 2 * margin
  notes_top = heading_height + F64(rows.size + 2) * row_height
  width = number(table_left + max(F64(rows[0].size) * column_width, 440) + margin)
  bottom = max(heading_height + picture.size.y, notes_top + F64(notes.size) * row_height)
  height = number(bottom + margin)
  note_lines = List.filled_by(notes.size, i => {
    label(vec2(table_left, notes_top + F64(i) * row_height), notes[i])
  })

  page: Html = """
    <svg xmlns="http://www.w3.org/2000/svg" width="{width}" height="{height}"
      viewBox="0 0 {width} {height}" font-family="sans-serif" font-size="14" fill="#2b2622">
    <title>{picture.title}</title>
    <rect width="100%" height="100%" fill="#fbf8f1"/>
    <g font-size="24" font-weight="bold">{label(vec2(margin, 42), picture.title)}</g>
    <g font-size="13" fill="#5c544b">{label(vec2(margin, 64), summary)}{note_lines}</g>
    <g transform="translate({number(margin)} {number(heading_height)})">{picture.body}</g>
    <g transform="translate({number(table_left)} {number(heading_height)})">{parts_table(tally)}</g>
    </svg>

    """
  page.xml()
}

fn parts_table(tally: Tally) -> Html {
  rows = tally.rows()
  width = number(F64(rows[0].size) * column_width + 8)
  var bands = List<Html>(), counts = List<Html>()
  for i, tier in tally.tiers() {
    (top, fill) = (number(F64(i + 1) * row_height + 8), hex(tier_color(tier)))
    bands.push("<rect y='{top}' width='{width}' height='22' rx='4' fill='{fill}'/>\n")
  }

  for i, row in rows {
    for j, text in row {
      counts.push(label(vec2(F64(j + 1) * column_width, F64(i + 1) * row_height), text))
    }
  }

  "<text font-weight='bold'>Parts by tier</text>{bands}<g text-anchor='end'>{counts}</g>"
}

expect hex(tier_color(1)) == "#ead7ae" and tier_color(-5) == tier_color(7)
expect points([vec2(1.0, -0.01), vec2(2.26, 1e6)]) == "1,0 2.3,1000000"
