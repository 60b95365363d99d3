// A page test can't see color, so these read what the style sheets declare. site/test/colors.py
// checks the pixels that come of it.
const palette: [u8] = embed "../style.css"
const tiles: [u8] = embed "tiles.css"
const knots: [u8] = embed "knots.css"

// What the first rule with this selector gives a property.
fn declared(sheet: [u8], selector: Str, property: Str) -> Text {
  rule = after("\n{sheet.utf8_lossy()}", "\n{selector} \{")
  after(rule.cut('}').0, " {property}: ").cut(';').0
}

fn after(text: Str, start: Str) -> Text {
  text.cut_text(start).1 else panic("the style sheet has no {start}")
}

// The red, green and blue that a value such as `var(--ink)` stands for.
fn color_of(value: Str) -> List<Int> {
  name = value.strip_prefix("var(")?.strip_suffix(")") else panic("{value} isn't from the palette")
  hex = declared(palette, ":root", name)
  expect hex.size == 7
  [1, 3, 5].map(at => hex[at..at + 2].parse_digits(16) else panic("{hex} isn't in hex"))
}

test "a black cell is filled with black, a white one with white, and a blank one with neither" {
  expect color_of(declared(tiles, ".black .face", "fill")).all(it => it < 40)
  expect color_of(declared(tiles, ".white .face", "fill")).all(it => it > 215)
  expect color_of(declared(tiles, ".face", "fill")).all(it => 70 < it < 185)
}

test "a circle's outlines and ropes are drawn in the alarm's red" {
  [red, green, blue] =
    color_of(declared(knots, ".knot,\n.knot-beads", "color")) else panic("a color has three parts")
  expect red > 215 and green < 100 and blue < 100
  expect declared(knots, each(".knotted-cell", ".glow"), "stroke") == "currentColor"
}
