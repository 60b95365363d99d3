import ./grid { cell_name }

fn pairs_on_five(row: Int, column: Int, slant: Slant, length: Int, depth: Int) -> Text {
  mirror = Mirror { head: Spot { row, column }, slant, length, depth }
  mirror.pairs(5).map(pair => "{cell_name(pair.front, 5)}-{cell_name(pair.back, 5)}").join(" ")
}

test "a straight mirror pairs the cells on its two sides" {
  expect pairs_on_five(1, 2, :across, 3, 1) == "C1-C2 D1-D2 E1-E2"
  expect pairs_on_five(0, 2, :down, 2, 2) == "A1-D1 B1-C1 A2-D2 B2-C2"
}

test "a diagonal mirror leaves out the cells that it cuts through" {
  expect pairs_on_five(1, 1, :down_right, 3, 2) == "C2-B3 D2-B4 D3-C4"
  expect pairs_on_five(0, 5, :down_left, 4, 1) == "D1-E2 C2-D3 B3-C4"
}

test "a mirror doesn't fit if its glass or its reflection leaves the grid" {
  mirror = Mirror { head: Spot { row: 3, column: 2 }, slant: :across, length: 3, depth: 2 }
  expect mirror.fits(5)
  expect not Mirror { ..mirror, length: 4 }.fits(5)
  expect not Mirror { ..mirror, depth: 3 }.fits(5)
}
