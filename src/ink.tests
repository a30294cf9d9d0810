import ./sketch { after, at, sketch }

fn row(page: Page, y: Int, cells: Int) -> Text {
  List.filled_by(cells, x => surface(page, at(x, y)).map(run => run.text).join("")).join("")
}

test "every terrain is two columns wide" (terrain: Terrain) {
  expect tui.display_width(glyph(terrain)) == 2
}

test "a road bends to meet its neighbors" {
  page = sketch([".===/^=^=/^=^^"])
  expect row(page, 0, 4) == "@▸╔═══╗ "
  expect row(page, 1, 4) == `/\║ /\║ `
}

test "a scraped cell shows the older map, on that age's paper" {
  page = after(sketch([".~", "^o"]), "x")
  expect row(page, 0, 2) == "@▸° "
  expect surface(page, at(1, 0))[0].style.background == color(paper(:kings))
  expect row(after(page, "xxx"), 0, 2) == "@▸><"
}

test "a beast shows when it's about to spring" {
  page = sketch(["..B"])
  expect row(page, 0, 3) == "@▸. H "
  expect row(after(page, "z"), 0, 3) == "@▸. H!"
}
