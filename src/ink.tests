import ./book
import ./testing/random_pages { jumble }
import ./testing/sketch { after, at, sketch }

fn row(page: Page, y: Int, cells: Int) -> Text {
  List.filled_by(cells, x => surface(page, at(x, y)).map(run => run.text).join("")).join("")
}

test "every terrain is two columns wide" (terrain: Terrain) {
  expect tui.display_width(glyph(terrain)) == 2
}

test "a road bends to meet its neighbors" {
  page = sketch([".===/^=^=/^=^^"])
  expect row(page, 0, 4) == "@▸╔═══╗ "
  expect row(page, 1, 4) == `/\║ /\║ `
}

test "a scraped cell shows the older map, on that age's paper" {
  page = after(sketch([".~", "^o"]), "_")
  expect row(page, 0, 2) == "@▸° "
  expect surface(page, at(1, 0))[0].style.background == color(paper(:kings))
  expect row(after(page, "___"), 0, 2) == "@▸><"
}

test "a beast shows when it's about to spring" {
  page = sketch(["..B"])
  expect row(page, 0, 3) == "@▸. H "
  expect row(after(page, "."), 0, 3) == "@▸. H!"
}

test "a road, river, door, orchard or sleeper shows through the surface" {
  expect row(sketch([".~~~~~", "^=>oB#"]), 0, 6) == "@▸≈═≈→≈°≈l≈≈"
  expect row(sketch([".~", "^#", "^="]), 0, 2) == "@▸≈≈"
}

test "against the light, a map shows where it's legible and hasn't been scraped away" {
  page = sketch([".~~~~", "", "^ooBo"], worn: "00113")
  cells = List.filled_by(5, x => against_light(page, :monks, at(x, 0)))
  expect cells.flat_map(cell => cell.map(run => run.text)).join("") == "@▸  ° bz××"
}

test "the two ends of a door have the same number, and other doors don't" {
  var parchment = Parchment.filled(:meadow)
  for (one, other) in [(at(1, 0), at(5, 5)), (at(2, 2), at(3, 0))] {
    parchment.draw(:kings, one, :door(other))
    parchment.draw(:kings, other, :door(one))
  }

  ends = [at(1, 0), at(5, 5), at(2, 2), at(3, 0)]
  expect ends.map(spot => map_glyph(parchment, :kings, spot)) == ["∩1", "∩1", "∩2", "∩2"]
}

test "two doors share a number only if each leads to the other" (seed: u32) {
  check_door_numbers(jumble(seed).parchment)
}

// On this page, the route's door was drawn over one end of the Monks' older one.
test "a door that has lost its twin doesn't take the number of the door that replaced it" {
  parchment = book.make_puzzle(395, 3).page.parchment
  expect parchment.terrain(:monks, at(18, 4)) == :door(at(14, 1))
  expect parchment.terrain(:monks, at(14, 1)) == :door(at(11, 5))
  check_door_numbers(parchment)
}

fn check_door_numbers(parchment: Parchment) {
  for age in Age.all {
    doors = grid.all_spots.filter(spot => parchment.terrain(age, spot) is :door(_))
    glyphs = doors.map(spot => map_glyph(parchment, age, spot))
    for i, one in doors {
      for j, other in doors[..i] {
        are_twins = parchment.terrain(age, one) == :door(other)
          and parchment.terrain(age, other) == :door(one)
        expect (glyphs[i] == glyphs[j]) == are_twins
      }
    }
  }
}
