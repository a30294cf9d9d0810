// Walking, facing and scraping, and what the rivers, doors and beasts then do.
import /src/testing/game { book_page, lakeside, sample_page }
import /src/testing/sketch { at }

const right = "\x1b[C"
const shift_down = "\x1b[1;2B"

test "an arrow or a letter moves her" {
  expect lakeside().shows("@▸. . ≈°. †")
  expect lakeside(each(right, "d", "l")).shows(". @▸. ≈°. †")
}

test "with Shift, she faces without moving" {
  expect lakeside(each(shift_down, "S", "J")).shows("@▾. . ≈°")
  expect lakeside("dA").shows(". ◂@. ≈°")
}

test "Space scrapes the ground ahead" {
  game = lakeside("dd_")
  expect game.shows(". . @▸° . †") and game.shows("Scrapes left: 4")
  expect game.news() == "She uncovers the Kings' orchard."
}

test "a river carries her, and she can't step back against it" {
  carried = sample_page("sdddd")
  expect carried.cell(4, 16) == "◂@"
  expect carried.news() == "The river carries her as far as it's exposed."

  refused = carried.then("d")
  expect refused.cell(4, 16) == "@▸" and refused.news() == "The current is against her."
}

// This is the example in README.md.
test "she uncovers a door, and it takes her to its twin" {
  var game = sample_page("dds")
  corner = [
    `. . . ↓~/\▒▒∩2. .`,
    `. . . .╚.═▒▒▒▒. .`,
    `. . . . . /\. . .`,
    `/\. . @▾. ↓~/\. ≈`,
    `/\. . /∩. ↓≈/\/\≈`,
  ]
  for i, row in corner { expect game.line(13 + i).starts_with(row) }

  game.press("_")
  expect game.cell(3, 15) == "∩2" and game.shows("Scrapes left: 17")
  expect game.news() == "She uncovers the Kings' door."

  game.press("s")
  expect game.page().pilgrim == at(6, 11)
  expect game.news() == "She steps through the door, and out of its twin."
}

test "the beasts move in order, so one finds its cell taken by another that's about to leave it" {
  crouched = book_page(49, 4, "ddw_wsddwddddwwwwwddWsD_sA_wS")
  expect crouched.cell(11, 9) == "L!" and crouched.cell(12, 9) == "L!"

  sprung = crouched.then("_")
  expect sprung.cell(11, 9) == "L!" and sprung.cell(13, 9) == "L "
  expect not sprung.page().has_awake_beast(at(12, 9))
}
