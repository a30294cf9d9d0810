import ./testing/sketch { after, at, sketch }

test "she walks over meadows, orchards and roads" {
  expect after(sketch([".o/^="]), "ds").pilgrim == at(1, 1)
}

test "she faces what she can't cross" {
  var page = sketch(["../^{each("~", "f", "^", "#")}"])
  page = after(page, "d")
  expect page.play(:step(:south)) is :refused(:blocked(_))
  expect page.pilgrim == at(1, 0) and page.facing == :south
}

test "she can't leave the page" {
  var page = sketch(["."])
  expect page.play(:step(each(Direction.north, Direction.west))) == :refused(:edge)
}

test "the page ends at the shrine" {
  var page = after(sketch(["..+."]), "dd")
  expect page.outcome == :arrived
  expect page.play(:step(:east)) == :refused(:page_over)
}

test "a lake may have been a prison, and before that an orchard" {
  page = sketch([".~+", "^#+", "^o+"])
  expect page.ground(at(1, 0)) == :lake
  expect after(page, "_").ground(at(1, 0)) == :wall
  expect after(page, "__").ground(at(1, 0)) == :orchard
  expect after(page, "_dd").outcome == :walking
  expect after(page, "__dd").outcome == :arrived
}

test "a scrape wears only the cell that she faces" {
  page = after(sketch(["../.."]), "S_")
  expect grid.all_spots.filter(spot => page.wear.at(spot) > 0) == [at(0, 1)]
  expect page.age_at(at(0, 1)) == :kings and page.scrapes_left == 8 and page.pilgrim == at(0, 0)
}

test "the last layer leaves a hole, which loses the page" {
  var page = after(sketch(["../+"]), "___")
  expect page.age_at(at(1, 0)) == :giants and page.outcome == :walking
  page = after(page, "_")
  expect page.ground(at(1, 0)) is none and page.outcome == :torn
  expect page.play(each(Move.scrape, Move.step(:south), Move.step(:east))) == :refused(:page_over)
}

test "a cell that starts worn has fewer layers to lose" {
  expect after(sketch([".."], worn: "03"), "_").outcome == :torn
}

test "she can still walk once the allowance is spent" {
  var page = after(sketch([".~+", "^=+"], allowance: 1), "_")
  expect page.play(:scrape) == :refused(:no_scrapes_left)
  expect after(page, "dd").outcome == :arrived
}

test "scraping off the edge of the page costs nothing" {
  expect after(sketch(["."]), "W_").scrapes_left == 9
}

test "a river carries her round its bends to where it ends" {
  page = after(sketch([".>>v/^^^v/^^^>."]), "d")
  expect page.pilgrim == at(3, 2)
  expect after(page, "d").pilgrim == at(4, 2)
}

test "she can't step into a river against its flow" {
  var page = sketch([".<"])
  expect page.play(:step(:east)) == :refused(:upstream)
}

test "a covered river is dammed, and flows again once it's exposed" {
  page = after(sketch([".~~~~~", "^>>>>>"], worn: "011011"), "d")
  expect page.pilgrim == at(2, 0)
  expect after(page, "_").pilgrim == at(5, 0)
}

test "a river doesn't carry her into one of another age" {
  expect after(sketch([".>>", "^^>>"], worn: "0011"), "d").pilgrim == at(1, 0)
}

test "a river that runs in a circle still ends the move" {
  expect after(sketch([".><"]), "d").outcome == :walking
}

test "a door leads to its twin, and back" {
  page = after(sketch([".#^^.", "^D^D"], worn: "0001"), "_d")
  expect page.pilgrim == at(3, 0)
  expect after(page, "da").pilgrim == at(1, 0)
}

test "a door is shut while its twin is covered or scraped away" {
  page = sketch([".#^~", "^D^D", "^^^~"], worn: each("0000", "0002"))
  expect after(page, "_d").pilgrim == at(1, 0)
}

test "a door doesn't open onto a door of another age" {
  var page = sketch([".D^D", "^D^D"], worn: each("0001", "0100"))
  expect page.play(:step(:east)) == :walked and page.pilgrim == at(1, 0)
  expect after(sketch([".D^D", "^D^D"], worn: "0001"), "_d").pilgrim == at(3, 0)
}

test "a covered beast sleeps, and she can walk over it" {
  page = after(sketch(["...", ".B."]), "d..d")
  expect page.beasts == [Beast { age: :kings, spot: at(1, 0) }] and page.pilgrim == at(2, 0)
}

test "an exposed beast wakes, and gives her one move to get away" {
  page = after(sketch(["^~/.", ".B"], worn: "1"), "_")
  expect page.is_awake(page.beasts[0]) and page.outcome == :walking
  expect after(page, ".").outcome == :caught
  expect after(page, "s....").outcome == :walking
}

test "a beast asleep under her start doesn't catch her" {
  expect after(sketch([".", "B"]), "....").outcome == :walking
}

test "a beast moves every other turn" {
  page = sketch([".....B"])
  expect [".", "..", "...", "...."].map(moves => after(page, moves).beasts[0].spot.x)
    == [5, 4, 4, 3]
}

test "facing and refused moves give a beast no time" {
  expect after(sketch([".B"]), "WSAwasd_").beasts == [Beast { age: :surveyors, spot: at(1, 0) }]
}

test "a beast stops at newer ground and at older ground" {
  page = sketch(["....", "...B", "...."], worn: each("1011", "1211"))
  expect after(page, "........").beasts[0].spot == at(2, 0)
}

test "a scrape cuts a beast off" {
  expect after(sketch(["..B", "..."]), "_....").beasts[0].spot == at(2, 0)
}

test "a beast doesn't swim, or enter a door or the shrine" {
  page = sketch([".{each("<", "~", "D", "+")}B/^^^D"])
  expect after(page, "....").beasts[0].spot == at(2, 0)
}

test "a beast closes the longer gap first, and the other if that's shut" {
  expect after(sketch(["../../.B"]), "..").beasts[0].spot == at(1, 1)
  expect after(sketch(["../.^/.B"]), "..").beasts[0].spot == at(0, 2)
}

test "a beast springs towards where the river has left her" {
  page = after(sketch([".>>>>/^.B.^"]), ".d")
  expect page.pilgrim == at(4, 0) and page.beasts[0].spot == at(3, 1)
}

test "she breaks a dam, the river carries her and a beast follows, all in one turn" {
  dammed = after(sketch([".~~~~/", "^>>>>/^.B.^"], worn: "01011/01110"), "d")
  expect dammed.pilgrim == at(1, 0) and dammed.beasts[0].is_crouched

  page = after(dammed, "_")
  expect page.pilgrim == at(4, 0) and page.beasts[0].spot == at(3, 1)
}

test "the beasts don't move once she has won the page or torn it" {
  crouched = after(sketch([".+/../.B"], worn: "00/30"), ".")
  page = after(crouched, each("d", "S_"))
  expect page.outcome is :arrived | :torn and page.beasts == crouched.beasts
}

test "in a tie, a beast goes east or west" {
  expect after(sketch(["../.B"]), "..").beasts[0].spot == at(0, 1)
}

test "beasts don't share a cell" {
  expect after(sketch([".~B.B"]), "......").beasts.map(beast => beast.spot.x) == [2, 3]
}

test "she can neither walk into a beast nor scrape it away" {
  var page = sketch([".B"])
  expect page.play(each(Move.step(:east), Move.scrape)) == :refused(:beast_there)
}
