import ./sketch { after, at, sketch }

test "she walks over meadows, orchards and roads" {
  expect after(sketch([".o/^="]), "es").pilgrim == at(1, 1)
}

test "she turns to face what she can't cross" {
  var page = sketch(["../^{each("~", "f", "^", "#")}"])
  page = after(page, "e")
  expect page.play(:step(:south)) is :refused(:blocked(_))
  expect page.pilgrim == at(1, 0) and page.facing == :south
}

test "she can't leave the page" {
  var page = sketch(["."])
  expect page.play(:step(each(Direction.north, Direction.west))) == :refused(:edge)
}

test "the page ends at the shrine" {
  var page = after(sketch(["..+."]), "ee")
  expect page.outcome == :arrived
  expect page.play(:step(:east)) == :refused(:page_over)
}
