test "a page is won by its solution, with no move refused" (seed: u32) {
  puzzle = make_puzzle(seed)
  var page = copy puzzle.page
  for move in puzzle.solution { expect page.play(move) is not :refused(_) }
  expect page.outcome == :arrived
}

test "a seed always gives the same page, and another seed gives another" {
  expect make_puzzle(7) == make_puzzle(7)
  expect make_puzzle(7).page.parchment != make_puzzle(8).page.parchment
}
