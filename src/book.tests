test "a page is won by its solution, with no move refused" (seed: u32) {
  puzzle = make_puzzle(seed)
  var page = copy puzzle.page
  for move in puzzle.solution { expect page.play(move) is not :refused(_) }
  expect page.outcome == :arrived
}

test "a seed always gives the same page, and another seed gives another" {
  expect make_puzzle(7) == make_puzzle(7)
  expect make_puzzle(7).page.parchment != make_puzzle(8).page.parchment
}

test "each beast has a cell of its own, away from her start" (seed: u32) {
  page = make_puzzle(seed).page
  expect page.beasts.size >= 1
  for beast in page.beasts {
    expect page.beasts.count(other => other.spot == beast.spot) == 1 and beast.spot != page.pilgrim
  }
}
