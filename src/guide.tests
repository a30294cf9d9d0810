import ./testing/sketch { at, sketch }

test "it walks to each cell, faces it and scrapes" {
  page = sketch(["../^~/^+", "../^#", "../^="])
  moves = find_moves(page, [at(1, 1), at(1, 1)])
  expect moves == [:step(:east), :face(:south), :scrape, :scrape, :step(:south), :step(:south)]
}

test "it finds nothing if the scrapes or the allowance fall short" {
  expect find_moves(sketch([".~+", "^="]), []) is none
  expect find_moves(sketch([".~+", "^="], allowance: 0), [at(1, 0)]) is none
}

test "it lures a beast out of her way, if there's room" {
  expect find_moves(sketch(["....B+"]), []) is none

  page = sketch(["....B+/....^/....^"])
  expect find_moves(page, []) is some(moves) and wins(page, moves)
}

test "moves don't win if they stop short, tear the page or get her caught" {
  page = sketch(["..+/."], worn: "000/3")
  expect wins(page, [:step(:east), :step(:east)])
  expect not wins(page, [:step(:east)])
  expect not wins(page, [:face(:south), :scrape, :step(:east), :step(:east)])
  expect not wins(sketch([".+/B"]), [:wait, :wait, :step(:east)])
}
