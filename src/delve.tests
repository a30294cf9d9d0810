import ./testing/sketch { after, at, sketch }

test "she can delve to any map under the cell ahead, if she has just enough scrapes" {
  (worn, age, layers) = each(("00", Age.kings, 1), ("00", Age.giants, 3), ("01", Age.giants, 2))
  expect plan(sketch([".."], worn, allowance: layers), age) == Delve { spot: at(1, 0), age }
}

test "a delve is refused for the first reason that fits" {
  at_edge = after(sketch([".."], allowance: 0), "W")
  expect plan(at_edge, none) fails :no_map_held
  expect plan(at_edge, :kings) fails :cannot_scrape(:edge)
  expect plan(sketch([".", ".B"], "01", allowance: 0), :kings) fails :cannot_scrape(:beast_there)
  expect plan(sketch([".."], "01", allowance: 0), :kings) fails :cannot_scrape(:no_scrapes_left)
  expect plan(sketch([".."], each("01", "02", "03")), :kings) fails :not_beneath(:kings)
  expect plan(sketch([".."], "01", allowance: 1), :giants) fails :too_few_scrapes(2)
}
