// The proof shows that the bound is never too high. These tests show that it isn't too low.
import ./testing/sketch { sketch }

// Returns the most that the page can be shown to cost, up to 9.
fn bound(maps: [Str], worn: Str = "") -> Int {
  page = sketch(maps, worn)
  List.filled_by(9, i => i + 1).count(cost => costs_at_least(page, cost))
}

test "a page costs its cheapest way, however long that is" {
  expect bound([".~+/...", "^="]) == 0
  expect bound([".~+/.~.", "^="]) == 1
  expect bound([".~~+", "^#=", "^="]) == 3
}

test "a layer that's already worn away costs nothing, and is no use" {
  expect bound([".~+", "^#", "^="], worn: "01") == 1
  expect bound(["..+"], worn: "01") == 9
}

test "a door is a way only if its twin is exposed" {
  expect bound([".#^^+", "^D^D"], worn: "0001") == 1
  expect bound([".#^^+", "^D^D"]) == 9
}

test "tolls that overcharge aren't fair" {
  var tolls = estimate(sketch([".~+", "^="]), 1)
  expect are_fair(tolls, sketch([".~+", "^="])) and not are_fair(tolls, sketch(["..+"]))
  tolls.to_win = 2
  expect not are_fair(tolls, sketch([".~+", "^="]))
}

test "moves win for less only if they reach the shrine, and spend less" {
  page = sketch([".~+", "^="])
  moves = [Move.scrape, :step(:east), :step(:east)]
  expect wins_for_less(page, moves, 2)
  expect not wins_for_less(page, moves, 1) and not wins_for_less(page, moves[..2], 2)
}
