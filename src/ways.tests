import ./parchment { Parchment }
import ./testing/model { cheapest_win }
import ./testing/random_pages { nook }
import ./testing/sketch { after, at, sketch }

// Returns the scrapes that the way spends.
fn cost(page: Page) -> Int? {
  moves = try find(page)
  expect is_way(page, moves)
  moves.count(move => move == :scrape)
}

test "it walks round before it scrapes, and scrapes if it must" {
  expect find(sketch([".~+/...", "^="]))
    == [:step(:south), :step(:east), :step(:east), :step(:north)]
  expect find(sketch([".~+", "^="])) == [:face(:east), :scrape, :step(:east), :step(:east)]
  expect find(sketch([".~+", "^="], allowance: 0)) is none
}

test "it lures a beast aside for nothing, and scrapes only if there's no room" {
  expect cost(sketch(["....B+/....^/....^"])) == 0
  expect cost(sketch(["....B+"])) is none
  expect cost(sketch([".B+/^^.", "^/=="])) == 2
}

test "it dams a river to cross it" { expect cost(sketch([".v+/.v"])) == 1 }

test "it doesn't use ink that's too faint, even to pass through" {
  faint = sketch([".~+", "^#", "^="])
  expect find(faint) is none and cost(after(faint, "_")) == 1

  // The Giants' road makes the cell worth scraping, and the Monks' door would be a short cut.
  var parchment: Parchment = copy sketch([".~^^+", "^#", "^D^D", "^="]).parchment
  parchment.ink_heavily(:giants, at(1, 0))
  var wear = Grid.filled<Depth>(0)
  wear.set(at(3, 0), 2)
  expect find(Page.new(parchment, wear, [], at(0, 0), 9)) is none
}

test "moves aren't a way if they stop short, or stand her on faint ink" {
  page = sketch([".~+", "^#", "^="])
  moves = [Move.scrape, :scrape, :step(:east), :step(:east)]
  expect guide.wins(page, moves) and not is_way(page, moves)
  expect is_way(after(page, "_"), moves[1..]) and not is_way(after(page, "_"), moves[1..3])
}

test "on a small page, it finds a cheapest way whenever there is one" (seed: u32) {
  page = nook(seed)
  expect cost(page) == cheapest_win(page, reads_all: false)
}
