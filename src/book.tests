import ./testing/sketch { after, at, sketch }
import ./traces

test "a page is won by its solution, with no move refused" (seed: u32, number: PageNumber) {
  puzzle = make_puzzle(seed, number)
  var page = copy puzzle.page
  for move in puzzle.solution { expect page.play(move) is not :refused(_) }
  expect page.outcome == :arrived
}

test "a seed always gives the same page, and another seed gives another" {
  expect make_puzzle(7, 1) == make_puzzle(7, 1)
  expect make_puzzle(7, 1).page.parchment != make_puzzle(8, 1).page.parchment
}

test "each beast has a cell of its own, away from her start" (seed: u32, number: PageNumber) {
  page = make_puzzle(seed, number).page
  expect (page.beasts.size >= 1) == (number >= 4)
  for beast in page.beasts {
    expect page.beasts.count(other => other.spot == beast.spot) == 1 and beast.spot != page.pilgrim
  }
}

test "a solution spends all but the spare scrapes, across several ages" (
  seed: u32,
  number: PageNumber,
) {
  puzzle = make_puzzle(seed, number)
  var page = copy puzzle.page, ages = Set<Age?>()
  for move in puzzle.solution {
    _ = page.play(move)
    ages.add(page.age_at(page.pilgrim))
  }

  expect page.scrapes_left == chapter(number).spare_scrapes
  expect page.scrapes_left < puzzle.page.scrapes_left and ages.size >= 3
}

test "all the ground that a solution uses shows from the start" (seed: u32, number: PageNumber) {
  puzzle = make_puzzle(seed, number)
  var page = copy puzzle.page
  for move in puzzle.solution {
    _ = page.play(move)
    age = page.age_at(page.pilgrim) else panic("she's in a hole")
    expect traces.reading(puzzle.page, age, page.pilgrim) is :faint(_) | :exposed(_)
  }

  for spot in grid.all_spots.filter(spot => page.wear.at(spot) != puzzle.page.wear.at(spot)) {
    expect page.age_at(spot) is some(age) and traces.reading(puzzle.page, age, spot) is :faint(_)
  }
}

test "a beast matters only if it would stop her straightest walk" {
  expect beasts_matter(sketch(["...B.+/......"]), [])
  expect not beasts_matter(sketch([".=+/^^^B", "^="], worn: "01"), [])
  expect beasts_matter(sketch([".~+", "^B"]), [at(1, 0)])
}

// This walks by the game's own rules, and shares nothing with the search that closes shortcuts.
test "no page can be won without scraping, even with no beasts" (seed: u32, number: PageNumber) {
  first = make_puzzle(seed, number).page
  var waiting: List<Page> = [Page.new(first.parchment, first.wear, [], first.pilgrim, 0)]
  var seen = Set<Spot>()
  while waiting.pop() is some(page) {
    expect page.outcome == :walking
    if seen.has(page.pilgrim) { continue }

    seen.add(page.pilgrim)
    for direction in grid.Direction.all {
      var next = copy page
      _ = next.play(:step(direction))
      waiting.push(next)
    }
  }
}

// `make_puzzle` would quietly throw such a draft away, so this looks at the drafts themselves.
test "no draft of any page has a way that's cheaper than its route" (seed: u32) {
  set_time_limit(120s)  // Each case drafts a whole book.
  var rng = random.new(seed)
  for number in 1..=chapters.page_count {
    puzzle = draft(edit rng, chapter(number)) else continue
    cost = puzzle.page.scrapes_left - chapter(number).spare_scrapes
    expect cost > 0 and tolls.costs_at_least(puzzle.page, cost)
    expect tolls.wins_for_less(puzzle.page, puzzle.solution, cost + 1)
  }
}

// A map that's held to the light shows the shrine even where its own ink is too faint.
test "all four maps draw one shrine, in the same place" (seed: u32, number: PageNumber) {
  parchment = make_puzzle(seed, number).page.parchment
  shrines =
    Age.all.map(age => grid.all_spots.filter(spot => parchment.terrain(age, spot) is :shrine))
  expect shrines[0].size == 1 and shrines.all(spots => spots == shrines[0])
}

test "most seeds need only a few drafts, even for the last page" {
  var rng = random.new(0)
  drafts = List.filled_by(100, _ => draft(edit rng, chapter(chapters.page_count)))
  expect drafts.count(puzzle => puzzle is not none) >= 15
}

// The route's river runs north here, and its outflow was drawn south, straight back into it.
test "she comes to rest at a river's end, so two scrapes wear one cell" {
  ridden = after(make_puzzle(28, 2).page, "ddddss_s_")
  expect ridden.pilgrim == at(7, 7) and ridden.ahead() == at(7, 6)

  page = after(ridden, "__")
  expect page.wear.at(at(7, 6)) == 2 and page.pilgrim == at(7, 7)
}

// Each map is laid bare in turn, since scraping could expose any part of it.
test "wherever she enters a river, it sets her down at its end" (seed: u32, number: PageNumber) {
  parchment = make_puzzle(seed, number).page.parchment
  for age in Age.all {
    bare = grid.Grid.filled(page.Depth(Int(age)))
    for entry in grid.all_spots.filter(spot => parchment.terrain(age, spot) is :river(_)) {
      ridden = after(Page.new(parchment, bare, [], entry, 0), ".")
      :river(flow) = parchment.terrain(age, ridden.pilgrim) else panic("she stays in the water")
      if ridden.pilgrim.next(flow) is some(downstream) {
        expect parchment.terrain(age, downstream) is not :river(_)
      }
    }
  }
}
