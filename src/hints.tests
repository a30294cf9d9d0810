import ./chapters { PageNumber }
import ./grid { Direction }
import ./testing/model { cheapest_win }
import ./testing/random_pages { nook }
import ./testing/sketch { after, at, sketch, without_route }

fn judged(page: Page) -> Verdict { verdict(without_route(page), page) }

test "a page is lost after a hole or a catch, or with too few scrapes" {
  expect judged(after(sketch(["..+/."], worn: "000/3"), "S_")) == :lost
  expect judged(after(sketch([".+/B"]), "..")) == :lost
  expect judged(sketch([".~~+", "^=="], allowance: 1)) == :lost
  expect judged(sketch([".~~+", "^=="], allowance: 2)) is :way(_)
}

test "no way is known if it would take faint ink, or if a beast bars it" {
  expect judged(sketch([".~+", "^#", "^="])) == :unknown
  expect judged(sketch(["....B+"])) == :unknown
}

test "on a small page, the verdict agrees with playing it in every way" (seed: u32) {
  page = nook(seed)
  match judged(page) {
    :way(_) => expect cheapest_win(page, reads_all: false) is not none
    :lost => expect cheapest_win(page, reads_all: true) is none
    :unknown => expect cheapest_win(page, reads_all: false) is none
  }
}

test "all along the route, whatever she faces, the way is a cheapest one" (
  seed: u32,
  number: PageNumber,
  facing: Direction,
) {
  puzzle = book.make_puzzle(seed, number)
  var page = copy puzzle.page
  for move in puzzle.solution {
    var faced = copy page
    _ = faced.play(:face(facing))
    :way(moves) = verdict(puzzle, faced) else panic("there's no way")
    spent = moves.count(each_move => each_move == :scrape)
    expect page.scrapes_left - spent == chapters.chapter(number).spare_scrapes
    _ = page.play(move)
  }
}

// Each key is one move, or r to start again.
fn to_take_back(keys: Str) -> Size {
  first = sketch(["..~+/..", "^^=/=="], allowance: 2)
  var page = first, past = List<Page>()
  for key in keys.chars {
    past.push(page)
    page = if key == 'r' { first } else { after(page, "{key}") }
  }

  moves_to_take_back(without_route(first), past)
}

test "it goes back to just before the slip, however long ago that was" (before: u8, since: u8) {
  expect to_take_back("d{".".repeat(before)}__{".".repeat(since)}") == Int(since) + 1
}

test "it doesn't go back past a restart, to a page that was lost or won" {
  expect to_take_back("{each("d__", "d_dd")}{".".repeat(40)}rd__..") == 3
}

test "the goal is the next cell to scrape, as deep as the way needs it" {
  page = sketch(["..~~+", "^^#=", "^^=o"])
  way = [
    Move.step(:east),
    :scrape,
    :wait,
    :scrape,
    :step(:east),
    :scrape,
    :step(:east),
    :step(:east),
  ]
  expect next_goal(page, way) == :scrape(at(2, 0), :monks)
  expect next_goal(after(page, "d_._d"), way[5..]) == :scrape(at(3, 0), :kings)
  expect next_goal(after(page, "d_._d_"), way[6..]) == :shrine(at(4, 0))

  // She crosses the Kings' road, and only later scrapes it away.
  crossing = [Move.scrape, :step(:east), :step(:east), :face(:west), :scrape]
  expect next_goal(sketch([".~.", "^="]), crossing) == :scrape(at(1, 0), :kings)
}
