// Works out what a hint says: whether a page can be won, and if not, how far to go back.
import ./book { Puzzle }
import ./grid { Spot }
import ./guide
import ./page { Move, Page }
import ./parchment { Age }
import ./tolls
import ./ways { position }

pub type Verdict = way(List<Move>) | lost | unknown

pub fn verdict(puzzle: Puzzle, page: Page) -> Verdict {
  claim if result is :way(moves) { guide.wins(page, moves) and ways.is_way(page, moves) }
  claim if page.outcome is :torn | :caught { result == :lost }

  if find_way(puzzle, page) is some(moves) { return :way(moves) }
  if is_lost(page) { :lost } else { :unknown }
}

// No list of moves wins a page that's called lost, even if it spends every scrape that's left.
pub proof fn lost_is_certain(puzzle: Puzzle, page: Page, moves: [Move]) {
  require page.scrapes_left < 1 << 56  // One more has to be a Size too.
  claim if verdict(puzzle, page) == :lost {
    not tolls.wins_for_less(page, moves, page.scrapes_left + 1)
  }
}

// The tolls allow for ink that's too faint to read, and for any luck with beasts and currents.
fn is_lost(page: Page) -> Bool {
  page.outcome is :torn | :caught or tolls.costs_at_least(page, page.scrapes_left + 1)
}

// The search might miss the page's own route, so that's tried first.
fn find_way(puzzle: Puzzle, page: Page) -> List<Move>? {
  if page.outcome is not :walking { return none }

  moves = try (rest_of_route(puzzle, page) else ways.find(page))
  if ways.is_way(page, moves) { moves } else { none }
}

// Returns none unless the route passes through this position.
fn rest_of_route(puzzle: Puzzle, page: Page) -> List<Move>? {
  var played = copy puzzle.page
  for at, move in puzzle.solution {
    if position(played) == position(page) {
      rest = copy puzzle.solution[at..]
      return if played.facing == page.facing { rest } else { [:face(played.facing)] + rest }
    }

    _ = played.play(move)
  }

  none
}

// Returns how many moves to take back from a page that has no way. `past` has the page before each
// move, oldest first.
pub fn moves_to_take_back(puzzle: Puzzle, past: [Page]) -> Size {
  claim 1 <= result <= past.size

  // That many lead to a way or to the page's start, and one fewer leads to no way.
  claim find_way(puzzle, past[past.size - result]) is not none
    or position(past[past.size - result]) == position(puzzle.page)
  claim result == 1 or find_way(puzzle, past[past.size - result + 1]) is none

  // There's a way from the page at `good`, and none from the one at `bad`.
  var good = past.find_last_where(page => position(page) == position(puzzle.page))
    else panic("she has left the page's start, which has a way")
  var bad = past.size, stride = 1

  // There's no time to search from every page. The slip is likeliest to be recent, so this strides
  // back faster and faster, but never by more than half of what's left.
  while bad - good > 1 {
    invariant 0 <= good < bad <= past.size and stride >= 1

    // This is why one move fewer leads to no way.
    invariant bad == past.size or find_way(puzzle, past[bad]) is none

    probe = max(bad - stride, (good + bad) / 2)
    if find_way(puzzle, past[probe]) is not none {
      good = probe
    } else {
      (bad, stride) = (probe, min(8 * stride, past.size))
    }
  }

  past.size - good
}

// A cell to scrape down to this age, or the shrine if there's no more to scrape.
pub type Goal = scrape(Spot, Age) | shrine(Spot)

pub fn Goal.spot(self) -> Spot {
  match self {
    :scrape(spot, _) | :shrine(spot) => spot
  }
}

// The age is the one that the way leaves exposed, when it goes on to use that cell or scrape
// another.
pub fn next_goal(page: Page, way: [Move]) -> Goal {
  var played = copy page, goal: Goal? = none
  for move in way {
    ahead = if move is :step(direction) { played.pilgrim.next(direction) } else { played.ahead() }
    if goal is some(found) {
      is_used = played.pilgrim == found.spot() or (move is :step(_) and ahead == found.spot())
      if is_used or (move is :scrape and ahead != found.spot()) { return found }
    }

    if played.play(move) is :scraped and ahead is some(spot) {
      goal = :scrape(spot, played.age_at(spot) else panic("a way wears no hole"))
    }
  }

  goal else :shrine(played.pilgrim)
}
