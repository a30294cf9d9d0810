// Works out how to play a page, given the cells to scrape: where to walk between scrapes, and how
// to get past the beasts.
//
// This search is for making a page, and ways.stet's is for hints. That one chooses its own
// scrapes, and this one has to follow the route's. It also decides which drafts are kept, so
// changing it changes the pages that a seed gives.
import ./grid { Direction, Spot }
import ./page { Beast, Move, Page }

// A page that takes longer than this to work out would be too hard for a player as well.
const max_attempts = 2000

// Some first moves, the page after them, and the number of the planned scrapes that they've made.
type Attempt { page: Page, moves: List<Move>, scrapes_made: Size }

// All that matters about an attempt, since the wear follows from the scrapes that it has made.
type Progress = (Size, Spot, List<Beast>)

pub fn wins(page: Page, moves: [Move]) -> Bool {
  var played = copy page
  for move in moves { _ = played.play(move) }
  played.outcome is :arrived
}

// Returns moves that reach the shrine, and scrape only the cells in `scrapes`, in that order.
pub fn find_moves(page: Page, scrapes: [Spot]) -> List<Move>? {
  // There's a queue for each number of scrapes made. The search stays in the furthest one, and only
  // goes back if a scrape has left her trapped.
  var queues = List.filled_by(scrapes.size + 1, _ => Deque<Attempt>()), seen = Set<Progress>()
  queues[0].push_back(Attempt { page, moves: [], scrapes_made: 0 })

  for _ in 0..max_attempts {
    furthest = try queues.find_last_where(queue => not queue.is_empty())
    attempt = queues[furthest].pop_front() else panic("that queue isn't empty")
    for moves in choices(attempt.page, scrapes.get(attempt.scrapes_made)) {
      next = attempt.after(moves)
      if next.page.outcome is :arrived { return next.moves }

      progress = (next.scrapes_made, next.page.pilgrim, next.page.beasts)
      if next.page.outcome is :walking and not seen.has(progress) {
        seen.add(progress)
        queues[next.scrapes_made].push_back(next)
      }
    }
  }

  none
}

// Each choice takes one turn.
fn choices(page: Page, next_scrape: Spot?) -> List<List<Move>> {
  var all: List<List<Move>> = [[:wait]]
  for direction in Direction.all {
    all.push([:step(direction)])
    if next_scrape is not none and page.pilgrim.next(direction) == next_scrape {
      all.push(if page.facing == direction { [:scrape] } else { [:face(direction), :scrape] })
    }
  }

  all
}

fn Attempt.after(self, moves: [Move]) -> Attempt {
  var next = self
  for move in moves {
    if next.page.play(move) is :scraped { next.scrapes_made += 1 }
    next.moves.push(move)
  }

  next
}
