// Searches for a way: moves that win a page from where she stands, over ground that can be read.
// Unlike guide.stet, which is told what to scrape, it works from wherever the player has got to.
import ./bearings { Bearings, OpenGround }
import ./grid { Direction, Grid, Spot }
import ./guide
import ./page { Beast, Depth, Move, Page }
import ./parchment { Age }
import ./traces

// The search gives up after this much effort. It counts work and not time, so that a page always
// gets the same answer. Each position that it reaches counts as 1.
const max_effort = 10_000
const effort_of_survey = 60

// A step still to go weighs more than a turn already taken, so the search heads for the shrine.
const step_weight = 3

// All that play changes but her facing, which is free. The scrapes follow from the wear.
pub type Position = (Grid<Depth>, Spot, List<Beast>)

pub fn position(page: Page) -> Position { (page.wear, page.pilgrim, page.beasts) }

// A page that some turns lead to. The last of them is `turn`, played from the trial at `previous`.
type Trial { page: Page, previous: Size?, turn: List<Move>, turns_taken: Size }

// The scrapes that a trial seems to need in all, a guess at its length, and its place in `trials`.
type Rank = (Int, Int, Size)

type Search {
  asked: Page,
  open: OpenGround,
  trials: List<Trial> = [],
  waiting: Heap<Rank> = Heap(),
  seen: Set<Position> = Set(),
  surveys: Map<Grid<Depth>, Frozen<Bearings>> = Map(),
}

// Whether these moves win, and each leaves her on ground that can be read before the first.
pub fn is_way(page: Page, moves: [Move]) -> Bool {
  claim if result { guide.wins(page, moves) }

  var played = copy page
  for move in moves {
    _ = played.play(move)
    if not traces.shows(page, played.age_underfoot(), played.pilgrim) { return false }
  }

  guide.wins(page, moves)
}

// This is an A* search, which plays by the game's own rules and tries the cheapest trials first.
pub fn find(asked: Page) -> List<Move>? {
  var search = Search { asked, open: bearings.open_ground(asked) }
  search.offer(
    Trial { page: asked, previous: none, turn: [], turns_taken: 0 },
    search.survey(asked),
  )
  while search.effort() < max_effort and search.waiting.pop((a, b) => a < b) is some((_, _, at)) {
    if search.try_turns(at) is some(last) { return search.moves_to(at) + last }
  }

  none
}

fn Search.effort(self) -> Int { @trials.size + effort_of_survey * @surveys.size }

// Offers each turn that can follow this trial, or returns one that wins.
fn Search.try_turns(edit self, at: Size) -> List<Move>? {
  Trial { page: before, turns_taken, .. } = copy @trials[at]
  known = @survey(before)
  for (turn, scraped) in turns(before, @open) {
    var page = copy before, has_moved = false
    for move in turn { has_moved = page.play(move).takes_time() }
    if page.outcome is :arrived { return turn }
    if page.outcome is not :walking or not has_moved { continue }

    // Surveys are slow, so a scrape that seems wasted only gets its own if its trial comes up.
    is_favored = scraped is some(spot) and known.favor_scraping(before, spot)
    judge = if is_favored { @survey(page) } else { known }
    @offer(Trial { page, previous: at, turn, turns_taken: turns_taken + 1 }, judge)
  }

  none
}

fn Search.survey(edit self, page: Page) -> Frozen<Bearings> {
  if @surveys.get(page.wear) is some(known) { return known }

  survey = Frozen.of(Bearings.new(page, @open))
  @surveys[page.wear] = survey
  survey
}

// Ground that couldn't be read has no bearings, so a trial that leaves her on it is dropped here.
fn Search.offer(edit self, take trial: Trial, judge: Bearings) {
  distance = judge.from_pilgrim(trial.page) else return
  if not @seen.add(position(trial.page)) { return }

  scrapes = @asked.scrapes_left - trial.page.scrapes_left + distance.scrapes
  length = trial.turns_taken + step_weight * distance.steps
  @waiting.push((scrapes, length, @trials.size), (a, b) => a < b)
  @trials.push(trial)
}

fn Search.moves_to(self, last: Size) -> List<Move> {
  var moves = List<Move>(), at = last
  while @trials[at].previous is some(previous) {
    moves = @trials[at].turn + moves
    at = previous
  }

  moves
}

// Returns the moves of each turn that's worth trying, with the cell that it scrapes.
fn turns(page: Page, open: OpenGround) -> List<(List<Move>, Spot?)> {
  var all = List<(List<Move>, Spot?)>()
  for direction in Direction.all {
    spot = page.pilgrim.next(direction) else continue
    all.push(([:step(direction)], none))
    if is_worth_scraping(page, open, spot) { all.push(([:face(direction), :scrape], spot)) }
  }

  all.push(([:wait], none))
  all
}

// A scrape can dam a river, take land from a beast, or lead down to ground that she can use.
fn is_worth_scraping(page: Page, open: OpenGround, spot: Spot) -> Bool {
  [top, next, ..] = Age.all[page.wear.at(spot)..] else return false

  // She passes through rivers and doors without stopping, so `offer` couldn't keep her off those.
  is_passage = page.parchment.terrain(next, spot) is :river(_) | :door(_)
  if is_passage and not open.at(spot)[Int(next)] { return false }

  ground = page.parchment.terrain(top, spot)
  ground is :river(_)
    or (ground.bears_beast()
      and page.beasts.any(beast => beast.age == top and page.is_awake(beast)))
    or open.at(spot)[Int(next)..].has(true)
}
