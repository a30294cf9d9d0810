// Shows that a page can't be won for less than some number of scrapes, however it's played. It
// shares nothing with the search that closes the shortcuts.
part proofs/tolls

import ./grid { Direction, Grid, Spot }
import ./page { Move, Page }
import ./parchment { Age }
import ./rules { Stance, carried }

// The fewest scrapes that she can have spent by the time that she stands on each cell, stands
// beside it, or wins.
type Tolls { on: Grid<Size>, beside: Grid<Size>, to_win: Size }

// Returns true only if every way to win this page spends at least `cost`, as `wins_for_less`
// claims. It ignores beasts and currents, so it's false of a page whose cheaper ways only they
// would bar.
pub fn costs_at_least(page: Page, cost: Size) -> Bool { are_fair(estimate(page, cost), page) }

// The game never calls this. Its claim says, of every list of moves, what `costs_at_least` means.
pub fn wins_for_less(page: Page, moves: [Move], cost: Size) -> Bool {
  claim if costs_at_least(page, cost) { not result }
  claim if page.outcome is :torn | :caught { not result }

  var played = copy page
  for move in moves {
    invariant every tolls: Tolls {
      if is_fair(tolls, page) { has_paid(tolls, page, played) }
    }

    spec before = played
    _ = played.play(move)
    prove every tolls: Tolls {
      if is_fair(tolls, page) { has_paid(tolls, page, played) }
    } by {
      pays_for_move(tolls, page, before, move, played)
    }
  }

  played.outcome is :arrived and page.scrapes_left - played.scrapes_left < cost
}

// Lowers each toll from `cost` until no cheaper way is left. This needs no proof, since its answer
// is checked.
fn estimate(page: Page, cost: Size) -> Tolls {
  claim result.to_win == cost

  var tolls = Tolls { on: Grid.filled(cost), beside: Grid.filled(cost), to_win: cost }
  var waiting = Deque<(Spot, Size)>()
  waiting.push_back((page.pilgrim, 0))
  while waiting.pop_front() is some((spot, spent)) {
    if spent >= tolls.on.at(spot) { continue }

    tolls.on.set(spot, spent)
    for direction in Direction.all {
      next = spot.next(direction) else continue
      if spent >= tolls.beside.at(next) { continue }

      tolls.beside.set(next, spent)
      for layers, age in Age.all[page.wear.at(next)..] {
        terrain = page.parchment.terrain(age, next)
        if terrain.bears_pilgrim() { waiting.push_back((next, spent + layers)) }
        if terrain is :door(twin) and is_open_end(page, age, twin, next) {
          waiting.push_back((twin, spent + layers))
        }
      }
    }
  }

  tolls
}

// A twin that's still covered is no way round, since she'd have to stand beside it to expose it.
fn is_open_end(page: Page, age: Age, twin: Spot, door: Spot) -> Bool {
  page.wear.at(twin) == Int(age) and page.parchment.terrain(age, twin) == :door(door)
}

fn are_fair(tolls: Tolls, page: Page) -> Bool {
  claim if result { is_fair(tolls, page) }

  for y in 0..grid.height {
    for x in 0..grid.width {
      if not is_fair_at(tolls, page, Spot { x, y }) { return false }
    }
  }

  tolls.on.at(page.pilgrim) == 0
}

// No toll is more than one move would charge her, and the shrine's is the whole cost.
fn is_fair_at(tolls: Tolls, page: Page, spot: Spot) -> Bool {
  Direction.all.all(direction => is_fair_beside(tolls, spot, direction))
    and Age.all.all(age => is_fair_on(tolls, page, spot, age))
}

fn is_fair_beside(tolls: Tolls, spot: Spot, direction: Direction) -> Bool {
  next = spot.next(direction) else return true
  tolls.beside.at(next) <= tolls.on.at(spot)
}

fn is_fair_on(tolls: Tolls, page: Page, spot: Spot, age: Age) -> Bool {
  (layers, terrain) = (Int(age) - page.wear.at(spot), page.parchment.terrain(age, spot))
  if layers < 0 or not terrain.bears_pilgrim() { return true }

  price = tolls.beside.at(spot) + layers
  tolls.on.at(spot) <= price and match terrain {
    :shrine => tolls.to_win <= tolls.on.at(spot)
    :door(twin) if is_open_end(page, age, twin, spot) => tolls.on.at(twin) <= price
    else => true
  }
}

spec fn is_fair(tolls: Tolls, page: Page) -> Bool {
  tolls.on.at(page.pilgrim) == 0 and every spot: Spot { is_fair_at(tolls, page, spot) }
}
