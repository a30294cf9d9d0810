// Overgrows every path to the shrine that would cost fewer scrapes than the route does, so that the
// allowance is as tight as it's meant to be.
import random { Rng }
import ./grid { Direction, Grid, Spot }
import ./landscape { Landscape }
import ./parchment { Age }
import ./route { Route }

// She uses this age's map on this cell, coming from the step at `previous` in the search.
type Step { spot: Spot, age: Age, cost: Int, previous: Size? }

// Returns false if there's a shortcut that can't be closed without breaking the route.
pub fn close(edit rng: Rng, edit land: Landscape, route: Route) -> Bool {
  var is_on_route = Grid.filled(false)
  for hold in route.footholds { is_on_route.set(hold.spot, true) }

  (start, cost) = (route.start(), route.scrapes().size)
  while cheaper_path(land, start, cost) is some(path) {
    var strays = path.filter(step => not is_on_route.at(step.spot))
    rng.shuffle(edit strays)
    gap = strays.max_by(step => how_well_it_closes(land, step)) else return false
    land.overgrow(gap.age, gap.spot)
  }

  true
}

// Closing a narrow gap, or a cell that's covered, does the least harm to how the maps look.
fn how_well_it_closes(land: Landscape, step: Step) -> Int {
  closed_sides = Direction.all.count(direction => {
    next = step.spot.next(direction) else return true
    not land.parchment.terrain(step.age, next).bears_pilgrim()
  })

  is_covered = land.wear.at(step.spot) < Int(step.age)
  is_landmark = land.parchment.terrain(step.age, step.spot).is_landmark()
  closed_sides + (if is_covered { 1 } else { 0 }) - (if is_landmark { 3 } else { 0 })
}

// Returns the cheapest path to the shrine, if it costs less than `limit`. This is Dijkstra's
// search. It ignores beasts and currents, which can only make a path cost more.
fn cheaper_path(land: Landscape, start: Spot, limit: Int) -> List<Step>? {
  var steps = List<Step>(), is_reached = Grid.filled(false)
  var waiting = List.filled_by(limit, _ => Deque<Step>())
  if limit > 0 {
    waiting[0].push_back(Step { spot: start, age: :surveyors, cost: 0, previous: none })
  }

  for cost in 0..limit {
    while waiting[cost].pop_front() is some(step) {
      if is_reached.at(step.spot) { continue }
      is_reached.set(step.spot, true)
      steps.push(step)
      if land.parchment.terrain(step.age, step.spot) is :shrine { return trace_back(steps) }

      for direction in Direction.all {
        spot = step.spot.next(direction) else continue
        worn = Int(land.wear.at(spot))
        for age in Age.all[worn..] {
          next = Step { spot, age, cost: cost + Int(age) - worn, previous: steps.size - 1 }
          terrain = land.parchment.terrain(age, spot)
          if next.cost >= limit or not terrain.bears_pilgrim() { continue }

          waiting[next.cost].push_back(next)
          if land.parchment.twin_of(age, spot) is some(twin) and land.wear.at(twin) == Int(age) {
            waiting[next.cost].push_back(Step { ..next, spot: twin })
          }
        }
      }
    }
  }

  none
}

// Returns the steps that lead to the last one.
fn trace_back(steps: [Step]) -> List<Step> {
  var step = steps[steps.size - 1]
  var path: List<Step> = [step]
  while step.previous is some(previous) {
    step = steps[previous]
    path.push(step)
  }

  path
}
