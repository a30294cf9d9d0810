// A page in play, and the rules for each move. This module knows nothing about the screen.
import ./grid { Direction, Spot }
import ./parchment { Parchment, Terrain }

pub type Move = step(Direction)
pub type Outcome = walking | arrived
pub type Refusal = page_over | edge | blocked(Terrain)

// What came of a move.
pub type Report = walked | refused(Refusal)

pub type Page {
  pub readonly parchment: Frozen<Parchment>,
  pub readonly pilgrim: Spot,
  pub readonly facing: Direction = :east,
  pub readonly outcome: Outcome = :walking,
}
  // She never stands in a lake, a forest, a crag or a wall.
  claim @parchment.terrain(:surveyors, @pilgrim).bears_pilgrim()

pub fn Page.new(take parchment: Parchment, start: Spot) -> Page {
  require parchment.terrain(:surveyors, start).bears_pilgrim()

  Page { parchment: Frozen.of(parchment), pilgrim: start }
}

pub fn Page.ground(self, spot: Spot) -> Terrain { @parchment.terrain(:surveyors, spot) }

pub fn Page.play(edit self, move: Move) -> Report {
  if @outcome is not :walking { return :refused(:page_over) }
  match move {
    :step(direction) => @step(direction)
  }
}

// She turns that way even if she can't go there.
fn Page.step(edit self, direction: Direction) -> Report {
  @facing = direction
  target = @pilgrim.next(direction) else return :refused(:edge)
  ground = @ground(target)
  if not ground.bears_pilgrim() { return :refused(:blocked(ground)) }

  @pilgrim = target
  if ground is :shrine { @outcome = :arrived }
  :walked
}
