// A page in play, and the rules for each move. This module knows nothing about the screen.
import ./grid { Direction, Grid, Spot }
import ./parchment { Age, Parchment, Terrain, age_count }
import ./rules { Stance, carried, follow_their_age, have_stirred, have_warned, hunted }

// How many layers have been scraped off a cell. With all of them gone, it's a hole.
pub type Depth = u8 where it <= hole
pub const hole = age_count

// A turn is the time that a step, a scrape or a wait takes. Facing takes none.
pub type Move = step(Direction) | face(Direction) | scrape | wait
pub type Outcome = walking | arrived | torn | caught
pub type Refusal = page_over | edge | blocked(Terrain) | upstream | beast_there | no_scrapes_left

// What came of a move.
pub type Report = walked | used_door | faced | scraped | waited | refused(Refusal)

pub table Report.takes_time(self) -> Bool {
  :walked or :used_door or :scraped or :waited => true
  :faced or :refused(_)                        => false
}

// A beast that's awake takes one turn to crouch, and springs one cell in the next.
pub data Beast { age: Age, spot: Spot, is_crouched: Bool = false }

pub type Page {
  pub readonly parchment: Frozen<Parchment>,
  pub readonly wear: Grid<Depth>,
  pub readonly scrapes_left: Size,
  pub readonly beasts: List<Beast>,
  pub readonly pilgrim: Spot,
  pub readonly facing: Direction = :east,
  pub readonly outcome: Outcome = :walking,
}
  // She never stands in a lake, a forest, a crag, a wall or a hole.
  claim exposed(@parchment, @wear, @pilgrim) is some(ground)
    and ground is not :lake | :forest | :crag | :wall
  // A page with a hole in it is lost.
  claim every spot: Spot {
    if @wear.at(spot) == hole { @outcome == :torn }
  }
  // It isn't lost that way while the cell that she scraped has a layer left.
  claim if @outcome == :torn {
    @pilgrim.next(@facing) is some(spot) and @wear.at(spot) == hole
  }
  // A page is only won at the shrine.
  claim if @outcome == :arrived { exposed(@parchment, @wear, @pilgrim) == :shrine }
  // A beast keeps to its own map's dry land, and is never scraped away.
  claim every beast in @beasts {
    @parchment.terrain(beast.age, beast.spot) is :meadow | :orchard | :road
      and @wear.at(beast.spot) <= Int(beast.age)
  }
  // A beast that's awake on her cell has caught her, and nothing else can.
  claim (@outcome == :caught) == rules.is_held(@beasts, @wear, @pilgrim)

// `wear` has the patches that earlier hands have scraped.
pub fn Page.new(
  take parchment: Parchment,
  wear: Grid<Depth>,
  beasts: List<Beast>,
  start: Spot,
  allowance: Size,
) -> Page {
  require exposed(parchment, wear, start) is some(ground) and ground.bears_pilgrim()
  require wear.rows.all(row => row.all(depth => depth < hole))
  require beasts.all(beast => is_at_home(parchment, wear, beast))
  require beasts.all(beast => beast.spot != start or Int(beast.age) != wear.at(start))

  Page { parchment: Frozen.of(parchment), wear, scrapes_left: allowance, beasts, pilgrim: start }
}

fn exposed(parchment: Parchment, wear: Grid<Depth>, spot: Spot) -> Terrain? {
  parchment.terrain(try age_at_depth(wear.at(spot)), spot)
}

fn is_at_home(parchment: Parchment, wear: Grid<Depth>, beast: Beast) -> Bool {
  parchment.terrain(beast.age, beast.spot).bears_beast() and wear.at(beast.spot) <= Int(beast.age)
}

fn age_at_depth(depth: Depth) -> Age? {
  claim if result is some(age) { Int(age) == depth } else { depth == hole }

  Age.all.get(depth)
}

// Returns the age of the map that's exposed there, or none at a hole.
pub fn Page.age_at(self, spot: Spot) -> Age? { age_at_depth(@wear.at(spot)) }

// Returns what's exposed there, or none at a hole.
pub fn Page.ground(self, spot: Spot) -> Terrain? { exposed(@parchment, @wear, spot) }

pub fn Page.age_underfoot(self) -> Age { @age_at(@pilgrim) else panic("she's never in a hole") }

pub fn Page.ahead(self) -> Spot? { @pilgrim.next(@facing) }

// Returns the beast of this age that's on the cell, whether it's asleep or awake.
pub fn Page.beast_at(self, age: Age, spot: Spot) -> Beast? {
  @beasts.first_where(beast => beast.spot == spot and beast.age == age)
}

pub fn Page.is_awake(self, beast: Beast) -> Bool { @age_at(beast.spot) == beast.age }

pub fn Page.has_awake_beast(self, spot: Spot) -> Bool {
  @beasts.any(beast => beast.spot == spot and @is_awake(beast))
}

spec fn Page.stance(self) -> Stance { Stance { spot: @pilgrim, facing: @facing } }

pub fn Page.play(edit self, move: Move) -> Report {
  // A scrape takes one layer off the cell ahead and costs one. Nothing else wears or costs.
  claim every spot: Spot {
    is_scraped = result == :scraped and (old @pilgrim).next(old @facing) == spot
    @wear.at(spot) == (old @wear).at(spot) + if is_scraped { 1 } else { 0 }
  }

  claim @scrapes_left == old @scrapes_left - if result == :scraped { 1 } else { 0 }
  claim result == rules.report_of(old self, move)
  claim @parchment == old @parchment
  claim follow_their_age(old @beasts, @beasts, @wear)

  // She ends up exactly where her step, a door and then a river take her.
  claim @stance() == rules.stance_after(old self, move, @wear)

  // Then the beasts move, towards where the river has left her, and over the ground as it now is.
  claim if rules.goes_on(old self, move) {
    @beasts == hunted(@parchment, @wear, old @beasts, @pilgrim, 0)
  } else {
    @beasts == old @beasts
  }

  // No beast moves without warning, and none that's exposed sleeps through a turn.
  claim have_warned(old @beasts, @beasts)
  claim if result is :walked | :used_door | :scraped | :waited and @outcome == :walking {
    have_stirred(old @beasts, @beasts, @wear)
  }

  // A step onto the shrine wins the page, and nothing else does.
  claim if old @outcome == :walking {
    (@outcome == :arrived)
      == (result == :walked and rules.on_top(@parchment, @wear, @pilgrim) == :shrine)
  } else {
    self == old self
  }

  // Whatever a door or a river does, it never drops her into an age that she didn't choose.
  claim if move is :step(direction) and result is not :refused(_) {
    (old @pilgrim).next(direction) is some(chosen) and @wear.at(@pilgrim) == @wear.at(chosen)
  } else {
    @wear.at(@pilgrim) == (old @wear).at(old @pilgrim)
  }

  if @outcome is not :walking { return :refused(:page_over) }
  report = match move {
    :step(direction) => @step(direction)
    :face(direction) => {
      @facing = direction
      :faced
    }
    :scrape => @scrape()
    :wait => :waited
  }

  if report.takes_time() and @outcome is :walking {
    @drift()
    @move_beasts()
  }

  report
}

// She faces in that direction even if she can't go there.
fn Page.step(edit self, direction: Direction) -> Report {
  proved require @outcome is :walking

  @facing = direction
  target = @ahead() else return :refused(:edge)
  ground = @ground(target) else panic("a page with a hole in it is over")
  if not ground.bears_pilgrim() { return :refused(:blocked(ground)) }
  if ground == :river(direction.opposite()) { return :refused(:upstream) }
  if @has_awake_beast(target) { return :refused(:beast_there) }

  if @door_exit(target) is some(exit) {
    @pilgrim = exit
    return :used_door
  }

  @pilgrim = target
  if ground is :shrine { @outcome = :arrived }
  :walked
}

// Returns where the door on this cell leads. It's shut unless both of its ends are exposed.
pub fn Page.door_exit(self, spot: Spot) -> Spot? {
  age = try @age_at(spot)
  twin = try @parchment.twin_of(age, spot)
  if @age_at(twin) == age { twin } else { none }
}

// Returns why a scrape would be refused, or none if it wouldn't.
pub fn Page.scrape_refusal(self) -> Refusal? {
  if @outcome is not :walking { return :page_over }

  target = @ahead() else return :edge
  if @has_awake_beast(target) { return :beast_there }
  if @scrapes_left == 0 { :no_scrapes_left } else { none }
}

fn Page.scrape(edit self) -> Report {
  proved require @outcome is :walking

  if @scrape_refusal() is some(refusal) { return :refused(refusal) }

  target = @ahead() else panic("a scrape at the edge is refused")
  @scrapes_left -= 1
  @wear.set(target, @wear.at(target) + 1)
  if @wear.at(target) == hole { @outcome = :torn }
  :scraped
}

// A river carries her for as far as it's exposed. One that ran in a ring would never set her down,
// so a ride is no longer than the page has cells.
fn Page.drift(edit self) {
  proved require @outcome is :walking
  claim @stance() == carried(@parchment, @wear, (old self).stance(), grid.cell_count)
  claim @pilgrim == old @pilgrim or @ground(@pilgrim) is some(:river(_))
  claim @wear.at(@pilgrim) == @wear.at(old @pilgrim)

  spec end = carried(@parchment, @wear, @stance(), grid.cell_count)
  for ridden in 0..grid.cell_count {
    invariant end == carried(@parchment, @wear, @stance(), grid.cell_count - ridden)

    some(:river(flow)) = @ground(@pilgrim) else return
    downstream = @pilgrim.next(flow) else return
    if @ground(downstream) is not some(:river(_)) { return }
    if @age_at(downstream) != @age_at(@pilgrim) { return }

    @pilgrim = downstream
    @facing = flow
  }
}

fn Page.move_beasts(edit self) {
  proved require @outcome is :walking
  claim follow_their_age(old @beasts, @beasts, @wear)
  claim @outcome is :walking | :caught
  claim @beasts == hunted(@parchment, @wear, old @beasts, @pilgrim, 0)
  claim have_warned(old @beasts, @beasts)
  claim if @outcome == :walking { have_stirred(old @beasts, @beasts, @wear) }

  spec end = hunted(@parchment, @wear, @beasts, @pilgrim, 0)
  for i in 0..@beasts.size {
    invariant end == hunted(@parchment, @wear, @beasts, @pilgrim, i)

    beast = @beasts[i]
    if not @is_awake(beast) { continue }
    if not beast.is_crouched {
      @beasts[i].is_crouched = true
    } else if @spring_target(beast) is some(target) {
      @beasts[i] = Beast { age: beast.age, spot: target }
      if target == @pilgrim {
        @outcome = :caught
        return
      }
    }
  }
}

// A beast only goes straight for her, so it can be lured into a corner.
fn Page.spring_target(self, beast: Beast) -> Spot? {
  claim result == rules.spring_of(@parchment, @wear, @beasts, @pilgrim, beast)

  for direction in beast.spot.directions_to(@pilgrim) {
    target = beast.spot.next(direction) else continue
    is_own_land =
      @age_at(target) == beast.age and @parchment.terrain(beast.age, target).bears_beast()
    if is_own_land and not @has_awake_beast(target) { return target }
  }

  none
}
