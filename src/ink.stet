// How each cell of a page looks. A cell is two characters, on paper whose tint shows its age.
import extra/tui { Color, Run, Style }
import ./grid { Direction, Spot }
import ./page { Beast, Page }
import ./parchment { Age, Parchment, Terrain }
import ./traces

pub type Rgb = (u8, u8, u8)

pub const black: Rgb = (38, 28, 22)
pub const red: Rgb = (168, 24, 24)
const gold: Rgb = (255, 214, 80)
const lamp: Rgb = (0, 70, 230)
const white: Rgb = (255, 250, 236)

pub table paper(age: Age) -> Rgb {
  :surveyors => (248, 240, 204)
  :kings     => (240, 186, 140)
  :monks     => (168, 210, 170)
  :giants    => (196, 176, 224)
}

// The color of an age's ink where it shows through a newer map.
table stain(age: Age) -> Rgb {
  :surveyors => black
  :kings     => (204, 90, 10)
  :monks     => (0, 130, 70)
  :giants    => (120, 60, 190)
}

table pigment(terrain: Terrain) -> Rgb {
  :meadow             => (130, 116, 70)
  :orchard            => (150, 60, 30)
  :road               => (96, 52, 20)
  :shrine or :door(_) => red
  :river(_)           => (16, 70, 190)
  :lake               => (52, 96, 140)
  :forest             => (48, 92, 52)
  :crag or :wall      => (92, 76, 66)
}

// A road is drawn here as it is in a legend. On a map, it bends to meet its neighbors.
pub table glyph(terrain: Terrain) -> Str {
  :meadow        => ". "
  :orchard       => "° "
  :road          => "══"
  :shrine        => "† "
  :river(:north) => "↑~"
  :river(:east)  => "→~"
  :river(:south) => "↓~"
  :river(:west)  => "←~"
  :door(_)       => "∩ "
  :lake          => "≈≈"
  :forest        => "♣♣"
  :crag          => "/\\"
  :wall          => "▒▒"
}

table road_glyph(north: Bool, east: Bool, south: Bool, west: Bool) -> Str {
  true  | true  | true  | true  => "╬═"
  true  | true  | true  | false => "╠═"
  true  | true  | false | true  => "╩═"
  true  | true  | false | false => "╚═"
  true  | false | true  | true  => "╣ "
  true  | false | false | true  => "╝ "
  false | true  | true  | true  => "╦═"
  false | true  | true  | false => "╔═"
  false | false | true  | true  => "╗ "
  false | _     | false | _     => "══"
  _     | false | _     | false => "║ "
}

table pilgrim_glyph(facing: Direction) -> Str {
  :north => "@▴"
  :east  => "@▸"
  :south => "@▾"
  :west  => "◂@"
}

// A cell's two characters.
pub type Cell = List<Run>

pub fn color(rgb: Rgb) -> Color { :rgb(rgb.0, rgb.1, rgb.2) }

pub fn style(ink: Rgb, background: Rgb, bold: Bool = false) -> Style {
  Style { color: color(ink), background: color(background), bold }
}

fn blend(from: Rgb, to: Rgb, percent: Int) -> Rgb {
  (mix(from.0, to.0, percent), mix(from.1, to.1, percent), mix(from.2, to.2, percent))
}

fn mix(from: Int, to: Int, percent: Int) -> u8 { u8(from + (to - from) * percent / 100) }

fn cell_of(text: Str, style: Style) -> Cell {
  text.char_list().map(char => Run { text: "{char}", style })
}

fn map_glyph(parchment: Parchment, age: Age, spot: Spot) -> Text {
  terrain = parchment.terrain(age, spot)
  if terrain is :door(twin) { return "∩{door_number(parchment, age, spot, twin)}" }
  if terrain is not :road { return glyph(terrain) }

  joins = Direction.all.map(
    direction => spot.next(direction) is some(next) and parchment.terrain(age, next) is :road
  )
  road_glyph(joins[0], joins[1], joins[2], joins[3])
}

// The two ends of a door share a number. A map's doors are counted in reading order. They're told
// apart by both ends, since one door may have been drawn over an end of another.
fn door_number(parchment: Parchment, age: Age, end: Spot, other_end: Spot) -> Int {
  var doors = Set<(Int, Int)>()
  for spot in grid.all_spots {
    if parchment.terrain(age, spot) is :door(twin) { doors.add(in_reading_order(spot, twin)) }
  }

  doors.count(ends => ends <= in_reading_order(end, other_end))
}

fn in_reading_order(a: Spot, b: Spot) -> (Int, Int) {
  (one, other) = (a.y * grid.width + a.x, b.y * grid.width + b.x)
  (min(one, other), max(one, other))
}

// What she can't cross is shaded, so that the open ground stands out.
fn wash(age: Age, terrain: Terrain) -> Rgb {
  match terrain {
    :shrine => gold
    :river(_) => blend(paper(age), pigment(terrain), 12)
    else => blend(paper(age), pigment(terrain), if terrain.bears_pilgrim() { 0 } else { 24 })
  }
}

pub fn terrain_style(age: Age, terrain: Terrain) -> Style {
  style(pigment(terrain), wash(age, terrain), bold: terrain is :shrine | :door(_) | :river(_))
}

fn beast_letter(age: Age) -> Text { age.beast.first_bytes(1).upper_ascii() }

pub fn sleeper_glyph(age: Age) -> Text { "{age.beast.first_bytes(1)}z" }

// It's reversed, so that it stands out on a terminal with no colors too.
fn figure_style(age: Age, ink: Rgb) -> Style {
  Style { ..style(ink, paper(age), bold: true), reverse: true }
}

fn beast_cell(beast: Beast) -> Cell {
  text = "{beast_letter(beast.age)}{if beast.is_crouched { "!" } else { " " }}"
  cell_of(text, figure_style(beast.age, red))
}

// Returns this cell as a hint lights it. With no colors, the underline tells it from a figure.
pub fn lit(page: Page, spot: Spot, cell: Cell) -> Cell {
  age = page.age_at(spot) else panic("a hole puts the light out")
  cell.map(run => Run {
    text: run.text,
    style: Style { ..figure_style(age, lamp), underline: true },
  })
}

// Returns the pilgrim or the waking beast on this cell, or the hole that it has become.
fn figure(page: Page, spot: Spot) -> Cell? {
  age = page.age_at(spot) else return cell_of("><", style(red, (0, 0, 0)))
  if page.beast_at(age, spot) is some(beast) { return beast_cell(beast) }
  if spot != page.pilgrim { return none }

  // She's drawn in the tint of the age that she stands on, which tells what can hunt her.
  cell_of(pilgrim_glyph(page.facing), figure_style(age, black))
}

// Returns the cell as it lies on the desk. Its second character may be a trace from below.
// `beat` counts the ripples that have run down the rivers.
pub fn surface(page: Page, spot: Spot, beat: Int = 0) -> Cell {
  if figure(page, spot) is some(cell) { return cell }

  age = page.age_at(spot) else panic("a hole has a figure")
  terrain = page.parchment.terrain(age, spot)
  var cell = cell_of(map_glyph(page.parchment, age, spot), terrain_style(age, terrain))
  if terrain is :river(flow) and is_crest(spot, flow, beat) { cell[1].text = "≈" }
  if not terrain.is_landmark()
      and terrain is not :shrine
      and trace_below(page, spot) is some((older, mark)) {
    background = wash(age, terrain)
    cell[1] = Run { text: "{mark}", style: style(blend(background, stain(older), 65), background) }
  }

  cell
}

// Every third cell has a crest, which moves one cell downstream at each beat.
fn is_crest(spot: Spot, flow: Direction, beat: Int) -> Bool {
  (spot.x * flow.dx + spot.y * flow.dy - beat).floor_mod(3) == 0
}

// Marks from every age would bury the surface. So it shows what's worth scraping for in the next
// map down, and only doors and sleepers from further below.
fn trace_below(page: Page, spot: Spot) -> (Age, Char)? {
  for age in Age.all {
    :faint(terrain) = traces.reading(page, age, spot) else continue
    if traces.sleeper(page, age, spot) is not none { return (age, age.beast.char_list()[0]) }
    is_next = Int(age) == page.wear.at(spot) + 1
    if terrain is :door(_) or (is_next and terrain is :road | :river(_) | :orchard) {
      return (age, map_glyph(page.parchment, age, spot).char_list()[0])
    }
  }

  none
}

table age_mark(age: Age) -> Str {
  :surveyors => " "
  :kings     => "k"
  :monks     => "m"
  :giants    => "g"
}

// Returns the surface's cell with its age as the second character, for those who can't see tints.
pub fn with_age(page: Page, spot: Spot) -> Cell {
  // Every cell but hers, a hole or an awake beast's is marked by how many layers it has lost.
  claim if spot != page.pilgrim and not page.has_awake_beast(spot) {
    match page.wear.at(spot) {
      0 => result[1].text == " "
      1 => result[1].text == "k"
      2 => result[1].text == "m"
      3 => result[1].text == "g"
      else => true
    }
  }

  if figure(page, spot) is some(cell) { return cell }

  age = page.age_at(spot) else panic("a hole has a figure")
  background = wash(age, page.parchment.terrain(age, spot))
  [surface(page, spot)[0], Run { text: age_mark(age), style: style(black, background) }]
}

// Returns the cell as it looks when the page is held to the light, to study one age's map. The
// shading is still the surface's, so the player can see where the two maps' open ground meets.
pub fn against_light(page: Page, age: Age, spot: Spot) -> Cell {
  if figure(page, spot) is some(cell) { return cell }

  ground = page.ground(spot) else panic("a hole has a figure")
  if ground is :shrine { return surface(page, spot) }

  background = blend(paper(age), white, if ground.bears_pilgrim() { 75 } else { 10 })
  if traces.sleeper(page, age, spot) is not none {
    return cell_of(sleeper_glyph(age), style(red, background, bold: true))
  }

  match traces.reading(page, age, spot) {
    :scraped_away => cell_of("××", style(blend(background, black, 25), background))
    :illegible => cell_of("  ", style(black, background))
    :faint(terrain) | :exposed(terrain) => {
      is_open = terrain.bears_pilgrim()
      ink = blend(background, pigment(terrain), if is_open { 100 } else { 35 })
      cell_of(map_glyph(page.parchment, age, spot), style(ink, background, bold: is_open))
    }
  }
}
