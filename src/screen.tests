// These tests read the drawn screen as a player does, and hold it against the parchment. What each
// mark means, and which ink shows through, is written out again here and not taken from the code.
import ./app { MapView }
import ./book
import ./chapters { PageNumber }
import ./grid { Direction }
import ./page { Beast, Move }
import ./testing/game { sitting_at }
import ./testing/random_pages { jumble, scenery }
import ./testing/sketch { sketch }

// One run for each character, by row and column.
type Sheet = List<List<Run>>

fn sheet_of(frame: Frame) -> Sheet {
  frame.runs().map(line => line.flat_map(run => run.text.char_list()
    .map(char => Run { text: "{char}", style: run.style })))
}

fn drawn(app: App, beat: Int = 0) -> Sheet {
  var frame = Frame.new((80, 24))
  draw(edit frame, app, beat)
  sheet_of(frame)
}

fn text_of(runs: [Run]) -> Text { runs.map(run => run.text).join("") }

fn halves(sheet: Sheet, spot: Spot) -> (Run, Run) {
  (sheet[2 + spot.y][1 + 2 * spot.x], sheet[2 + spot.y][2 + 2 * spot.x])
}

fn margin_line(sheet: Sheet, age: Age) -> [Run] { sheet[6 + Int(age)][57..] }

// The margin names each age on this paper, which is the player's only key to the colors.
fn tint(age: Age) -> tui.Color { ink.color(ink.paper(age)) }

type Hue = orange | green | purple

fn hue(color: tui.Color) -> Hue {
  :rgb(red, green, blue) = color else panic("the map is drawn in full color")
  if red >= max(green, blue) { :orange } else if green >= blue { :green } else { :purple }
}

table sample(terrain: Terrain) -> Str {
  :meadow        => ".  meadow"
  :orchard       => "°  orchard"
  :road          => "══ road"
  :shrine        => "†  shrine"
  :river(:north) => "↑~ river"
  :river(:east)  => "→~ river"
  :river(:south) => "↓~ river"
  :river(:west)  => "←~ river"
  :door(_)       => "∩  door"
  :lake          => "≈≈ lake"
  :forest        => "♣♣ forest"
  :crag          => "/\\ crag"
  :wall          => "▒▒ wall"
}

const labels: List<Text> = ["0 Surveyors", "1 Kings    ", "2 Monks    ", "3 Giants   "]
const beast_names: List<Text> = ["hound", "lion", "bear", "wyrm"]

// The one character that stands for this age's ground. A road has an arm for each road beside it.
fn mark(page: Page, age: Age, spot: Spot) -> Text {
  terrain = page.parchment.terrain(age, spot)
  if terrain is not :road { return "{sample(terrain).char_list()[0]}" }

  arms = Direction.all.filter(
    direction => spot.next(direction) is some(next) and page.parchment.terrain(age, next) is :road
  )
  "{"═║═╚║║╔╠═╝═╩╗╣╦╬".char_list()[arms.sum(direction => 1 << Int(direction))]}"
}

// Whether `text` is what follows that mark, in a cell that has no trace.
fn completes(text: Str, page: Page, age: Age, spot: Spot) -> Bool {
  match page.parchment.terrain(age, spot) {
    :road => text == if "═╚╔╠╩╦╬".contains(mark(page, age, spot)) { "═" } else { " " }
    :river(_) => text is "~" | "≈"
    :door(_) => text.to_int() is not none
    terrain => text == "{sample(terrain).char_list()[1]}"
  }
}

fn initial(age: Age) -> Text { beast_names[Int(age)].first_bytes(1) }

fn beast_on(page: Page, age: Age, spot: Spot) -> Beast? {
  page.beasts.first_where(beast => beast.age == age and beast.spot == spot)
}

fn is_legible(page: Page, age: Age, spot: Spot) -> Bool {
  layers = Int(age) - page.wear.at(spot)
  0 <= layers <= 1 or (layers > 1 and page.parchment.has_heavy_ink(age, spot))
}

// Returns what hides the ground in every view: a hole, a beast that's awake, or the pilgrim.
fn figure(page: Page, spot: Spot) -> Text? {
  top = Age.all.get(page.wear.at(spot)) else return "><"
  if beast_on(page, top, spot) is some(beast) {
    return initial(top).upper_ascii() + if beast.is_crouched { "!" } else { " " }
  }

  if spot == page.pilgrim { ["@▴", "@▸", "@▾", "◂@"][Int(page.facing)] } else { none }
}

// Returns the age and the mark of the trace that this cell of the surface should have.
fn trace_on(page: Page, top: Age, spot: Spot) -> (Age, Text)? {
  if page.parchment.terrain(top, spot) is :road | :river(_) | :door(_) | :shrine { return none }

  for between, age in Age.all[Int(top) + 1..] {
    if not is_legible(page, age, spot) { continue }
    if beast_on(page, age, spot) is not none { return (age, initial(age)) }

    terrain = page.parchment.terrain(age, spot)
    if terrain is :door(_) or (between == 0 and terrain is :road | :river(_) | :orchard) {
      return (age, mark(page, age, spot))
    }
  }

  none
}

fn check_surface(sheet: Sheet, page: Page, spot: Spot) {
  (left, right) = halves(sheet, spot)
  if figure(page, spot) is some(text) {
    expect left.text + right.text == text
    if page.age_at(spot) is some(top) { expect left.style.background == tint(top) }
    return
  }

  top = Age.all[page.wear.at(spot)]
  ground = page.parchment.terrain(top, spot)
  expect left.text == mark(page, top, spot) and left.style == ink.terrain_style(top, ground)
  expect right.style.background == left.style.background
  if trace_on(page, top, spot) is some((age, text)) {
    expect right.text == text and hue(right.style.color) == hue(tint(age))
    expect right.style.color != right.style.background
  } else {
    expect right.style == left.style and completes(right.text, page, top, spot)
  }
}

fn check_age_mark(sheet: Sheet, page: Page, spot: Spot) {
  (left, right) = halves(sheet, spot)
  if figure(page, spot) is some(text) {
    expect left.text + right.text == text
    return
  }

  top = Age.all[page.wear.at(spot)]
  expect left.text == mark(page, top, spot)
  expect left.style == ink.terrain_style(top, page.parchment.terrain(top, spot))
  expect right.text == [" ", "k", "m", "g"][page.wear.at(spot)]
  expect right.style.background == left.style.background
  expect right.style.color != right.style.background
}

fn check_against_light(sheet: Sheet, page: Page, age: Age, spot: Spot) {
  (left, right) = halves(sheet, spot)
  if figure(page, spot) is some(text) {
    expect left.text + right.text == text
  } else if page.parchment.terrain(age, spot) is :shrine {
    expect left.text + right.text == "† "
  } else if not is_legible(page, age, spot) {
    expect left.text + right.text == if page.wear.at(spot) > Int(age) { "××" } else { "  " }
  } else if beast_on(page, age, spot) is not none {
    expect left.text + right.text == "{initial(age)}z"
  } else {
    expect left.text == mark(page, age, spot) and completes(right.text, page, age, spot)
  }
}

fn check_margin(sheet: Sheet, page: Page, spot: Spot) {
  for depth, age in Age.all {
    words = if not is_legible(page, age, spot) {
      if page.wear.at(spot) > depth { "gone" } else { "too faint" }
    } else if beast_on(page, age, spot) is not none {
      "a {beast_names[depth]}!"
    } else {
      sample(page.parchment.terrain(age, spot))
    }

    expect text_of(margin_line(sheet, age)).trim() == "{labels[depth]} {words}"
    expect margin_line(sheet, age)[0].style.background == tint(age)
  }

  expect text_of(sheet[10]).contains("A scrape would tear it") == (page.wear.at(spot) == 3)
}

// Checks every cell, as the page lies on the desk, with its ages marked, and with each older map
// held to the light.
fn check_views(take app: App, page: Page, beat: Int) {
  for view in [MapView.surface, :ages] + Age.all[1..].map(age => MapView.against_light(age)) {
    app.study(view)
    sheet = drawn(app, beat)
    if page.pilgrim.next(page.facing) is some(ahead) {
      check_margin(sheet, page, ahead)
    } else {
      expect Age.all.all(age => text_of(margin_line(sheet, age)).is_blank())
    }

    match view {
      :surface => for spot in grid.all_spots { check_surface(sheet, page, spot) }
      :ages => {
        underfoot = labels[page.wear.at(page.pilgrim)][2..].trim()
        expect text_of(sheet[1]).trim()
          == "k Kings, m Monks, g Giants, blank Surveyors. She stands on the {underfoot}' map."
        for spot in grid.all_spots { check_age_mark(sheet, page, spot) }
      }
      :against_light(age) => {
        expect text_of(sheet[1]).contains("the {labels[Int(age)][2..].trim()}' map")
        for spot in grid.all_spots { check_against_light(sheet, page, age, spot) }
      }
    }
  }
}

test "the screen tells the truth about a jumbled page" (seed: u32, moves: List<Move>, beat: u8) {
  set_time_limit(120s)  // Each case draws and reads five screens.
  var app = sitting_at(jumble(seed))
  for move in moves { app.play(move) }
  check_views(app, app.page, beat)
}

test "the screen tells the truth about each page of a book, played or watched" {
  number = PageNumber(each(1..=page_count))
  puzzle = book.make_puzzle(21, number)
  var played = App.new(21, number, puzzle), watched = App.new(21, number, puzzle)
  watched.watch_route()
  for move in puzzle.solution[..puzzle.solution.size / 2] {
    played.play(move)
    watched.advance_replay()
  }

  check_views(played, played.page, 0)
  check_views(watched, played.page, 0)
}

test "the margin tells the truth about any cell" {
  page = jumble(1)
  for spot in grid.all_spots {
    var desk = Frame.new((80, 11))
    fill(edit desk)
    draw_layers(edit desk, 5, page, spot)
    check_margin(sheet_of(desk), page, spot)
  }
}

test "each age has a color of its own" {
  expect Age.all[1..].map(age => hue(tint(age))) == [:orange, :green, :purple]
  for terrain in scenery {
    papers = Age.all.map(age => ink.terrain_style(age, terrain).background)
    expect papers.all(paper => papers.count(other => other == paper) == 1)
    if terrain is :meadow | :orchard | :road { expect papers == Age.all.map(age => tint(age)) }
  }
}

test "a meadow's blank half is still paper" {
  var frame = Frame.new((80, 24))
  draw(edit frame, sitting_at(sketch(["...~"])), 0)
  expect frame.runs()[2].any(run => run.text == ". . " and run.style.background == tint(:surveyors))
}

test "a hint lights one cell and keeps its characters, in every view but the replay" {
  var dark = App.open(21, 4)
  dark.study(each(MapView.surface, :ages, :against_light(:kings), :against_light(:giants)))
  var app = copy dark
  for _ in 0..2 { app.hint() }
  if each(false, true) { app.ask_to_quit() }

  (before, after) = (drawn(dark), drawn(app))
  changed = grid.all_spots.filter(spot => halves(before, spot) != halves(after, spot))
  expect changed == [Spot { x: 3, y: 15 }]

  (was, now) = (halves(before, changed[0]), halves(after, changed[0]))
  expect now.0.text == was.0.text and now.1.text == was.1.text
  expect now.0.style == now.1.style and now.0.style.background == tint(:surveyors)
  expect now.0.style.reverse and now.0.style.underline

  app.watch_route()
  dark.watch_route()
  expect drawn(app) == drawn(dark)
}

// What a player can see of an exposed door, for each word that the help might use.
fn door_feature(sheet: Sheet, marked: Sheet, spot: Spot, word: Str) -> Text {
  match word {
    "number" => halves(sheet, spot).1.text
    "age" => halves(marked, spot).1.text
    else => panic("she can't see a door's {word}")
  }
}

test "exposed doors lead to each other exactly when the help says that they do" (seed: u32) {
  rule = help.cut_text("twin with the same ").1 else panic("the help doesn't explain doors")
  words = rule.cut(',').0.split_text(" and ")

  var app = sitting_at(jumble(seed))
  sheet = drawn(app)
  app.study(:ages)
  marked = drawn(app)

  doors = grid.all_spots.filter(spot => halves(sheet, spot).0.text == "∩")
  looks = doors.map(spot => words.map(word => door_feature(sheet, marked, spot, word)))
  for i, one in doors {
    for j, other in doors[..i] {
      expect (looks[i] == looks[j]) == (app.page.door_exit(one) == other)
    }
  }
}
