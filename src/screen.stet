// Lays out the screen: a heading, the map with a margin beside it, and the news below.
import extra/tui { Frame, Run, Style }
import ./app { App }
import ./chapters { chapter, page_count }
import ./grid { Spot }
import ./ink
import ./page { Page }
import ./parchment { Age, Terrain }
import ./traces

const columns = 80
const rows = 24
const map_left = 1
const map_top = 2
const margin_left = map_left + 2 * grid.width + 2
const news_row = map_top + grid.height + 1

const leather: ink.Rgb = (46, 34, 26)
const plain = ink.style((226, 210, 178), leather)
const strong = ink.style((255, 222, 140), leather, bold: true)
const alarm = ink.style((255, 130, 110), leather, bold: true)
const quiet = ink.style((160, 140, 114), leather)

const help = """
  Four maps lie on this page: the Surveyors' on top, then the Kings', the Monks'
  and the Giants'. Lead the pilgrim @ to the shrine † within her scrapes.
  Scraping   takes one layer off the cell ahead. The last leaves a fatal hole.
  Traces     always show through one layer. Deeper ink may be too faint, but
             there's always a route whose ground you can see.
  Rivers     carry her for as far as they're exposed, and never upstream.
  Doors      lead to the twin with the same number and age, if both are exposed.
             Some are decoys, which never open because their twin is gone.
  Beasts     sleep (lz) while they're covered. Awake (L), they crouch (L!) for
             a turn and then spring one cell towards her, but only onto
             exposed land of their own age. Turning and studying take no time.
             Surveyors' hound H, Kings' lion L, Monks' bear B, Giants' wyrm W.

  arrows, WASD or HJKL   walk, or face what's in her way. With Shift, only turn
  Space                  scrape one layer       .   wait a turn
  1 2 3 or Tab           study an older map     x   scrape down to that map
  0 or Esc               lay the page down      t   mark the ages
  u or Backspace         take a move back       r   start the page again
  p                      hint: can she still win? Then p takes moves back, or
                         lights a cell to scrape. Each further p plays a turn
  v                      watch the route        q   quit
  """

pub fn fits_in(width: Int, height: Int) -> Bool { width >= columns and height >= rows }

pub fn draw_too_small(edit frame: Frame) {
  frame.put(0, 0, "The map needs {columns} by {rows}.", Style {})
  frame.put(0, 1, "This is {frame.columns} by {frame.rows}. q quits.", Style {})
}

// The game is centered in a larger terminal.
pub fn draw(edit frame: Frame, app: App, beat: Int) {
  require fits_in(frame.columns, frame.rows)

  var desk = Frame.new((columns, rows))
  fill(edit desk)
  draw_heading(edit desk, app)
  if app.mode is :reading_help {
    draw_text(edit desk, map_top, help)
  } else {
    draw_map(edit desk, app, beat)
    draw_margin(edit desk, app.shown_page())
    if app.mode is :asking_to_quit {
      desk.put(map_left, news_row, "Quit, and lose the moves on this page?", alarm)
    } else {
      draw_text(edit desk, news_row, app.news)
    }
  }

  desk.put(map_left, rows - 1, key_help(app), quiet)
  fill(edit frame)
  frame.put_frame((frame.columns - columns) / 2, (frame.rows - rows) / 2, desk)
}

fn fill(edit frame: Frame) {
  blank = " ".repeat(frame.columns)
  for row in 0..frame.rows { frame.put(0, row, blank, plain) }
}

fn draw_text(edit desk: Frame, top: Int, text: Str) {
  for i, line in tui.wrap([Run { text, style: plain }], columns - 2 * map_left) {
    desk.put_row(map_left, top + i, line)
  }
}

fn draw_heading(edit desk: Frame, app: App) {
  desk.put(map_left, 0, "THE SCRAPED MAP", strong)
  desk.append("  {chapter(app.number).title}, page {app.number} of {page_count}", plain)
  desk.put(margin_left, 0, "seed {app.seed}", quiet)
}

fn key_help(app: App) -> Str {
  if app.mode is :asking_to_quit { return "y quits. Any other key goes back to the page." }
  if app.mode is not :playing { return "Any key goes back to the page." }

  match app.page.outcome {
    // This line has no room for dots.
    :walking => "arrows walk  Space scrape  1 2 3 study  t ages  p hint  u undo  ? help  q quit"
    :arrived if app.is_book_finished() =>
      "She steps off the last leaf, and goes home. THE END · q quit"
    :arrived => "Enter turn the page · q quit"
    :torn | :caught => "p hint · u undo · r start the page again · v watch the route · q quit"
  }
}

fn draw_map(edit desk: Frame, app: App, beat: Int) {
  for spot in grid.all_spots {
    var cell = match app.view {
      :surface => ink.surface(app.shown_page(), spot, beat)
      :ages => ink.with_age(app.shown_page(), spot)
      :against_light(age) => ink.against_light(app.shown_page(), age, spot)
    }

    if spot == app.lit and app.mode is not :watching(_) { cell = ink.lit(app.page, spot, cell) }
    put_cell(edit desk, map_left + 2 * spot.x, map_top + spot.y, cell)
  }

  if app.view is :ages { draw_ages_caption(edit desk, app.shown_page()) }
  if app.view is :against_light(age) {
    caption = " Against the light: the {age.title}' map. x scrapes down to it. 0 lays it down. "
    desk.put(map_left, map_top - 1, caption, ink.style(ink.black, ink.paper(age), bold: true))
  }
}

// The pilgrim hides her own cell's mark, so this names its age.
fn draw_ages_caption(edit desk: Frame, page: Page) {
  age = page.age_underfoot()
  desk.put(map_left, map_top - 1, "k Kings, m Monks, g Giants, blank Surveyors. ", plain)
  desk.append(
    "She stands on the {age.title}' map.",
    ink.style(ink.black, ink.paper(age), bold: true),
  )
}

// `put_row` would drop a blank second character, and the paper behind it.
fn put_cell(edit desk: Frame, column: Int, row: Int, cell: ink.Cell) {
  for i, run in cell { desk.put(column + i, row, run.text, run.style) }
}

const legend: List<(Terrain, Terrain)> = [
  (:meadow, :lake),
  (:orchard, :forest),
  (:road, :crag),
  (:river(:east), :wall),
]

fn draw_margin(edit desk: Frame, page: Page) {
  desk.put(margin_left, map_top, "Scrapes left: {page.scrapes_left}", strong)
  desk.put(margin_left, map_top + 1, "▮".repeat(page.scrapes_left), plain)
  if page.ahead() is some(spot) { draw_layers(edit desk, map_top + 3, page, spot) }

  desk.put(margin_left, map_top + 10, "Passable", quiet)
  desk.put(margin_left + 12, map_top + 10, "In her way", quiet)
  for i, (open, closed) in legend {
    draw_sample(edit desk, margin_left, map_top + 11 + i, :surveyors, open)
    draw_sample(edit desk, margin_left + 12, map_top + 11 + i, :surveyors, closed)
  }

  draw_sample(edit desk, margin_left, map_top + 15, :surveyors, :door(page.pilgrim))
  draw_sample(edit desk, margin_left, map_top + 16, :surveyors, :shrine)
}

// Lists what each map has on the cell that she faces, beside the key that shows the whole map.
fn draw_layers(edit desk: Frame, top: Int, page: Page, spot: Spot) {
  desk.put(margin_left, top, "The ground ahead", quiet)
  for depth, age in Age.all {
    (row, column) = (top + 1 + depth, margin_left + 12)
    desk.put(
      margin_left,
      row,
      "{depth} {age.title}".pad_end(11),
      ink.style(ink.black, ink.paper(age)),
    )
    match traces.reading(page, age, spot) {
      :scraped_away => desk.put(column, row, "gone", quiet)
      :illegible => desk.put(column, row, "too faint", quiet)
      _ if page.beast_at(age, spot) is not none => desk.put(column, row, "a {age.beast}!", alarm)
      :faint(terrain) | :exposed(terrain) => draw_sample(edit desk, column, row, age, terrain)
    }
  }

  if page.age_at(spot) == :giants {
    desk.put(margin_left, top + 5, "A scrape would tear it", alarm)
  }
}

fn draw_sample(edit desk: Frame, column: Int, row: Int, age: Age, terrain: Terrain) {
  desk.put(column, row, ink.glyph(terrain), ink.terrain_style(age, terrain))
  desk.put(column + 3, row, terrain.noun(), plain)
}
