import ./sketch

test "undoing retraces any play exactly" (
  seed: u32,
  number: PageNumber,
  lead: u8,
  moves: List<Move>,
) {
  var app = App.open(seed, number), earlier = List<Page>()

  // Random moves seldom get far, so they begin somewhere along the solution.
  for move in app.puzzle.solution.first_items(lead) + moves {
    var alone = copy app.page
    if alone.play(move) is :walked | :used_door | :scraped | :waited { earlier.push(app.page) }
    app.play(move)
    expect app.page == alone
  }

  for page in reverse earlier {
    app.undo()
    expect app.page == page
  }

  expect app.past.is_empty()
}

type Stray = move(Move) | undo | restart | hint

fn strayed(seed: u32, number: PageNumber, lead: u8, strays: [Stray]) -> App {
  var app = App.open(seed, number)
  for move in copy app.puzzle.solution.first_items(lead % 64) { app.play(move) }
  for stray in strays {
    match stray {
      :move(move) => app.play(move)
      :undo => app.undo()
      :restart => app.restart()
      :hint => app.hint()
    }
  }

  app
}

fn finds_way_after(take app: App, undos: Int) -> Bool {
  for _ in 0..undos { app.undo() }
  app.play(:turn(app.page.facing))  // This begins the count again.
  app.hint()
  app.news.starts_with("The shrine can still be reached.")
}

test "from anywhere, p takes back just what it said, and then wins on ground that could be read" (
  seed: u32,
  number: PageNumber,
  lead: u8,
  strays: List<Stray>,
) {
  set_time_limit(120s)  // Each case makes a page, and searches it several times.
  var app = strayed(seed, number, lead, strays)
  if app.page.outcome == :arrived { return }

  app.play(:turn(app.page.facing))
  app.hint()
  if app.news.cut_text("Take back ").1 is some(rest) {
    count = rest.cut(' ').0.to_int() else panic("it gives no number")
    expect finds_way_after(app, count) and not finds_way_after(app, count - 1)

    var undone = copy app
    for _ in 0..count { undone.undo() }
    app.hint()
    expect app == undone
    app.hint()
  }

  expect app.news.starts_with("The shrine can still be reached.")
  asked = app.page
  app.hint()
  while app.page.outcome == :walking {
    before = app
    app.hint()
    expect app.past.size == before.past.size + 1 and before.lit is not none
    expect not sketch.is_faint(asked, app.page, app.page.pilgrim)

    // Each scrape is of the cell that was lit, and the last light is the shrine's.
    changed = grid.all_spots.filter(spot => app.page.wear.at(spot) != before.page.wear.at(spot))
    expect changed.all(spot => spot == before.lit)
    if app.page.outcome != :walking { expect before.lit == app.page.pilgrim and app.lit is none }
  }

  expect app.page.outcome == :arrived
}
