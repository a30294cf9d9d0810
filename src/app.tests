import ./grid { Direction }
import ./testing/game { sitting_at }
import ./testing/model { is_faint }
import ./testing/random_pages { jumble, lair, stood_on }

test "undoing retraces any play exactly" (
  seed: u32,
  number: PageNumber,
  lead: u8,
  moves: List<Move>,
) {
  var app = App.open(seed, number), earlier = List<Page>()

  // Random moves seldom get far, so they begin somewhere along the solution.
  for move in app.puzzle.solution.first_items(lead) + moves {
    var alone = copy app.page
    if alone.play(move) is :walked | :used_door | :scraped | :waited { earlier.push(app.page) }
    app.play(move)
    expect app.page == alone
  }

  for page in reverse earlier {
    app.undo()
    expect app.page == page
  }

  expect app.past.is_empty()
}

// Presses Space as a careful player would, to get the cell ahead down to this map.
fn scraped_by_hand(take app: App, age: Age) -> App {
  spot = app.page.ahead() else return app
  presses = Int(age) - app.page.wear.at(spot)
  if presses > app.page.scrapes_left { return app }

  for _ in 0..presses {
    var next = copy app
    next.play(:scrape)
    if next.page.wear.at(spot) == app.page.wear.at(spot) { break }
    app = next
  }

  app
}

// Beasts and rivers seldom cut a delve short on a book's page, so this tries every cell of a
// jumble.
test "a delve does what counting presses of Space would, and is one move" (seed: u32) {
  set_time_limit(120s)  // Each case delves some hundreds of times.
  first = jumble(seed)
  for at, start in grid.all_spots {
    var before = sitting_at(stood_on(first, start, allowance: at % 5) else continue)
    before.play(:face(Direction.all[at % 4]))
    if at % 7 < 3 { before.play(:wait) }

    age = Age.all[1 + at % 3]
    before.study(:against_light(age))
    var app = copy before
    app.delve()

    by_hand = scraped_by_hand(before, age)
    expect app.page == by_hand.page and app.page.outcome != :torn and app.view == before.view
    if app.page == before.page {
      expect app.past == before.past
    } else {
      expect app.news == by_hand.news and app.past == before.past + [before.page]
    }
  }
}

type Stray = move(Move) | delve(Age) | undo | restart | hint

fn strayed(seed: u32, number: PageNumber, lead: u8, strays: [Stray]) -> App {
  var app = App.open(seed, number)
  for move in copy app.puzzle.solution.first_items(lead % 64) { app.play(move) }
  for stray in strays {
    match stray {
      :move(move) => app.play(move)
      :delve(age) => {
        app.view = :against_light(age)
        app.delve()
      }
      :undo => app.undo()
      :restart => app.restart()
      :hint => app.hint()
    }
  }

  app
}

// Presses p as if for the first time. Facing as she already does begins the count again, and
// changes nothing on the page.
fn App.first_hint(edit self) {
  @play(:face(@page.facing))
  @hint()
}

fn finds_way_after(take app: App, undos: Int) -> Bool {
  for _ in 0..undos { app.undo() }
  app.first_hint()
  app.news.starts_with("The shrine can still be reached.")
}

test "from anywhere, p takes back just what it said, and then wins on ground that could be read" (
  seed: u32,
  number: PageNumber,
  lead: u8,
  strays: List<Stray>,
) {
  set_time_limit(120s)  // Each case makes a page, and searches it several times.
  var app = strayed(seed, number, lead, strays)
  if app.page.outcome == :arrived { return }

  app.first_hint()
  if app.news.cut_text("Take back ").1 is some(rest) {
    count = rest.cut(' ').0.to_int() else panic("it gives no number")
    expect finds_way_after(app, count) and not finds_way_after(app, count - 1)

    var undone = copy app
    for _ in 0..count { undone.undo() }
    app.hint()
    expect app == undone
    app.hint()
  }

  expect app.news.starts_with("The shrine can still be reached.")
  asked = app.page
  app.hint()
  while app.page.outcome == :walking {
    before = app
    app.hint()
    expect app.past.size == before.past.size + 1 and before.lit is not none
    expect not is_faint(asked, app.page, app.page.pilgrim)

    // Each scrape is of the cell that was lit, and the last light is the shrine's.
    changed = grid.all_spots.filter(spot => app.page.wear.at(spot) != before.page.wear.at(spot))
    expect changed.all(spot => spot == before.lit)
    if app.page.outcome != :walking { expect before.lit == app.page.pilgrim and app.lit is none }
  }

  expect app.page.outcome == :arrived
}

// Asks afresh for a light, and does what its words say if the cell is beside her.
fn check_warning(take app: App) {
  app.first_hint()
  app.hint()

  named = Age.all.first_where(age => app.news.contains("down to the {age.title}'"))
  towards = Direction.all.first_where(direction => app.page.pilgrim.next(direction) == app.lit)
  var obeyed = copy app
  if named is some(age) and towards is some(direction) {
    obeyed.play(:face(direction))
    obeyed = scraped_by_hand(obeyed, age)
  }

  expect app.news.contains("would get her caught") == (obeyed.page.outcome == :caught)
}

// Such a catch is very rare in a book, but comes up about once in ten lairs.
test "a light warns exactly when scraping straight down to its map gets her caught" (
  seeds: [u32; 4],
) {
  for seed in seeds {
    var app = sitting_at(lair(seed))
    if hints.verdict(app.puzzle, app.page) is not :way(_) { continue }

    for _ in 0..2 { app.hint() }
    while app.page.outcome == :walking {
      check_warning(app)
      app.hint()
      expect not app.news.contains("would get her caught")
    }
  }
}

test "a scrape that p plays has the same news as Space" (seed: u32) {
  var app = sitting_at(lair(seed))
  if hints.verdict(app.puzzle, app.page) is not :way(_) { return }

  while app.page.outcome == :walking {
    scrapes_before = app.page.scrapes_left
    app.hint()
    if app.page.scrapes_left == scrapes_before { continue }

    var by_hand = copy app
    by_hand.undo()
    by_hand.play(:scrape)
    expect app.page == by_hand.page and app.news == by_hand.news
  }
}
