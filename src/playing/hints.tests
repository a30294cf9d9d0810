// What each press of p does. undo.tests has taking its turns back.
import /src/testing/game {
  Game, bare_page, book_page, no_move, sample_page, to_the_lion, to_the_shrine,
}
import /src/testing/sketch { at, sketch }

const reachable = "The shrine can still be reached.\nAnother p lights the next cell to head for."
const to_the_door = "Scrape the lit cell down to the Kings' door."
const to_the_orchard = "Scrape the lit cell down to the Giants' orchard."
const warning = "Doing it all right now would get her caught. Another p shows how."

// Presses p until the page is won, and returns the presses and the scrapes that are left. It skips
// the screen, which is slow to draw so often.
fn won_by_hints(game: Game) -> (Int, Size) {
  var app = copy game.app
  for presses in 1..=500 {
    app.hint()
    if app.page.outcome == :arrived { return (presses, app.page.scrapes_left) }
  }

  panic("p didn't win")
}

fn spare_after_hints(game: Game) -> Size { won_by_hints(game).1 }

test "the first p answers, and the second lights a cell, and both are free" {
  expect sample_page("p").news() == reachable and sample_page("p").app.lit is none
  expect sample_page("pp").news() == to_the_door and sample_page("pp").app.lit == at(3, 15)

  asked = sample_page(each("p", "pp"))
  expect asked.page() == sample_page().page() and asked.then("q").has_quit()
  expect asked.then("u").news() == no_move
}

test "each further p plays a turn as her own keys would" {
  (presses, keys) = each((3, "d"), (4, "dd"), (5, "dds"), (6, "dds_"), (7, "dds_s"))
  (hinted, own) = (sample_page("p".repeat(presses)).app, sample_page(keys).app)
  expect hinted.page == own.page and hinted.news == own.news and hinted.lit is not none
}

test "p alone wins each page of a book by its route" {
  presses = [70, 66, 51, 51, 57, 64, 82]
  spare = [6, 5, 4, 4, 3, 2, 1]
  i = each(0..7)
  expect won_by_hints(book_page(21, i + 1)) == (presses[i], spare[i])
}

test "off the route, p wins by another way" {
  expect sample_page("dds__p").news() == reachable
  lit = sample_page("dds__pp")
  expect lit.app.lit == at(3, 10) and lit.news() == "Scrape the lit cell down to the Kings' road."
  expect won_by_hints(sample_page("dds__")) == (60, 1)
}

test "p does nothing on a page that's won" {
  expect sample_page("{to_the_shrine}p").app == sample_page(to_the_shrine).app
}

test "with too few scrapes, p says so and then takes the moves back" {
  expect sample_page("W__A__S_d.p").news()
    == "This page can't be won from here. Take back 3 moves.\nAnother p takes them back."
  back = sample_page("W__A__S_d.pp")
  expect back.app == sample_page("W__A__S_d.uuu").app
  expect back.page().pilgrim == at(1, 13) and back.page().scrapes_left == 14
  expect back.then("p").news() == reachable and spare_after_hints(back) == 0
}

test "after a hole or a catch, p takes back one move and goes on to win" {
  (torn, caught) = (sample_page("____"), sample_page("{to_the_lion}.."))
  expect caught.page().outcome == :caught and caught.page().pilgrim == at(18, 15)
  expect each(torn, caught).then("p").news()
    == "This page can't be won from here. Take back 1 move.\nAnother p takes it back."
  expect spare_after_hints(torn) == 1 and spare_after_hints(caught) <= 4
}

test "no way is known of a page that only faint ink would win" {
  game = book_page(11, 3, "d_")
  expect game.then("p").news().starts_with("No way is known from here. Take back 1 move.\n")
  won = game.then("awW__wddsddW__wssddwwwwD___dS_dssddwwwwwwdD_dS_sS_sS_sS_ssdddsdddddwww")
  expect won.page().outcome == :arrived
}

test "p counts back through 5,000 waits" {
  var game = sample_page("W__A__S_")
  for _ in 0..5000 { game.app.play(:wait) }
  expect game.then("p")
    .news()
    .starts_with("This page can't be won from here. Take back 5001 moves.")
}

test "her own moves begin the count again, even if they're refused" {
  again = sample_page("p{each("d", "S", "_", ".", "u", "r", "aa", "a_")}p")
  expect again.news() == reachable and again.app.lit is none
  expect sample_page("____pdp").app == sample_page("____p").app
}

test "the views, the help, the replay and the question leave the count alone" {
  aside = each("t", "1", "\t", "0", "?p", "vp", "qp")
  game = sample_page("dp{aside}p")
  expect game.app.lit == at(3, 15) and game.page() == sample_page("d").page()
  expect game.app.mode == :playing and game.app.view == sample_page("d{aside}").app.view
  expect game.then("ppu").app.view == game.app.view
}

test "for hints, x is one scrape, and a refused x is a refused Space" {
  delved = sample_page("ppdds1x")
  expect delved.news() == "She uncovers the Kings' door." and delved.app.lit is none
  expect sample_page("ppx").app.lit == at(3, 15)
  expect sample_page(each("ppxp", "pp1xp")).news() == reachable

  expect sample_page("W2xA3xp").news()
    == "This page can't be won from here. Take back 1 move.\nAnother p takes it back."
  expect sample_page("W2xA3xpp").page().scrapes_left == 16
}

test "a cell stays lit until a scrape, an undo, a restart, a fresh answer or the page's end" {
  expect sample_page("pp{each("dd", "ddt1", "S.", "?x", "vx", "dqx", "\r")}").app.lit == at(3, 15)
  expect sample_page("pp{each("dds_", "du", "u", "dr", "r", "dp")}").app.lit is none

  hunted = sample_page("{to_the_lion}pp")
  expect hunted.app.lit is not none and hunted.then("..").app.lit is none

  // With no scrapes left, Space is refused.
  blunt = bare_page(sketch(["..+"], allowance: 0), "pp")
  expect blunt.then("_").app.lit == at(2, 0) and blunt.then("dd").app.lit is none
}

test "with nothing left to scrape, the shrine is lit" {
  game = sample_page("{to_the_lion}ddwwdwwwD__d__dS__pp")
  expect game.news() == "No more scraping is needed."
  expect game.app.lit is some(spot) and game.page().ground(spot) == :shrine
}

test "the light warns if scraping straight down would get her caught, whatever she faces" {
  game = book_page(297, 4, each("dddadddpp", "dddadddWpp"))
  expect game.app.lit == at(7, 6) and game.page().scrapes_left == 20
  expect game.news() == "{to_the_orchard}\n{warning}"
  expect game.then("p").news() == "She uncovers the Kings' lake." and spare_after_hints(game) == 4
  expect game.then("D3x").news() == "The lion has her."
}

test "the light warns of a single layer too, but not once she has dodged" {
  early = book_page(297, 4, "dddadddppppDpp")
  expect early.app.lit == at(7, 6) and early.page().scrapes_left == 18
  expect early.page().age_at(at(7, 6)) == :monks and early.news() == "{to_the_orchard}\n{warning}"

  dodged = book_page(297, 4, "dddadddppppppDpp")
  expect dodged.app.lit == at(7, 6) and dodged.news() == to_the_orchard
  expect dodged.then("3x").news() == "She uncovers the Giants' orchard. That's the last layer."
  expect sample_page(each("pp", "ddspp")).news() == to_the_door
}
