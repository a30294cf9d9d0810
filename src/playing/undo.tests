// Taking moves back, and starting the page again.
import /src/grid { Direction }
import /src/testing/game { book_page, game_of, lakeside, no_move, sample_page }
import /src/testing/sketch { at }

test "u mends a hole, and r starts the page again" {
  expect lakeside("dd____").shows("a hole in the page")
  expect lakeside("dd____u").shows("Scrapes left: 2")
  expect lakeside("dd____r").screen == lakeside().screen
  expect lakeside("dd__ru").shows("Scrapes left: 3")
  expect lakeside("u").news() == no_move
}

test "a restart is a move if it changes anything, even her facing" {
  expect sample_page("ru").news() == no_move
  expect sample_page("Sr").page().facing == :east and sample_page("Sru").page().facing == :south
}

test "one u takes back every layer of an x, and the beasts' turns with them" {
  undone = sample_page("2xu")
  expect undone.page() == sample_page().page() and undone.page().scrapes_left == 18
  expect undone.page().has_awake_beast(at(19, 14)) and undone.then("u").news() == no_move
}

test "each x is a move of its own, even on one cell" {
  expect sample_page("1x3x").page().scrapes_left == 15
  expect sample_page("1x3xu").page().scrapes_left == 17
}

test "one u takes back a turn that p played, as it would her own" {
  (presses, keys) = each((3, "d"), (4, "dd"), (5, "dds"), (6, "dds_"), (7, "dds_s"))
  expect sample_page("{"p".repeat(presses)}u").app == sample_page("{keys}u").app

  expect sample_page("pppu").page() == sample_page().page()
  expect sample_page("pppuu").news() == no_move
}

test "taking back a step that p played leaves her facing as she did before" {
  (keys, spot, facing) = each(
    ("S", at(1, 13), Direction.south),
    ("dW", at(2, 13), Direction.north),
    ("sA", at(1, 14), Direction.west),
  )
  undone = sample_page("{keys}pppu").page()
  expect undone.pilgrim == spot and undone.facing == facing and undone == sample_page(keys).page()
  expect sample_page("Spppu_").page().age_at(at(1, 14)) == :kings
}

// This page's route begins with a wait, facing east.
test "taking back a wait that p played does too" {
  waited = book_page(16, 4, "Sppp")
  expect waited.page() == book_page(16, 4, ".").page()
  expect waited.then("u").page() == book_page(16, 4, "S").page()
}

test "taking back a scrape that p played leaves her facing the cell" {
  undone = sample_page("ddsWpppu").page()
  expect undone.pilgrim == at(3, 14) and undone.facing == :south and undone.scrapes_left == 18
}

// Terminals send Backspace as one of these.
const delete_byte = "\x7f"
const ctrl_h = "\x08"

test "Backspace takes a move back, however it's sent, and a plain h still walks west" {
  undone = sample_page("d{each(delete_byte, ctrl_h)}")
  expect undone.news() == "She takes a move back." and undone.page().pilgrim == at(1, 13)
  expect sample_page("dh").app == sample_page("da").app and sample_page("dh").page().facing == :west
}

test "in the help, in the replay and at the question, Backspace only goes back" {
  game = sample_page("d{each("?", "v", "q")}{each(delete_byte, ctrl_h)}")
  expect game.app == sample_page("d").app and game.page().pilgrim == at(2, 13)
}

test "wherever any keys lead, both kinds of Backspace do the same" (choices: List<u8>) {
  set_time_limit(120s)  // Each case runs the view three times for every key.
  var game = lakeside()
  keys = game.live_keys()
  for choice in choices.first_items(12) {
    game.send(keys[choice % keys.size])

    // These are new games, since a q may have ended the first.
    expect game_of(game.app, ctrl_h).app == game_of(game.app, delete_byte).app
  }
}
