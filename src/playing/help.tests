// What ? shows, and the line of keys below the map.
import /src/parchment { Age }
import /src/testing/game { book_page, lakeside, sample_page, to_the_lion, to_the_shrine }

test "? shows the whole help, and the key that closes it does nothing else" {
  help = lakeside("?")
  expect help.line(2).ends_with("the Monks'") and help.line(22).contains("watch the route")
  expect help.line(23) == "Any key goes back to the page."
  expect help.then(each("_", "d", "q")).screen == lakeside().screen
}

test "the help explains t, x and p" {
  help = sample_page("?")
  expect help.shows("t   mark the ages") and help.shows("Each further p plays a turn")
  expect help.shows("study an older map     x   scrape down to that map")
}

test "the help names each age's beast" {
  help = lakeside("?")
  for age in Age.all {
    expect help.shows("{age.title}' {age.beast} {age.beast.first_bytes(1).upper_ascii()}")
  }
}

test "doors of two ages can show one number, and the help says that twins share both" {
  game = book_page(1, 3)
  expect game.cell(24, 1) == "∩1" and game.cell(22, 15) == "∩1"

  help = game.then("?")
  expect help.line(8)
    == "Doors      lead to the twin with the same number and age, if both are exposed."
  expect help.line(9) == "Some are decoys, which never open because their twin is gone."
}

test "the line of keys names p until the page is won" {
  keys = sample_page().line(23)
  expect keys.contains("p hint") and keys.ends_with("q quit")
  expect sample_page(each("____", "{to_the_lion}..")).line(23)
    == "p hint · u undo · r start the page again · v watch the route · q quit"

  won = sample_page(to_the_shrine)
  expect won.line(23) == "Enter turn the page · q quit" and not won.shows("p hint")
}
