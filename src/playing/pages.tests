// The pages of a book, and going from one to the next.
import /src/testing/game { book_page, lakeside, sample_page, to_the_shrine }

test "a seed keeps its pages" {
  (number, scrapes) = each((1, 20), (2, 17), (3, 15), (4, 18), (5, 14), (6, 16), (7, 17))
  expect book_page(21, number).shows("Scrapes left: {scrapes}")
}

test "Enter turns the page, but only once it's won" {
  expect lakeside("dd\r").shows("The Lost Orchard, page 1 of 7")
  expect lakeside("dd_ddd\r").shows("The Buried River, page 2 of 7")
}

test "turning a page goes on in the same book" {
  won = sample_page(to_the_shrine)
  expect won.shows("with 4 scrapes to spare")

  next = won.then("\r")
  expect next.shows("seed 21") and next.screen == book_page(21, 5).screen
}

test "the last page ends the book" {
  game = lakeside("dd_ddd\rd", number: 7)
  expect game.shows("THE END") and game.shows("She kneels at the shrine")
}
