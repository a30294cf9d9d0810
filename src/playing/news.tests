// What the news says of beasts and of a page that's over. src/news.tests has the rest of its words.
import /src/testing/game { book_page, sample_page }

const springs = "She uncovers the Kings' meadow. A lion springs onto it!"
const spoiled = "The knife goes through. There's a hole in the page, and it's spoiled."

test "a beast that was already awake springs onto a scraped cell, and doesn't wake" {
  (seed, keys) = each((u32(29), "ddddwdD_"), (u32(1245), "..dsd_"))
  expect book_page(seed, 4, keys).news() == springs

  stopped = book_page(692, 4, "ddd_dsssd3x")
  expect stopped.news() == springs and stopped.page().scrapes_left == 16
}

test "a sleeper that she uncovers wakes" {
  game = book_page(41, 7, each("A_", "A2x"))
  expect game.news() == "She uncovers the Kings' orchard. A lion wakes!"
  expect game.page().scrapes_left == 16
}

test "on a page that's over, a move leaves the news alone" {
  move = each("d", "_", "x")
  expect sample_page("____{move}").news() == spoiled
  expect sample_page("____ru{move}").news() == "She takes a move back."
}

test "the news of how the page ended comes back after a hint's answer or the replay" {
  expect sample_page(each("____pd", "____rupd", "____vn")).news() == spoiled
}
