// Measures the hints in drawn play, for README.md. Its times only mean something in a full build:
//
//     stet build slow/hints.stet -o tmp/hints && tmp/hints
//
// Each sitting follows the route for a while, strays for up to 12 moves, and then only presses p.
import random { Rng }
import /src/app { App }
import /src/book
import /src/chapters { page_count }
import /src/grid { Direction }
import /src/page { Move }

const books = 400
const sittings_per_page = 6
const long_play = 5000

fn any_step(edit rng: Rng) -> Move { :step(Direction.all[rng.below(Direction.all.size)]) }

fn stray(edit rng: Rng, edit app: App, route: [Move]) {
  for move in route[..rng.below(route.size)] { app.play(move) }
  for _ in 0..rng.between(1, 12) {
    app.play(if rng.chance(0.25) { :scrape } else { any_step(edit rng) })
  }
}

// She takes back any move that ends the page.
fn wander(edit rng: Rng, edit app: App) {
  for _ in 0..long_play {
    app.play(any_step(edit rng))
    if app.page.outcome is not :walking { app.undo() }
  }
}

// Presses p until the page is won, and returns the first answer.
fn follow_hints(take app: App, edit slowest: Duration) -> Text {
  var answer: Text? = none
  for _ in 0..1000 {
    if app.page.outcome is :arrived { return answer else "It was already won" }

    start = Clock.monotonic()
    app.hint()
    slowest = max(slowest, Clock.monotonic() - start)
    if answer is none { answer = app.news.cut('.').0 }
  }

  panic("p didn't win page {app.number} of seed {app.seed}")
}

fn main() {
  var answers = Map<Text, Int>(), slowest = 0ms
  for seed in 0..books {
    for number in 1..=page_count {
      puzzle = book.make_puzzle(u32(seed), number)
      var rng = random.stream(u32(seed), page_count + number)
      for _ in 0..sittings_per_page {
        var app = App.new(u32(seed), number, puzzle)
        stray(edit rng, edit app, puzzle.solution)
        answer = follow_hints(app, edit slowest)
        answers.increment(answer)

        // The slowest hint is one whose search fails again and again, back through a long history.
        if answer.starts_with("No way") {
          wander(edit rng, edit app)
          _ = follow_hints(app, edit slowest)
        }
      }
    }
  }

  for answer, count in answers { Console.print("{answer}: {count}") }
  Console.print("The slowest hint took {slowest}.")
  if slowest >= 1s { panic("a hint has to come within a second") }
}
