// A slow model of the search for a way. It shares no code with the searches that it checks.
import /src/grid { Grid, Spot }
import /src/page { Beast, Depth, Page }
import /src/parchment { Age }
import ./sketch { after, move_for }

// Plays the page in every way, and returns the fewest scrapes that win it. Unless `reads_all`, she
// stays off any ground that's too faint to read at first.
pub fn cheapest_win(first: Page, reads_all: Bool) -> Int? {
  var waiting: List<Page> = [first], seen = Set<(Grid<Depth>, Spot, List<Beast>)>()
  var costs = List<Int>()
  while waiting.pop() is some(page) {
    if not reads_all and is_faint(first, page, page.pilgrim) { continue }
    if page.outcome == :arrived { costs.push(first.scrapes_left - page.scrapes_left) }
    if page.outcome != :walking or not seen.add((page.wear, page.pilgrim, page.beasts)) { continue }

    for keys in "w d s a . W_ D_ S_ A_".words() {
      entered = if move_for(keys.char_list()[0]) is :step(direction) {
        page.pilgrim.next(direction)
      } else {
        none
      }

      if not reads_all and entered is some(spot) and is_faint(first, page, spot) { continue }
      waiting.push(after(page, keys))
    }
  }

  costs.min()
}

// Whether what's now exposed there was too faint to read at first.
pub fn is_faint(first: Page, now: Page, spot: Spot) -> Bool {
  depth = Int(now.wear.at(spot))
  depth - first.wear.at(spot) > 1 and not first.parchment.has_heavy_ink(Age.all[depth], spot)
}
