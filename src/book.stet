// Makes the pages of a book.
import random
import ./grid { Spot }
import ./landscape { Landscape }
import ./page { Page }
import ./parchment { Age }

// Nothing makes sure yet that this page can be won.
pub fn make_page(seed: u32) -> Page {
  var rng = random.new(seed)
  var land = Landscape.new(edit rng)
  (start, shrine) = (Spot { x: 1, y: 8 }, Spot { x: grid.width - 2, y: 8 })
  for age in Age.all {
    land.cover(age, [start], :meadow)
    land.cover(age, [shrine], :shrine)
  }

  Page.new(land.parchment, land.wear, [], start, 30)
}
