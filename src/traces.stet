// What the player can make out of the maps that are still covered.
import ./grid { Spot }
import ./page { Beast, Page }
import ./parchment { Age, Terrain }

pub type Reading = scraped_away | illegible | faint(Terrain) | exposed(Terrain)

// All ink shows through one layer, and heavy ink through any number.
pub fn reading(page: Page, age: Age, spot: Spot) -> Reading {
  // A trace never lies: it's what she would find by scraping down to it.
  claim if result is :faint(terrain) | :exposed(terrain) {
    terrain == page.parchment.terrain(age, spot)
  }

  claim (result is :exposed(_)) == (page.wear.at(spot) == Int(age))
  claim (result is :scraped_away) == (page.wear.at(spot) > Int(age))
  claim if page.wear.at(spot) + 1 == Int(age) { result is :faint(_) }
  claim if page.wear.at(spot) + 1 < Int(age) {
    (result is :faint(_)) == page.parchment.has_heavy_ink(age, spot)
  }

  layers_over = Int(age) - page.wear.at(spot)
  terrain = page.parchment.terrain(age, spot)
  match layers_over {
    0 => :exposed(terrain)
    _ if layers_over < 0 => :scraped_away
    _ if layers_over == 1 or page.parchment.has_heavy_ink(age, spot) => :faint(terrain)
    else => :illegible
  }
}

// Whether the player can tell what this map has there.
pub fn shows(page: Page, age: Age, spot: Spot) -> Bool {
  reading(page, age, spot) is :faint(_) | :exposed(_)
}

// A sleeping beast shows wherever the ground that it lies on does, so it never takes her unawares.
pub fn sleeper(page: Page, age: Age, spot: Spot) -> Beast? {
  claim if result is some(beast) {
    page.beasts.has(beast) and beast.spot == spot and beast.age == age
  }

  claim (result is not none)
    == (reading(page, age, spot) is :faint(_)
      and any beast in page.beasts { beast.spot == spot and beast.age == age })

  if reading(page, age, spot) is not :faint(_) { return none }
  page.beast_at(age, spot)
}
