import ./testing/sketch { after, at, sketch }

fn readings(page: Page) -> List<Reading> { Age.all.map(age => reading(page, age, at(1, 0))) }

test "each scrape brings one more map into view" {
  page = sketch([".~", "^#", "^o", "^="])
  expect readings(page) == [:exposed(:lake), :faint(:wall), :illegible, :illegible]
  expect readings(after(page, "_"))
    == [:scraped_away, :exposed(:wall), :faint(:orchard), :illegible]
  expect readings(after(page, "____")).all(each_age => each_age == :scraped_away)
}

test "a sleeper shows before the scrape that would wake it" {
  page = sketch([".~", "^#", "^B"])
  expect sleeper(page, :monks, at(1, 0)) is none
  expect sleeper(after(page, "_"), :monks, at(1, 0)) is not none
  expect sleeper(after(page, "__"), :monks, at(1, 0)) is none
}
