import ./guide
import ./page { Page }

test "each feature of each older age can be followed to the shrine" (seed: u32) {
  crossing = Crossing { feature: each(Feature.all), age: each(Age.kings, Age.monks, Age.giants) }
  var rng = random.new(seed)
  var land = Landscape.new(edit rng)
  route = lay(edit rng, edit land, [crossing]) else panic("any line has room for one crossing")
  expect route.footholds.any(
    hold => hold.age == crossing.age and (hold.worn < Int(hold.age) or hold.has_beast)
  )
  expect route.beasts().size == if crossing.feature is :lair | :den { 1 } else { 0 }

  for hold in route.footholds {
    expect land.wear.at(hold.spot) == hold.worn
    expect Age.all.find_where(age => land.parchment.terrain(age, hold.spot).bears_pilgrim())
      == Int(hold.age)
  }

  page = Page.new(land.parchment, land.wear, [], route.start(), route.scrapes().size)
  expect guide.find_moves(page, route.scrapes()) is not none
}

test "a line with no room for the crossings is refused" {
  var rng = random.new(1)
  var land = Landscape.new(edit rng)
  expect lay(edit rng, edit land, List.filled(12, Crossing { feature: :river, age: :kings }))
    is none
}
