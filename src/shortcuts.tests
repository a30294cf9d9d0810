import ./testing/sketch { at, sketch }

fn cheapest_cost(maps: [Str], worn: Str = "") -> Int? {
  page = sketch(maps, worn)
  land = Landscape { parchment: page.parchment, wear: page.wear, wilds: page.parchment }
  (try cheaper_path(land, at(0, 0), 99))[0].cost
}

test "a long path round is cheaper than a scrape" {
  expect cheapest_cost([".~+/...", "^="]) == 0
  expect cheapest_cost([".~+/.~.", "^="]) == 1
}

test "a cell costs the layers that are left over its newest open ground" {
  expect cheapest_cost([".~+", "^#", "^=", "^="]) == 2
  expect cheapest_cost([".~+", "^#", "^=", "^="], worn: "01") == 1
  expect cheapest_cost(["..+"], worn: "01") is none
}

test "a door is a path, if its twin is exposed" {
  expect cheapest_cost([".#^^+", "^D^D"], worn: "0001") == 1
  expect cheapest_cost([".#^^+", "^D^D"]) is none
}

test "closing the shortcuts leaves the route as the cheapest path" {
  var closed = 0
  for seed in 0..20 {
    var rng = random.new(seed)
    var land = Landscape.new(edit rng)
    crossings = [
      route.Crossing { feature: :road, age: :kings },
      route.Crossing { feature: :door, age: :monks },
    ]
    planned = route.lay(edit rng, edit land, crossings) else panic("any line has room for these")
    if not close(edit rng, edit land, planned) { continue }

    closed += 1
    expect cheaper_path(land, planned.start(), 99) is some(path)
      and path[0].cost == planned.scrapes().size
  }

  expect closed >= 10
}
