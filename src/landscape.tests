test "a line runs unbroken to the edge, and never touches itself" (seed: u32, heading: Direction) {
  var rng = random.new(seed)
  line = wander(edit rng, any_spot(edit rng), heading, max_swerve: 5)
  expect line[line.size - 1].next(heading) is none
  for i, spot in line {
    for j in 0..i { expect (spot.distance(line[j]) <= 1) == (j == i - 1) }
  }
}

test "the four maps differ, and none is worn through" (seed: u32) {
  var rng = random.new(seed)
  land = Landscape.new(edit rng)
  expect grid.all_spots.all(spot => land.wear.at(spot) < page.hole)
  for older in Age.all[1..] {
    newer = Age.all[Int(older) - 1]
    differences = grid.all_spots.count(
      spot => land.parchment.terrain(older, spot) != land.parchment.terrain(newer, spot)
    )
    expect differences > grid.cell_count / 5
  }
}
