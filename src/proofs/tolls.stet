// Why fair tolls can't be dodged: whatever move she makes, she has paid for the cell that it ends
// on.
part of tolls

// She has spent the toll of her cell since the page was `first`.
spec fn has_paid(tolls: Tolls, first: Page, now: Page) -> Bool {
  covers(tolls, first, now, now.pilgrim) and covers_wear(tolls, first, now)
}

spec fn spent(first: Page, now: Page) -> Int { first.scrapes_left - now.scrapes_left }

spec fn covers(tolls: Tolls, first: Page, now: Page, spot: Spot) -> Bool {
  tolls.on.at(spot) <= spent(first, now)
}

// For each cell that she has scraped, she has spent enough to get beside it and then to take those
// layers off. So it's no help to scrape a cell early, and come back to it by another way.
spec fn covers_wear(tolls: Tolls, first: Page, now: Page) -> Bool {
  every spot: Spot {
    layers = Int(now.wear.at(spot)) - first.wear.at(spot)
    layers == 0 or (layers > 0 and tolls.beside.at(spot) + layers <= spent(first, now))
  }
}

// What this requires of `after` is what `Page.play` claims.
proof fn pays_for_move(tolls: Tolls, first: Page, before: Page, move: Move, after: Page) {
  require is_fair(tolls, first) and has_paid(tolls, first, before)
  require before.parchment == first.parchment and after.parchment == first.parchment
  require after.pilgrim == rules.stance_after(before, move, after.wear).spot
  require spent(before, after) == if rules.report_of(before, move) == :scraped { 1 } else { 0 }
  require every spot: Spot {
    is_scraped =
      rules.report_of(before, move) == :scraped and before.pilgrim.next(before.facing) == spot
    after.wear.at(spot) == before.wear.at(spot) + if is_scraped { 1 } else { 0 }
  }

  claim has_paid(tolls, first, after)

  // She only scrapes a cell that she has paid to stand beside.
  prove is_fair_beside(tolls, before.pilgrim, before.facing)

  if move is :step(facing) {
    stepped = Stance { spot: rules.end_of_step(before, facing), facing }
    pays_for_step(tolls, first, before, before.pilgrim, facing)
    pays_for_ride(tolls, first, after, stepped, grid.cell_count)
  } else {
    stayed = Stance { spot: before.pilgrim, facing: before.facing }
    pays_for_ride(tolls, first, after, stayed, grid.cell_count)
  }
}

// She has paid for any open ground beside her, and for the far end of an open door there.
proof fn pays_for_step(tolls: Tolls, first: Page, now: Page, from: Spot, direction: Direction) {
  require is_fair(tolls, first) and covers_wear(tolls, first, now)
  require covers(tolls, first, now, from)
  claim if from.next(direction) is some(to)
      and rules.on_top(first.parchment, now.wear, to) is some(ground)
      and ground.bears_pilgrim() {
    covers(tolls, first, now, to)
  }

  claim if from.next(direction) is some(to)
      and rules.on_top(first.parchment, now.wear, to) is some(:door(twin))
      and now.wear.at(twin) == now.wear.at(to)
      and rules.on_top(first.parchment, now.wear, twin) == :door(to) {
    covers(tolls, first, now, twin)
  }
}

proof fn pays_for_ride(tolls: Tolls, first: Page, now: Page, from: Stance, cells: Int) {
  require is_fair(tolls, first) and covers_wear(tolls, first, now)
  require covers(tolls, first, now, from.spot)
  claim covers(tolls, first, now, carried(first.parchment, now.wear, from, cells).spot)
  decreases cells

  if cells > 0
      and rules.on_top(first.parchment, now.wear, from.spot) is some(:river(flow))
      and from.spot.next(flow) is some(next)
      and rules.on_top(first.parchment, now.wear, next) is some(:river(_)) {
    // A river only carries her onto open ground beside her, as a step would.
    pays_for_step(tolls, first, now, from.spot, flow)
    pays_for_ride(tolls, first, now, Stance { spot: next, facing: flow }, cells - 1)
  }
}
