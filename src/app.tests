test "undoing retraces any play exactly" (
  seed: u32,
  number: PageNumber,
  lead: u8,
  moves: List<Move>,
) {
  var app = App.open(seed, number), earlier = List<Page>()

  // Random moves seldom get far, so they begin somewhere along the solution.
  for move in app.puzzle.solution.first_items(lead) + moves {
    var alone = copy app.page
    if alone.play(move) is :walked | :used_door | :scraped | :waited { earlier.push(app.page) }
    app.play(move)
    expect app.page == alone
  }

  for page in reverse earlier {
    app.undo()
    expect app.page == page
  }

  expect app.past.is_empty()
}
