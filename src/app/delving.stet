// What x does to a sitting. delve.stet has its rules.
part of app

// Scrapes the cell ahead down to the map that's held to the light.
pub fn App.delve(edit self) {
  spec target = (old @page).pilgrim.next((old @page).facing)

  // It never wears a hole.
  claim every spot: Spot {
    if @page.wear.at(spot) == page.hole { (old @page).wear.at(spot) == page.hole }
  }

  // Only the cell that she faced is worn, and each layer is an ordinary scrape with its own turn.
  claim every spot: Spot {
    spent = (old @page).scrapes_left - @page.scrapes_left
    @page.wear.at(spot) == (old @page).wear.at(spot) + if target == spot { spent } else { 0 }
  }

  claim @page == after_scrapes(old @page, (old @page).scrapes_left - @page.scrapes_left)
  claim self
    == App { ..old self, page: @page, past: @past, news: @news, next_hint: :answer, lit: @lit }

  // One u takes it all back. If it's refused, it changes nothing and adds nothing to undo.
  claim if @view is :against_light(age)
      and target is some(spot)
      and rules.can_delve(old @page, spot, age) {
    @page.scrapes_left < (old @page).scrapes_left
      and rules.is_delve_over(@page, spot, age)
      and @past == old @past + [old @page]
  } else {
    @page == old @page and @past == old @past
  }

  if @page.outcome is not :walking { return @play(:scrape) }

  held = if @view is :against_light(age) { age } else { none }
  planned = delve.plan(@page, held) catch refusal {
    @reset_hint(:other_move)
    @news = news.of_refused_delve(@page, refusal)
    return
  }

  moves_before = @past.size
  while planned.goes_on(@page) {
    invariant @page == after_scrapes(old @page, (old @page).scrapes_left - @page.scrapes_left)
    invariant @page.wear.at(planned.spot) <= Int(planned.age)
    invariant @page.outcome is :walking | :caught
    invariant if @page.scrapes_left == (old @page).scrapes_left {
      self == old self
    } else {
      @next_hint == :answer
        and @past.size > moves_before
        and @past[..moves_before + 1] == old @past + [old @page]
    }

    @play(:scrape)
  }

  @past.truncate(moves_before + 1)  // One u takes back every layer.
}

// The page after this many presses of Space.
spec fn after_scrapes(page: Page, count: Int) -> Page {
  decreases count

  if count <= 0 { return page }

  var scraped = after_scrapes(page, count - 1)
  _ = scraped.play(:scrape)
  scraped
}
