// What x does to a sitting. delve.stet has its rules.
part of app

// Scrapes the cell ahead down to the map that's held to the light.
pub fn App.delve(edit self) {
  spec target = (old @page).pilgrim.next((old @page).facing)

  // It never wears a hole.
  claim every spot: Spot {
    if @page.wear.at(spot) == page.hole { (old @page).wear.at(spot) == page.hole }
  }

  // Only the cell that she faced is worn, and each layer is an ordinary scrape with its own turn.
  claim every spot: Spot {
    spent = (old @page).scrapes_left - @page.scrapes_left
    @page.wear.at(spot) == (old @page).wear.at(spot) + if target == spot { spent } else { 0 }
  }

  claim @page == delve.after_scrapes(old @page, (old @page).scrapes_left - @page.scrapes_left)
  claim self
    == App { ..old self, page: @page, past: @past, news: @news, next_hint: :answer, lit: @lit }

  // One u takes it all back. If it's refused, it changes nothing and adds nothing to undo.
  claim if @view is :against_light(age)
      and target is some(spot)
      and rules.can_delve(old @page, spot, age) {
    @page.scrapes_left < (old @page).scrapes_left
      and rules.is_delve_over(@page, spot, age)
      and @past == old @past + [old @page]
  } else {
    @page == old @page and @past == old @past
  }

  if @page.outcome is not :walking { return @play(:scrape) }

  held = if @view is :against_light(age) { age } else { none }
  planned = delve.plan(@page, held) catch refusal {
    @reset_hint(:other_move)
    @news = news.of_refused_delve(@page, refusal)
    return
  }

  before = @page
  before_last = planned.carry_out(edit @page)
  @end_move(:scraped, news.after_move(before_last, :scraped, @page), undo_to: before)
}
