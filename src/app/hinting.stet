// The course of a hint: what each p does to a sitting. hints.stet works out what there is to say.
part of app

// What the next p does. A way holds the moves that are still to play.
type NextHint = answer | take_back(Size) | light(List<Move>) | play_turn(List<Move>)

// What begins the count of p's again. A scrape or an x that's refused is an `other_move`.
table Reset    | keeps_light: Bool {
  scrape       | false
  other_move   | true
  undo         | false
  restart      | false
  first_answer | false
}

// Begins the count again. The page's end puts the light out too, so a move calls this after it has
// changed the page, and before it gives its own news.
fn App.reset_hint(edit self, cause: Reset) {
  // The news may say what another p would do, which no longer holds.
  if @next_hint is not :answer { @news = news.of_outcome(@page) }

  @next_hint = :answer
  if not cause.keeps_light or @page.outcome is not :walking { @lit = none }
}

// Tells more each time, until the count begins again.
pub fn App.hint(edit self) {
  claim self
    == App { ..old self, page: @page, past: @past, news: @news, next_hint: @next_hint, lit: @lit }
  claim if (old @page).outcome == :arrived {
    self == old self
  } else {
    match old @next_hint {
      // An answer and a light are free.
      :answer | :light(_) => @page == old @page and @past == old @past
      // She goes back to a page that she was really on, and keeps the history before it.
      :take_back(count) => if 1 <= count <= (old @past).size {
        @past == (old @past)[..(old @past).size - count] and @page == (old @past)[@past.size]
      }
      // One u takes back whatever was played.
      :play_turn(_) => is_one_turn_on(old @past, old @page, @past, @page)
    }
  }

  if @page.outcome is :arrived { return }

  match copy @next_hint {
    :answer => @answer()
    :take_back(count) => for _ in 0..count { @undo() }
    :light(way) => @light(way)
    :play_turn(way) => @play_turn(way)
  }
}

spec fn is_one_turn_on(past: [Page], page: Page, new_past: [Page], new_page: Page) -> Bool {
  (new_past == past and is_same_but_facing(page, new_page))
    or (new_past.size == past.size + 1
      and new_past[..past.size] == past
      and is_put_back(page, new_page, new_past[past.size]))
}

// Undo puts everything exactly as it was before the turn, except that she faces a cell she scraped.
spec fn is_put_back(before: Page, after: Page, undone: Page) -> Bool {
  if after.scrapes_left == before.scrapes_left { return undone == before }

  is_same_but_facing(before, undone)
    and undone.pilgrim.next(undone.facing) is some(spot)
    and after.wear.at(spot) > before.wear.at(spot)
}

fn App.answer(edit self) {
  claim match @next_hint {
    :light(way) => guide.wins(@page, way)
    :take_back(count) => 1 <= count <= @past.size
    :answer | :play_turn(_) => false
  }

  verdict = hints.verdict(@puzzle, @page)
  @reset_hint(:first_answer)
  if verdict is :way(way) {
    (@news, @next_hint) = (news.way_found, :light(way))
  } else {
    count = hints.moves_to_take_back(@puzzle, @past)
    (@news, @next_hint) = (news.no_way(verdict is :lost, count), :take_back(count))
  }
}

// A way may dodge a beast first, or between two layers, so the light alone can be bad advice.
fn App.light(edit self, way: [Move]) {
  goal = hints.next_goal(@page, way)
  needs_warning = goal is :scrape(spot, age) and delve.would_be_caught(@page, spot, age)
  @news = news.of_goal(@page, goal, needs_warning)
  (@lit, @next_hint) = (goal.spot(), :play_turn(way))
}

// Facing takes no time, so it goes with the move after it.
fn App.play_turn(edit self, way: [Move]) {
  claim is_one_turn_on(old @past, old @page, @past, @page)

  last = way.find_where(move => move is not :face(_)) else panic("a way ends with a step")
  before = @page
  for facing in way[..last] { _ = @page.play(facing) }

  faced = @page
  report = @page.play(way[last])

  // Undo takes the facing back too, unless it was towards a cell that she scraped.
  undo_to = if report is :scraped { faced } else { before }
  @end_move(report, news.after_move(faced, report, @page), undo_to)

  if @page.outcome is :walking {
    rest = copy way[last + 1..]
    (@lit, @next_hint) = (hints.next_goal(@page, rest).spot(), :play_turn(rest))
  }
}
