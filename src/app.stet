// The state of a sitting, and what the player can do to it.
import ./book { Puzzle }
import ./chapters { PageNumber, chapter, page_count }
import ./delve
import ./grid { Direction, Spot }
import ./guide
import ./hints
import ./news
import ./page { Move, Page }
import ./parchment { Age }
import ./rules

// The page's solution, played out on a copy of its own.
pub data Replay { page: Page, moves_shown: Size = 0 }

pub type Mode = playing | reading_help | watching(Replay) | asking_to_quit

// How the map is shown: as it lies, with each cell's age marked, or with one age held to the light.
pub type MapView = surface | ages | against_light(Age)

// What the next p does. A way holds the moves that are still to play.
type NextHint = answer | take_back(Size) | light(List<Move>) | play_turn(List<Move>)

pub type App {
  pub readonly seed: u32,
  pub readonly number: PageNumber,
  puzzle: Puzzle,
  pub readonly page: Page,
  // The page before each move that took a turn, oldest first. A whole delve is one move.
  past: List<Page> = [],
  pub readonly news: Text,
  pub readonly view: MapView = :surface,
  pub readonly mode: Mode = :playing,
  next_hint: NextHint = :answer,
  pub readonly lit: Spot? = none,
}

pub fn App.open(seed: u32, number: PageNumber) -> App {
  claim result.seed == seed and result.number == number
  claim result.page == book.make_puzzle(seed, number).page

  App.new(seed, number, book.make_puzzle(seed, number))
}

pub fn App.new(seed: u32, number: PageNumber, take puzzle: Puzzle) -> App {
  App { seed, number, page: puzzle.page, puzzle, news: chapter(number).opening }
}

pub fn App.play(edit self, move: Move) {
  // Every move that does more than change her facing can be taken back.
  claim @past == old @past + [old @page]
    or (@past == old @past and is_same_but_facing(old @page, @page))

  // Undo has one step to take back for each turn, and none for a move that took no time.
  claim (@past.size > (old @past).size) == rules.report_of(old @page, move).takes_time()

  before = @page
  report = @page.play(move)

  // On a page that's over the news stays, unless it's a hint's promise about the next p.
  if report != :refused(:page_over) or @next_hint is not :answer {
    @news = news.after_move(before, report, @page)
  }

  if report.takes_time() { @past.push(before) }
  if report is :scraped or @page.outcome is not :walking { @lit = none }
  @next_hint = :answer
}

spec fn is_same_but_facing(before: Page, after: Page) -> Bool {
  after.parchment == before.parchment
    and after.wear == before.wear
    and after.scrapes_left == before.scrapes_left
    and after.beasts == before.beasts
    and after.pilgrim == before.pilgrim
    and after.outcome == before.outcome
}

// Scrapes the cell ahead down to the map that's held to the light.
pub fn App.delve(edit self) {
  spec target = (old @page).pilgrim.next((old @page).facing)

  // It never wears a hole.
  claim every spot: Spot {
    if @page.wear.at(spot) == page.hole { (old @page).wear.at(spot) == page.hole }
  }

  // Only the cell that she faced is worn, and each layer is an ordinary scrape with its own turn.
  claim every spot: Spot {
    spent = (old @page).scrapes_left - @page.scrapes_left
    @page.wear.at(spot) == (old @page).wear.at(spot) + if target == spot { spent } else { 0 }
  }

  claim @page == after_scrapes(old @page, (old @page).scrapes_left - @page.scrapes_left)
  claim self
    == App { ..old self, page: @page, past: @past, news: @news, next_hint: :answer, lit: @lit }

  // One u takes it all back. If it's refused, it changes nothing and adds nothing to undo.
  claim if @view is :against_light(age)
      and target is some(spot)
      and rules.can_delve(old @page, spot, age) {
    @page.scrapes_left < (old @page).scrapes_left
      and rules.is_delve_over(@page, spot, age)
      and @past == old @past + [old @page]
  } else {
    @page == old @page and @past == old @past
  }

  if @page.outcome is not :walking { return @play(:scrape) }

  held = if @view is :against_light(age) { age } else { none }
  planned = delve.plan(@page, held) catch refusal {
    (@news, @next_hint) = (news.of_refused_delve(@page, refusal), :answer)
    return
  }

  moves_before = @past.size
  while planned.goes_on(@page) {
    invariant @page == after_scrapes(old @page, (old @page).scrapes_left - @page.scrapes_left)
    invariant @page.wear.at(planned.spot) <= Int(planned.age)
    invariant @page.outcome is :walking | :caught
    invariant if @page.scrapes_left == (old @page).scrapes_left {
      self == old self
    } else {
      @next_hint == :answer
        and @past.size > moves_before
        and @past[..moves_before + 1] == old @past + [old @page]
    }

    @play(:scrape)
  }

  @past.truncate(moves_before + 1)  // One u takes back every layer.
}

// The page after this many presses of Space.
spec fn after_scrapes(page: Page, count: Int) -> Page {
  decreases count

  if count <= 0 { return page }

  var scraped = after_scrapes(page, count - 1)
  _ = scraped.play(:scrape)
  scraped
}

pub fn App.undo(edit self) {
  claim if (old @past).is_empty() {
    @page == old @page and @past.is_empty()
  } else {
    @past + [@page] == old @past
  }

  (@next_hint, @lit) = (:answer, none)
  if @past.pop() is some(before) {
    (@page, @news) = (before, "She takes a move back.")
  } else {
    @news = "There's no move to take back."
  }
}

// This can be taken back too, so a slip of the finger loses nothing.
pub fn App.restart(edit self) {
  claim @page == @puzzle.page
  claim @past == if @page == old @page { old @past } else { old @past + [old @page] }

  if @page != @puzzle.page { @past.push(replace(edit @page, @puzzle.page)) }
  @news = chapter(@number).opening
  (@next_hint, @lit) = (:answer, none)
}

// Tells more each time, until one of her own moves, an undo or a restart begins it again.
pub fn App.hint(edit self) {
  claim self
    == App { ..old self, page: @page, past: @past, news: @news, next_hint: @next_hint, lit: @lit }
  claim if (old @page).outcome == :arrived {
    self == old self
  } else {
    match old @next_hint {
      // An answer and a light are free.
      :answer | :light(_) => @page == old @page and @past == old @past
      // She goes back to a page that she was really on, and keeps the history before it.
      :take_back(count) => if 1 <= count <= (old @past).size {
        @past == (old @past)[..(old @past).size - count] and @page == (old @past)[@past.size]
      }
      // One u takes back whatever was played.
      :play_turn(_) => is_one_turn_on(old @past, old @page, @past, @page)
    }
  }

  if @page.outcome is :arrived { return }

  match copy @next_hint {
    :answer => @answer()
    :take_back(count) => for _ in 0..count { @undo() }
    :light(way) => {
      goal = hints.next_goal(@page, way)
      @news = news.of_goal(@page, goal, @would_be_caught(goal))
      (@lit, @next_hint) = (goal.spot(), :play_turn(way))
    }
    :play_turn(way) => @play_turn(way)
  }
}

spec fn is_one_turn_on(past: [Page], page: Page, new_past: [Page], new_page: Page) -> Bool {
  (new_past == past and is_same_but_facing(page, new_page))
    or (new_past.size == past.size + 1
      and new_past[..past.size] == past
      and is_put_back(page, new_page, new_past[past.size]))
}

// Undo puts everything exactly as it was before the turn, except that she faces a cell she scraped.
spec fn is_put_back(before: Page, after: Page, undone: Page) -> Bool {
  if after.scrapes_left == before.scrapes_left { return undone == before }

  is_same_but_facing(before, undone)
    and undone.pilgrim.next(undone.facing) is some(spot)
    and after.wear.at(spot) > before.wear.at(spot)
}

fn App.answer(edit self) {
  claim match @next_hint {
    :light(way) => guide.wins(@page, way)
    :take_back(count) => 1 <= count <= @past.size
    :answer | :play_turn(_) => false
  }

  verdict = hints.verdict(@puzzle, @page)
  @lit = none
  if verdict is :way(way) {
    (@news, @next_hint) = (news.way_found, :light(way))
  } else {
    count = hints.moves_to_take_back(@puzzle, @past)
    (@news, @next_hint) = (news.no_way(verdict is :lost, count), :take_back(count))
  }
}

// Whether the goal is beside her, and facing it and pressing x would get her caught. A way may
// dodge a beast first, or between two layers.
fn App.would_be_caught(self, goal: hints.Goal) -> Bool {
  :scrape(spot, age) = goal else return false
  towards =
    Direction.all.first_where(direction => @page.pilgrim.next(direction) == spot) else return false

  var trial = App { ..self, past: [], view: :against_light(age) }
  trial.play(:face(towards))
  trial.delve()
  trial.page.outcome is :caught
}

// Facing takes no time, so it goes with the move after it.
fn App.play_turn(edit self, way: [Move]) {
  claim is_one_turn_on(old @past, old @page, @past, @page)

  last = way.find_where(move => move is not :face(_)) else panic("a way ends with a step")
  (before, moves_before) = (@page, @past.size)
  for facing in way[..last] { @play(facing) }

  @play(way[last])

  // Undo takes the facing back too, unless it was towards a cell that she scraped.
  if way[last] is not :scrape { @past[moves_before] = before }

  if @page.outcome is :walking {
    rest = copy way[last + 1..]
    (@lit, @next_hint) = (hints.next_goal(@page, rest).spot(), :play_turn(rest))
  }
}

// Asking for the view that's already up lays the page down again.
pub fn App.study(edit self, view: MapView) {
  claim self == App { ..old self, view: @view }

  @view = if view == @view { :surface } else { view }
}

// Goes through the three older ages, and then lays the page down.
pub fn App.study_next(edit self) {
  claim self == App { ..old self, view: @view }

  depth = if @view is :against_light(age) { Int(age) } else { 0 }
  @view = if Age.all.get(depth + 1) is some(older) { :against_light(older) } else { :surface }
}

pub fn App.open_help(edit self) { @mode = :reading_help }

pub fn App.watch_route(edit self) {
  (@mode, @view) = (:watching(Replay { page: @puzzle.page }), :surface)
  @news = "This is the route that the page was drawn around."
}

pub fn App.advance_replay(edit self) {
  if edit @mode is :watching(replay) and @puzzle.solution.get(replay.moves_shown) is some(move) {
    _ = replay.page.play(move)
    replay.moves_shown += 1
  }
}

// Whether there's play to lose by quitting.
pub fn App.should_ask_to_quit(self) -> Bool { not @past.is_empty() and @page.outcome != :arrived }

pub fn App.ask_to_quit(edit self) {
  claim self == App { ..old self, mode: :asking_to_quit }

  @mode = :asking_to_quit
}

pub fn App.resume(edit self) {
  // Going back changes nothing else, but for the news after a replay.
  claim self == App { ..old self, mode: :playing, news: @news }
  claim @news == old @news or old @mode is :watching(_)

  if @mode is :watching(_) { @news = news.of_outcome(@page) }
  @mode = :playing
}

pub fn App.shown_page(self) -> read Page {
  if @mode is :watching(replay) { replay.page } else { @page }
}

pub fn App.is_book_finished(self) -> Bool { @page.outcome is :arrived and @number == page_count }

// Returns none once the book is finished.
pub fn App.page_to_win(self) -> PageNumber? {
  claim if result is some(number) {
    number == @number + if @page.outcome == :arrived { 1 } else { 0 }
  } else {
    @page.outcome == :arrived and @number == 7
  }

  if @page.outcome is :arrived { PageNumber.of(@number + 1) } else { @number }
}

// Does nothing until this page is won.
pub fn App.turn_page(edit self) {
  // It goes on in the same book, just as if that had been opened at the next page.
  claim if (old @page).outcome == :arrived and old @number < 7 {
    self == App.open(old @seed, old @number + 1)
  } else {
    self == old self
  }

  if @page.outcome is :arrived and @number < page_count { self = App.open(@seed, @number + 1) }
}
