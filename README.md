# The Scraped Map

A puzzle for the terminal. A small inked pilgrim is stranded on a parchment that holds four maps,
one over another. Study the traces that show through, scrape down to an older road, river or door,
and lead her to the shrine before her scrapes run out. Scrape a cell too often and you wear a hole
in the page. Uncover a beast and it wakes. A book has seven pages, and is new each time.

## Running it

    stet build
    tmp/main                      # a new book
    tmp/main --seed 21 --page 4   # a page of the book whose seed is shown at the top right

It needs a terminal of at least 80 by 24. With 256 colors or more, each age has paper of its own
tint. Nothing is saved, so note the seed and the page if you want to come back.

| Key | What it does |
|-|-|
| Arrows, WASD or HJKL | Walk, or face what's in her way. With Shift, turn without walking |
| Space | Scrape one layer off the cell that she faces |
| 1, 2, 3 or Tab | Hold an older map to the light. 0 or Esc lays the page down |
| . | Wait a turn |
| u or Backspace, r | Take a move back, start the page again |
| v | Watch the route that the page was drawn around |
| Enter | Turn a page that's won |
| ?, q | Show the rules, quit |

## How far it can be trusted

**Proved,** for every page and every move:
- A scrape takes exactly one layer off the cell ahead and costs exactly one. No other move wears
  the page or spends the allowance. While the page is in play, a scrape is refused only at its edge,
  at a beast that's awake, or when none are left.
- A page with a hole is lost, and only a hole tears it. A page is won only at the shrine.
- In a turn, a beast stays put or goes one step between two exposed cells of its own age. It
  catches her only on ground of that age.
- She never stands in a lake, a forest, a crag, a wall or a hole.
- What can be read of a covered cell is what's really there, and the next layer down can always be
  read. Drawing it on the screen is only tested.
- Every move that does more than turn her is recorded, and undo brings back exactly the page that
  was recorded last.

**Checked each time a page is made:** its route is played through, beasts and all, and the page is
only used if that wins it within the allowance. That a good page is found quickly is only tested.

**Only tested:** walking, where rivers and doors take her, and which way a beast chooses to go; that
no page can be won without scraping, or for less than its route costs; that all of the route's
ground shows from the start; and the keys and the screen. test/run.stet plays a whole book in the
built program.

## Where things are

| In src/ | |
|-|-|
| grid, parchment, page, traces | The rules |
| landscape, route, shortcuts, guide | Draw four maps, lay a route, close cheaper ways, and find the moves |
| chapters, book | What each page asks, and making it |
| app, news, ink, screen, view, main | The sitting, its words, its look and its keys |
