# The Scraped Map

A puzzle for the terminal. A small inked pilgrim is stranded on a parchment that holds four maps,
one over another. Study the traces that show through, scrape down to an older road, river or door,
and lead her to the shrine before her scrapes run out. Scrape a cell too often and you wear a hole
in the page. Uncover a beast and it wakes. A book has seven pages, and is new each time.

## Running it

    stet build
    tmp/main                      # a new book
    tmp/main --seed 21 --page 4   # a page of the book whose seed is shown at the top right

It needs a terminal of at least 80 by 24. With 256 colors or more, each age has paper of its own
tint, and on any terminal t marks the ages with letters. Nothing is saved, so quitting or Ctrl-C
prints the options that bring you back to the page that's still to be won, as in
`To come back: --seed 21 --page 4`.

| Key | What it does |
|-|-|
| Arrows, WASD or HJKL | Walk, or face what's in her way. With Shift, turn without walking |
| Space | Scrape one layer off the cell that she faces |
| 1, 2, 3 or Tab | Hold an older map to the light. 0 or Esc lays the page down |
| x | Scrape the cell that she faces down to the map that's held to the light |
| t | Mark each cell's age: k for the Kings', m the Monks', g the Giants', a blank the Surveyors' |
| . | Wait a turn |
| u or Backspace, r | Take a move back, start the page again |
| p | Ask for a hint, which tells more each time |
| v | Watch the route that the page was drawn around |
| Enter | Turn a page that's won |
| ? | Show the rules |
| q | Quit. If there's a move to take back and the page isn't won, it asks first, and y quits |

## Scraping down to a map

Hold an older map to the light, and x scrapes the cell ahead down to it, even if its ground there is
impassable or too faint to read. It never wears a hole. Each layer costs one scrape and takes one
turn, so the beasts move meanwhile. The map stays up, and one u takes back the whole x.

x is refused, at no cost, if no older map is held up, if Space would be refused, if that map is
already exposed there or gone, or if she has too few scrapes to reach it. It stops short if a beast
wakes on the cell, springs onto it or catches her, or if a river carries her away from it. She then
pays only for the layers that came off, and the news is the last one's. For hints, an x is one move,
and counts as a scrape.

## Hints

Hints are free. The first p says one of three things:
- `The shrine can still be reached.` It found a way from where she stands, over ground that's
  exposed or shown by the traces. A second p lights the next cell to scrape, or the shrine if
  there's none, and each further p plays one turn of the way.
- `This page can't be won from here.` That's certain, even by ink that's too faint to read.
- `No way is known from here.` It could show neither.

The last two say how many moves to take back, and a second p takes them back. Any move, undo or
restart of your own begins the count again. So from anywhere, p alone wins the page.

The light says what to scrape, not when or from which side. If the second p lights a cell beside
her, and scraping straight down to its map right now would get her caught, the news warns of that,
and further p's show how it's done. It warns only of this catch: not of one from another side or in
a later turn, nor of a scrape that would leave her no way.

On v's route, the way is the rest of that route. Elsewhere a search tries the cheapest ways first.
It gives up after 10,000 positions, and each time that it measures the distances over a newly
scraped page counts as 60 of those. The limit is on work and not time, so the same keys bring the
same hints.

slow/hints.stet draws 16,800 sittings from 400 books. Each follows the route for a while, and then
makes up to 12 random moves, a quarter of them scrapes. Of the 16,620 that hadn't won by then, 75.6%
could still reach the shrine, 22.4% couldn't win, and for 2.0% no way was known. The slowest hint
took 0.3 s, even after 5,000 more steps in those last ones.

## How far it can be trusted

**Proved,** for every page and every move. The proofs cover the game's rules and what it works out.
They stop short of the keys and the screen, so what each key does, what's drawn, and the words and
numbers in a message are only tested. It also isn't proved that the game never crashes.

Moves:
- A scrape takes exactly one layer off the cell ahead and costs exactly one. No other move wears
  the page or spends the allowance. While the page is in play, a scrape is refused only at the
  page's edge, at a beast that's awake, or when she has none left.
- A step takes her one cell that way. While the page is in play, it's refused only at the edge, at
  ground that she can't cross, against a river's flow or at a beast that's awake. A door takes her
  to its twin exactly when both ends are exposed, on the same map.
- An exposed river carries her until the next cell isn't exposed river of its age, if the river
  has an end. That every river in a book has one is only tested.
- She never stands in a lake, a forest, a crag, a wall or a hole.
- In a turn she acts, then a river carries her, and then the beasts move. Facing another way takes
  no turn, and nor does a refused move.
- A covered beast stays put. An exposed one crouches, and in its next turn springs one cell closer
  to her if it can, the longer way first, and only onto free, exposed, dry land of its own age.
  She's caught exactly when a beast is awake on her cell.
- A page is spoiled exactly when it has a hole. A step onto the shrine wins it, and nothing else
  does.
- Undo brings back the page exactly as it was before her last step, scrape, wait or x, or before a
  restart that changed it.

Scraping down with x:
- x never wears a hole. It wears only the cell that she faced, and leaves the page just as that many
  scrapes would. The map stays up.
- It goes down to the map that's held up and no further. It stops short only if she's caught, a
  beast is awake on the cell or she no longer faces it.
- It scrapes exactly when a map is held up, a scrape wouldn't be refused, that map is under the cell
  and she has the scrapes to reach it. One undo then brings back the page as it was before the x.
  A refused x leaves the page and the undo history alone.

Looking, and turning the page:
- What can be read of a covered cell is what's really there. That's the next layer down and any
  heavy ink below it, with any beast asleep on them.
- With the ages marked, each cell but hers, a hole or an awake beast's gets the mark of the map
  that's exposed there.
- Holding a map to the light, marking the ages, and the question about quitting leave the page and
  the undo history alone. That the help and the replay do so too is only tested.
- A page turns only once it's won, and then to the next page of the same book.
- The page to come back to is the one in play, or the next if that's won. There's none only when
  page 7 is won.

Hints:
- When a hint finds that a page can't be won, no moves win it. It always finds so after a hole or a
  catch.
- Going back as many moves as a hint works out leads to where it finds a way, or to the page's
  start. With one fewer it finds none. That needn't be the fewest moves that would do. It's only
  tested that p takes back that many, and that it always finds a way at the start.
- A hint's answer or light leaves the page and the undo history alone. Its taking back brings back
  an earlier page exactly. A turn that it plays is at most one move to take back. Undoing that
  brings back the page exactly as it was before the p, except that after a scrape she faces the
  scraped cell.
- p never changes the view, and does nothing on a page that's won.

**Checked each time a page is made,** and the page is thrown away if it fails:
- Its route is played through, beasts and all, and has to win within the allowance.
- It can't be won without scraping, or with more scrapes left than that page is meant to spare.
  It's proved that if a page passes this check, no list of moves does so. That the route spends
  exactly the rest, and so is a cheapest way, is only tested.

**Checked each time a hint finds a way,** which is thrown away if it fails: it's played through, and
has to win, with each move leaving her on ground that could be read when p was pressed.

**Only tested:**
- What's drawn. The tests read the marks of every cell off the screen in all five views, with the
  surface's colors and the margin, and compare them with the parchment. They do so on random pages
  and on each page of one book. Others show that only twin doors share both a number and an age, as
  the help says. One page's age marks are also read from the program's output, with no color, 256
  colors and full color.
- That all of the route's ground shows from the start, that all four maps have the shrine in one
  place, and that a good page is found quickly.
- When q asks, and that the options printed on quitting are read back as that seed and page.
- That p alone wins from anywhere, that its turns are her ordinary moves, which cell it lights, and
  when the count begins again.
- That the light warns exactly when scraping straight down would get her caught. On small random
  pages full of beasts, each light is compared with doing what it says.
- That a hint says that the page can't be won whenever the scrapes are too few, and that its way is
  as cheap as can be. On small random pages, its answers are compared with playing in every way.
- Which refusal x gives, that its news is its last layer's, and that it puts out a lit cell unless
  it's refused. On random pages, x is compared with counting presses of Space.
- That the news says a beast wakes exactly when a scrape uncovered a sleeper and the page is still
  in play. On random pages, it's compared with where the beasts were.
- The rest of the news, the help, and that each key makes its own move and no other. test/run.stet
  plays a whole book in the built program, and times a hint and an x after 5,000 moves.

## Where things are

| In src/ | |
|-|-|
| grid, parchment, page, traces | The rules |
| delve | When x may scrape down to a map, and when it stops |
| rules | A turn and a delve, stated again for the claims that judge page and app |
| tolls, proofs/tolls | The check that a page can't be won cheaply, and its proof |
| landscape, route, shortcuts, guide | Draw four maps, lay a route, close cheaper ways, and find the moves |
| chapters, book | What each page asks, and making it |
| bearings, ways, hints | How far the shrine seems, the search for a way, and what a hint says |
| app, news, ink, screen, view, main | The sitting, its words, its look and its keys |
