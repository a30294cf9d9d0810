# The Scraped Map

The Scraped Map is a puzzle for the terminal. A small inked pilgrim is stranded on a parchment that
holds four maps, one over another. You study the traces that show through, scrape down to an older
road, river or door, and lead her to the shrine with the few scrapes that she has. A book has seven
pages, and is new each time unless you give its seed, which is shown at the top right.

## A first few moves

You need a terminal of at least 80 by 24. Build the game, and open page 4 of the book with seed 21:

    stet build
    tmp/main --seed 21 --page 4

The pilgrim is the `@` at the lower left, and the shrine is the `†` on the right. Press `d`, `d` and
`s`. She now faces a crag with the trace of a door in it, `/∩`, and that corner of the map shows:

    . . . ↓~/\▒▒∩2. .
    . . . .╚.═▒▒▒▒. .
    . . . . . /\. . .
    /\. . @▾. ↓~/\. ≈
    /\. . /∩. ↓≈/\/\≈

Press Space. The crag becomes `∩2`, her scrapes go from 18 to 17, and the news below the map says
`She uncovers the Kings' door.` Press `s`, and she comes out at the other `∩2`, with the news
`She steps through the door, and out of its twin.`

Press `q` and then `y` to quit. Nothing is saved, so the game prints the options that bring you back
to the page that's still to be won: `To come back: --seed 21 --page 4`. Run `tmp/main` with no
options to begin a new book.

## How to play

| Key | What it does |
|-|-|
| Arrows, WASD or HJKL | Walk, or face what's in her way. With Shift, face without walking |
| Space | Scrape one layer off the cell that she faces |
| 1, 2, 3 or Tab | Hold an older map to the light. 0 or Esc lays the page down |
| x | Scrape the cell that she faces down to the map that's held to the light |
| t | Mark each cell's age: k for the Kings', m the Monks', g the Giants', a blank the Surveyors' |
| . | Wait a turn |
| u or Backspace | Take a move back |
| r | Start the page again |
| p | Ask for a hint, which tells more each time |
| v | Watch the route that the page was drawn around |
| Enter | Turn a page that's won |
| ? | Show the rules |
| q | Quit. If there's a move to take back and the page isn't won, it asks first, and y quits |

**The maps.** The Surveyors' map is on top, and under it are the Kings', the Monks' and the Giants'.
All four have the shrine in the same place. With 256 colors or more, each age has paper of its own
tint, and on any terminal t marks the ages with letters. Ink always shows through one layer, and
only heavy ink shows through more. A sleeping beast shows wherever its ground does.

**Scraping.** She can't cross lakes, forests, crags or walls, but there may be better ground beneath
them. Each scrape takes one layer off one cell. Scraping the last layer leaves a hole, which loses
the page. She has enough scrapes for the page's route and some to spare, from six on the first page
down to one on the last. With none left she can still walk.

**Turns.** A step, a scrape or a wait takes a turn, and facing, studying or a refused move takes
none. In a turn she acts, then a river carries her, and then the beasts move.

**Rivers.** An exposed river carries her until the next cell isn't exposed river of the same age, so
a covered stretch is a dam. She stays in the water there, and can scrape or step out. She can't step
into a river against its flow.

**Doors.** A door takes her to its twin, which has the same number and age, if both are exposed.
Otherwise it's ordinary ground. A door whose twin was drawn over or scraped away never opens.

**Beasts.** A covered beast sleeps, and uncovering it wakes it. It then crouches for one turn, shown
by `!`, and in the next springs one cell towards her. It keeps to the exposed meadows, orchards and
roads of its own age, so she's safe from it anywhere else. She can't walk into a beast that's awake
or scrape the cell under it, and being caught loses the page.

**Going back.** Undo has no limit within a page, and also takes back a loss, a win or a restart.
Neither undo nor watching the route costs anything.

**Scraping down to a map.** While an older map is held to the light, x scrapes the cell ahead down
to it, even if the ground there is impassable or too faint to read. Each layer costs a scrape and
takes a turn, so a beast or a river can stop her partway. The map stays up, x never wears a hole,
and one u takes back the whole x.

**Hints.** Hints are free, and the first p says one of three things:
- `The shrine can still be reached.` It has found a way, over ground that's exposed or shown by the
  traces. A second p lights the next cell to scrape and names the ground to scrape it down to, or
  lights the shrine if there's none. Each further p plays one turn.
- `This page can't be won from here.` That's certain, even by ink that's too faint to read.
- `No way is known from here.` It could show neither.

The last two say how many moves to take back, and a second p takes them back. Any move, undo or
restart of your own begins the count of p's again. From anywhere, p alone wins the page.

## Limits

- The search for a way gives up after a fixed amount of work, so p can say that no way is known when
  there is one. In the random play of slow/hints.stet, 2% of first hints knew of no way.
- A hint may take back far more moves than it needs to, and there's no redo.
- The light says what to scrape, but not when or from which side. It warns if scraping straight down
  right now would get her caught, but not of a later catch, or of a scrape that leaves her no way.
- Very rarely, the light names ground that's too faint to read.
- When x stops short, the news tells of its last layer and doesn't say that it stopped.
- u doesn't relight a cell whose light a scrape or an x put out.
- After u takes back the restart of a lost page, the news doesn't say that the page is lost.
- While the terminal is smaller than 80 by 24, the game waits, and q quits without asking.
- Keys slow down a little as moves pile up, to about 8 ms each after 25,000 on one page.

## What's proved, and what's only tested

The compiler proves these for every page and every move:
- A scrape takes exactly one layer and costs one, and she never stands on ground that she can't
  cross. A hole or a catch loses the page, and only a step onto the shrine wins it.
- Doors and rivers take her, and beasts spring, just where the rules above say. A river sets her
  down there if it has an end, and that every river has one is only tested.
- Undo brings back the page exactly, except that she faces the cell after a scrape that p played.
- x never wears a hole, and leaves the page as that many scrapes would. It stops short only for a
  beast or a river, and a refused x changes neither the page nor what undo brings back.
- What can be read of a covered cell is really there, and the mark for a cell's age is the true one.
- Studying, marking the ages, asking to quit, and a hint's answer or light leave the page alone.
- When a hint finds that a page can't be won, no moves win it.
- A page turns only once it's won, and then to the next page of the same book.

The game checks two things as it runs, and throws away whatever fails. Each new page has to be won
by its route, and by no moves that spend fewer scrapes than the page is meant to take. Each way that
a hint finds has to win, with every move leaving her on ground that could be read.

The rest is only tested. That includes what each key does, all that's drawn, and the words and
numbers in the news. It also includes that the route's ground shows from the start, that a hint's
way is cheap and its warning is right, and that p alone wins. It isn't proved that the game never
crashes.

`stet prove --list-claims` lists the claims, and `stet test --scripts` runs the tests. NOTES.md has
the rules that must always hold, and the finer ones that this page leaves out.

## Where things are

| In src/ | What's there |
|-|-|
| grid, parchment, page, traces | The rules |
| delve | Scraping down to a map with x |
| rules | A turn and an x, stated again for the claims that judge page and app |
| tolls, proofs/tolls | The check that a page can't be won cheaply, and its proof |
| landscape, route, shortcuts, guide | Drawing four maps, laying a route, closing cheaper paths, and finding the route's moves |
| chapters, book | What each page asks, and making it |
| bearings, ways, hints | How far the shrine seems, the search for a way, and what a hint finds |
| app, app/delving, app/hinting | The sitting and its undo, and what x and p do to it |
| news, ink, screen, view, main | The words, the look of a cell, the layout, the keys, and the terminal |
| NAME.tests | The tests of the module NAME |
| playing/ | Tests that press keys and read the screen, with a file for each subject |
| testing/ | What tests share: sketched pages, random pages, the slow model, and a game to press keys in |

Outside src/, test/run.stet plays a whole book in the built program, slow/hints.stet measures the
hints, and proofs/found/ has what the prover saved from a long search.
