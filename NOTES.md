# Notes

## Rules that must always hold
1. A scrape takes exactly one layer off the one cell ahead of her, and costs exactly one of the
   allowance. Nothing else wears the page or spends the allowance. Scraping the last layer leaves a
   hole, and a page with a hole in it is never won.
2. She never stands in a lake, a forest, a crag, a wall or a hole, wherever a river or a door
   takes her.
3. A beast moves only across exposed cells of its own age. So it can't catch her on ground of
   another age, and a covered beast stays where it is. One that's awake on her cell has caught her.
4. An exposed river flows, and an exposed beast wakes, in the turn that exposes it. The news says
   that a beast wakes exactly when that scrape uncovered a sleeper and the page is still in play.
5. Every river on a page has an end. None meets another head on, or runs in a ring.
6. Every page can be won within its allowance, and none can be won without scraping, or for less
   than its route costs.
7. The traces and the age marks never lie, on the surface, against the light or in the margin, in
   color or without it. The traces show all the ground that the page's route needs.
8. Taking back a move, even a whole x, puts the page exactly as it was, except that she faces the
   cell after a scrape that p played.
9. x never wears a hole, and if it's refused it spends nothing, takes no turn and adds nothing to
   undo. It stops short exactly when a layer on the way down wakes a beast on the cell or lets one
   onto it, frees a river that carries her away from it, or gets her caught. She pays only for the
   layers that came off, and the news is that of the last of them.
10. Asking to quit and marking the ages never change the page or what undo brings back. A hint
    changes the page only by ordinary moves and ordinary undo.
11. A hint never lies. If it says that the shrine can be reached, there's a way. If it says that the
    page can't be won, no moves win it. If the second p lights a cell beside her, it warns exactly
    when scraping straight down to its map would get her caught.
12. From anywhere on a page, pressing p again and again wins it.
13. Turning a page goes on in the same book, and the options that are printed on quitting open that
    book at the page that's still to be won.

## Other rules that a player would notice

### The page
- A page begins with some patches already worn, and never with a hole.
- A river leaves her facing in the direction that it last carried her.
- When she steps on a door whose twin is gone, the news says that it's shut for good.
- A beast only springs closer to her. It closes the longer gap first, and goes east or west in a
  tie. If it can't get closer, it stays crouched.
- The beasts move one at a time, in an order that's fixed when the page is made. The route's own go
  first, from her start to the shrine, and then the ones that began asleep beside it, in an order
  that's drawn from the seed. Each finds the earlier ones where they've landed, and the later ones
  where they still are. Once one has caught her, the rest don't move.
- If a beast that was already awake lands on a cell in the turn that she scrapes it, the news says
  so, as in `A lion springs onto it!`
- x is refused for the first of these: no older map is held to the light, Space would be refused,
  that map is already exposed there or gone, or she has too few scrapes to reach it. On a page
  that's over, it does what Space does.
- A restart is a move to take back if it changed anything, even just her facing.

### The views
- An age mark replaces a cell's second character. The pilgrim, awake beasts and holes are drawn as
  usual. A caption explains the letters, and names the age that she stands on.
- The marks and the three studies replace each other, and stay up through moves, hints, undo and a
  restart. The same key again, 0, Esc, v and turning the page lay them down. Tab goes from the marks
  to the Kings' map.

### Hints
- A hint's way spends as few scrapes as the search can manage. At the start, and all along v's
  route, it's the rest of that route, and so a cheapest one.
- The search gives up after 10,000 positions, and measuring the distances over a newly scraped page
  counts as 60. So the same keys always bring the same hints, each within a second, even after 5,000
  moves.
- The first p ends by saying what another would do. It always says that the page can't be won after
  a hole or a catch, and when the scrapes would be too few even if no beast, current or door
  hindered her.
- After taking back as many moves as p says, it finds a way, and after one fewer it doesn't. It
  never goes back past a restart. The second p has u's news, and the count of p's then begins again.
- The warning is a second line of the light's news: `Doing it all right now would get her caught.
  Another p shows how.` Each further p has only its turn's usual news, and lights what's next.
- A lit cell keeps its characters, and stands out with or without color, in every view but the
  replay. A scrape, u, r, a fresh first answer or the page's end puts it out. Walking, facing,
  waiting and a refused scrape don't.
- Facing and refused moves begin the count of p's again too. The views, the help, the replay and the
  question about quitting don't.
- An x counts as one scrape and one move, even if it stopped short, and a refused x counts as a
  refused scrape.
- On a page that's won, p does nothing.

### Keys and quitting
- Ctrl-H (byte 8) does everywhere just what Backspace (byte 127) does, since some terminals send it
  for that key.
- In the help and the replay, any of the game's keys, even q, only goes back to the page.
- The question about quitting is below the map. Any key but y, even q or a capital Y, goes back to
  the page and does nothing else. Ctrl-C and Ctrl-Z still interrupt and suspend.
- Ctrl-C prints how to come back, as quitting does, once the terminal is put back. A signal prints
  nothing. If page 7 is won, the line is `You finished the book with seed 21.` Watching the route
  wins nothing.
