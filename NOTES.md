# Notes

## Open questions about the spec
None.

## Rules that must always hold
1. A scrape takes exactly one layer off the one cell ahead of her, and costs exactly one of the
   allowance. Nothing else wears the page or spends the allowance.
2. Scraping the last layer leaves a hole, and a page with a hole in it is never won.
3. A beast moves only across exposed cells of its own age. So it can't catch her on ground of
   another age, and a covered beast stays where it is. One that's awake on her cell has caught her.
4. She never stands in a lake, a forest, a crag, a wall or a hole, wherever a river or a door
   takes her.
5. Every page can be won within its allowance, and none can be won without scraping, or for less
   than its route costs.
6. The traces never lie, on the surface, against the light or in the margin, and they show all the
   ground that the page's route needs.
7. Taking a move back puts everything exactly as it was, except that she faces the cell after a
   scrape that p played.
8. An exposed river flows, and an exposed beast wakes, in the turn that exposes it.
9. Every river on a page has an end. None meets another head on, or runs in a ring.
10. Turning a page goes on in the same book.
11. Asking to quit and marking the ages never change the page or what undo brings back.
12. Every age mark is true, in color and without it.
13. The options that are printed on quitting open the same book, at the page that's still to be won.
14. A hint never lies. If it says that the shrine can be reached, there's a way. If it says that the
    page can't be won, no moves win it.
15. From anywhere on a page, pressing p again and again wins it.
16. A hint changes the page only by ordinary moves and ordinary undo.
17. x never wears a hole.
18. A refused x spends nothing, takes no turn and adds nothing to undo.
19. One u puts back all that an x changed on the page.
20. If the second p lights a cell beside her and gives no warning, scraping straight down to its map
    never gets her caught. If it warns, that does.
21. The news says that a beast wakes exactly when that scrape uncovered a sleeper and the page is
    still in play.
22. x stops short exactly when a layer on the way down wakes a beast on the cell or lets one onto
    it, frees a river that carries her away from it, or gets her caught. She pays only for the
    layers that came off, and the news is that of the last of them.

## Other rules that a player would notice
- Her goal is the shrine, which all four maps draw in one place.
- A hole loses the page.
- A step, a scrape or a wait takes a turn. Turning, studying, marking the ages, asking to quit, a
  hint's answer or light, and a refused move take none.
- In a turn she acts, then a river carries her, and then the beasts move.
- A covered river is dammed, and doesn't flow.
- A river carries her until the next cell isn't exposed river of the same age. She stays in the
  water there, and can scrape or step out. She can't step into a river against its flow.
- A river turns her to face the way that it carried her. At a bend, that's the way it last went.
- A door takes her to its twin when she steps on it, if both ends are exposed on the same map.
  Otherwise it's ordinary ground.
- Each map numbers its own doors, so twins are the doors with the same number and age, as the help
  says. A door whose twin has been drawn over or scraped away stays as a decoy, and never opens. The
  help warns of these, and the news says so when she steps on one.
- A beast crouches for one turn and springs in the next, so one that has just woken gives her a
  move. It only steps closer to her, the longer way first, and east or west in a tie. If it can't,
  it stays crouched.
- The beasts move one at a time, in an order that's fixed when the page is made. The route's own go
  first, from her start to the shrine, and then the ones that began asleep beside it, in an order
  that's drawn from the seed. Each finds the earlier ones where they've landed, and the later ones
  where they still are. Once one has caught her, the rest don't move.
- A beast keeps to meadows, orchards and roads. She can't walk into one that's awake, or scrape
  the cell under it. Being caught loses the page.
- If a beast that was already awake lands on a cell in the turn that she scrapes it, the news says
  so, as in `A lion springs onto it!`
- Ink always shows through one layer, and only heavy ink shows through more. A sleeping beast shows
  wherever its ground does.
- A page begins with some patches already worn, and never with a hole.
- The allowance is the cost of the page's route and some to spare, from six on the first page down
  to one on the last. With none left she can still walk.
- Undo has no limit within a page, and also takes back a loss, a win or a restart. Neither it nor
  watching the route costs anything.
- Ctrl-H (byte 8) does everywhere just what Backspace (byte 127) does, since some terminals send it
  for that key.
- t marks the ages. Each cell keeps its first character, and its second is k, m or g where the
  Kings', Monks' or Giants' map is exposed, and a blank where the Surveyors' is. The pilgrim, awake
  beasts and holes are drawn as usual. A caption explains the letters, and names the age that she
  stands on.
- The marks are a view, like the three studies, and stay up through moves, undo and a restart. t,
  0, Esc, v and turning the page lay them down. 1, 2 and 3 replace them, Tab goes from them to the
  Kings' map, and t replaces a study.
- While an older map is held to the light, x scrapes the cell ahead down to it, even to ground
  that's impassable or too faint to read. Each layer is an ordinary scrape, with its own cost and
  turn. The map stays up.
- On a page that's over, x does what Space does. Otherwise it's refused for the first of these: no
  older map is held to the light, Space would be refused, that map is already exposed there or gone,
  or she has too few scrapes to reach it.
- For undo and hints, a whole x is one move and counts as a scrape, even if it stopped short. A
  refused x counts as a refused scrape. In the help, in the replay and at the question about
  quitting, x only goes back.
- A hint's *way* is moves that win from the page as it lies, and that stand her only on ground
  that's now exposed or shown by the traces. It spends as few scrapes as the search can manage. At
  the start, and all along v's route, it's the rest of that route, and so a cheapest one.
- The first p says that the shrine can still be reached, that the page can't be won, or that no way
  is known, and then what another p would do. It always says that the page can't be won after a hole
  or a catch, and when the scrapes would be too few even if no beast, current or door hindered her.
- Without a way, it says how many moves to take back. After that many u's, p finds a way, and after
  one fewer it doesn't. It never goes back past a restart. The second p takes them back, with u's
  news, and the count of p's begins again.
- With a way, the second p lights the next cell to scrape and names the ground to scrape it down to,
  or lights the shrine if there's none. Each further p plays one turn, with only the usual news, and
  lights what's next. One u takes that turn back. After a step or a wait she then faces as she did
  before that p, and after a scrape she faces the cell.
- If the second p lights a cell beside her, and facing it and scraping down to the named map with x
  would get her caught, its news has a second line: `Doing it all right now would get her caught.
  Another p shows how.` No further p repeats it.
- A lit cell keeps its characters, and stands out with or without color, in every view but the
  replay. A scrape, u, r, a fresh first answer or the page's end puts it out. Walking, turning,
  waiting and a refused scrape don't.
- Any key that walks, turns, scrapes, waits, undoes or restarts begins the count of p's again, even
  if it's refused. The views, the help, the replay and the question about quitting don't. p leaves
  the view as it is.
- On a page that's won, p does nothing. In the help, in the replay and at the question, it only goes
  back.
- The same keys always bring the same hints, each within a second, even after 5,000 moves.
- If there's a move to take back and the page isn't won, q asks first, below the map. Otherwise it
  quits at once. In the help and the replay it only goes back.
- At that question, y quits. Any other key, even q or a capital Y, goes back to the page and does
  nothing else. Ctrl-C and Ctrl-Z still interrupt and suspend.
- On quitting or Ctrl-C, one line is printed once the terminal is put back, such as `To come back:
  --seed 21 --page 4`. If that page is won, it names the next, and if page 7 is won, it's `You
  finished the book with seed 21.` Watching the route wins nothing. A signal prints no line.
- While the terminal is smaller than 80 by 24, the game waits, and no key but q does anything. It
  quits without asking.
