# Notes

## Open questions about the spec
- Does a hole lose the page, or only block a cell? The spec asks for a route "without wearing a
  hole in the page", so here it loses the page. The move can be taken back.
- Does a river flow where it's still covered? The spec says that exposed rivers flow, so here it
  doesn't: later ink dams it.
- The spec gives the pilgrim no goal. Here it's a shrine, which all four maps draw in one place.
- Should a page have doors that can never open? Over a third have one whose twin was drawn over.
  Here they stay as decoys, and she only learns it by stepping on one. They could be erased instead.
- Should q ask first, or print how to come back? It's beside W and A, and nothing is saved, so one
  slip loses the page in play and takes the seed off the screen. Here it quits at once.
- Should ages be marked on a terminal with fewer than 256 colors? There the surface doesn't show
  which age a cell is, though that decides where a beast can go. Here the player has to work it out
  from the margin, or by holding each map to the light.

## Rules that must always hold
1. A scrape takes exactly one layer off the one cell ahead of her, and costs exactly one of the
   allowance. Nothing else wears the page or spends the allowance.
2. Scraping the last layer leaves a hole, and a page with a hole in it is never won.
3. A beast moves only across exposed cells of its own age. So it can't catch her on ground of
   another age, and a covered beast stays where it is. One that's awake on her cell has caught her.
4. She never stands in a lake, a forest, a crag, a wall or a hole, wherever a river or a door
   takes her.
5. Every page can be won within its allowance, and none can be won without scraping, or for less
   than its route costs.
6. The traces never lie, on the surface, against the light or in the margin, and they show all the
   ground that the page's route needs.
7. Taking a move back puts everything exactly as it was.
8. An exposed river flows, and an exposed beast wakes, in the turn that exposes it.
9. Every river on a page has an end. None meets another head on, or runs in a ring.

## Other rules that a player would notice
- A step, a scrape or a wait takes a turn. Turning, studying and a refused move take none.
- In a turn she acts, then a river carries her, and then the beasts move.
- A river carries her until the next cell isn't exposed river of the same age. She stays in the
  water there, and can scrape or step out. She can't step into a river against its flow.
- A door takes her to its twin when she steps on it, if both ends are exposed on the same map.
  Otherwise it's ordinary ground.
- Within a map, only twins share a number. A door whose twin has been drawn over or scraped away
  never opens, and the news says so when she steps on it.
- A beast crouches for one turn and springs in the next, so one that has just woken gives her a
  move. It only steps closer to her, the longer way first, and east or west in a tie. If it can't,
  it stays crouched.
- A beast keeps to meadows, orchards and roads. She can't walk into one that's awake, or scrape
  the cell under it. Being caught loses the page.
- Ink always shows through one layer, and only heavy ink shows through more. A sleeping beast shows
  wherever its ground does.
- A page begins with some patches already worn, and never with a hole.
- The allowance is the cost of the page's route and some to spare, from six on the first page down
  to one on the last. With none left she can still walk.
- Undo has no limit within a page, and also takes back a loss, a win or a restart. Neither it nor
  watching the route costs anything.
- While the terminal is smaller than 80 by 24, the game waits, and no key but q does anything.
