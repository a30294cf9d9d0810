# Notes

## Open questions about the spec
- Does a hole lose the page, or only block a cell? The spec asks for a route "without wearing a
  hole in the page", so here it loses the page. The move can be taken back.
- Does a river flow where it's still covered? The spec says that exposed rivers flow, so here it
  doesn't: later ink dams it.
- The spec gives the pilgrim no goal. Here it's a shrine, which all four maps draw in one place.

## Rules that must always hold
1. A scrape takes exactly one layer off the one cell ahead of her, and costs exactly one of the
   allowance. Nothing else wears the page or spends the allowance.
2. Scraping the last layer leaves a hole, and a page with a hole in it is never won.
3. A beast moves only across exposed cells of its own age. So it can't catch her on ground of
   another age, and a covered beast stays where it is.
4. She never stands in a lake, a forest, a crag, a wall or a hole, wherever a river or a door
   takes her.
5. Every page can be won within its allowance, and none can be won without scraping.
6. The traces never lie, and they show all the ground that the page's route needs.
7. Taking a move back puts everything exactly as it was.
