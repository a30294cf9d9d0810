# Reviews

## 2027-01-07, at fbadd28

Two small bugs, both seen in the built program at 80 by 24. Neither loses play. Cells are (column,
row), counted from 0, and `_` is Space.

### Bugs

**1. The news says that a beast wakes when none does.**
- Input: `--seed 1245 --page 4`, then `..dsd_`. The lion has been awake since the page began, and
  is crouched at (5, 13). She scrapes (4, 13), where nothing sleeps, and it springs there.
- Right: `She uncovers the Kings' meadow.`, perhaps with word of the spring. A beast wakes in the
  turn that exposes it (NOTES.md, rule 8), and this scrape exposed none.
- Seen: `She uncovers the Kings' meadow. A lion wakes!` That tells her of a sleeper that the traces
  didn't show. With `--seed 692 --page 4` and `ddd_dsssd3x`, the same words are the only reason
  given for x stopping two layers short. It came up 114 times in 66,080 random sittings.

**2. Taking back a step that p played can leave her facing another way.**
- Input: `--seed 21 --page 4`, then `Spppu`. She faces south, the third p steps east, and u takes
  that back.
- Right: she's at (1, 13) facing south, as she is after `Sdu`. Undo puts everything exactly as it
  was (NOTES.md, rule 7), and the notes make an exception only where p's turn was a scrape.
- Seen: she faces east, and no u mends that. A Space then scrapes (2, 13) and not (1, 14).
  `dWpppu` does the same, but off v's route, as in `sApppu`, she faces as she did.

### For the owner to decide

These follow the notes as they're written, but could hurt a player.
- **A hint may take back far more than it needs to, and there's no redo.** With
  `--seed 618 --page 7` and `d_dS_s_s_s_wdwaawsawsddwawwa_saa03xswwadw_swddw`, p says
  `Take back 19 moves.` After just 7 u's it says that the shrine can still be reached. This was
  rare: 6 of 24,714 such answers.
- **x stops short for a beast or a river without saying that it has.** With `--seed 12 --page 7`,
  `dd_d3x` stops at the Kings' river, which carries her off. See the open question in NOTES.md.
- **u doesn't relight the cell that an x put out,** though the ticket says that one u puts back all
  that an x changed. NOTES.md narrows that to the page. Try `--seed 21 --page 4` and `ppdds1xu`.
- **In a terminal that's too small, q quits without asking,** even with moves to lose.

### What was tried, and held
- Every page of 6,000 books: the route wins with exactly the scrapes to spare, p finds a way at the
  start, and each sleeper that can be read shows on the surface. The slowest took 73 ms to make.
- 66,080 sittings that follow the route and then stray, with x among the moves. Nothing panicked, p
  alone won every one, and no light named ground that was too faint. In 2,708 of them, p still found
  a way after each move of the way that it had given. The slowest hint took 0.4 s, after 5,000 more
  steps.
- In a terminal: x twice, x and r with undo, the help, the replay, Esc, shrinking the window, Ctrl-C
  and Ctrl-Z at the question about quitting, the largest seed, bad options, and no terminal.
