# Reviews

## 2027-01-07, at fbadd28

Two small bugs, both seen in the built program at 80 by 24. Neither loses play. Cells are (column,
row), counted from 0, and `_` is Space.

### Bugs

**1. The news says that a beast wakes when none does.**
- Input: `--seed 1245 --page 4`, then `..dsd_`. The lion has been awake since the page began, and
  is crouched at (5, 13). She scrapes (4, 13), where nothing sleeps, and it springs there.
- Right: `She uncovers the Kings' meadow.`, perhaps with word of the spring. A beast wakes in the
  turn that exposes it (NOTES.md, rule 8), and this scrape exposed none.
- Seen: `She uncovers the Kings' meadow. A lion wakes!` That tells her of a sleeper that the traces
  didn't show. With `--seed 692 --page 4` and `ddd_dsssd3x`, the same words are the only reason
  given for x stopping two layers short. It came up 114 times in 66,080 random sittings.

**2. Taking back a step that p played can leave her facing another way.**
- Input: `--seed 21 --page 4`, then `Spppu`. She faces south, the third p steps east, and u takes
  that back.
- Right: she's at (1, 13) facing south, as she is after `Sdu`. Undo puts everything exactly as it
  was (NOTES.md, rule 7), and the notes make an exception only where p's turn was a scrape.
- Seen: she faces east, and no u mends that. A Space then scrapes (2, 13) and not (1, 14).
  `dWpppu` does the same, but off v's route, as in `sApppu`, she faces as she did.

### For the owner to decide

These follow the notes as they're written, but could hurt a player.
- **A hint may take back far more than it needs to, and there's no redo.** With
  `--seed 618 --page 7` and `d_dS_s_s_s_wdwaawsawsddwawwa_saa03xswwadw_swddw`, p says
  `Take back 19 moves.` After just 7 u's it says that the shrine can still be reached. This was
  rare: 6 of 24,714 such answers.
- **x stops short for a beast or a river without saying that it has.** With `--seed 12 --page 7`,
  `dd_d3x` stops at the Kings' river, which carries her off. See the open question in NOTES.md.
- **u doesn't relight the cell that an x put out,** though the ticket says that one u puts back all
  that an x changed. NOTES.md narrows that to the page. Try `--seed 21 --page 4` and `ppdds1xu`.
- **In a terminal that's too small, q quits without asking,** even with moves to lose.

### What was tried, and held
- Every page of 6,000 books: the route wins with exactly the scrapes to spare, p finds a way at the
  start, and each sleeper that can be read shows on the surface. The slowest took 73 ms to make.
- 66,080 sittings that follow the route and then stray, with x among the moves. Nothing panicked, p
  alone won every one, and no light named ground that was too faint. In 2,708 of them, p still found
  a way after each move of the way that it had given. The slowest hint took 0.4 s, after 5,000 more
  steps.
- In a terminal: x twice, x and r with undo, the help, the replay, Esc, shrinking the window, Ctrl-C
  and Ctrl-Z at the question about quitting, the largest seed, bad options, and no terminal.

## 2027-01-07, a second look, at f15d55a

No new bug. The code hasn't changed since the review above, so its two bugs are still open. Keys and
cells are written as they are there.

### For the owner to decide

Each was seen in the built program. None breaks a rule in the notes, but each could hurt a player.
- **Doing just what the light says can lose the page.** With `--seed 297 --page 4` and `dddadddpp`,
  she faces the lit cell, and the news is `Scrape the lit cell down to the Giants' orchard.` Then
  `3x` gives `The lion has her.` The hint's way steps aside between the second layer and the third,
  and nothing says so. p alone does win. Scraping straight down got her caught in 51 of 351,743
  positions, and left no way in 4 more.
- **Two exposed doors can show the same number and not be twins.** `--seed 1 --page 3` begins with
  `∩1` at (24, 1) on the Monks' map and at (22, 15) on the Giants'. They're the only exposed doors,
  and look alike without color until t is pressed. The help says that doors `lead to the twin with
  the same number, if both are exposed`, and doesn't say that each map has its own numbers. About 1
  page in 44 begins with such a pair.
- **Backspace does nothing on a terminal that sends it as Ctrl-H** (byte 8). It doesn't undo, or
  close the help. u still works.
- **Undoing a restart of a lost page doesn't say that it's lost.** After `--seed 21 --page 4` and
  `____ru`, steps and scrapes are refused while the news stays at `She takes a move back.`
- **p can advise going back from a page that can still be won over ground that she can read.** With
  `--seed 4460 --page 4` and `dddss_sddss__d`, it says `No way is known from here. Take back 2
  moves.` One Space later it finds a way, which wins. In 33 of 5,464 such answers, it found a way
  one turn later that would have been a way before.
- **A light can, very rarely, name ground that's too faint to read.** With `--seed 5200 --page 5`
  and `ddsssddww_s.s.s_a_w_ddpp`, it names the Monks' meadow at (7, 15), which is blank against the
  light. She never stands there. This came up once in the 351,743 positions.

### What was tried, and held
- Every page of 25,000 more books, with the 10,000 largest seeds among them. Nothing panicked, no
  river runs in a ring, the allowance fits the margin, and each route uses the door, river and
  sleeper that its chapter plans.
- Those 351,743 positions came from straying, following part of a hint, and straying again. Against
  a separate search that only walks, no hint missed a walk to the shrine or asked for a scrape where
  walking would do. slow/hints.stet still gives README.md's percentages.
- The colors that are really sent to a terminal of 256, on 56 pages in all five views. No two ages
  share a paper, the shrine's gold aside, and no ink comes out the same as its paper.
- Other terminals' arrows and function keys, a key that arrives in two pieces, pasted text, bytes
  that aren't UTF-8, keys typed ahead of quitting, a dumb or unset TERM, and sizes from 0 by 0 to
  1000 by 500.
- Four signals during the replay, closing the terminal, and redirected input or output.
- Keys slow down as the history grows, but only to about 8 ms each after 25,000 moves, in 80 MB.
