# Reviews

## 2027-01-08, after latches (6dc0ea6)

**No bug was found.** Losses below are in m² per hectare.

### What was tried

All of it was on the built page, in Chromium.

- 442 generated plans, 211 with latches in use, against a new model written from README.md's rules:
  every CSV line, verdict and loss, and the comparison's counts and worst losses. 641 remedies were
  pressed, checked and undone. The model skipped the largest searches for a wiring.
- About 900 random edits and Undos, at desktop and phone sizes, each compared with a fresh load of
  the saved plan.
- Long sheets, scrolled and printed (up to 553 lines), and printing in dark mode. The comparison at
  1,280 pixels, with 5 to 16 farms.
- Odd names in links and the CSV, odd numbers, an unfinished entry followed by a click or a tap,
  double clicks, two tabs, blocked storage, and a saved plan that was cut short.
- 60 plans of 16 farms on 4 circuits, with up to 120 rows. The slowest change took 0.3 s.

### For the owner to decide

These were seen, and break no rule in README.md, but each could hurt a member.

1. **A cab sheet doesn't say to check for a neighbor's latches.** In the example with 1 circuit,
   latch row 7 at Les Tilleuls. Grand Champ's wheels need row 7, and its sheet has no word about
   latches. If that one is left on, Grand Champ drives on crop. Only Les Tilleuls' sheet says to
   release it. A standing line on every sheet with circuits wouldn't depend on anyone's latches.
2. **Past 12 groups, the wiring can be far from the best.** In the example with 2 circuits, press La
   Chênaie's "Fit 14 more shut-offs". The page's wiring loses 358, 834, 1,012, 938 and 209, or 3,351
   in all. Rows 7–11 and 22–26 on B, and the rest on A, lose 179, 105, 1,191, 521 and 70, or 2,066.
   That also beats the page's 3 circuits, at 3,140. It only says that its wiring "may not be the
   best", and the dealer wires from it.
3. **A latch under the farm's own wheels waits, where the ticket says that it sows.** This is
   README.md's open question. In the example with 1 circuit, latch row 8 at Les Tilleuls. It stays
   compatible, with a loss of 179, and the map and the sheet both say "Don't latch row 8".
4. **A tab that still runs the page from before latches erases them.** Latch row 7 in a new tab, and
   change a steering margin in the old one. The new tab's loss goes from 134 back to 179, with no
   notice and no Undo.
5. **The map can move when a row is pressed, so a second press lands on something else.** In the
   example with 2 circuits, in a window of 1,280 by 900, remove row 8. Then, with the map in the
   middle of the window, press row 8 twice without moving the pointer. The first press fits it and
   moves the map up 91 pixels, and the second latches it. The locks themselves stay put.
6. **Work can be lost for good.** A farm that's removed, which doesn't ask, is gone after a reload.
   A saved plan that's cut short gives way to the example, with a notice, and the page offers no way
   to get any of it back.

### What's called proved

Two things that README.md called proved are only tested. With `Coop.worst_loss` made to return the
number of groups, and `Coop.wiring` made to put every shut-off on A unless a wiring is kept,
`stet prove` still passes. The first gives every worst loss that's shown, and the second gives the
wiring that's kept and the one in the CSV. Both are right today.
