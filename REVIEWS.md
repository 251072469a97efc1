# Reviews

## 2027-01-08, a second look after latches (f5be66d)

**Two bugs were found.** Both were seen on the built page, in Chromium.

### Bugs, worst first

1. **On a phone, scrolling the page changes the machines' sizes, and saves them.**
   - *Input:* Open the example on a touch screen, 390 by 800. Put a finger on the middle of the
     slider under the sprayer's "Working width", away from its knob, and swipe straight up to scroll.
   - *Right answer:* The page scrolls, and the plan stays as it was. The member only meant to read on,
     and has to pass ten sliders, each the width of the screen, to reach the cab sheet.
   - *What it did:* The page scrolled, and Les Tilleuls' sprayer went from 28 m to 32 m, with no
     notice. The farm was still "Compatible", but its sheet now opened with a half pass and left lanes
     every 32 m, which its real sprayer doesn't fit. The change is saved at once. Undo takes it back
     only if the member notices before a reload.
   - *How often:* Scrolling down from the top, in seven swipes of 280 pixels, changed the plan in 14
     of 20 tries, each with the finger at a different height. One made the drill 9.5 m wide, and
     others put the rows 39.5 cm apart.
   - The touches were Chromium's emulated ones, and no real phone was tried. A bare slider on an
     empty page moves in the same way.
2. **A distance between lanes that works isn't offered, if it needs shut-offs that the limit allows
   but that aren't placed yet.**
   - *Input:* In the example, set the drill's width to 5 m, and look at Les Tilleuls. The limit is
     still 12 shut-offs, and the page has placed none.
   - *Right answer:* It also offers lanes every 25 m and every 30 m. README.md says that "every
     distance between lanes that could work is suggested". Choosing either under "Distance between
     lanes" makes the farm compatible with 6 shut-offs, and changes no other farm's verdict.
   - *What it did:* Its only offer was "Fit 20 more shut-offs", which is 8 over the limit. Likewise,
     with La Chênaie alone on the 4 m drill, it offers only 16, where lanes every 20 m or 24 m take 6.
   - If "could work" means only with the shut-offs that are placed already, then it's README.md
     that needs to say so.

### For the owner to decide

The six in the review below still stand, since no code has changed. This one is new.

1. **Placing by hand forgets the limit on shut-offs, and the comparison changes with it.** In the
   example, set "Shut-offs, at most" to 20. The 3 m drill suits 5 of 5, and the 5 m drill 4. Press
   row 1 twice, which leaves the same 10 shut-offs, or choose circuits and press "Keep the present
   wiring". Those drills now suit 4 and 0. The only sign is "up to 10 shut-offs" above the table, and
   "Place them for me" then sets the limit to 10, not 20. README.md doesn't give this rule.

### What else was tried

None of this showed a bug.

- The pictures and notes, which the last review's model didn't cover. For 345 generated plans, a new
  script drove the field from the words on the cab sheet, and compared that with both pictures, at the
  first lane shown and the last, at desktop and phone sizes. It checked each line of crop, the
  machines' places, misses, overlaps, the distance past the edge, the tab's warnings of those, and the
  short count. It skipped sheets too long to be drawn at once.
- The rules' tests as JavaScript, by `stet test --js`.
- Back, with and without the browser's cache of pages, and after opening a link. Two links in a row.
  The site in a subfolder, at an address with a query, and opened from a file.
- A name typed with an input method, an unfinished entry followed by a slider or by another tab's
  change, and sorting the comparison before "Try".
- The comparison with circuits at 13 widths from 320 to 1,280 pixels, with a scroll bar, and the map
  of shut-offs in forced colors.

The issue left out the check of what's called proved.

## 2027-01-08, after latches (6dc0ea6)

**No bug was found.** Losses below are in m² per hectare.

### What was tried

All of it was on the built page, in Chromium.

- 442 generated plans, 211 with latches in use, against a new model written from README.md's rules:
  every CSV line, verdict and loss, and the comparison's counts and worst losses. 641 remedies were
  pressed, checked and undone. The model skipped the largest searches for a wiring.
- About 900 random edits and Undos, at desktop and phone sizes, each compared with a fresh load of
  the saved plan.
- Long sheets, scrolled and printed (up to 553 lines), and printing in dark mode. The comparison at
  1,280 pixels, with 5 to 16 farms.
- Odd names in links and the CSV, odd numbers, an unfinished entry followed by a click or a tap,
  double clicks, two tabs, blocked storage, and a saved plan that was cut short.
- 60 plans of 16 farms on 4 circuits, with up to 120 rows. The slowest change took 0.3 s.

### For the owner to decide

These were seen, and break no rule in README.md, but each could hurt a member.

1. **A cab sheet doesn't say to check for a neighbor's latches.** In the example with 1 circuit,
   latch row 7 at Les Tilleuls. Grand Champ's wheels need row 7, and its sheet has no word about
   latches. If that one is left on, Grand Champ drives on crop. Only Les Tilleuls' sheet says to
   release it. A standing line on every sheet with circuits wouldn't depend on anyone's latches.
2. **Past 12 groups, the wiring can be far from the best.** In the example with 2 circuits, press La
   Chênaie's "Fit 14 more shut-offs". The page's wiring loses 358, 834, 1,012, 938 and 209, or 3,351
   in all. Rows 7–11 and 22–26 on B, and the rest on A, lose 179, 105, 1,191, 521 and 70, or 2,066.
   That also beats the page's 3 circuits, at 3,140. It only says that its wiring "may not be the
   best", and the dealer wires from it.
3. **A latch under the farm's own wheels waits, where the ticket says that it sows.** This is
   README.md's open question. In the example with 1 circuit, latch row 8 at Les Tilleuls. It stays
   compatible, with a loss of 179, and the map and the sheet both say "Don't latch row 8".
4. **A tab that still runs the page from before latches erases them.** Latch row 7 in a new tab, and
   change a steering margin in the old one. The new tab's loss goes from 134 back to 179, with no
   notice and no Undo.
5. **The map can move when a row is pressed, so a second press lands on something else.** In the
   example with 2 circuits, in a window of 1,280 by 900, remove row 8. Then, with the map in the
   middle of the window, press row 8 twice without moving the pointer. The first press fits it and
   moves the map up 91 pixels, and the second latches it. The locks themselves stay put.
6. **Work can be lost for good.** A farm that's removed, which doesn't ask, is gone after a reload.
   A saved plan that's cut short gives way to the example, with a notice, and the page offers no way
   to get any of it back.

### What's called proved

Two things that README.md called proved are only tested. With `Coop.worst_loss` made to return the
number of groups, and `Coop.wiring` made to put every shut-off on A unless a wiring is kept,
`stet prove` still passes. The first gives every worst loss that's shown, and the second gives the
wiring that's kept and the one in the CSV. Both are right today.
