# Tramlines

A page for a farm cooperative that's buying one seed drill. The drill has to leave unsown wheel
lanes, called tramlines, just where each member's sprayer and spreader will later drive. The page
draws each farm's field, says whether it's compatible, and lists the rows to close on every pass.
It has no server. It's written in Stet, whose pages are experimental, and has only been tried in
Chromium.

    stet run --watch    # serves it at http://127.0.0.1:8080
    stet test           # needs Node 22.15 or later, and Chromium
    stet prove
    stet release        # writes the site to site/dist

## Using it

1. Set the drill's width, its row spacing, and how many row shut-offs you'd pay for.
2. Change the example farms to your own: working widths, wheel spacings and tire widths.
3. Look at the field. Red is crop in a wheel's way, yellow is a miss and purple is an overlap. Any
   lane can be seen up close, and a farm that isn't compatible is offered ways to make it fit.
4. Compare drills at the foot of the page, or press rows to place the shut-offs yourself.
5. Print a farm's sheet for the cab, download every pattern as CSV, or copy a link for the others.

Your choices are kept in the browser. Undo takes back changes made since the page was loaded, or
since another tab last changed them.

## The rules that it keeps

- **The pattern lists exactly which rows close on each pass, allowing for the drill turning around
  at each end.** Rows are numbered from the driver's left. A row closes if it has a shut-off and is
  under a tire or inside the steering margin beside it, the very edge included. Nothing is rounded.
- **A farm is called compatible only when every wheel runs in an unsown lane throughout the full
  repeat.** That ends when the lanes, both machines and the drill's direction have all come round.

The brief left these open, and this is how they're decided.

- Every farm uses the same shut-offs, and each one is taken to switch by itself. Check that with
  the dealer, since many kits switch their rows in groups. The page places them to suit the most
  farms. A tie goes to the fewest shut-offs, and then to the farms listed first.
- A farm may open with one half-width pass, which isn't part of the repeat. That takes a half-width
  shutter, which isn't counted as a shut-off. Without one, choose "Always full width".
- A farm's two machines share its lanes. Those are spaced for one of them, or to whole drill
  passes, and the other skips as many as bring it nearest to its own width.
- "Compatible" is only about wheels. Misses and overlaps are reported beside it.
- The field is flat, with one straight edge, and the headlands aren't planned. A machine has one
  tire width and wheel spacing, so enter the widest tire. Coverage ends sharply at its working width.
- The drill gets the whole number of rows nearest to the spacing asked for. Drills are 2 to 12 m and
  other machines 9 to 54 m, in steps of 10 cm, for up to 16 farms.

## What's proved

These hold for all sizes that the page accepts, and any set of shut-offs. What it means for a wheel
to hit a row is defined once, by `wheel_hits` in site/src/rules/lanes.stet.

- Each line of crop belongs to exactly one row of one pass, and each turn between full passes
  mirrors the rows.
- The pattern has every pass of the repeat. On each, a row is listed as closed exactly when it has a
  shut-off and a wheel would hit it. Both of a farm's machines are counted.
- Every later pass needs the same rows closed as its counterpart in the first repeat.
- If a farm is compatible, then following its pattern over and over closes every row that a wheel
  would hit, however wide the field. If it isn't, a wheel does hit a row that has no shut-off.
- Automatic placing never goes over the limit on shut-offs.

A suggested change of lanes or of first pass is checked for compatibility each time it's offered.

## What's only tested

- Which lanes each machine takes, how far apart they are, when a half pass is chosen, how wide it
  is and which way the first pass faces. The proofs take those as given. Patterns are also compared
  with ones worked out by hand, and with a slow model that drives the field.
- That the shut-offs suit the most farms possible, against a search of every placing on a small
  drill. That a suggested change costs no other farm its fit, on the example's farms.
- Misses and overlaps, the lists of needed and missing shut-offs, and the comparison of drills.
- All that's shown, from the pattern to the screen: the pictures, tables, printout and CSV. Also
  the fields, saving, Undo and links. No test covers a browser that refuses to copy a link.

None of it has been tried against a real drill, so measure the first lane before sowing the rest.

## The code

Under site/src, rules/ has the rules and their proofs, drawing/ turns a pattern into geometry,
session.stet has the state, and views/ has what's on the screen.

It uses Stet's look, data_table and its pagination, zoomable, tabs, dialog, toasts, tooltips, undo
and icons. The map of shut-offs isn't a data_table, since it's a diagram of the drill: up to 120
toggle buttons, each narrower than that part's narrowest column, with nothing to sort or filter.
