# Tramlines

A page for a farm cooperative that's buying one seed drill. The drill has to leave unsown wheel
lanes, called tramlines, just where each member's sprayer and spreader will later drive. The page
draws each farm's field, says whether it's compatible, and lists the rows to close on every pass.
It has no server. It's written in Stet, whose pages are experimental, and has only been tried in
Chromium.

    stet run --watch    # serves it at http://127.0.0.1:8080
    stet test           # needs Node 22.15 or later, and Chromium
    stet prove
    stet release        # writes the site to site/dist

## Using it

1. Set the drill's width, its row spacing, how many row shut-offs you'd pay for, and how many
   circuits switch them.
2. Change the example farms to your own: working widths, wheel spacings and tire widths.
3. Look at the field. Red is crop in a wheel's way, yellow is a miss and purple is an overlap. Any
   lane can be seen up close, and a farm that isn't compatible is offered ways to make it fit.
4. Compare drills at the foot of the page, or press rows to place the shut-offs yourself. The letter
   beneath a shut-off moves it to another circuit, and the lock latches it open for the farm in view.
5. Print a farm's sheet for the cab, download every pattern as CSV, or copy a link for the others.

On a touch screen, a slider moves only when it's dragged sideways. A swipe up or down just scrolls,
even from the knob. A tap on the track does nothing, since it may have been meant to stop a scroll.

Pressing a row, a letter or a lock leaves the map where it is in the window. A click or a tap that
ends an entry lands on what it was aimed at, just after the entry has been used or refused. If the
entry takes that control away, or changes a remedy's figures, the click does nothing, and a notice
says so.

Your choices are kept in the browser. Undo takes back changes made since the page was loaded, or
since another tab last changed them. A tab that has slept through another's changes turns down its
own next one, says so, and shows the newer plan.

A farm that takes the place of the one in view starts clean, without its chosen lane or refusals.
If the number of farms is unchanged, one with the same name in the same place counts as the same
farm.
Whenever another tab has changed the number of farms, a notice names the farm now in view. It stays
until you dismiss it, choose a farm or change the plan.

Reset asks first, and so does either button of the comparison while the shut-offs are placed by
hand. Declining changes nothing. Nor does agreeing, if another tab has changed the plan meanwhile.
Removing a farm doesn't ask, and there's no Redo. A saved plan that can't be read gives way to the
example, with a notice. A browser that's killed may lose the last minute, and a copied link is the
only backup.

## The rules that it keeps

- **Scrolling never changes the plan.**
- **The pattern lists exactly which rows close on each pass, allowing for the drill turning around
  at each end.** Rows are numbered from the driver's left. A row closes if it has a shut-off and is
  under a tire or inside the steering margin beside it, the very edge included, or if it's on a
  circuit with such a row and isn't latched open. Only distances that are shown get rounded, to the
  nearest millimeter.
- **A farm is called compatible only when every wheel runs in an unsown lane throughout the full
  repeat.** That ends when the lanes, both machines and the drill's direction have all come round.
- **No pattern ever closes part of a circuit, or a circuit that no wheel needs on that pass.** A
  row that's latched open is no part of its circuit at that farm.
- **The number of circuits and their wiring never change which rows have shut-offs, or which farms
  are compatible.**
- **A remedy makes its farm compatible, gives the figures that it showed, and changes no other farm's
  verdict.** The exception is "Fit more shut-offs", whose new rows may suit another farm as well.
- **Each loss that's shown with a button is what pressing it gives.**
- **One farm's latches never change another farm's sheet or loss, the shut-offs to order, or their
  wiring.**
- **A farm's sheet, CSV lines, pictures and loss all go by the same latches.**

The brief left these open, and this is how they're decided.

- Every farm uses the same shut-offs. The page places them to suit the most farms. A tie goes to the
  fewest shut-offs, and then to the farms listed first.
- Every way of placing by hand remembers the limit. Meanwhile the comparison, its buttons and "Place
  them for me" go by that limit or the number now placed, whichever is greater, and pressing one makes
  that the limit. Saving, links and Undo cover it. An older plan or link that was placed by hand has
  no limit, and goes by the number placed.
- A farm may open with one half-width pass, which isn't part of the repeat. That takes a half-width
  shutter, which isn't counted as a shut-off. Without one, choose "Always full width".
- The first lane is half a lane spacing from the starting edge. After a half pass on a drill with an
  odd number of rows, every lane lies exactly half a row spacing nearer that edge, even where that
  takes more shut-offs. "Automatic" chooses the first pass by where the lanes lie before that move.
- A farm's two machines share its lanes. Those are spaced for one of them, or to whole drill
  passes, and the other skips as many as bring it nearest to its own width.
- "Compatible" is only about wheels. A compatible farm's tab adds "misses" or else "overlaps", and
  each of these three warnings that applies:
  - "unmarked lanes", if there's a lane for which no row closes, since both wheels fit between rows.
    The driver has nothing to steer by there, which the verdict explains, on paper too.
  - "past the edge", if either machine's first trip reaches more than 0.5 m past the edge.
  - "extra rows", if the circuits give it a loss. The verdict gives the loss, on paper too.
- A change of lanes, first pass or starting edge is offered whenever making it would leave the farm
  compatible and every other verdict as it is. If the page would then place more shut-offs, within the
  limit, the offer says how many there will be in all. It never adds to those placed by hand.
- There's one offer for each distance between lanes. One that takes no more shut-offs is preferred,
  and those are listed first. After that it keeps the farm's choice of lanes if it can, then its first
  pass, and then its edge. Other choices are tried in the order of their menus.
- A remedy is offered however much it misses, since it gives the cost. One that leaves a machine
  more than 0.5 m past the edge names the machine and the distance, "Fit more shut-offs" included.
- Where a drill would suit more farms, within the same limit on shut-offs, if every farm on
  "Automatic" changed to "Always full width", its line in the comparison also gives that count. Its
  button does what "Try" does and makes that change, as one step to undo. A farm on "Always half
  width" stays so. The comparison warns that lanes may then lie on the join of two passes.
- Each count in the comparison is what pressing its button gives.
- The field is flat, with one straight edge, and the headlands aren't planned. A machine has one
  tire width and wheel spacing, so enter the widest tire. Coverage ends sharply at its working width.
- The drill gets the whole number of rows nearest to the spacing asked for. Drills are 2 to 12 m and
  other machines 9 to 54 m, in steps of 10 cm, for up to 16 farms.

### Circuits

- The drill switches "Each row by itself", or has at most 1, 2, 3 or 4 circuits, lettered A to D.
  The example has the first, and so do plans and links from before there were circuits.
- Each shut-off is on exactly one circuit, the same for every farm, compatible or not. On a pass, a
  circuit closes exactly when a wheel would hit one of its rows. All of its rows then close, unless
  they're latched open, and those that no wheel would hit are *extra*. A row behind the half-width
  shutter neither closes a circuit nor counts as extra. Extra rows are unsown in both pictures, but
  don't mark a lane.
- A farm's *loss* is the share of its repeat's rows that are extra, in whole m² per hectare, rounded
  up. The half pass doesn't count.
- Shut-offs that wheels need on just the same full passes, at every compatible farm, make a *group*.
  Those that no such pass needs make one too. It takes a circuit for each group to lose the
  compatible farms nothing, and the page gives that number, even past 4.
- The page keeps each group on one circuit, and letters the circuits in order of their lowest rows.
  It chooses the wiring with the least total of the compatible farms' losses, each rounded as it's
  shown. A tie goes to the earlier letter, on the lowest row where two wirings differ.
- Past 12 groups, on two or more circuits, it uses a simple rule, and says that the wiring may not
  be the best. The groups are taken in order of their lowest rows, and cut into one run for each
  circuit, as evenly as can be: counting both from 0, group g of n goes on circuit
  g × circuits ÷ n, rounded down.
- Keeping the present wiring, or moving a shut-off to another circuit, makes both the shut-offs and
  the wiring count as placed by hand. Nothing is then rewired or relettered when the farms or the
  drill change, and a circuit may be empty. Pressing a row doesn't by itself keep the wiring.
- In a kept wiring, a shut-off that's added joins A, even one that was on another circuit before it
  was removed. So do those whose circuit goes when the number is lowered. A shut-off that waits for
  a wider drill keeps its circuit, and is on A if it was already waiting when the wiring was kept.
- "Place them for me", "Each row by itself" and the comparison's buttons drop a kept wiring. "Each
  row by itself" leaves the shut-offs where they are, and the others keep the number of circuits.
- With circuits, each line of the comparison, each full-width offer and each remedy gives the worst
  loss of any farm that's compatible after pressing its button, if there's such a farm. Losses
  don't change the comparison's order.
- With circuits, the cab sheet gives the wiring, and each pass's circuits and extra rows. The CSV
  gains "Circuits" and "Extra rows". "Rows to close" and the short count go by all that closes.

### Latches

- With circuits, any shut-off can be latched open or released for the farm in view. At that farm, a
  latched row is no part of its circuit. It sows on every pass, except behind the half-width shutter,
  and is never extra.
- Latches stay on their row numbers when the farm, the drill or the wiring changes. One *waits*,
  doing nothing, while its row has no shut-off or each row switches by itself. The rest are *in use*,
  with one exception.
- A latch also waits while a wheel of its own farm would hit its row on any pass, the half pass
  included, whether or not the farm is compatible. That row closes as usual, so no latch changes a
  verdict. The map of shut-offs and the cab sheet both say not to latch it.
- The farm's sheet, CSV lines, pictures, tab and loss go by its latches in use. So do the worst losses
  in the comparison and the remedies, by those that would be in use after pressing the button.
- The page places, groups and wires the shut-offs as if nothing were latched, and says so beside the
  wiring while any farm has a latch in use. Latching doesn't count as placing by hand.
- With circuits, every cab sheet says to release every latch before sowing, except those that it
  names to latch, on paper too. That doesn't depend on any other farm's latches. Its list of circuits
  is still the drill's whole wiring.
- While any farm has a latch in use, the CSV gains a last column, "Latched open", with each farm's
  rows on all of its lines.
- New farms, the example, and plans and links from before there were latches have none. Saving, links
  and Undo cover them, those that wait included.

## What's proved

These hold for all sizes that the page accepts, any set of shut-offs, any wiring and any latches.
A wheel *hits* a row that's under its tire or inside the steering margin, as defined by `wheel_hits`
in site/src/rules/lanes.stet. A row whose latch is in use counts as on no circuit at that farm.

The proofs are about the answers that the rules work out. Putting those on the screen is only tested,
and the code isn't proved never to panic. Some proofs stop at the four billionth pass or lane.

**The field**

- Each line of crop belongs to exactly one row of one pass. The first pass starts at the edge, on
  the side that the farm chose, and every turn swaps sides, the one after a half pass included. A
  half pass sows just the rows that are wholly in the half beside the edge.
- The lanes are as far apart as the farm chose. One machine takes them all. The other skips as many
  as bring it nearest to its width, and takes the middle one of each group, or the one before it.
- "Automatic" opens with a half pass just when a lane would otherwise be centered on the join of
  two passes.
- After a half pass with an odd number of rows, the lanes lie half a row spacing nearer the edge.
  Otherwise they don't move. A lane's distance from the edge is right to the nearest millimeter.

**The pattern and the verdict**

- The pattern has every pass of the repeat. On each, a row is listed as closed exactly when it has a
  shut-off and a wheel of either machine would hit it. With circuits, a hit on one row closes all of
  its circuit's rows, apart from those behind the shutter.
- Every later pass needs the same rows closed as its counterpart in the first repeat.
- If a farm is compatible, then following its pattern over and over closes every row that a wheel
  would hit, however wide the field. If it isn't, a wheel does hit a row that has no shut-off.
- A compatible farm's first unmarked lane is found. If none is, a row closes for every lane.
- A machine counts as past the edge exactly when it reaches more than 0.5 m beyond it from some
  lane that it takes, with nothing rounded.

**What the driver follows**

- Each pass is on just one line of the sheet. However often the driver goes round, that line has
  exactly the circuits and rows to close, the extra rows and the rows that lack a shut-off. A line
  for a single pass also has the right side for the starting edge.
- A control box that starts again at the short count closes the right rows on every full pass. That
  count is given whenever the two halves of the repeat close the same rows.
- Written rows, such as "8–10, 23", read back as just the rows that were meant.
- A pass is written to the CSV with its number, its side and its rows, the extra ones too. No farm's
  name can shift a column or start a formula. That the file goes by the wiring on the screen, and has
  each farm's passes, name, verdict, circuits and latched rows, is only tested.

**Buying the drill**

- A farm needs just the rows that a wheel would ever hit. It's missing those that have no shut-off,
  and is compatible exactly when it's missing none.
- Automatic placing never goes over the limit, and orders no shut-off that no suited farm uses. No
  other placing within the limit suits more farms, or as many with fewer shut-offs, or ties on both
  and favors a farm that's listed earlier.
- Pressing a row changes only that row, and "Fit more shut-offs" removes none. That includes rows
  that were picked by hand on a wider drill, which wait until it's wide again.
- Pressing a row, "Fit more shut-offs", keeping the wiring and moving a shut-off all remember the
  limit. Trying a drill makes the limit that or the number placed, whichever is greater.
- The farms that the comparison says a drill suits are those that are compatible once it's tried.
  "Shut-offs to suit all" counts the rows that any farm needs.
- Full-width first passes are offered exactly when they'd suit more farms, and the count is of those
  that are then compatible. Only farms on "Automatic" are changed, and only in their first pass.
- A suggested change of lanes, first pass or edge keeps the farm's machines, makes it compatible and
  changes no other farm's verdict, even when the shut-offs are then placed afresh. There are then as
  many as it said, or as many as before if it gave no number. It's compatible because each one is
  checked before it's offered, and so are the other verdicts if it takes more shut-offs.

**The circuits**

- No pattern closes part of a circuit, or one that no wheel needs on that pass. Each pass lists
  exactly its circuits, and which of its closed rows are extra.
- A farm's verdict is the same with any wiring. Choosing the number of circuits, keeping the wiring
  and moving a shut-off all leave the shut-offs on the same rows.
- A farm's loss is the share of its repeat's rows that are extra, rounded up.
- With circuits, a plan's worst loss is the largest loss of any compatible farm. That this is the
  figure given in the comparison and with a remedy, for the plan that the button makes, is only tested.
- Every shut-off is on an allowed circuit, and in a group. The compatible farms need all of a group's
  rows on the same full passes, and no two groups on just the same passes.
- A kept wiring is used whatever the farms and the drill are. Moving, adding or removing one of its
  shut-offs moves no other, and one that's added joins A. Lowering the number of circuits moves just
  the shut-offs whose circuit goes, to A. That the wiring you keep, or first move a shut-off in, is
  the one that was on the screen is only tested.

**The latches**

- A latch is in use exactly when there are circuits, its row has a shut-off, and no wheel of its farm
  ever hits that row. That row is never listed as closed or extra, and the pictures get it as sown.
- A farm's pattern, the pictures' lines, its loss and the plan's worst loss go by the same latches.
- Latches change no verdict, no shut-off to order, no wiring and no count of groups. Nor do they
  change the pattern or the loss of any other farm.
- Latching or releasing a row changes no other latch, and nothing else about the farm.
- The CSV has one more column exactly when some farm has a latch in use.

**The pictures**

- Each line of crop that a picture gets is rightly marked as sown, closed for a wheel, extra or in a
  wheel's way. Only a row that's closed for one of a lane's own wheels marks it.
- A lane is marked as blocked exactly when one of its own wheels would hit a row with no shut-off.
  An incompatible farm always has such a lane, and the first is found. A compatible farm has none.

## What's only tested

- That `wheel_hits` says the right thing, and that the repeat is no longer than it takes to come
  round. Patterns are compared with ones worked out by hand. Patterns, sheets, the CSV, needs,
  lanes' marks and the comparison are also compared, on generated farms, with a slow model that
  drives the field and calls none of the rules (site/src/rules/model.tests).
- That the page's wiring is the best, keeps each group together, and follows the rules for letters,
  ties and more than 12 groups. It's compared with the model, which tries every wiring: of up to 7
  groups on generated farms, and of 12 groups on two circuits. Also that the number of groups is the
  fewest circuits that lose nothing, and that a farm's name changes no figure.
- That every distance between lanes that could work is suggested, with the preferred change, which is
  compared with making each change in turn. That a suggestion names all that it changes, and that "Fit
  more shut-offs" makes the farm compatible. Which drills are compared, their order, and "Longest
  repeat".
- That latches stay through a remedy or a change of size, that a press goes to the farm in view, and
  what the sheet says to latch, to release or not to latch. Latched patterns, losses and CSV lines
  are also compared with the model.
- Misses and overlaps, and the distance that's given for the edge.
- The last step to the screen: that each view is given the right farm and shows what it's given,
  and where things fall in the pictures. Also the printout, the fields, saving, Undo and links,
  including a browser that refuses to copy one, which is faked.
- That tabs, verdicts and remedies show their warnings, and that each button of the comparison makes
  the change that was counted. The questions, the notices, whole names, and starting a farm clean.
  That the comparison fits a window 1,280 pixels wide.
- That scrolling changes nothing, that the map stays still, and where a click lands when it ends an
  entry. The touches are Chromium's emulated ones, and not a real phone's.

The limits on sizes are checked at run time, as a number is typed or a link or saved plan is read.
So is that a kept wiring has only the plan's own shut-offs and circuits.

None of it has been tried against a real drill, so measure the first lane before sowing the rest.

## The code

Under site/src, rules/ has the rules and their proofs, drawing/ turns a pattern into geometry,
session.stet has the state, and views/ has what's on the screen. A proofs/ folder beside a module has
its lemmas. The one at the project's top is where `stet prove` saves the results of long searches.

It uses Stet's look, data_table and its pagination, zoomable, tabs, dialog, toasts, tooltips, undo
and icons. The map of shut-offs isn't a data_table, since it's a diagram of the drill: up to 120
toggle buttons, each narrower than that part's narrowest column, with nothing to sort or filter.
Each shut-off's letter there is the browser's own select, since its options need no markup, and its
lock is a plain toggle button.
