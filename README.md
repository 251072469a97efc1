# Tramlines

This is a page for a farm cooperative that's buying one seed drill. The drill has to leave unsown
wheel lanes, called tramlines, just where each member's sprayer and spreader will later drive. The
members enter their machines' sizes. The page draws each farm's field, says whether the drill suits
it, and lists the rows to close on every trip across the field.

The lists of rows and the verdicts are [proved](#whats-proved) to follow from where the wheels run.
Putting them on the screen is [only tested](#whats-only-tested). None of it has been tried against a
real drill, so measure the first lane before sowing the rest.

The page has no server. It's written in Stet, whose pages are experimental. Read [its
limits](#limits-to-know) before you order a drill.

## The words that it uses

- A drill sows many **rows** side by side. They're numbered from the driver's left.
- A **shut-off** is a fitting that can stop one row from sowing, which *closes* the row. Shut-offs
  cost money, so the members set a **limit** on how many they'll buy.
- A **pass** is one trip of the drill across the field. The drill turns around at each end, so its
  left and right swap sides.
- A **half pass** is a first pass that sows with only half of the drill, which shifts all of the
  later ones. It takes a half-width **shutter**.
- A **lane** is the pair of unsown strips that a machine's wheels run in.
- A wheel **hits** a row that's under its tire, or inside the **steering margin**, which is the
  bare ground to keep beside the tire.
- The **repeat** is the run of passes after which the lanes, both machines and the drill's direction
  have all come round. A farm's **pattern** lists the rows to close on each of those passes, and its
  **sheet** is that pattern as the driver reads it.
- A farm's **verdict** is whether it's **compatible**, which means that every wheel runs in an
  unsown lane. The drill then *suits* it. A **remedy** is a change that would make a farm
  compatible.
- A **miss** is ground that a sprayer or a spreader leaves out, and an **overlap** is ground that it
  treats twice.
- A **circuit** is one switch that closes several shut-offs together, and the **wiring** says which
  shut-off is on which circuit. Rows that close only because their circuit does are **extra**, and
  the crop that they'd have sown is the farm's **loss**.
- A **latch** holds one shut-off open at one farm, so that its row sows even when its circuit
  closes. It's **in use** only where it can do that without leaving crop in a wheel's way.
- The **plan** is all that the members have chosen, for the drill and for every farm.

## A worked example

You need Stet, and Node 22.15 or later. Start the page from this folder:

    stet run

1. Open http://127.0.0.1:8080. The page starts with an example of five farms, and its heading is "A
   4 m drill with 10 shut-offs suits 4 of 5 farms". If you've changed it before, press "Reset" and
   then "Reset it".
2. Choose the tab of La Chênaie, whose machines are 21 m wide. It isn't compatible, since the drill
   has no shut-off on rows 3–6, 12–14, 19–21 and 27–30.
3. Beneath the field are three remedies. Press "Lanes every 20 m", which costs an overlap of 1 m and
   takes no more shut-offs. The drill now suits 5 of 5 farms.
4. Scroll down to "Rows to close at La Chênaie", which has this pattern:

   | Pass | Starting edge | Rows to close |
   |-|-|-|
   | 1–2 | alternates | none |
   | 3 | on your left | 8–10, 23–25 |
   | 4–7 | alternates | none |
   | 8 | on your right | 8–10, 23–25 |
   | 9–10 | alternates | none |

So the driver starts with the field's edge on the left, closes those six rows on passes 3 and 8, and
starts again at pass 1 after pass 10. The dealer fits shut-offs on rows 7–11 and 22–26, which the
page gives under "Shut-offs to order".

## Choosing your own drill

1. Set the drill's width, its row spacing, the limit on shut-offs, and how many circuits switch
   them.
2. Change the example farms to your own, with their working widths, wheel spacings and tire widths.
3. Look at each farm's field. Red is crop in a wheel's way, yellow is a miss and purple is an
   overlap. Any lane can be seen up close, and a farm that isn't compatible is offered remedies.
4. Try other drills from the *comparison* at the foot of the page. Or place the shut-offs by hand,
   by pressing rows on the *map* of the drill just above that. The letter beneath a shut-off moves
   it to another circuit, and the lock latches it open for the farm in view.
5. Print a farm's sheet for the cab, download every pattern as CSV, or copy a link for the others.

## The rules

SPEC.md is the owner's brief, and this is the only home of the rules that go on from it.

### What must always hold

- **The pattern lists exactly which rows close on each pass, allowing for the drill turning around
  at each end.** A row closes if it has a shut-off and a wheel would hit it, the very edge of the
  margin included, or if it's on a circuit with such a row and isn't latched open. Only distances
  that are shown get rounded, to the nearest millimeter.
- **A farm is called compatible only when every wheel runs in an unsown lane throughout the full
  repeat.**
- **No pattern ever closes part of a circuit, or a circuit that no wheel needs on that pass.** A row
  that's latched open is no part of its circuit at that farm.
- **The number of circuits and their wiring never change which rows have shut-offs, or which farms
  are compatible.**
- **A remedy makes its farm compatible, and changes no other farm's verdict.** The exception is "Fit
  more shut-offs", whose new rows may suit another farm as well.
- **Every figure that's shown with a button is what pressing it gives.** That covers the counts and
  the losses, in the remedies and in the comparison.
- **One farm's latches never change another farm's sheet or loss, the shut-offs to order, or their
  wiring.**
- **A farm's sheet, CSV lines, pictures, tab and loss all go by the same latches,** which are those
  in use.
- **Scrolling never changes the plan.**

### Lanes and passes

- The drill gets the whole number of rows nearest to the spacing asked for.
- A farm's two machines share its lanes. Those are spaced for one of them, or to whole drill passes,
  and the other skips as many as bring it nearest to its own width.
- A farm may open with one half pass, which isn't part of the repeat. Its shutter isn't counted as a
  shut-off. For a drill that has no shutter, set "First pass" to "Always full width".
- The first lane is half a lane spacing from the starting edge. After a half pass on a drill with an
  odd number of rows, every lane lies exactly half a row spacing nearer that edge, even where that
  takes more shut-offs. "Automatic" chooses the first pass by where the lanes lie before that move.

### Placing the shut-offs

- Every farm uses the same shut-offs. The page places them to suit the most farms within the limit.
  A tie goes to the fewest shut-offs, and then to the farms listed first.
- Every way of placing by hand remembers the limit. Meanwhile the comparison, its buttons and "Place
  them for me" go by that limit or the number now placed, whichever is greater, and pressing one
  makes that the limit.

### Verdicts and remedies

- "Compatible" is only about wheels. A compatible farm's tab adds "misses" or else "overlaps", and
  each of these three warnings that applies:
  - It adds "unmarked lanes" if there's a lane for which no row closes, since both wheels fit
    between rows. The driver has nothing to steer by there, which the verdict explains, on paper
    too.
  - It adds "past the edge" if either machine's first trip reaches more than 0.5 m past the edge.
  - It adds "extra rows" if the circuits give the farm a loss. The verdict gives that, on paper too.
- An incompatible farm's first remedy is "Fit more shut-offs", which places those that it lacks by
  hand, even past the limit.
- A change of lanes, first pass or starting edge is offered whenever making it would leave the farm
  compatible and every other verdict as it is. If the page would then place more shut-offs, within
  the limit, the offer says how many there will be in all. It never adds to those placed by hand.
- There's one such offer for each distance between lanes. One that takes no more shut-offs is
  preferred, and those are listed first. After that it keeps the farm's choice of lanes if it can,
  then its first pass, and then its edge. Other choices are tried in the order of their menus.
- A remedy is offered however much it misses, since it gives the cost. One that leaves a machine
  more than 0.5 m past the edge names the machine and the distance, "Fit more shut-offs" included.

### Comparing drills

- The comparison has a line for each of the usual widths of drill, and for the chosen one. It counts
  the farms that each would suit, and its "Try" button changes to that drill.
- Where a drill would suit more farms, within the same limit on shut-offs, if every farm on
  "Automatic" changed to "Always full width", its line also gives that count. "Try full width" does
  what "Try" does and makes that change, as one step to undo. A farm on "Always half width" stays
  so. The comparison warns that lanes may then lie on the join of two passes.

### Circuits

- The drill switches "Each row by itself", as it does in the example, or has at most 1, 2, 3 or 4
  circuits, lettered A to D.
- Each shut-off is on exactly one circuit, the same for every farm, compatible or not. On a pass, a
  circuit closes exactly when a wheel would hit one of its rows. All of its rows then close, unless
  they're latched open, and those that no wheel would hit are extra. A row behind the shutter
  neither closes a circuit nor counts as extra. Extra rows are unsown in the picture of the field
  and in the close-up, but don't mark a lane.
- A farm's loss is the share of its repeat's rows that are extra, in whole m² per hectare, rounded
  up. The half pass doesn't count.
- Shut-offs that wheels need on just the same full passes, at every compatible farm, make a *group*.
  Those that no such pass needs make one too. It takes a circuit for each group to lose the
  compatible farms nothing, and the page gives that number, even past 4.
- The page keeps each group on one circuit, and letters the circuits in order of their lowest rows.
  It chooses the wiring with the least total of the compatible farms' losses, each rounded as it's
  shown. A tie goes to the earlier letter, on the lowest row where two wirings differ.
- Past 12 groups, on two or more circuits, it uses a simple rule, and says that the wiring may not
  be the best. The groups are taken in order of their lowest rows, and cut into one run for each
  circuit, as evenly as can be: counting both from 0, group g of n goes on circuit g × circuits ÷ n,
  rounded down.
- With circuits, each line of the comparison, each full-width offer and each remedy gives the *worst
  loss*. That's the largest at any farm that's compatible after pressing its button, if there's such
  a farm, and goes by the latches that would then be in use. Losses don't change the comparison's
  order.
- With circuits, the sheet gives the wiring, and each pass's circuits and extra rows. The CSV gains
  the columns "Circuits" and "Extra rows". "Rows to close" goes by all that closes. So does the
  *short count*, which lets a control box start again halfway if both halves of the repeat close the
  same rows.

### Wiring by hand

- Keeping the present wiring, or moving a shut-off to another circuit, makes both the shut-offs and
  the wiring count as placed by hand. Nothing is then rewired or relettered when the farms or the
  drill change, and a circuit may be empty. Pressing a row doesn't by itself keep the wiring.
- In a kept wiring, a shut-off that's added joins A, even one that was on another circuit before it
  was removed. So do those whose circuit goes when the number is lowered. A shut-off that waits for
  a wider drill keeps its circuit, and is on A if it was already waiting when the wiring was kept.
- "Place them for me", "Each row by itself" and the comparison's buttons drop a kept wiring. "Each
  row by itself" leaves the shut-offs where they are, and the others keep the number of circuits.

### Latches

- With circuits, any shut-off can be latched open or released for the farm in view. At that farm, a
  latched row sows on every pass, except behind the shutter, and is never extra. New farms and the
  example have no latches.
- Latches stay on their row numbers when the farm, the drill or the wiring changes. A latch is *in
  use* unless it *waits*, doing nothing, for one of these reasons:
  - Its row has no shut-off, or each row switches by itself.
  - A wheel of its own farm would hit its row on some pass, the half pass included, whether or not
    the farm is compatible. That row closes as usual, so no latch changes a verdict. The map and the
    sheet both say not to latch it.
- The page places, groups and wires the shut-offs as if nothing were latched, and says so beside the
  wiring while any farm has a latch in use. Latching doesn't count as placing by hand.
- With circuits, every sheet says to release every latch before sowing, except those that it names
  to latch, on paper too. Its list of circuits is still the drill's whole wiring.
- While any farm has a latch in use, the CSV gains a last column, "Latched open", with each farm's
  rows on all of its lines.

### Saving, links and Undo

- The plan is kept in the browser. Saving, links and Undo cover all of it, including the remembered
  limit and the latches that wait.
- Older plans and links still open. One from before there were circuits switches each row by itself,
  and one from before there were latches has none. One that was placed by hand, with no limit
  remembered, goes by the number placed.
- A saved plan that can't be read gives way to the example, with a notice. A link that's damaged
  changes nothing, and a notice says so.
- Undo takes back changes made since the page was loaded, or since another browser tab last changed
  the plan. There's no Redo.
- Reset asks first, and so does either button of the comparison while the shut-offs are placed by
  hand. Declining changes nothing. Nor does agreeing, if another tab has changed the plan meanwhile.
  Removing a farm doesn't ask.
- A browser tab that has slept through another's changes turns down its own next one, says so, and
  shows the newer plan.
- Whenever another tab has changed the number of farms, a notice names the farm now in view. It
  stays until you dismiss it, choose a farm or change the plan.
- A farm that takes the place of the one in view starts clean, without its chosen lane or its
  refused entries. If the number of farms is unchanged, one with the same name in the same place
  counts as the same farm.

### Clicks and touches

- A click or a tap that ends an entry in a field lands on what it was aimed at, just after the entry
  has been used or refused. If the entry takes that control away, or changes a remedy's figures, the
  click does nothing, and a notice says so.
- Pressing a row, a letter or a lock leaves the map where it is in the window.
- On a touch screen, a slider moves only when it's dragged sideways. A swipe up or down just
  scrolls, even from the knob. A tap on the track does nothing, since it may have been meant to stop
  a scroll.

## Limits to know

- The page takes the field to be flat, with one straight edge, and doesn't plan the headlands. It
  takes a machine's coverage to end sharply at its working width.
- A machine has one tire width and one wheel spacing, so enter the widest tire.
- Drills are 2 to 12 m wide and other machines 9 to 54 m, in steps of 10 cm, for up to 16 farms.
- Past 12 groups of shut-offs, the wiring can be far from the best, though the page says only that
  it may not be the best. In the example with 2 circuits, La Chênaie's "Fit 14 more shut-offs" makes
  13 groups, and the farms' losses add up to 3,351 m² per hectare. With rows 7–11 and 22–26 on B and
  the rest on A, they add up to 2,066.
- A browser tab that's still running an older page drops the latches and the remembered limit when
  it saves, with no notice. So reload every open tab when the page is updated.
- A browser that's killed may lose the last minute's changes, and a copied link is the only backup.
- The page has only been tried in Chromium.

## What's proved

Stet's prover has shown that these hold for all sizes that the page accepts, any set of shut-offs,
any wiring and any latches. They take `wheel_hits`, in site/src/rules/lanes.stet, as the meaning of
a hit. A row whose latch is in use counts as on no circuit at that farm.

The proofs are about the answers that the rules work out. Putting those on the screen is only
tested, and the code isn't proved never to panic. Some proofs stop at the four billionth pass or
lane.

### The field

- Each line of crop belongs to exactly one row of one pass. The first pass starts at the edge, on
  the side that the farm chose, and every turn swaps sides, the one after a half pass included. A
  half pass sows just the rows that are wholly in the half beside the edge.
- The lanes are as far apart as the farm chose. One machine takes them all. The other skips as many
  as bring it nearest to its width, and takes the middle one of each group, or the one before it.
- "Automatic" opens with a half pass just when a lane would otherwise be centered on the join of two
  passes.
- After a half pass with an odd number of rows, the lanes lie half a row spacing nearer the edge.
  Otherwise they don't move. A lane's distance from the edge is right to the nearest millimeter.

### The pattern and the verdict

- The pattern has every pass of the repeat. On each, a row is listed as closed exactly when it has a
  shut-off and a wheel of either machine would hit it. With circuits, a hit on one row closes all of
  its circuit's rows, apart from those behind the shutter.
- Every later pass needs the same rows closed as its counterpart in the first repeat.
- If a farm is compatible, then following its pattern over and over closes every row that a wheel
  would hit, however wide the field. If it isn't, a wheel does hit a row that has no shut-off.
- A compatible farm's first unmarked lane is found. If none is, a row closes for every lane.
- A machine counts as past the edge exactly when it reaches more than 0.5 m beyond it from some lane
  that it takes, with nothing rounded.

### What the driver follows

- Each pass is on just one line of the sheet. However often the driver goes round, that line has
  exactly the circuits and rows to close, the extra rows and the rows that lack a shut-off. A line
  for a single pass also has the right side for the starting edge.
- A control box that starts again at the short count closes the right rows on every full pass. That
  count is given whenever the two halves of the repeat close the same rows.
- Written rows, such as "8–10, 23", read back as just the rows that were meant.
- A pass is written to the CSV with its number, its side and its rows, the extra ones too. No farm's
  name can shift a column or start a formula. That the file goes by the wiring on the screen, and
  has each farm's passes, name, verdict, circuits and latched rows, is only tested.

### Buying the drill

- A farm needs just the rows that a wheel would ever hit. It's missing those that have no shut-off,
  and is compatible exactly when it's missing none.
- Automatic placing never goes over the limit, and orders no shut-off that no suited farm uses. No
  other placing within the limit suits more farms, or as many with fewer shut-offs, or ties on both
  and favors a farm that's listed earlier.
- Pressing a row changes only that row, and "Fit more shut-offs" removes none. That includes rows
  that were picked by hand on a wider drill, which wait until it's wide again.
- Pressing a row, "Fit more shut-offs", keeping the wiring and moving a shut-off all remember the
  limit. Trying a drill makes the limit that or the number placed, whichever is greater.
- The farms that the comparison says a drill suits are those that are compatible once it's tried.
  "Shut-offs to suit all" counts the rows that any farm needs.
- Full-width first passes are offered exactly when they'd suit more farms, and the count is of those
  that are then compatible. Only farms on "Automatic" are changed, and only in their first pass.
- A suggested change of lanes, first pass or edge keeps the farm's machines, makes it compatible and
  changes no other farm's verdict, even when the shut-offs are then placed afresh. There are then as
  many as it said, or as many as before if it gave no number. It's compatible because each one is
  checked before it's offered, and so are the other verdicts if it takes more shut-offs.

### Circuits and losses

- No pattern closes part of a circuit, or one that no wheel needs on that pass. Each pass lists
  exactly its circuits, and which of its closed rows are extra.
- A farm's verdict is the same with any wiring. Choosing the number of circuits, keeping the wiring
  and moving a shut-off all leave the shut-offs on the same rows.
- A farm's loss is the share of its repeat's rows that are extra, rounded up.
- With circuits, a plan's worst loss is the largest loss of any compatible farm. That this is the
  figure given in the comparison and with a remedy, for the plan that the button makes, is only
  tested.
- Every shut-off is on an allowed circuit, and in a group. The compatible farms need all of a
  group's rows on the same full passes, and no two groups on just the same passes.
- A kept wiring is used whatever the farms and the drill are. Moving, adding or removing one of its
  shut-offs moves no other, and one that's added joins A. Lowering the number of circuits moves just
  the shut-offs whose circuit goes, to A. That the wiring you keep, or first move a shut-off in, is
  the one that was on the screen is only tested.

### Latched rows

- A latch is in use exactly when there are circuits, its row has a shut-off, and no wheel of its
  farm ever hits that row. That row is never listed as closed or extra, and the pictures get it as
  sown.
- A farm's pattern, the pictures' lines, its loss and the plan's worst loss go by the same latches.
- Latches change no verdict, no shut-off to order, no wiring and no count of groups. Nor do they
  change the pattern or the loss of any other farm.
- Latching or releasing a row changes no other latch, and nothing else about the farm.
- The CSV has one more column exactly when some farm has a latch in use.

### The pictures

- Each line of crop that a picture gets is rightly marked as sown, closed for a wheel, extra or in a
  wheel's way. Only a row that's closed for one of a lane's own wheels marks it.
- A lane is marked as blocked exactly when one of its own wheels would hit a row with no shut-off.
  An incompatible farm always has such a lane, and the first is found. A compatible farm has none.

## What's only tested

Many tests compare the page's answers, on generated farms, with those of a slow model that drives
the field and calls none of the rules (site/src/rules/model.tests).

- Only tests check that `wheel_hits` says the right thing, and that the repeat is no longer than it
  takes to come round. They compare patterns with ones worked out by hand. They also compare
  patterns, sheets, the CSV, needs, lanes' marks and the comparison with the model, and do so for
  latched patterns, losses and CSV lines too.
- Only tests check that the page's wiring is the best, keeps each group together, and follows the
  rules for letters, ties and more than 12 groups. The model tries every wiring of up to 7 groups on
  generated farms, and of 12 groups on two circuits. Tests also check that the number of groups is
  the fewest circuits that lose nothing, and that a farm's name changes no figure.
- Tests make each change of lanes in turn, to check that every distance that could work is offered,
  with the preferred change. They check that an offer names all that it changes, and that "Fit more
  shut-offs" makes the farm compatible with as many as it said.
- Tests check which drills are compared, their order and "Longest repeat", and that each button of
  the comparison makes the change that was counted.
- Tests check that latches stay through a remedy or a change of size, that a press goes to the farm
  in view, and what the sheet says to latch, to release or not to latch.
- Misses and overlaps are only tested, and so is the distance that's given for the edge.
- The last step to the screen is only tested: that each view is given the right farm and shows what
  it's given, that tabs, verdicts and remedies show their warnings, and where things fall in the
  pictures. So are the printout, that names show whole, and that the comparison fits a window 1,280
  pixels wide.
- The fields, saving, Undo, links, the questions, the notices and starting a farm clean are only
  tested. A browser that refuses to copy a link is faked.
- Tests check that scrolling changes nothing, that the map stays still, and where a click lands when
  it ends an entry. The touches are Chromium's emulated ones, and not a real phone's.

The limits on sizes are checked at run time, as a number is typed or a link or saved plan is read.
So is the rule that a kept wiring has only the plan's own shut-offs and circuits.

## The code

    stet run --watch    # serves the page, and rebuilds it as you edit
    stet test           # needs Chromium too
    stet prove
    stet release        # writes the site to site/dist

The code is under site/src, and x.tests has the tests of x.stet. The rules are in rules/, as plain
functions with the claims that are proved of them. They build on one another in about this order.

| Files in rules/ | What they do |
|-|-|
| machines, farm, rows | They define the machines, a farm's choices and the `Layout` of its field. |
| sowing, lanes, repeat | They find where each row sows, where each wheel runs, and when that repeats. |
| coverage | It finds the misses and overlaps. |
| pattern, instructions | They list the rows that close on each pass, and make that a sheet. |
| shut_offs, placing | They find the rows that each farm needs, and place the shut-offs. A `Placing` holds both. |
| circuits, wiring, latches | They choose the wiring, count its losses, and say which latches are in use. |
| plan, plan_edits, example | They define the `Plan` that's saved and linked, the ways to change it, and the first one. |
| pairing | A `Pairing` is one farm with the drill. Its verdict, sheet and pictures come from that. |
| remedies, candidates | They find a farm's remedies, and the figures for the comparison. |

The rest of site/src puts those on the screen.

- app.stet lays out the page, and session.stet has its state, which is the plan, Undo and the farm
  in view. sharing.stet makes and opens links, and spreadsheet.stet writes the CSV.
- measures.stet reads typed numbers, and words.stet writes lengths and rows for people.
- drawing/ turns a pairing into the pictures' geometry.
- views/ has a file for each part of the screen. Among them, clicks.stet has all that makes a click
  land where it was aimed, and remedy_words.stet has what the remedies' buttons say.

The tests share the helpers in rules/helpers.tests and views/helpers.tests. The model and each
`spec fn` say again what some code does, in order to check it, so never merge one with that code.

A proofs/ folder beside a module has its lemmas. The one at the project's top is where `stet prove`
saves the results of long searches. In saved/, `stet accept` records the form of a saved plan.

The page uses Stet's look, data_table and its pagination, zoomable, tabs, dialog, toasts, tooltips,
undo and icons. The map of shut-offs isn't a data_table, since it's a diagram of the drill: up to
120 toggle buttons, each narrower than that part's narrowest column, with nothing to sort or filter.
Each shut-off's letter there is the browser's own select, since its options need no markup, and its
lock is a plain toggle button.
