# Shared Cooler Shelves

A page for the manager of a walk-in cooler that several food businesses share. Paint who keeps what
on each shelf, see what could drip onto what, and divide the rent. It has no server, and saves in the
browser. It's written in Stet, whose pages are experimental, and has only been tried in Chromium.

    stet run --watch    # serves it at http://127.0.0.1:8080 (needs Node 22.15 or later)
    stet prove          # proves the rules
    stet test           # runs the tests, some of them in Chromium (add --scripts for test/)
    stet release        # writes the site to site/dist

## Using it

It opens on an example with eight tenants and a few things wrong.

- **Shelves.** Choose a tenant, a food and a bin, and click or drag across spaces. Other tools lay
  solid trays, go back to wire, vacate a space or move a bin. Red drips are hazards, and the moves
  that clear them are listed beside the cooler. The arrow keys and Enter work on the spaces too.
  Painting changes only the spaces that you press or drag across, however the page moves, and a slip
  of up to 4 pixels isn't a drag. The racks stay put when the checks get shorter, which may leave a
  gap at the end of the page until you scroll up.
  On a phone the choices wrap, so the chosen ones can be read without scrolling sideways.
- **Tenants.** Add up to 12, each with the number of bins that they have at their busiest.
- **Labels** and **Charges** print the shelf labels, and a month's charges with a slip for each tenant.
  Charges is also where the rent and the minimum charge are typed, and where a month is corrected,
  closed and reopened. It lists the finished months that are still open.
  An empty rented space's label says which foods are safe there, and so does pointing at the space. A
  run of four to six foods is given by its ends. Where a drip could pass between two empty rented
  spaces, both add "Ask the manager before filling.", unless no food is safe there.
- **Setup.** Shape up to 8 racks, drag the foods into your own stacking order, download or open a
  copy, or start an empty cooler.

Undo (Ctrl+Z) goes back 200 changes. A reload, or a change in another tab, clears that history.
If the saved cooler can't be read, or its record doesn't add up, the page opens on the example,
and offers what was saved as a download until it's discarded. If there are several, the notice says
how many, and offers them one at a time. Two that have the same text count as one.

## Billing

- **The record** has how many spaces the cooler had and each tenant rented, as each day ended, by the
  device's calendar. Today, days to come and days when the page was shut go by the shelves as last
  painted. It starts when a cooler is first opened. Until that day ends or a correction is made, the
  shelves count from the 1st of that month. Earlier months have no charges, and no sums to type.
- **A month's rent** is divided by space-days, and the vacant share has the rest. A month that isn't
  over is an estimate. Typing the rent that the month has already, however it's written, changes
  nothing. A different rent applies to the month shown and every later open month. If one of those had
  neither the old rent nor the new, a message names the first such month and the rent that it had.
- **The minimum charge** is one sum for all tenants, and starts at $0. It's typed as a rent is, and
  applies to the same months, but an empty field means $0. A tenant with any days in the month, whose
  share is less, pays the minimum, and the kitchen pays that much less for the vacant spaces. It isn't
  scaled down for part of a month, and it applies to removed tenants and to estimates. The table marks
  a raised charge, and its slip gives the share, what was added and the minimum.
- **The tenants never pay more than the rent between them,** and nobody pays less than their share. If
  the vacant share can't cover the minimum, the lowest charges are raised to the highest sum that it
  can cover, and Charges says so. They all pay that same sum, so a few cents may be left in the vacant
  share. In a full cooler the minimum adds nothing.
- **A removed tenant** owes for their days under their last name, and is marked as removed. Nobody
  inherits those days. An open month's table has every present tenant, even one with no days in it.
  Only a tenant with days gets a slip, which leaves out the days on which they had no spaces.
- **A correction** sets one tenant's spaces for a run of days before today, within one open month. It's
  refused whole if a day would have more spaces rented than the cooler then had.
- **A month that's over can be closed,** and its bill then stays as it was, names included. Reopening it
  changes no amount.
- **Undo** takes a change out of the record as if it had never been made. Redo puts it back on the day
  when it was first made.
- **If the clock goes back,** the page's date goes back with it, but never before the last day on which
  the record was written: by starting it, adding a tenant, changing a number of spaces, correcting or
  closing. It stays on that day until the clock catches up, and Charges says so.

### Limits

- The cooler's size can't be corrected for past days, so enter a rack on the day it comes or goes.
- A tenant who's removed and added again counts as two, and each can be raised to the minimum.
- A removed tenant who's corrected to no days in a month leaves its table, and can't be corrected back.
- The record can't be moved back. If it's written while the clock is wrongly far ahead, the page stays
  on that date. Undo puts a wrong date right only until a reload. After that, it takes an earlier copy.

## The rules that it keeps

These are **proved**, in site/src/rules:

- **Drips** (drips.stet). A drip passes through empty wire shelves, and ends at the first bin, the
  first tray or the floor. The hazards are exactly the drips that land on a food which the kitchen's
  order puts higher, each listed once. If there are none, each column is in order, except where a tray
  comes between. The bins to mark as endangered are just those that a hazard lands on (streams.stet).
- **Columns** (racks.stet, columns.stet). Whatever the racks' shapes, each place on them has one space,
  with its shelf's headroom. A drip goes straight down its own column, a shelf at a time, and the floor
  is under the bottom shelf only.
- **Moves** (moves.stet, planner.stet). Made in the order given, no proposed move creates a hazard:
  any that's left was there before, between the same two bins. Each tenant keeps as many spaces and at
  least as much headroom in all, no bin is lost or changes hands, and a moved bin fits where it goes.
  A trade, even by hand, changes only its two spaces, and leaves every tray where it is. The reason
  given against an unsafe move is true, and if the move would create a hazard, that's the reason given.
- **Empty rented spaces** (safe_foods.stet, moves.stet). A food is called safe in a space exactly when
  a bin of it, put there now, would neither cause a hazard nor be hit by one. Each space is judged as
  if the other empty ones stay empty. The safe foods are next to each other in the kitchen's order.
  A space that's safe for some food gets the warning exactly when a drip could pass between it and
  another empty rented one. Filling any number of empty rented spaces that have no warning, each with
  a food that's called safe there, never makes a hazard.
  No proposed move takes a safe food away from an empty rented space, even one that it trades to a new
  place. The exception is a tenant's bin that moves into their own empty space: the space that it
  leaves may be safe for fewer foods.
- **A column's order** (stacking.stet, moves.stet). After a proposed trade, each bin that it moved is in
  the kitchen's order with every bin above and below it, as far as a tray that comes between them.
- **Planning ends** (planner.stet, progress.stet), and without a panic. Each move leaves fewer problems,
  which are hazards and bins that are too tall, so there are no more moves than problems.
- **Making the moves** (outcome.stet). Making a plan's moves up to any point leaves a cooler with no
  new hazard and no tray gone. Nobody has less headroom or a different number of spaces, and the
  racks, tenants, order and rent are as they were. Making them all leaves no hazard.
- **Fit** (fit.stet). A tenant passes exactly when none of their bins is taller than its shelf's
  headroom, and they rent a space for each bin that they have at their busiest. The check names just
  their bins that are too tall, and the fewest extra spaces that would be enough.
- **Rent** (rent.stet, bill.stet, books.stet). In every month, open or closed, the tenants' charges and
  the vacant share add up to that month's rent exactly, whatever the minimum. Before the minimum, each
  share is less than a cent from its exact part, by the record's space-days, and nobody with days is
  left out. Odd cents go to the shares that lost most by rounding down. In a tie they go to the tenant
  who was added first, and to the vacant share last. Dividing always ends, and can't overflow.
  A slip lists just the tenant's days, with their spaces on each, in as few runs of days as it can.
- **The minimum** (minimum.stet, bill.stet, books.stet). With a minimum of $0, everyone pays just their
  share. A minimum adds nothing for a tenant who had no days, or whose share reaches it. Every other
  tenant pays the minimum, **if the vacant share can cover that**. If it can't, the lowest charges are
  raised to the highest sum that it can cover, so nothing is added if the cooler was full all month.
  Nobody is raised past the minimum or pays less than their share. The vacant share is never below $0.
- **The record** (books.stet, past.stet, census.stet). A change to the shelves counts from today, and
  alters no earlier day, unless it's made on the record's first day. A move, proposed or by hand,
  leaves every month's bill as it was. A removed tenant stays in the record, under the name that they
  last had, and has no spaces from then on. A different rent or minimum that's typed for an open month
  applies to that month and each later open one, and to no other. Nothing changes if the month isn't
  open, or has that sum already. The month that's found for the message is the first later open one
  that had neither the old sum nor the new, and one is found whenever there is one. Looking among the
  rents for a rent and the minimums for a minimum, and showing the message, are only tested.
- **Corrections** (corrections.stet, books.stet). One is accepted exactly when its month is open, its
  tenant is in that month's table, its days are in that month and before today, and none of them would
  be overbooked. It then sets that tenant's spaces on those days. It changes nobody else's spaces, and
  no other day, rent, minimum or shelf. Other tenants' charges can still change, by an odd cent or
  because the vacant share covers more or less of the minimum. A refused correction changes nothing,
  and if it's refused as overbooked, the first such day is named.
- **Closing** (books.stet, audit.stet). A month can be closed exactly when it's open and over. It keeps
  the bill that it had, with today's date. Whatever the clock says, that bill isn't altered by a change
  to the shelves or tenants, a rent, a minimum, a correction, or closing or reopening another month.
  Reopening changes no amount.
- **Editing** (cooler.stet). Painting changes one space, and there either its tray or its tenant and
  bin. Adding or editing a tenant changes no space, and removing one vacates only theirs and keeps the
  trays. Adding, reshaping or removing a rack keeps the tenant, bin and tray of each place that's
  still there, and new places are vacant wire. None of these changes another tenant, another rack, the
  order or the rent.
- **Names** (namesakes.stet). The check on the present tenants objects exactly when two names, or two
  tags, count as the same. What counts as the same is only tested: case, extra spaces and invisible
  characters are ignored.

These rules don't cover Undo, Redo and replacing the cooler under Setup, which put another record in
place, and so can change past days and closed months.

These are **checked as the page runs**:

- At every change and every load, that the spaces match the racks, and that each rented space has a
  known tenant. The proofs about a cooler rest on this.
- At every change and every load, that the record's present tenants are the cooler's, in their order.
- At every load and in "Open a copy", that the record's days are in order, that none has more spaces
  rented than there were, and that each closed bill is the one that its days, rent and minimum
  give. The proofs about a bill that was read back rest on this. An edit that leaves it all adding up
  isn't noticed.
- In the tenant form and in "Open a copy", that no two tenants share a name or a tag. A cooler that's
  already saved in the browser loads even if two do, so that it isn't lost. Its copy wouldn't open,
  so "Download a copy" asks for one of them to be renamed first.

The proofs stop at those functions, so these are **only tested**:

- That each control calls the right one with the right values, such as "Make the first" with the first
  move of the current plan, and that the result is what's saved.
- That a click or a drag paints just the spaces that the hand went to, and is one step for Undo. It's
  tested with random presses, slips, drags and scrolling in Chromium.
- That the check at every change never refuses a fair edit or move. The claims on editing and on
  making moves cover only those that go through.
- That planning lays a tray, or leaves a bin that's too tall, only where no swap is safe at that point.
  It takes the best move for one problem at a time, so there may be a shorter plan. No claim limits how
  long it takes. Timed by hand, a click on the largest cooler took 0.2 s when it was stocked at random,
  and 0.3 s in the worst case found, where many bins are too tall and have nowhere to go.
- That the words for an empty space name just its safe foods, have the warning where it's due, and fit
  the printed label.
- That no bin is proposed for a neighbor's empty space, which follows from the rules on moves.
- Reading a typed rent or minimum, and the date from the device's clock.
- That a save or a copy from before there was a minimum opens with one of $0, and the same bills.
- Which months count as open, which are estimates, and which are listed as still open. That an open
  month's table has just the present tenants and the removed ones with days. That a correction ends
  the record's first day.
- That Undo and Redo put the record back as it was. A slow model, which writes out each day, checks the
  other changes together. A test browser's clock can't go back, so the page is given a later record.
- That the keys for Undo and Redo work in each kind of field, and touch only its unsaved typing if it
  has any.
- That an unreadable save stays on offer until that one is discarded, however many there are.
- That a long record doesn't slow a click. Timed by hand on the largest cooler, with five years of
  weekly changes and 60 closed months, a click on a space took as long as it did with no record. That
  save is 0.4 MB, of the 5 MB or so that a browser allows.
- All that the page draws, says and prints, and Undo, saving and loading. Printing is tested by its
  style sheet (test/printing.sh compares pictures of it), and not on paper.

## Where the brief was silent

- A space holds one bin: a 6-inch pan, a 9-inch tub or a 15-inch bucket.
- Drips fall straight down. A tray lies under its space's bin, so it doesn't shelter that bin, and it
  takes up no headroom.
- A drip on the same kind of food is harmless, whoever owns it. **Allergens aren't checked.**
- Any stacking order is accepted, with a warning if it puts raw food above produce or ready-to-eat food.
- A move trades two spaces, with their tenants and bins, and trays stay put. Where no trade is safe,
  the page proposes a tray. It never rents anyone more space, so a shortage is left to the manager.
- A plan may keep a tray that its later moves make needless, so that making the first move leaves the
  rest as they were.
- A move by hand may be unsafe, since it may record what someone has done. The page marks the safe ones.
  Of the others it gives the first reason that applies: a new hazard, a bin that wouldn't fit, lost
  headroom, an empty rented space that would lose a food, and then the column's order.
- Every space costs the same, stocked or empty.
- Money is in dollars. Charges turns to each new month within a minute, even if another was chosen.
- A rent is from $0 to $1,000,000. It may have a leading dollar sign, spaces at either end, commas that
  group the dollars in threes, and up to two decimals. Any other comma is refused, whatever the
  browser's language. A refusal gives an example, and leaves the rent as it was.
- A rent, a minimum, a headroom or a rack's name is saved at Enter, or on leaving its field. If that
  field has unsaved typing, Ctrl+Z takes all of that back, and the keys for Redo do nothing. Otherwise
  they do what the buttons do.
- A copy in which two tenants share a name or a tag is refused, and neither is renamed. A cooler with
  such twins that's saved in the browser still loads.
- A tab that has missed another's save catches up at its next change, and asks for that change again.
  If two tabs save within a few milliseconds, the later one wins, since the browser has no lock.

## The code

In site/src, rules/ has the types and plain functions, state/ has the vars, and views/ draws them. It
uses Stet's look, icons, tabs, dialog, toasts, tooltips, shortcuts, uploads, data_table, sortable (with
its dragging) and undo. These parts were left:

- data_table and its grid, for the racks, which are a drawing to scale and not rows of records.
- zoomable, since a drag on the racks paints or moves a bin, and so can't pan.
- panes, since the checks go under the racks on a phone and on paper, and need no more width.
- menus and combobox, since no list has much more than a dozen choices.
- `split_by_weights`, for the rent, since its claims don't say who gets the odd cents.
