# Shared Cooler Shelves

This is a web page for the manager of a walk-in cooler that several food businesses share. You paint
who keeps what on each shelf. The page shows what could drip onto what, proposes moves that clear those
hazards, and prints shelf labels and monthly charges. It has no server, and saves in the browser.

## Running it

The page is written in Stet, whose pages are experimental, and it has only been tried in Chromium.

    stet run --watch    # serves it at http://127.0.0.1:8080 (needs Node 22.15 or later)
    stet prove          # proves the rules
    stet test           # runs the tests, some of them in Chromium (add --scripts for test/)
    stet release        # writes the site to site/dist

## An example

1. Run `stet run --watch`, and open http://127.0.0.1:8080. A first visit shows a cooler with eight
   tenants. If you've changed it, choose **Setup**, **Load the example**, **Replace** and **Shelves**.
2. Read the checks beside the racks. They list 3 drip hazards, which are drawn in red. In the first,
   the raw poultry in A2-2 (rack A, second shelf down, second column) drips onto the produce in A5-2.
   They also say that Green Fork Salads is 2 spaces short, and that a bucket is too tall.
3. Rent Green Fork Salads two more spaces. Choose **Green** and **Produce** above the racks, and click
   the vacant spaces A2-3 and B2-4.
4. Click **Make all 4**, under the proposed moves. The checks now say "No drip hazards" and "Everyone's
   bins fit".
5. Open **Labels**, and click **Print 47 labels**. The one for A3-1, which is rented and empty, says
   "Safe for produce, raw seafood and raw whole cuts only."
6. Open **Charges**. Green Fork Salads rents 8 of the 52 spaces, and pays $369.23 of the $2,400.00 rent.
   The tenants pay $2,123.08 in all, and the kitchen pays $276.92 for the vacant spaces. **Print** gives
   the table and a slip for each tenant.

## Using it for your own cooler

1. Under **Setup**, start an empty cooler, shape up to 8 racks, and drag the foods into your kitchen's
   stacking order. You can also download a copy there, or open one.
2. Under **Tenants**, add up to 12 businesses, each with the number of bins that it has at its busiest.
3. Under **Shelves**, choose a tenant, a food and a bin, and click or drag across spaces. The arrow keys
   and Enter work too. Other tools lay solid trays, go back to wire, vacate a space or move a bin.
4. Under **Charges**, type the rent and any minimum charge. That screen lists the finished months that
   are still open, and it's where you correct, close and reopen a month.

## Limits

- **Allergens aren't checked.** A drip on the same kind of food counts as harmless, whoever owns it.
- The cooler's size can't be corrected for past days, so enter a rack on the day it comes or goes.
- A tenant who's removed and added again counts as two, and each can be raised to the minimum.
- A removed tenant who's corrected to no days in a month leaves its table, and can't be corrected back.
- The record can't be moved back. If it's written while the clock is wrongly far ahead, the page stays
  on that date. Undo puts a wrong date right only until a reload. After that, it takes an earlier copy.
- If two tabs save within a few milliseconds, the later one wins, since the browser has no lock.
- A sum may be typed in two forms that weren't intended: "1e3" is read as $1,000, and "+5" as $5.
- A name of some 30 or more wide letters with no space, such as all Ws, can push the Charge column off
  the printed table.
- On the largest cooler, a click takes about 0.2 s, and up to 0.4 s with some 300 proposed moves. At
  that speed a quick drag can miss spaces. No claim limits how long planning takes.

## The rules

A rule under **Proved** holds for every input to its functions, which are in site/src/rules. A rule
under **Only tested** has been tried on examples or on random inputs. The proofs stop at those functions.
So all that the page draws, says and prints is only tested, and so is that each control calls the right
function with the right values, and saves the result. Printing is tested by its style sheet, and not on
paper.

### Drips and fit

A space holds one bin, which is a 6-inch pan, a 9-inch tub or a 15-inch bucket. A tray lies under its
space's bin, so it doesn't shelter that bin, and it takes up no headroom.

**Proved**
- Whatever the racks' shapes, each place on them has one space, with its shelf's headroom.
- A drip falls straight down its own column, a shelf at a time, through empty wire shelves. It ends at
  the first bin, the first tray or the floor, which is under the bottom shelf only.
- The hazards are exactly the drips that land on a food which the kitchen's order puts higher. Each is
  listed once, and just the bins that they land on are marked as endangered. If there are none, each
  column is in order, except where a tray comes between.
- A tenant's bins fit exactly when none is taller than its shelf's headroom, and the tenant rents a
  space for each bin that they have at their busiest. The check names just their bins that are too
  tall, and the fewest extra spaces that would be enough.

**Only tested**
- Any stacking order is accepted, with a warning if it puts raw food above produce or ready-to-eat food.

### Empty rented spaces

**Proved**
- A food is called safe in a space exactly when a bin of it, put there now, would neither cause a hazard
  nor be hit by one. Each space is judged as if the other empty ones stay empty. The safe foods are
  next to each other in the kitchen's order.
- An empty rented space gets the warning "Ask the manager before filling." exactly when some food is
  safe there, and a drip could pass between it and another such space.
- Filling any number of these spaces that have no warning, each with a food that's called safe there,
  never makes a hazard.

**Only tested**
- The space's label gives just that advice, in words that fit when printed, and so does pointing at the
  space. A run of four to six foods is given by its ends.

### Moves

**Proved**
- A trade, even by hand, swaps the tenants and bins of two spaces. It changes no other space, and
  leaves every tray where it is. No move, proposed or by hand, changes any month's bill.
- Made in the order given, no proposed move creates a hazard. Any that's left was there before, between
  the same two bins, and making them all leaves none.
- Wherever you stop in a plan, each tenant has the same number of spaces and at least as much headroom
  in all, so a shortage is left to the manager. No bin is lost or changes hands, no tray is gone, and
  the racks, tenants, order and rent are as they were.
- A bin that a proposed trade moves fits where it goes. It's also in the kitchen's order with every bin
  above and below it, as far as a tray that comes between them.
- No proposed move takes a safe food away from an empty rented space, even one that it trades to a new
  place. The exception is a tenant's bin that moves into their own empty space, since the space that
  it leaves may be safe for fewer foods.
- Planning ends, and without a panic. Each move leaves fewer problems, which are hazards and bins that
  are too tall, so there are no more moves than problems.
- The reason given against an unsafe move is true, and it's the new hazard whenever there would be one.

**Only tested**
- A plan lays a tray, or leaves a bin that's too tall, only where no trade is safe at that point. No bin
  is proposed for a neighbor's empty space.
- A plan takes the best move for one problem at a time, so there may be a shorter one. It may keep a
  tray that its later moves make needless, so that making the first move leaves the rest as they were.
- A move by hand may be unsafe, since it may record what someone has done. The page marks the safe ones.
  Of the others it gives the first reason that applies: a new hazard, a bin that wouldn't fit, lost
  headroom, an empty rented space that would lose a food, and then the column's order.

### Editing

**Proved**
- Painting a space changes either its tray, or its tenant and bin, and no other space.
- Adding or editing a tenant changes no space. Removing one vacates only theirs, and keeps the trays.
- Adding, reshaping or removing a rack keeps the tenant, bin and tray of each place that's still there.
  New places are vacant wire.
- None of these changes another tenant, another rack, the order or the rent.
- The check on the present tenants objects exactly when two names, or two tags, count as the same.

**Only tested**
- Names and tags are compared without regard to case, extra spaces or invisible characters.
- A click or a drag paints just the spaces that the hand went to, however the page moves, and is one
  step for Undo. A slip of up to 4 pixels isn't a drag. The racks stay put when the checks get shorter,
  which may leave a gap at the end of the page until you scroll up.
- On a phone the choices wrap, so the chosen ones can be read without scrolling sideways.

### The record of days

The record has how many spaces the cooler had and each tenant rented, as each day ended. It starts when
a cooler is first opened.

**Proved**
- Today, days to come and days when the page was shut go by the shelves as last painted. A change to the
  shelves alters no earlier day, except on the record's first day, when it counts from the 1st of that
  month. Earlier months have no charges.
- A removed tenant stays in the record under their last name, and has no spaces from then on.
- A correction sets one tenant's spaces for a run of days. It's accepted exactly when its month is open,
  the tenant is in that month's table, the days are in that month and before today, and none of them
  would have more spaces rented than the cooler then had. A refused one changes nothing, and if it's
  refused as overbooked, the first such day is named.
- A correction changes nobody else's spaces, and no other day, rent, minimum or shelf. Other tenants'
  charges can still change, by an odd cent or because the vacant share covers more or less of the
  minimum.

**Only tested**
- A correction ends the record's first day, so the shelves then no longer count from the 1st.
- Days go by the device's calendar. If the clock goes back, the page's date goes back with it, but never
  before the last day on which the record was written, by starting it, adding a tenant, changing a
  number of spaces, correcting or closing. It stays on that day until the clock catches up, and Charges
  says so. A test browser's clock can't go back, so the test gives the page a later record.

### Charges

Money is in dollars. A month's rent is divided by space-days, each of which is one space for one day,
stocked or empty. The kitchen pays the vacant share. The minimum charge is one sum for all tenants.

**Proved**
- In every month, open or closed, the tenants' charges and the vacant share add up to that month's rent
  exactly. The vacant share is never below $0, so the tenants never pay more than the rent between them.
- Each share is less than a cent from its exact part, and nobody with days is left out. Odd cents go to
  the shares that lost most by rounding down. In a tie they go to the tenant who was added first, and to
  the vacant share last. Dividing always ends, and can't overflow.
- A tenant with any days in the month, whose share is less than the minimum, is raised to it, and the
  kitchen pays that much less. It isn't scaled down for part of a month, and it applies to removed
  tenants and to estimates. Everyone else pays just their share, so a minimum of $0 adds nothing.
- If the vacant share can't cover the minimum, the lowest charges are raised to the highest sum that it
  can cover. They all pay that same sum, so a few cents may be left in the vacant share, and nothing is
  added if the cooler was full all month. Nobody is raised past the minimum or pays less than their share.
- A slip lists just the tenant's days with spaces, and how many they had, in as few runs as it can.

**Only tested**
- An open month's table has every present tenant, and the removed ones who have days in it, who are
  marked as removed. Nobody inherits their days. Only a tenant with days gets a slip.
- The table marks a raised charge, and its slip gives the share, what was added and the minimum.
  Charges says so if the vacant share can't cover the minimum.
- A month that isn't over is an estimate. Charges turns to each new month within a minute, even if
  another was chosen.

### Setting a rent or a minimum, and closing a month

**Proved**
- A new rent or minimum applies to the month that it's typed for and each later open one, and to no
  other. Nothing changes if that month isn't open, or has that sum already.
- If a later open month had neither the old sum nor the new, the first such month is found.
- A month can be closed exactly when it's open and over. It keeps the bill that it had, names included,
  with today's date. Whatever the clock says, that bill isn't altered by a change to the shelves or
  tenants, a rent, a minimum, a correction, or closing or reopening another month.
- Reopening a month changes no amount.

**Only tested**
- A message names the month that was found, and the rent or the minimum that it lost.
- A sum is from $0 to $1,000,000. It may have a leading dollar sign, spaces at either end, commas that
  group the dollars in threes, and up to two decimals. Any other comma is refused, whatever the
  browser's language. A refusal gives an example, and leaves the sum as it was.
- The minimum starts at $0, and an empty field means $0. A save or a copy from before there was a
  minimum opens with one of $0, and the same bills.
- A month is open unless it's closed or comes before the record, and only then can its sums be typed.

### Undo, saves and copies

Undo, Redo and replacing the cooler under Setup put another record in place. So they can change past
days and closed months, and the proofs above don't cover them.

**Checked as the page runs**
- At every change and every load, the spaces have to match the racks, each rented space has to have a
  known tenant, and the record's present tenants have to be the cooler's, in their order. The proofs
  about a cooler rest on this, and cover only the changes that pass it. That it never refuses a fair
  one is only tested.
- At every load and in "Open a copy", the record's days have to be in order, none may have more spaces
  rented than there were, and each closed bill has to be the one that its days, rent and minimum give.
  The proofs about a bill that was read back rest on this. An edit that leaves it all adding up isn't
  noticed.
- The tenant form and "Open a copy" refuse two tenants who share a name or a tag, and rename neither.
  Such a cooler still loads if it's already saved in the browser, so that it isn't lost, but "Download
  a copy" asks for one of them to be renamed first.

**Only tested**
- Undo (Ctrl+Z) goes back 200 changes. It takes a change out of the record as if it had never been made,
  and Redo puts it back on the day when it was first made. A reload, or a change in another tab, clears
  that history.
- A rent, a minimum, a headroom or a rack's name is saved at Enter, or on leaving its field. If that
  field has unsaved typing, Ctrl+Z takes all of that back, and the keys for Redo do nothing. Otherwise
  they do what the buttons do.
- A tab that has missed another's save catches up at its next change, and asks for that change again.
- If the saved cooler can't be read, or its record doesn't add up, the page opens on the example, and
  offers that save as a download until it's discarded. If there are several, the notice says how many,
  and offers them one at a time. Two that have the same text count as one.
- A long record doesn't slow a click. That was timed by hand on the largest cooler, with five years of
  weekly changes and 60 closed months. Its save is 0.4 MB, of the 5 MB or so that a browser allows.

## The code

In site/src, rules/ has the types and plain functions with their claims, state/ has the vars, and views/
draws them. `Books`, in rules/books.stet, is what's saved and what Undo brings back.

| The rules on | Are in rules/ |
|-|-|
| Drips and fit | racks, columns, drips, streams and fit |
| Empty rented spaces | safe_foods |
| Moves | moves, stacking, planner, search, progress and outcome |
| Editing | cooler and namesakes |
| The record of days | census, past, books/days and books/corrections |
| Charges | rent, minimum, bill and books |
| Sums and closing | books/sums, books/closing and typed_sum |
| Saves and copies | books/saved and audit |

A file's tests are beside it. The page tests share steps.tests, and rules/sketch.tests builds small
coolers. rules/bill.tests compares every bill with a slow model that writes out each day, and
state/stroke.tests makes random gestures in Chromium. app.tests follows the example above.

The page uses Stet's look, icons, tabs, dialog, toasts, tooltips, shortcuts, uploads, data_table, sortable
(with its dragging) and undo. It leaves these parts:

- The racks don't use data_table or its grid, since they're a drawing to scale and not rows of records.
- They don't use zoomable, since a drag on them paints or moves a bin, and so can't pan.
- The checks don't use panes, since they go under the racks on a phone and on paper, and need no more width.
- No list has much more than a dozen choices, so there are no menus and no combobox.
- The rent isn't divided by `split_by_weights`, since its claims don't say who gets the odd cents.
