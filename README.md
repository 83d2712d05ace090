# Shared Cooler Shelves

A page for the manager of a walk-in cooler that several food businesses share. Paint who keeps what
on each shelf, see what could drip onto what, and divide the rent. It has no server, and saves in the
browser. It's written in Stet, whose pages are experimental, and has only been tried in Chromium.

    stet run --watch    # serves it at http://127.0.0.1:8080 (needs Node 22.15 or later)
    stet prove          # proves the rules
    stet test           # runs the tests, some of them in Chromium
    stet release        # writes the site to site/dist

## Using it

It opens on an example with eight tenants and a few things wrong.

- **Shelves.** Choose a tenant, a food and a bin, and click or drag across spaces. Other tools lay
  solid trays, go back to wire, vacate a space or move a bin. Red drips are hazards, and the moves
  that clear them are listed beside the cooler. The arrow keys and Enter work on the spaces too.
- **Tenants.** Add up to 12, each with the number of bins that they have at their busiest.
- **Labels** and **Charges** print the shelf labels, and the month's charges with a slip for each tenant.
- **Setup.** Shape up to 8 racks, drag the foods into your own stacking order, download or open a
  copy, or start an empty cooler.

Undo (Ctrl+Z) goes back 200 changes. A reload, or a change in another tab, clears that history.

## The rules that it keeps

These are **proved**, in site/src/rules:

- **Drips** (drips.stet). A drip passes through empty wire shelves, and ends at the first bin, the
  first tray or the floor. The hazards are exactly the drips that land on a food which the kitchen's
  order puts higher. If there are none, each column is in order, except where a tray comes between.
- **Moves** (moves.stet, planner.stet). Made in the order given, no proposed move creates a hazard:
  any that's left was there before, between the same two bins. Each tenant keeps as many spaces and at
  least as much headroom in all, no bin is lost or changes hands, and a moved bin fits where it goes.
  After the last move there are no hazards.
- **Fit** (fit.stet). A tenant passes exactly when none of their bins is taller than its shelf's
  headroom, and they rent a space for each bin that they have at their busiest.
- **Rent** (rent.stet). The tenants' charges and the vacant share add up to the rent exactly. Each is
  less than a cent from its exact part, by the number of spaces.

It's **checked at every change and every load** that the spaces match the racks, and that each rented
space has a known tenant.

These are **only tested**:

- That the list of spaces runs down each column of each rack, which the proofs take as given.
- That planning comes to an end, prefers a swap to a tray, and finds room for a bin that's too tall.
  It takes the best move for one problem at a time, so there may be a shorter plan.
- All that the page draws, says and prints, and painting, Undo, saving and editing racks and tenants.
  Printing is tested by its style sheet, and not on paper.

## Where the brief was silent

- A space holds one bin: a 6-inch pan, a 9-inch tub or a 15-inch bucket.
- Drips fall straight down. A tray lies under its space's bin, so it doesn't shelter that bin. Two bins
  of the same kind of food are no hazard to each other, even if they're different tenants'.
- Any stacking order is accepted, with a warning if it puts raw food above produce or ready-to-eat food.
- A move trades two spaces, with their tenants and bins, and trays stay put. Where no trade is safe,
  the page proposes a tray. It never rents anyone more space, so a shortage is left to the manager.
- A move by hand may be unsafe, since it may record what someone has done. The page marks the safe ones.
- Every space costs the same, stocked or empty, so moves change nobody's charge. Odd cents go to the
  shares that lost most by rounding, and to the earlier tenant in a tie.
- Money is in dollars. The month is only a heading: charges go by the shelves as they're painted now.
- If two tabs save within a few milliseconds, the later one wins.

## The code

In site/src, rules/ has the types and plain functions, state/ has the vars, and views/ draws them. It
uses Stet's look, icons, tabs, dialog, toasts, tooltips, shortcuts, uploads, data_table, sortable (with
its dragging) and undo. These parts were left:

- data_table and its grid, for the racks, which are a drawing to scale and not rows of records.
- zoomable, since a drag on the racks paints or moves a bin, and so can't pan.
- panes, since the checks go under the racks on a phone and on paper, and need no more width.
- menus and combobox, since no list has more than a dozen choices.
