# Reviews

## 2027-01-08, at 37cffed, after the minimum charge

One small bug was found. No wrong amount, lost data or panic was.

"The small cooler" is the ticket's: set up on March 1, 2027, with 10 spaces, a rent of $3,100, X renting
4 spaces and Y renting 3.

### What was tried

All of it was on the built site in Chromium, with a clock that could be set forward and back.

- About 1,700 random steps: painting, adding and removing tenants, rents, minimums, corrections, closing,
  reopening, Undo, Redo and coming back on a later day. Some 2,000 tables of charges all matched a
  day-by-day model that was written for this review.
- 50 random coolers with random stacking orders, and their 193 proposed moves, one at a time. None made
  a hazard or cost anyone space, and each plan ended with no hazard.
- Odd text as a minimum, a headroom, a number of bins and a correction. Leaving a half-typed sum by
  turning the month, closing it or pressing Undo. Two tabs, and seven languages and time zones.
- Copies that were cut short, doubled, nested, edited or opened twice. Replacing the cooler and getting
  it back, unreadable saves, full storage, and killing the browser a second after a change.
- The largest cooler with the longest names, printed to PDF, and Charges at a phone's width. A real phone
  and real paper weren't tried.

### Bug

1. **Ctrl+Z just after entering a sum doesn't undo it, and can garble the field.**
   - Input: in the small cooler, with a minimum of $150, empty "Minimum charge", press Enter, and then
     press Ctrl+Z.
   - Right answer: the minimum is $150 again. The ticket says that it can be undone, and README.md gives
     Ctrl+Z as Undo.
   - What it did: the field read "0.00150.00", and the minimum stayed at $0. Leaving the field then gave
     the error "Enter the minimum charge as a sum…". After typing "200" over the minimum, or "3200" over
     the rent, Enter and Ctrl+Z do nothing at all. The Undo button works, and no garbled sum was saved.

### For the owner to decide

Each of these follows README.md, and could still hurt someone.

1. **Should the minimum be charged when the cooler is full?** This is README.md's open question, and the
   one place found where the page departs from the ticket. Give X the small cooler's 3 vacant spaces on
   March 1, and set a minimum of $150. On March 29 a newcomer, Z, takes one of X's spaces. Z pays
   **$30.00**, which is the kind of bill that the ticket set out to stop. Charges says why. Z's bill also
   depends on the neighbors: correcting Y to 2 spaces for March 1 to 10 takes it to $130.00.
2. **Is a tenant who is removed and added again one tenant or two?** In the small cooler with a minimum
   of $150, remove X on March 3, add X again and paint the same 4 spaces. X gets two slips, for $150.00
   and $1,160.00. That's **$70 more** than the $1,240.00 for the same days, though X's shares together
   are far above the minimum. After a reload, adding them again is the only way to take back a removal
   without a copy, and the form gives no warning.
3. **Should a removed tenant's days be correctable once they're at 0?** Remove X on March 21, so that X
   owes $800.00. Correct X to 0 spaces for March 1 to 20 by mistake, and reload. X is no longer offered
   under "Correct days", so that charge can't be put back without a copy, or adding X as a new tenant.
4. **Should a label allow for the other empty spaces in its column?** In the small cooler, X's A1-1 and
   Y's A2-1, just under it, are both labeled "Safe for any food". If X puts in raw poultry and Y puts in
   ready-to-eat food, both have followed their labels, and there's a hazard. The page shows it only once
   both bins are painted.
5. **Should the notice about the clock still offer Undo after a reload?** Paint one space while the clock
   is a year ahead, put the clock right, and reload. The page stays in March 2028, a limit that you've
   accepted. The notice says that Undo puts it right, but the reload has cleared Undo. With no earlier
   copy, the choice is to wait a year or to start the cooler again.

### Too small to count

- "1e3" is read as $1,000, and "+5" as $5, though README.md lists neither form.
- A name of 30 or more wide letters with no space, such as all Ws, pushes the Charge column off the
  printed table. The realistic names that were tried, of up to 40 characters, all fit.
