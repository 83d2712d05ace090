# Reviews

## 2027-01-08, at 37cffed, after the minimum charge

One small bug was found. No wrong amount, lost data or panic was.

"The small cooler" is the ticket's: set up on March 1, 2027, with 10 spaces, a rent of $3,100, X renting
4 spaces and Y renting 3.

### What was tried

All of it was on the built site in Chromium, with a clock that could be set forward and back.

- About 1,700 random steps: painting, adding and removing tenants, rents, minimums, corrections, closing,
  reopening, Undo, Redo and coming back on a later day. Some 2,000 tables of charges all matched a
  day-by-day model that was written for this review.
- 50 random coolers with random stacking orders, and their 193 proposed moves, one at a time. None made
  a hazard or cost anyone space, and each plan ended with no hazard.
- Odd text as a minimum, a headroom, a number of bins and a correction. Leaving a half-typed sum by
  turning the month, closing it or pressing Undo. Two tabs, and seven languages and time zones.
- Copies that were cut short, doubled, nested, edited or opened twice. Replacing the cooler and getting
  it back, unreadable saves, full storage, and killing the browser a second after a change.
- The largest cooler with the longest names, printed to PDF, and Charges at a phone's width. A real phone
  and real paper weren't tried.

### Bug

1. **Ctrl+Z just after entering a sum doesn't undo it, and can garble the field.**
   - Input: in the small cooler, with a minimum of $150, empty "Minimum charge", press Enter, and then
     press Ctrl+Z.
   - Right answer: the minimum is $150 again. The ticket says that it can be undone, and README.md gives
     Ctrl+Z as Undo.
   - What it did: the field read "0.00150.00", and the minimum stayed at $0. Leaving the field then gave
     the error "Enter the minimum charge as a sum…". After typing "200" over the minimum, or "3200" over
     the rent, Enter and Ctrl+Z do nothing at all. The Undo button works, and no garbled sum was saved.

### For the owner to decide

Each of these follows README.md, and could still hurt someone.

1. **Should the minimum be charged when the cooler is full?** This is README.md's open question, and the
   one place found where the page departs from the ticket. Give X the small cooler's 3 vacant spaces on
   March 1, and set a minimum of $150. On March 29 a newcomer, Z, takes one of X's spaces. Z pays
   **$30.00**, which is the kind of bill that the ticket set out to stop. Charges says why. Z's bill also
   depends on the neighbors: correcting Y to 2 spaces for March 1 to 10 takes it to $130.00.
2. **Is a tenant who is removed and added again one tenant or two?** In the small cooler with a minimum
   of $150, remove X on March 3, add X again and paint the same 4 spaces. X gets two slips, for $150.00
   and $1,160.00. That's **$70 more** than the $1,240.00 for the same days, though X's shares together
   are far above the minimum. After a reload, adding them again is the only way to take back a removal
   without a copy, and the form gives no warning.
3. **Should a removed tenant's days be correctable once they're at 0?** Remove X on March 21, so that X
   owes $800.00. Correct X to 0 spaces for March 1 to 20 by mistake, and reload. X is no longer offered
   under "Correct days", so that charge can't be put back without a copy, or adding X as a new tenant.
4. **Should a label allow for the other empty spaces in its column?** In the small cooler, X's A1-1 and
   Y's A2-1, just under it, are both labeled "Safe for any food". If X puts in raw poultry and Y puts in
   ready-to-eat food, both have followed their labels, and there's a hazard. The page shows it only once
   both bins are painted.
5. **Should the notice about the clock still offer Undo after a reload?** Paint one space while the clock
   is a year ahead, put the clock right, and reload. The page stays in March 2028, a limit that you've
   accepted. The notice says that Undo puts it right, but the reload has cleared Undo. With no earlier
   copy, the choice is to wait a year or to start the cooler again.

### Too small to count

- "1e3" is read as $1,000, and "+5" as $5, though README.md lists neither form.
- A name of 30 or more wide letters with no space, such as all Ws, pushes the Charge column off the
  printed table. The realistic names that were tried, of up to 40 characters, all fit.

## 2027-01-08, at c2cf7b8, a second look

Two bugs were found. The first can give a wrong charge and hide a drip hazard. No panic was found.

### What was tried

All of it was on the built site in Chromium. The review above checked the sums and the plans, so this
one looked mostly at how a hand reaches them.

- Clicks, double clicks and drags with a mouse, in windows from 700 to 1,920 pixels wide, scrolled and
  not. Taps, swipes and a long press on an emulated phone. The keyboard on the spaces, the stacking order
  and a correction's dates, and Ctrl+Z and Redo with a dialog open or with nothing focused.
- Names with emoji, markup, accents, another script or only an invisible character. Half-typed headrooms
  on a shelf or a rack that's then removed.
- A rack that's entered late, a rent typed before a later one, and a second unreadable save.
- Storage that's blocked, going back to the page after another tab has changed it, printing labels in
  dark mode, and four locales that have other calendars.
- The largest cooler with up to 302 proposed moves, and ten years of daily changes with 122 tenants past
  and present. Each click took under a second. A real phone, a stylus and real paper weren't tried.

### Bugs

1. **One click on a space can also paint the spaces above it, even another tenant's.**
   - Input: open the example for the first time, in a window of 1366 by 650, as on a small laptop. Click
     A1-1, which paints Bao House's poultry there. Choose Vacate, and scroll to the bottom of the page.
     Click once in the middle of A5-2, which is Green Fork Salads', without moving the mouse.
   - Right answer: only A5-2 is vacated, and Cluck Truck still pays $276.92. README.md says that
     painting changes one space, and nothing was dragged.
   - What it did: the page jumped, and **Cluck Truck's A4-2 was vacated too.** Their charge fell to
     **$230.77**, and the kitchen's vacant share went up by the difference. With Paint, Green and Poultry
     in place of Vacate, A4-2 went to Green Fork Salads, who then paid $323.08 in place of $276.92.
   - **It can hide a hazard.** Start afresh, and click B2-4 and then A1-1. Choose Solid tray, scroll to
     the bottom, and click B3-4 once. Trays appeared in B3-4, B2-4 and B1-4. The poultry in B2-4 still
     drips on the ground meat in B3-4, since nobody put a tray there, but that hazard was no longer listed.
   - It was seen when the page was scrolled to its end and the click cleared a hazard, also at 1536 by
     730, and however short the click. On the untouched example, a click near the top of A5-2 does it.
     It wasn't seen with the page scrolled to the top, or with a tap. No message says that more than one
     space changed. One Undo takes it all back, if it's noticed.
2. **A second unreadable save stops being offered, though it was never discarded.** This takes two
   damaged saves, so it's rare.
   - Input: cut short the saved cooler in the browser's storage, reload and paint a space. Leave the
     notice there. Later, cut short another saved cooler, reload and paint a space again.
   - Right answer: the second one can still be downloaded. README.md says that what was saved is offered
     "until it's discarded".
   - What it did: after the second painting, "Download it" gave the first, older cooler. After "Discard
     it" and a reload, the notice was gone. The newer cooler was still in the browser's storage, but the
     page had no way to get it.

### For the owner to decide

Both follow README.md, and could still hurt someone.

1. **Should the cooler's size be correctable for past days?** In the small cooler, a rack of 20 spaces
   arrives on March 11, and Y takes 5 of them. If that's entered on the day, X pays $526.58 for March. If
   it's entered on March 21, X pays **$725.28**, and no correction can add the rack to those ten days.
   Correcting Y to 8 spaces for them is refused too, since the cooler "had room" for only 6. You've said
   that you often paint a change days late.
2. **Should typing a rent warn when it replaces a later one?** In the small cooler, set April's rent to
   $3,300. Turn back to March and type "3100", the rent that it already has. Nothing changes on the
   screen, and no message is shown, but April is back at $3,100, so X pays $1,240.00 there in place of
   $1,320.00. That's the rule that you asked for, and it means that mending one month's rent takes away
   every later rise that isn't closed.

### Too small to count

- In the last case, typing "3100.00", just as the field reads, leaves April at $3,300.
- On the largest cooler with some 300 proposed moves, a click took 0.4 s, and a one-second drag across
  six spaces missed two of them. Stocked at random, it missed none.
