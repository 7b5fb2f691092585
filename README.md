# Peak and Night Prices

Design a time-of-use electricity tariff for 600 made-up Italian households, and watch them move
their washing and car charging. The page shows whether the evening peak flattens or a new one
appears, what happens to revenue and the margin, and who saves.

It's written in Stet, whose pages are experimental, and has only been tried in Chromium. There's no
server, and what you save stays in your browser.

    stet run --watch       # serves it, and prints its address
    stet test --scripts    # runs the tests, some of which need Chromium, and one Python
    stet prove             # proves the claims

## Using it

- **Drag** a handle on the clock to resize a band, or a band to move it. Pick a band under the clock
  to **paint** it onto any hours. Escape abandons a drag, and Ctrl+Z undoes one. On a handle, the
  arrow keys resize, and with Shift they move.
- Set the prices and the fixed fee. **Break even by adjusting** makes one of them follow the others,
  so that revenue or the margin stays at today's, to the nearest cent of fee or tenth of a cent of
  price. Of two settings that come equally near, it takes the lower.
- A price or an hour's cost goes by tenths of a cent, and may be typed with two decimals if the second is
  a zero. So "12.50" is 12.5c, as is "12,50" in a browser that takes "12,5", and "12.55" is refused.
- Changes take effect in the order that you make them. A typed number needs no Enter: it's taken when
  you leave its field or use another control, by mouse, keyboard or touch, and is its own step to undo.
- **Hold at today's** chooses between those two, and at first it's revenue. The choice is undone, and
  kept over a reload, like the choice of number. Opening a tariff stops the following, but leaves
  this choice.
- **Cap on rises** takes a whole percentage from 0 to 100, or nothing for no cap. It's part of the
  tariff, so it's saved, opened, undone and kept over a reload with it. The findings count the
  households that are capped and what's taken off, and a capped household's day gives the uncapped
  amount. Setting a cap stops the following where it had got to, in one step to undo, and nothing can
  follow until the cap is removed.
- The findings also say whether a cap raises or lowers revenue, even if no household is capped. That
  compares with the same bands, prices, fee and town with no cap. The difference is rounded once, so it
  may seem to miss the two revenues by a euro. If it shows as €0, revenue is "unchanged".
- Change how many households are flexible, have cars or stagger their timers.
- Under **Costs and margin**, type what power costs in each hour, from 0 to 80c a kWh in tenths, and
  what the day's peak costs, from 0 to 500 whole euros a year for each kW. Like the town's settings,
  the costs outlast a reload and apply to every tariff. They aren't saved with one, and Undo leaves
  them alone. A number that's holding the margin follows them.
- **Restore the first costs** asks first, since it can't be undone. Cancel or Escape changes nothing. If
  the costs are the first ones already, it does nothing, and doesn't ask.
- The 24 hours' costs can be pasted together, from 00:00 on, with tabs, spaces, semicolons or line
  breaks between them. Paste them into their own field, or into any hour's. A decimal comma counts as
  a point, and each is rounded to a tenth, halves up. Unless there are exactly 24 numbers, all in
  range before rounding, the page changes nothing and says why. Empty cells are skipped, and a number
  can't have a unit or an exponent.
- Point at the demand chart, tap it, or tab to it and use the arrow keys, to read any quarter of an
  hour.
- Pick a dot under **Who saves** to see that household's day, and why each run moved or stayed.
- **Save tariff** adds it to the comparison, which can be sorted and downloaded. Names that differ
  only in case, spacing or invisible characters count as one, and "Unsaved tariff" isn't allowed.
- A tariff that's listed as saved is still there, just as listed, after a reload. If the browser
  refuses a save, a replacement or a deletion, a notice says so each time, and nothing changes.
- One damaged tariff makes the whole saved list unreadable, whichever version stored it. The page then
  has just the examples, and the comparison says that your tariffs couldn't be read. It never goes back
  to an older version's list. The next save starts a new one, and keeps the damaged text: this
  version's under the key "tariffs.unread", and an earlier version's where it was.
- Going back to an older version of the page isn't supported. It can lose saved caps for good.
- Opening a tariff doesn't ask first. Undo brings the unsaved one back, until the page is reloaded.
- Each tab keeps its own unsaved tariff over a reload, and a new tab begins with the one that was
  changed last. Only a saved tariff is sure to outlast a closed tab or a crash.

## The rules, and what's proved

The rules are in site/src/rules. The proofs hold for any tariff and any households, whenever the code
returns. So they leave out numbers large enough to overflow, and don't say that it never panics.

1. **Every hour belongs to exactly one band.** A tariff has one place for each of the 24 hours. It's
   proved that the arcs worked out for the clock cover each hour once, with its own band, and that
   each quarter of an hour gets its hour's price.
2. **Moving a run never changes its energy or breaks it up.** It's proved that a household changes
   nothing but when its runs start, that its meter counts each run's steps one after another, even
   past midnight, and that both the household and the town use the same energy as before.
3. **A household moves a run only when that lowers its own bill.** It's proved that each household
   responds to the tariff that it's billed on, and that each move makes its day cheaper. One that moves
   anything ends up uncapped, and pays less than if it had moved nothing, by at least the saving it asks
   for. Its bill may still be higher than today's.
4. **It keeps to its own limits.** A run can't be given a start outside the hours that suit it. It's
   proved that no move takes a home over the watts in its contract, that none is made for less than
   the saving it asks for, and that a home that isn't flexible moves nothing.
5. **A run does move if, when its turn comes, that fits and is worth it.** It's proved that it takes
   the cheapest time that fits, and that the reason found for staying was true at that turn. Of equally
   cheap times, it takes the nearest to its habit, or the one drawn by lot if timers are staggered, and
   then the earlier. Under a cap, only the part of a saving that takes the bill below the cap counts.
   Each run gets one turn. So it stays put even if a later run then makes room on the meter, or takes
   the bill below the cap, and the reason that's shown may no longer fit the finished day.
6. **The figures follow from those moves.** It's proved that demand at each quarter of an hour is what
   the homes draw then, in all, for washing and for cars, and that a yearly bill is 365 metered days
   and 12 fees, held down to any cap. The revenue gained or lost is proved to be the sum of the changes
   in those bills, for the findings, the comparison and breaking even alike. The peaks, the count of
   runs that moved, each group's average, and how many in it save at least 50 cents a year are proved
   too. So is that a group's share of savers is the nearest percentage, except that 0% and 100% are kept
   for nobody and everybody. Rounding to whole numbers and kilowatts is proved, but turning the other
   figures into euros and percentages is only tested.
7. **Breaking even finds the best setting, or gives up.** It's for a tariff with no cap, and it's proved
   to change only the number that you chose. It gives up just when that band has no hours, or every
   setting falls short, or every one is over. In the last two cases, it leaves the number at its limit
   or at zero. Otherwise it's proved that no other setting comes nearer to today's revenue, or to
   today's margin if that's held. The nearest can still be far off, and has left a margin €14,413 from
   today's. What's left is on show in the findings, with no warning. That the page asks it for what you
   chose to hold is only tested.
8. **Saving or deleting a tariff leaves the others.** It's proved that saving replaces at most one,
   whose name counts as the same, and that deleting removes just the name that it's given. It's also
   proved that the page deletes only after a yes in a dialog that names that tariff, which trusts
   Stet's experimental model of a page. That the browser then keeps the right list is only tested.
9. **The verdict is green only when the day's peak shows lower than today's, and there's no new or
   second peak.** It's proved that each verdict is reached just when the rules under "What the page
   assumes" say, and that the second peak that's picked is the highest, and then the earliest. Each
   verdict's words are only tested, and its color was checked by eye.
10. **The change in margin is the change in revenue, less the changes in both costs.** That's proved
    before rounding. So is that power costs 365 days of each quarter hour's demand at its hour's cost,
    that the peak's cost goes by the day's highest demand, and that a higher peak never counts as a
    saving. The findings, the comparison and breaking even are proved to work out the same margin.
11. **The costs never change a move, a bill or the verdict.** The code for those isn't given the
    costs, and it's proved that in a tariff's comparison they change only the margin and its two
    costs. A number that's holding the margin does follow them, which makes a different tariff.
12. **Just the hours that are priced below their cost are picked out as sold below cost.** That's
    proved. Joining them into the longest stretches, in order, is only tested.
13. **No household's bill rises above today's by more than the cap.** That's proved of every bill in
    the town, before rounding. So is that the cap takes off no more than it has to, and that nothing is
    taken off without one. The findings' count of capped households is proved, and so is the sum that's
    taken off. The bills in the chosen household's day are only tested.
14. **What the findings say that a cap does to revenue is what removing it would undo.** That's proved
    of the amount, before rounding, and "raises" or "lowers" is only tested. It isn't the sum that's
    taken off: a cap can stop runs from moving, so some bills, and even revenue, can be higher with it.
15. **Your own costs are restored to the first ones only after a yes.** It's proved that the code that
    replaces all 25 costs at once runs only after a yes to "Restore the first costs?", which trusts
    Stet's experimental model of a page. That the button changes no cost in any other way is only tested.
    Stored costs that are damaged still give way to the first ones, with no question.

**Checked as the page runs:** a stored tariff has to have 24 hours, and prices, a fee and any cap that
are in range. If it doesn't, it's refused, along with the whole list that it's in. Stored costs are
checked in the same way, and give way to the first ones. A typed or pasted number that's out of range
is refused too. That no number follows under a cap is checked at each change, and a stored draft that
has both is set aside.

**Only tested:**

- Everything that's drawn, worded or downloaded. The proofs stop at the numbers, so they don't show
  that a view is given the right tariff and town, or puts a figure in the right place.
- The made-up town itself, today's price and fee, the first costs, and the highest price, fee, cap and
  costs that can be set.
- That a tariff with no cap gives the figures that it did before there were caps.
- Reading typed numbers, and reading and rounding pasted costs. It's only proved that a paste that's taken has 24 of them.
- That the lots which staggered timers draw spread the runs out. The proofs take those lots as given.
- Dragging, undo, and which names count as the same.
- The order of changes. After a typed number, each slider and button, a handle and the switch are
  pressed by mouse and by emulated touch, and have to do just what they do after Enter.
- Keeping things in the browser. Two tabs save, replace and delete at random while storage fills and
  empties, and have to list just what was kept. test/crash.py kills a real browser, to see that saved
  tariffs outlast that.

Page tests read the figures and charts back, and compare them with a slow, separate model in
site/src/model.tests. They do so on the examples and on 60 random tariffs, towns and costs, with and
without staggered timers, where they compare the verdict too, and on 24 more that have a cap. The
model takes the page's own households, and their lots.

## What the page assumes

- Today's tariff is a flat 25 cents a kWh and €10 a month. Revenue is the sum of the bills, with no
  taxes.
- A year's *margin* is revenue, less 365 days of power, less the cost of the day's peak, whenever that
  falls. It may be negative. Today's margin has today's bills and demand, with the same costs. It goes
  by unrounded demand, and each figure is rounded only when it's shown, so the three parts of a change
  may seem to miss it by a euro.
- With a cap, a yearly bill is the lower of what the prices and fee come to, and the household's own
  bill today plus that percentage. That goes for every bill that's shown or counted, "If nothing moved"
  included. A household is *capped* if the cap takes anything off, even less than shows as a euro.
- **A cap can stop a household from moving its runs,** and so change demand and the verdict. A run
  moves only to lower the bill, so a saving counts only as far as it takes the bill below the cap, and
  that part has to be worth the bother. Each run is judged alone, so a household stays capped even if
  two moves together would have got it below. A household that's capped has moved nothing, and one
  that isn't may still have moved fewer runs. Either may pay more than it would with no cap, though
  never more than the cap allows.
- With the same bands, prices, fee and cap, the costs never change a move, a bill or the verdict.
- An hour is *sold below cost* if its price is less than its power's cost. The peak's cost and the
  fee don't count there. Such hours are named in stretches, by starting hour, so one that passes
  midnight comes last.
- A year is one weekday 365 times. Prices change when people use power, and never how much.
- A flexible household needs to save from 1 to 15 cents before it moves a run. It goes through its
  runs once, the car first, so it may miss a cheaper way to arrange them all together. And the page
  may say that a cheaper time would have tripped the meter, though the day that it draws has room.
- Higher, lower and the same compare a peak with today's in whole kW, as shown. That goes for the
  verdict, the comparison and the colors of the two peaks' figures.
- The evening is 18:00 to 22:00. The day's peak is *new* if it overtakes the evening, in unrounded
  demand. If several times tie, the earliest is shown, and the evening isn't overtaken if it's as
  high. A peak that's lower than today's is also new if the tariff raised demand at that time. A
  higher one that isn't new is the evening peak growing.
- Where the verdict would be green, the page warns of any *second peak*. That's a quarter of an hour
  outside the evening that the tariff raised by at least a tenth of today's peak, to at least four
  fifths of the new evening peak, in unrounded demand. Of several, it names the highest, and then the
  earliest.
- A saved tariff has its bands, prices, fee and any cap. The examples have no cap, nor does anything
  that was stored before there were caps. All are compared on the town and the costs as they're now set.

## Stet's parts

The page uses the starter's look, extra/data_table, extra/undo, icons, and the dialog, toasts,
tooltips and shortcuts widgets. The clock is its own, since widgets/range_slider is straight and has
two thumbs, extra/gestures pans and zooms, and extra/sortable reorders rows. The demand chart's
readout follows the pointer, which a tooltip doesn't, and there's no part for charts. The 24 costs are
plain fields, since extra/data_table/grid pastes into whichever cells lie under its cursor, and a paste
here is all 24 or nothing.
