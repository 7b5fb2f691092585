# Peak and Night Prices

This page helps a utility's pricing team to design an electricity tariff whose price depends on the
time of day. You set the hours and the prices, and 600 made-up Italian households move their washing
and car charging to cheaper times. The page shows whether the evening peak flattens or a new one
appears, what happens to revenue and the margin, and who saves.

There's no server, and what you save stays in your browser. The page is written in Stet, whose pages
are experimental, and it has only been tried in Chromium.

## Try it

Run this command in the project's folder, and open the address that it prints.

    stet run --watch

These steps give the figures that are shown here, in a browser that hasn't used the page before.

1. **Open a tariff.** The page begins on Cheap nights, which makes a new peak at 22:15. Choose
   "Gentle nudge" from the list at the top. It flattens the peak, but loses €3,239 of revenue a year.
2. **Change it.** Under the clock, type 30 as the Peak price, and press Enter.
3. **Read the findings,** beside the clock. They say "The evening peak falls, and nothing overtakes
   it." The day's peak is 528 kW, against 687 kW today. Revenue is now up by €1,601 a year and the
   margin by €33,305, and 293 of the 600 households save.
4. **Save it.** Click "Save tariff", type "Firmer nudge" as its name, and click "Save".
5. **Compare it,** under "Compare tariffs" at the foot of the page. Firmer nudge is the first row.
   Its retirees save €18 a year on average and its night workers €22, but its families pay €24 more.
   On Gentle nudge, they pay €13 more.

From there, try dragging the bands round the clock, or pick a dot under "Who saves" to see why one
household moved its washing.

## What's proved, and what's only tested

**The arithmetic is proved.** That covers how households move their appliances, their bills, the
town's demand, revenue, the margin, the verdict on the peak and breaking even. Each rule in the next
section says just how much of it is proved. The proofs hold for any tariff and any households,
whenever the code returns. So they leave out numbers large enough to overflow, and don't say that it
never panics.

**Everything that's drawn, worded or downloaded is only tested.** The proofs stop at the numbers, so
they don't show that a view is given the right tariff and town, or puts a figure in the right place.
Tests read the figures and charts back, and compare them with a slow, separate model. These are only
tested too:

- The made-up town, today's price and fee, the first costs, and the highest numbers that can be set.
- Reading typed and pasted numbers, apart from a proof that a paste that's taken has 24 of them.
- Turning amounts into euros and percentages, apart from a group's share of savers.
- Dragging, undo, the order of changes, and which names count as the same.
- Keeping things in the browser.

## Rules that must always hold

A *run* is one wash or one charge of a car. *Today* is a flat 25 cents a kWh and €10 a month.

1. **Every hour belongs to exactly one band.** A tariff has one place for each of the 24 hours. It's
   proved that the arcs worked out for the clock cover each hour once, with its own band, and that
   each quarter of an hour gets its hour's price.
2. **Moving a run never changes its energy or breaks it up.** It's proved that a household changes
   nothing but when its runs start, that its meter counts each run's steps one after another, even
   past midnight, and that both the household and the town use the same energy as before.
3. **A household moves a run only when that lowers its own bill.** It's proved that each household
   responds to the tariff that it's billed on, and that each move makes its day cheaper. One that
   moves anything pays less than if it hadn't, by at least the saving it asks for, though it may
   still pay more than today.
4. **It keeps to its own limits.** A run can't be given a start outside the hours that suit it. It's
   proved that no move takes a home over the watts in its contract, that none is made for less than
   the saving it asks for, and that a home that isn't flexible moves nothing.
5. **Each run gets one turn, and moves if that then fits and is worth it.** It's
   proved that it takes the cheapest time that fits, and that the reason found for staying was true
   at that turn. Of equally cheap times, it takes the nearest to its habit, or the one drawn by lot
   if timers are staggered, and then the earlier. That the lots spread the runs out is only tested.
   A run isn't looked at again after a later one moves. So a household may miss a cheaper
   arrangement, and a reason such as tripping the meter may not fit the finished day.
6. **No bill rises above today's by more than the tariff's cap, if it has one.** A yearly bill is
   the lower of what the prices and fee come to, and the household's own bill today plus that
   percentage. That goes for every bill that's shown or counted, "If nothing moved" included. It's
   proved before rounding, as is that nothing is taken off without a cap.
   - A household is *capped* if anything is taken off, even less than shows as a euro. The findings
     count those households and what's taken off, and a capped household's day gives its uncapped
     bill. Those three figures are proved.
   - A cap can stop runs from moving, and so change demand and the verdict. It's proved that a saving
     counts only as far as that one move takes the bill below the cap, and that a household that's
     capped has moved nothing. So a household may pay more than with no cap, even if it isn't capped.
   - The findings say what the cap does to revenue, even if nobody is capped. That's proved to be
     what removing the cap would undo, which needn't be the sum that's taken off. It's rounded once,
     and €0 is "unchanged". The words "raises" and "lowers" are only tested.
   - Nothing can break even under a cap, which is checked at each change. Setting one stops the
     following number where it had got to, in one step to undo.
7. **The figures follow from those moves.** It's proved that demand at each quarter of an hour is
   what the homes draw then, in all, for washing and for cars, and that the prices and fee come to
   365 metered days and 12 fees. The revenue gained or lost is proved to be the sum of the changes in
   the bills, for the findings, the comparison and breaking even alike. The peaks, the count of runs
   that moved, each group's average, and how many in it save at least 50 cents a year are proved too.
   So is that a group's share of savers is the nearest percentage, except that 0% and 100% are kept
   for nobody and everybody. Rounding to whole numbers and kilowatts is proved as well.
8. **The verdict is green only when the day's peak shows lower than today's, and there's no new or
   second peak.** It's proved that each verdict is reached, and its time picked, just as "Peaks" says
   below. Each verdict's words are only tested, and its color was checked by eye.
9. **The margin is revenue, less the cost of power and the cost of the peak.** It may be negative,
   and today's goes by today's bills and demand, with the same costs. That's proved before rounding.
   So is that power costs 365 days of each quarter hour's demand at its hour's cost, that the peak's
   cost goes by the day's highest demand, and that a higher peak never counts as a saving. The
   findings, the comparison and breaking even are proved to work out the same margin.
10. **The costs never change a move, a bill or the verdict.** The code for those isn't given the
    costs, and it's proved that in a tariff's comparison they change only the margin and its two
    costs. A number that's holding the margin does follow them, which makes a different tariff.
11. **An hour is sold below cost just when its price is less than its power's cost.** The fee and the
    peak's cost don't count. That's proved. Such hours are named in the longest stretches, by
    starting hour, so one that passes midnight comes last. That part is only tested.
12. **Breaking even finds the best setting, or gives up.** It's proved to change only the number that
    you chose. It gives up just when that band has no hours, or every setting falls short, or every
    one is over. In the last two cases, it leaves the number at its limit or at zero. Otherwise it's
    proved that no other cent of fee or tenth of a cent of price comes nearer to today's revenue or
    margin, and that a tie goes to the lower. That the page asks it for what you chose to hold is
    only tested.
13. **Saving or deleting a tariff leaves the others.** It's proved that saving replaces at most one,
    whose name counts as the same, and that deleting removes just the name that it's given.
14. **A tariff is deleted, or the first costs restored, only after a yes.** It's proved that the code
    for each runs only after a yes to its own question, which for a deletion names the tariff. That
    trusts Stet's experimental model of a page. That "Restore the first costs" changes no cost in any
    other way is only tested.
15. **A tariff that's listed as saved is still there, just as listed, after a reload.** If the browser
    refuses a save, a replacement or a deletion, a notice says so each time, and nothing changes.
    This is only tested.

## The page's other rules

### The town

- A year is one weekday 365 times, and there are no taxes. Prices change when people use power, and
  never how much.
- A flexible household asks to save from 1 to 15 cents before it moves a run. Its car's turn is first.
- Each figure is rounded only when it's shown, so figures may seem to miss their sum by a euro.
- You can change the costs, and how many households are flexible, have cars or stagger their timers.
  Those settings outlast a reload, and every tariff is compared on them as they now stand. They aren't
  saved with a tariff, and Undo leaves them alone.

### Peaks

- Higher, lower and the same compare a peak with today's in whole kW, as shown. That goes for the
  verdict, the comparison and the colors of the two peaks' figures. The rest goes by unrounded demand.
- The evening is 18:00 to 22:00. The day's peak is *new* if it overtakes the evening. If several times
  tie, the earliest is shown, and the evening isn't overtaken if it's as high. A peak that's lower than
  today's is also new if the tariff raised demand at that time. A higher one that isn't new is the
  evening peak growing.
- Where the verdict would be green, the page warns of any *second peak*. That's a quarter of an hour
  outside the evening that the tariff raised by at least a tenth of today's peak, to at least four
  fifths of the new evening peak. Of several, it names the highest, and then the earliest.

### The controls

- Drag a handle on the clock to resize a band, or a band to move it. Pick a band under the clock to
  paint it onto any hours. Escape abandons a drag, and Ctrl+Z undoes one. On a handle, the arrow keys
  resize, and with Shift they move.
- To read any quarter of an hour, point at the demand chart, tap it, or tab to it and use the arrows.
- "Break even by adjusting" makes one price or the fee follow the others, so that revenue or the margin
  stays at today's. "Hold at today's" chooses which, and at first it's revenue. Both choices can be
  undone, and outlast a reload. Opening a tariff stops the following, but leaves what's held.
- Changes take effect in the order that you make them. A typed number needs no Enter: it's taken when
  you leave its field or use another control, and in a tariff it's its own step to undo.
- A typed or pasted number is checked against its range, and refused if it's outside:

  | Number | Range | Step |
  |-|-|-|
  | A price, or an hour's cost of power | 0 to 80c a kWh | a tenth of a cent |
  | The fixed fee | €0 to €50 a month | a cent |
  | The cap on rises | 0 to 100%, or blank for none | 1% |
  | The peak's cost | €0 to €500 a year for each kW | €1 |

- A price or an hour's cost may have a second decimal if it's a zero. So "12.50" is 12.5c, as is
  "12,50" in a browser that takes "12,5", and "12.55" is refused.
- The 24 hours' costs can be pasted together, from 00:00 on, into their own field or any hour's. Tabs,
  spaces, semicolons or line breaks go between them, and empty cells are skipped. A decimal comma
  counts as a point, and each is rounded to a tenth, halves up. Unless there are exactly 24 numbers,
  with no units or exponents, and all in range before rounding, the page changes nothing and says why.
- Restoring the first costs can't be undone, and Cancel or Escape changes nothing. If the costs are
  the first ones already, the button does nothing, and doesn't ask.

### Saving

- A tariff is its bands, prices, fee and any cap, which are saved, opened and undone together. The
  examples have no cap, nor does anything that was stored before there were caps.
- Saving a tariff adds it to the comparison, which can be sorted and downloaded. Names that differ only
  in case, spacing or invisible characters count as one. A name can't be blank, an example's or
  "Unsaved tariff".
- Opening a tariff doesn't ask first. Undo brings the unsaved one back, until the page is reloaded.
- Each tab keeps its own unsaved tariff over a reload, and a new tab begins with the one that was
  changed last. Only a saved tariff is sure to outlast a closed tab or a crash.
- Whatever is stored is checked as it's read, for 24 hours and numbers in range. A damaged town or
  damaged costs give way to the first ones, with no question. An unsaved tariff is set aside if it's
  damaged, or has a number following under a cap.
- One damaged tariff makes the whole saved list unreadable, whichever version stored it. The page then
  has just the examples, and the comparison says that your tariffs couldn't be read. It never goes back
  to an older version's list. The next save starts a new one, and keeps the damaged text: this
  version's under the key "tariffs.unread", and an earlier version's where it was.

## Known limits

- Inside a field, Ctrl+Z is the browser's own undo. It can make up a number, which is taken when you
  leave the field.
- The nearest setting to breaking even can be far off, and has left a margin €14,413 from today's.
  What's left is on show in the findings, with no warning.
- Going back to an older version of the page isn't supported. It can lose saved caps for good.

## For programmers

    stet test --scripts    # runs the tests, some of which need Chromium, and one Python
    stet prove             # proves the claims

The rules and their claims are in site/src/rules, and the views are in site/src/views. Between them,
workbench.stet has the tariff on the clock, library.stet has those that can be opened, and
shelf_store.stet keeps the saved ones in the browser.

Page tests use the page through driving.tests, and read it through reading.tests. They compare it with
model.tests, which takes the page's own households and lots, on the examples and on 84 random tariffs,
towns and costs, 24 of them with a cap. Others press each control after a typed number, by mouse and
by emulated touch, or have two tabs save and delete at random while storage fills and empties.
test/crash.py kills a real browser, to see that saved tariffs outlast that.

The page uses the starter's look, extra/data_table, extra/undo, icons, and the dialog, toasts,
tooltips and shortcuts widgets. The clock is its own, since widgets/range_slider is straight and has
two thumbs, extra/gestures pans and zooms, and extra/sortable reorders rows. The demand chart's
readout follows the pointer, which a tooltip doesn't, and there's no part for charts. The 24 costs are
plain fields, since extra/data_table/grid pastes into whichever cells lie under its cursor, and a paste
here is all 24 or nothing.
