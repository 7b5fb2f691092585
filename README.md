# Peak and Night Prices

Design a time-of-use electricity tariff for 600 made-up Italian households, and watch them move
their washing and car charging. The page shows whether the evening peak flattens or a new one
appears, what happens to revenue, and who saves.

It's written in Stet, whose pages are experimental, and has only been tried in Chromium. There's no
server, and what you save stays in your browser.

    stet run --watch    # serves it, and prints its address
    stet test           # runs the tests, some of which need Chromium
    stet prove          # proves the claims

## Using it

- **Drag** a handle on the clock to resize a band, or a band to move it. Pick a band under the clock
  to **paint** it onto any hours. Escape abandons a drag, and Ctrl+Z undoes one. On a handle, the
  arrow keys resize, and with Shift they move.
- Set the prices and the fixed fee. **Break even by adjusting** makes one of them follow the others,
  so that revenue stays at today's, to the nearest cent of fee or tenth of a cent of price.
- Change how many households are flexible, have cars or stagger their timers.
- Pick a dot under **Who saves** to see that household's day, and why each run moved or stayed.
- **Save tariff** adds it to the comparison, which can be sorted and downloaded.

## The rules, and what's proved

The rules are in site/src/rules. The proofs cover every input for which the code returns, so they
leave out numbers large enough to overflow.

1. **Every hour belongs to exactly one band.** A tariff has one place for each of the 24 hours, and
   a stored one that doesn't is refused. It's proved that the arcs worked out for the clock cover
   each hour once, with its own band, and that each quarter of an hour gets its hour's price.
2. **Moving a run never changes its energy or breaks it up.** It's proved that a household changes
   nothing but when its runs start, that its meter counts each run's steps one after another, even
   past midnight, and that both the household and the town use the same energy as before.
3. **A household moves a run only when that lowers its own bill.** It's proved that each move
   strictly lowers the cost of the household's metered day, under the new tariff. Its bill may still
   be higher than on today's flat price.
4. **It keeps to its own limits.** A run can't be given a start outside the hours that suit it. It's
   proved that no move takes a home over its contracted power, and that one that isn't flexible
   moves nothing.

It's also proved that the search for a run's time finds the cheapest that fits, that a peak is
called lower just when the whole day is below today's peak, and that breaking even changes only the
number that you chose.

**Only tested:** that a household does move when the saving is worth it, and which of several equal
times it takes; the town's demand at each time of day; yearly bills, revenue and the groups'
figures; that breaking even finds the right number; dragging, undo and saving; and everything that's
drawn. Page tests read the figures and charts back, and compare them with a slow, separate model in
site/src/model.tests. That model leaves out staggered timers, which have tests of their own.

## What the page assumes

- Today's tariff is a flat 25 cents a kWh and €10 a month. Revenue is the sum of the bills, with no
  taxes and no cost of supply.
- A year is one weekday 365 times. Prices change when people use power, and never how much.
- A flexible household needs to save from 1 to 15 cents before it moves a run. It goes through its
  runs once, the car first, so it may miss a cheaper way to arrange them all together.
- The evening is 18:00 to 22:00. A peak is *new* if the day's highest demand is outside the evening,
  or at a time when the tariff raised demand.
- A saved tariff has its bands, prices and fee. All are compared on the town as it's now set.

## Stet's parts

The page uses the starter's look, extra/data_table, extra/undo, icons, and the dialog, toasts,
tooltips and shortcuts widgets. The clock is its own, since widgets/range_slider is straight and has
two thumbs, extra/gestures pans and zooms, and extra/sortable reorders rows. The demand chart's
readout follows the pointer, which a tooltip doesn't, and there's no part for charts.
