# Reviews

## 2027-01-08, at 862829e, a second look

The code is as it was for the review below, whose bug and questions are still open. I drove the built
page in Chromium, by mouse, keyboard and emulated touch, and looked mostly at what isn't the cap.

### Bug: a typed price overrules a later slide, so the wrong tariff is saved

**Input.** On a touch screen, open Cheap nights. Type 30 as the Peak price, and don't press Enter. Drag
Peak's slider to 60c. The clock now says 60c, and revenue is +€122,849. Tap "Save tariff", and save it.

**Right answer.** The saved tariff has a Peak of 60c and revenue of +€122,849. The slide came last, and
that's the tariff whose figures were on show when Save was tapped. If Enter is pressed after the 30,
the slide does hold.

**What it did.** The field went on reading 30 beside the slider's 60c. Tapping Save put the price back to
30c, with no notice, and the tariff was saved as "14c–30c", with revenue of −€52,179.

- The fee does it too. Type 12, drag its slider to €30, and tap the page's title. Revenue goes from
  +€126,307 to −€3,293.
- With a mouse, type 30 and click the middle of Peak's track. The price should be 40c, and is 30c.

It takes the same kind of steps as the bug below, but needs no cap and no following number, and here
it's the later change that's lost. So a fix for that one should be tried on this one too.

### For the owner to decide

1. **Should "Restore the first costs" ask first, or be undoable?** One click replaces all 24 hours' costs
   and the peak's, with no question or notice, and the team's own are kept nowhere. Undo leaves costs
   alone, as README.md says, so someone who reaches for it takes back their last change to the tariff
   instead.
2. **Breaking even can be much further off than was thought,** which adds to question 5 below. README.md
   says "a few thousand euros". On Gentle nudge with 100% flexible, 100% cars and a €12 fee, let the Day
   price hold the margin. It takes 21.5c, which leaves −€14,413, or 4.6% of today's margin, with no
   warning. That is the nearest, since 21.6c gives +€18,096. In the first town, an €11 fee leaves −€4,678.
3. **Does the page have to survive being rolled back?** Save High fee with a cap of 35, serve the build
   from before caps (82996ac), reload, and save any other tariff. Back on this build, the first has lost
   its cap for good, with no notice, and is listed at −€4,171 instead of −€4,607.

### Noticed

- With a saved tariff open, type a price or a cap, and go straight to a name or a Delete button in the
  comparison. The number is taken and the "Unsaved tariff" row appears, but the click does nothing.

### Tried, and found right

- All 600 households' days, on three tariffs, two of them with caps and staggered timers. Their bills,
  moves and "capped" marks add up to the findings and the clock's count, to within rounding. Each day's
  savings fit its bills, and no bill is over the cap.
- Drags and painting past midnight, over other bands, right round the clock and off it. The handles by
  keyboard, Escape, and Ctrl+Z behind the save dialog. Picking dots, and the chart's readout.
- Sorting by each column, a second page that empties, double-clicking a name, and 12 odd names.
- 30 odd entries for a price, the fee and the costs, in English and Italian.
- Coming back by the Back button, or to a frozen tab, after another tab had saved and changed the costs.
  Killing the browser just after a replacement and a deletion. Blocked storage, and a list damaged twice.
- A window 320 pixels wide. With everyone flexible and with a car, a step of a slider takes under 0.3 s,
  whichever price is following.

## 2027-01-08, at 787e5dc, after the cap on rises

I drove the built page in Chromium, by mouse, keyboard and emulated touch. The town and costs are the
first ones, unless a case says otherwise.

### Bug: a slider gets ahead of a cap that's just been typed, and the following number moves

**Input.** Open Gentle nudge, and let the fixed fee follow, so that it's €10.45. Type 20 in "Cap on
rises", and don't press Enter or Tab. Then click the middle of the Peak slider's track, which sets 40c.

**Right answer.** The fee stays at €10.45, and revenue is +€42,653. The ticket and README.md say that
setting a cap leaves the following number where it had got to, and the cap was typed first. One Undo
should then take back the price. The page does all that if Enter or Tab is pressed first, and keeps
€10.45 if the mouse drags the slider's thumb.

**What it did.** The fee followed the new price down to €3.81 and stayed there, with no notice. Revenue
is −€2,528. The first Undo removes the cap, and leaves the 40c.

- A click at the right end of the track of "Flexible households" does the same, and leaves €11.59.
- By touch it goes on for longer. With 20 typed, dragging Peak's thumb to 46.5c takes the fee to €0.00.
  The field reads 20 all the while, but the figures have no cap until something else is tapped. Revenue
  ends at −€6,605, where it's +€63,712 if the field is left first. Dragging Peak's handle on the clock
  from 19:00 to 16:00 leaves the fee at €8.51.

### For the owner to decide

These follow the rules as they're written, but could mislead the team.

1. **Should the findings say what a cap does to revenue?** "Costing" is the sum that's taken off, as the
   ticket asks. But a cap also stops runs from moving, so revenue changes by something else, and may
   even rise. On Cheap nights, a cap of 0 is "costing €26,268 a year", and revenue falls by €15,313. On
   Solar noon with 100% flexible, a cap of 3 is "costing €17,857 a year", while revenue *rises* by
   €4,376 and the margin by €16,439.
2. **Should a household weigh its runs together under a cap?** Each is judged once and alone, so a cap
   can raise a bill. On Cheap nights, a cap of 5 takes Marta Galli, a night worker, from €482 to €610,
   and she pays €581 today. By my model, a cap of 0 there leaves 100 households paying more than with
   no cap.
3. **Should it look again at a run once it's below the cap?** On Cheap nights, a cap of 10 takes Paolo
   Marino, a family, from €704 to €785, though he isn't capped. His day says that he moves a run for
   15c, and that his washing stays "since 14.9c isn't worth the bother". But his dishwasher then takes
   him below the cap, where moving the washing would save 22c. With 100% flexible, the findings say
   "Capped at +10%: no households.", and yet the cap raises revenue by €80. The meter has the same gap:
   a run stays put even if a later one moves out of its way.
4. **Should the verdict say when it's green only because of the cap?** Solar noon has "A new peak
   appears at 22:15". With a cap of 3 it has "The evening peak falls, and nothing overtakes it.", since
   fewer runs move, though the day's peak goes up from 563 to 569 kW.
5. **Should breaking even warn when its best setting is far off?** With 100% flexible and 100% cars, on
   Gentle nudge, the Day price holds the margin at 21.6c. That leaves +€3,696, with no warning.

### Noticed

- Inside a field, Ctrl+Z is the browser's own undo, which can make up a number. Enter a cap of 5, delete
  it and enter 8, click Undo, and press Ctrl+Z in the field. It reads 55, which is taken on leaving it.
- A price of "12.50" is refused with "This isn't valid", though "12.5" is taken.

### Tried, and found right

- 120 random tariffs and towns, with and without caps and staggered timers, against a model of my own
  that takes only the households and their lots from the page. Revenue, the margin, the peak, the savers,
  the families' average, the cap's line and three households' bills agreed each time.
- 25 odd entries for the cap, in English and Italian. Typing a cap and going straight to Save, Open,
  Undo or the break-even choice. Odd pastes of costs, and 800 random steps.
- Two tabs saving by turns, replacing, deleting while the other saves, a killed browser, and 200 saved
  tariffs with caps. Odd names and a cap of 0 in the download.
- The ticket's eighth case, from the build before the cap. A tab that was still running that build
  listed a capped tariff without its cap, but was refused a save, so no cap was lost.
