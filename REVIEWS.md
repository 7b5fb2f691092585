# Reviews

## 2027-01-08, at 787e5dc, after the cap on rises

I drove the built page in Chromium, by mouse, keyboard and emulated touch. The town and costs are the
first ones, unless a case says otherwise.

### Bug: a slider gets ahead of a cap that's just been typed, and the following number moves

**Input.** Open Gentle nudge, and let the fixed fee follow, so that it's €10.45. Type 20 in "Cap on
rises", and don't press Enter or Tab. Then click the middle of the Peak slider's track, which sets 40c.

**Right answer.** The fee stays at €10.45, and revenue is +€42,653. The ticket and README.md say that
setting a cap leaves the following number where it had got to, and the cap was typed first. One Undo
should then take back the price. The page does all that if Enter or Tab is pressed first, and keeps
€10.45 if the mouse drags the slider's thumb.

**What it did.** The fee followed the new price down to €3.81 and stayed there, with no notice. Revenue
is −€2,528. The first Undo removes the cap, and leaves the 40c.

- A click at the right end of the track of "Flexible households" does the same, and leaves €11.59.
- By touch it goes on for longer. With 20 typed, dragging Peak's thumb to 46.5c takes the fee to €0.00.
  The field reads 20 all the while, but the figures have no cap until something else is tapped. Revenue
  ends at −€6,605, where it's +€63,712 if the field is left first. Dragging Peak's handle on the clock
  from 19:00 to 16:00 leaves the fee at €8.51.

### For the owner to decide

These follow the rules as they're written, but could mislead the team.

1. **Should the findings say what a cap does to revenue?** "Costing" is the sum that's taken off, as the
   ticket asks. But a cap also stops runs from moving, so revenue changes by something else, and may
   even rise. On Cheap nights, a cap of 0 is "costing €26,268 a year", and revenue falls by €15,313. On
   Solar noon with 100% flexible, a cap of 3 is "costing €17,857 a year", while revenue *rises* by
   €4,376 and the margin by €16,439.
2. **Should a household weigh its runs together under a cap?** Each is judged once and alone, so a cap
   can raise a bill. On Cheap nights, a cap of 5 takes Marta Galli, a night worker, from €482 to €610,
   and she pays €581 today. By my model, a cap of 0 there leaves 100 households paying more than with
   no cap.
3. **Should it look again at a run once it's below the cap?** On Cheap nights, a cap of 10 takes Paolo
   Marino, a family, from €704 to €785, though he isn't capped. His day says that he moves a run for
   15c, and that his washing stays "since 14.9c isn't worth the bother". But his dishwasher then takes
   him below the cap, where moving the washing would save 22c. With 100% flexible, the findings say
   "Capped at +10%: no households.", and yet the cap raises revenue by €80. The meter has the same gap:
   a run stays put even if a later one moves out of its way.
4. **Should the verdict say when it's green only because of the cap?** Solar noon has "A new peak
   appears at 22:15". With a cap of 3 it has "The evening peak falls, and nothing overtakes it.", since
   fewer runs move, though the day's peak goes up from 563 to 569 kW.
5. **Should breaking even warn when its best setting is far off?** With 100% flexible and 100% cars, on
   Gentle nudge, the Day price holds the margin at 21.6c. That leaves +€3,696, with no warning.

### Noticed

- Inside a field, Ctrl+Z is the browser's own undo, which can make up a number. Enter a cap of 5, delete
  it and enter 8, click Undo, and press Ctrl+Z in the field. It reads 55, which is taken on leaving it.
- A price of "12.50" is refused with "This isn't valid", though "12.5" is taken.

### Tried, and found right

- 120 random tariffs and towns, with and without caps and staggered timers, against a model of my own
  that takes only the households and their lots from the page. Revenue, the margin, the peak, the savers,
  the families' average, the cap's line and three households' bills agreed each time.
- 25 odd entries for the cap, in English and Italian. Typing a cap and going straight to Save, Open,
  Undo or the break-even choice. Odd pastes of costs, and 800 random steps.
- Two tabs saving by turns, replacing, deleting while the other saves, a killed browser, and 200 saved
  tariffs with caps. Odd names and a cap of 0 in the download.
- The ticket's eighth case, from the build before the cap. A tab that was still running that build
  listed a capped tariff without its cap, but was refused a save, so no cap was lost.
