// The tariff that's on the clock, and what it does to the town.
import json { Json }
import storage
import extra/undo
import ./rules/balance { Balanced }
import ./rules/cap_effect { CapEffect }
import ./rules/costs { PeakCost, PowerCost, first_costs }
import ./rules/day { Hour }
import ./rules/dial { Band, Dial }
import ./rules/examples
import ./rules/gesture { Drag }
import ./rules/goal { Held }
import ./rules/lever { Lever }
import ./rules/margin { Margin }
import ./rules/outcome { Today }
import ./rules/tariff { Cap, Tariff }
import ./rules/town { Assumptions }

// What the person has set. If there's a `balancer`, that lever follows the others, to keep
// what's `held` at today's. None can follow under a cap.
data Draft { tariff: Tariff, balancer: Lever? = none, held: Held = :revenue }
  where tariff.cap is none or balancer is none

Draft is Json

// Each tab has a draft of its own, and begins with the one that was changed last.
live stored_latest = storage.slot("draft", Draft { tariff: examples.cheap_nights })
live stored = storage.slot("draft", @stored_latest.value, area: :session, shows_notice: false)
var draft = @stored.value
var history = undo.History<Draft>.new()

// A draft is this tab's own even before it's edited here.
task keep_first_draft { @stored.set(@draft) }

// A whole drag or slide is one step to undo, so this lags behind the draft until that's over.
var settled = @stored.value
var drag: Drag? = none

var residents = town.residents()
live stored_assumptions = storage.slot("assumptions", Assumptions {})
live stored_costs = storage.slot("costs", first_costs)

pub live assumptions = @stored_assumptions.value
pub live costs = @stored_costs.value
pub live today = Today(town.households(@residents, @assumptions))

pub live held = @draft.held
live goal = @held.goal(@costs)

live balanced = match @draft.balancer {
  some(lever) => balance.break_even(@today, @goal, @draft.tariff, lever)
  none => Balanced { tariff: @draft.tariff }
}

pub live tariff = @balanced.tariff
pub live outcome = @today.try_tariff(@tariff)
pub live margin = Margin.of(@outcome, @costs)
pub live cap_effect = CapEffect.of(@today, @tariff, @outcome)
pub live balancer = @draft.balancer
pub live obstacle = @balanced.obstacle
pub live is_dragging = @drag is not none
pub live can_undo = @history.can_undo()
pub live can_redo = @history.can_redo()

pub fn assume(chosen: Assumptions) { @stored_assumptions.set(chosen) }

// The costs aren't part of the draft, so Undo leaves them alone.
pub fn set_power_cost(hour: Hour, cost: PowerCost) {
  @stored_costs.change(it => it.power[hour] = cost)
}

pub fn set_power_costs(power: List<PowerCost>) { @stored_costs.change(it => it.power = power) }

pub fn set_peak_cost(cost: PeakCost) { @stored_costs.change(it => it.peak = cost) }

// This loses the team's own costs for good, so app.stet claims that it's only called after a yes.
pub fn restore_first_costs() { @stored_costs.set(first_costs) }

pub fn set_dial(dial: Dial) {
  change_to(Draft { ..@draft, tariff: Tariff { ..@draft.tariff, dial } })
}

// No lever follows in a tariff that's just been opened, or it wouldn't be what was saved.
pub fn open(saved: Tariff) { change_to(Draft { ..@draft, tariff: saved, balancer: none }) }

// The lever that was following stays where it has got to.
pub fn set_balancer(lever: Lever?) {
  change_to(Draft { ..@draft, tariff: @tariff, balancer: lever })
}

// A cap stops the following in the same way.
pub fn set_cap(cap: Cap?) {
  if cap == @draft.tariff.cap { return }
  change_to(Draft { ..@draft, tariff: Tariff { ..@tariff, cap }, balancer: none })
}

pub fn hold(chosen: Held) { change_to(Draft { ..@draft, held: chosen }) }

// A drag or a slide may still be under way. It's finished first, so that each is its own step to
// undo.
fn change_to(take next: Draft) {
  finish_gesture()
  @draft = next
  record_step()
}

pub fn slide(lever: Lever, setting: Int) { @draft.tariff = lever.set_in(@draft.tariff, setting) }

pub fn begin_drag(time: F64, brush: Band?) {
  @drag = Drag(@draft.tariff.dial, time, brush)
  drag_to(time)
}

pub fn drag_to(time: F64) {
  var moved = @drag else return
  moved.move_to(time)
  dial = moved.dial()
  @drag = moved

  // Most moves stay within an hour, and needn't run the town again.
  if dial != @draft.tariff.dial { @draft.tariff.dial = dial }
}

pub fn cancel_drag() {
  if @drag.take() is some(canceled) { @draft.tariff.dial = canceled.before }
}

pub fn finish_gesture() {
  @drag = none
  record_step()
}

// Makes whatever has changed since the last step into one step to undo, and stores it.
fn record_step() {
  if @draft != @settled {
    @history.record(@settled)
    settle()
  }
}

pub fn go_back() {
  finish_gesture()
  if @history.undo(edit @draft) { settle() }
}

pub fn go_forward() {
  finish_gesture()
  if @history.redo(edit @draft) { settle() }
}

fn settle() {
  @settled = @draft
  @stored.set(@draft)
  @stored_latest.set(@draft)
}
