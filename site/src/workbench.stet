// The tariff that's on the clock, and what it does to the town.
import ./rules/balance { Balanced }
import ./rules/dial { Band, Dial }
import ./rules/examples
import ./rules/gesture { Drag }
import ./rules/lever { Lever }
import ./rules/outcome { Today }
import ./rules/tariff { Tariff }
import ./rules/town { Assumptions }

// What the person has set. If there's a `balancer`, that lever follows the others.
data Draft { tariff: Tariff, balancer: Lever? = none }

var residents = town.residents()
var draft = Draft { tariff: examples.all[0].tariff }
var drag: Drag? = none

pub live today = Today(town.households(@residents, Assumptions {}))

live balanced = match @draft.balancer {
  some(lever) => balance.break_even(@today, @draft.tariff, lever)
  none => Balanced { tariff: @draft.tariff }
}

pub live tariff = @balanced.tariff
pub live outcome = @today.try_tariff(@tariff)
pub live balancer = @draft.balancer
pub live obstacle = @balanced.obstacle
pub live is_dragging = @drag is not none

pub fn set_dial(dial: Dial) {
  finish_gesture()
  @draft.tariff.dial = dial
}

// The lever that was following stays where it has got to.
pub fn set_balancer(lever: Lever?) { @draft = Draft { tariff: @tariff, balancer: lever } }

pub fn slide(lever: Lever, setting: Int) { @draft.tariff = lever.set_in(@draft.tariff, setting) }

pub fn begin_drag(time: F64, brush: Band?) {
  @drag = Drag(@draft.tariff.dial, time, brush)
  drag_to(time)
}

pub fn drag_to(time: F64) {
  var moved = @drag else return
  moved.move_to(time)
  dial = moved.dial()
  @drag = moved

  // Most moves stay within an hour, and needn't run the town again.
  if dial != @draft.tariff.dial { @draft.tariff.dial = dial }
}

pub fn cancel_drag() {
  if @drag.take() is some(canceled) { @draft.tariff.dial = canceled.before }
}

pub fn finish_gesture() { @drag = none }
