// The tariff that's on the clock, and what it does to the town.
import ./rules/dial { Band, Dial }
import ./rules/examples
import ./rules/gesture { Drag }
import ./rules/lever { Lever }
import ./rules/outcome { Today }
import ./rules/town { Assumptions }

var residents = town.residents()
var drag: Drag? = none

pub live today = Today(town.households(@residents, Assumptions {}))
pub var tariff = examples.all[0].tariff
pub live outcome = @today.try_tariff(@tariff)
pub live is_dragging = @drag is not none

pub fn set_dial(dial: Dial) {
  finish_gesture()
  @tariff.dial = dial
}

pub fn slide(lever: Lever, setting: Int) { @tariff = lever.set_in(@tariff, setting) }

pub fn begin_drag(time: F64, brush: Band?) {
  @drag = Drag(@tariff.dial, time, brush)
  drag_to(time)
}

pub fn drag_to(time: F64) {
  var moved = @drag else return
  moved.move_to(time)
  dial = moved.dial()
  @drag = moved
  if dial != @tariff.dial { @tariff.dial = dial }
}

pub fn cancel_drag() {
  if @drag.take() is some(canceled) { @tariff.dial = canceled.before }
}

pub fn finish_gesture() { @drag = none }
