// Divides by a four-bit scale's step with two 16-bit multiplications, since vectors can't divide.

import ./scale

pub type Step = u16 where 1 <= it <= scale.widest_four_bit_step

// A step's unit is the greatest power of two that it reaches. `reciprocal` is 2^16 units over the
// step, to the nearest u16, so multiplying by it leaves a quotient that's counted in units, and
// `lift` raises a unit to 2^12. The rounding is too little to change a quotient under 16, provided
// that `nudge` adds 1 to the height where the reciprocal was rounded down.
pub data Divider { lift: u16, nudge: u16, reciprocal: u16 }

// Whether it gives the exact quotient for every height of under 16 steps that has room for a nudge.
pub spec fn Divider.divides_by(self, step: Int) -> Bool {
  opaque
  step >= 1 and every height: u16 {
    if height < min(16 * step, 65_535) { @top_code(height) == 4096 * (height / step) }
  }
}

pub inline fn for_step(step: Step) -> Divider {
  claim never panics
  claim result.divides_by(step)

  shift = (step / 2).bit_width()
  whole = u32(65_536) << shift
  reciprocal = min((whole + step / 2) / step, 65_535)
  nudge: u16 = if reciprocal * step < whole { 1 } else { 0 }
  by_step = Divider { lift: u16(4096) >> shift, nudge, reciprocal: u16(reciprocal) }
  prove every height: u16 {
    if height < min(16 * step, 65_535) { by_step.top_code(height) == 4096 * (height / step) }
  } by {
    is_exact(by_step, step, 1 << shift, height, height / step)
  }

  by_step
}

// Divides a height of under 16 steps by the step, and returns that in a word's top four bits. The
// height is how far `number` is above `origin`, so that a loop only has to nudge the origin, once.
pub inline fn Divider.top_code(self, number: u16, origin: u16 = 0) -> u16 {
  units = u16((u32(number -% (origin -% @nudge)) * u32(@reciprocal)) >> 16)
  (units *% @lift) & 0xf000
}

proof fn is_exact(by_step: Divider, step: Int, unit: Int, height: u16, code: Int) {
  spec error = by_step.reciprocal * step - 65_536 * unit

  require step >= 1, unit * by_step.lift == 4096
  require -by_step.reciprocal <= 15 * error, 16 * error < by_step.reciprocal
  require by_step.nudge == Int(error < 0)
  require 0 <= code < 16, code * step <= height < min((code + 1) * step, 65_535)

  claim by_step.top_code(height) == 4096 * code

  Divider { lift, nudge, reciprocal } = by_step
  raised = height + nudge

  // The product lies between those of its level's first and last heights.
  mul_monotonic(code * step + nudge, raised, reciprocal)
  mul_monotonic(raised, (code + 1) * step - 1 + nudge, reciprocal)
  units = raised * reciprocal / 65_536
  prove code * unit <= units < (code + 1) * unit
  prove 4096 * code <= units * lift < 4096 * (code + 1)
}
