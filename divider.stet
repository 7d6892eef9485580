// Divides by a four-bit scale's step with two 16-bit multiplications, since vectors can't divide.

pub type Step = u16 where 1 <= it <= 4096

// `lift` is the power of two that brings the step above 2^11, and `reciprocal` is 2^27 over the
// lifted step, to the nearest whole number. So it's out by at most half, which is too little to
// change a quotient under 16, provided that `nudge` adds 1 to the height where it was rounded down.
pub data Divider { lift: u16, nudge: u16, reciprocal: u16 }

// Whether it gives the exact quotient for every height that a four-bit scale has.
pub spec fn Divider.divides_by(self, step: Int) -> Bool {
  opaque
  step >= 1 and every height: u16 {
    if height < 16 * step { @top_code(height) == 4096 * (height / step) }
  }
}

pub inline fn for_step(step: Step) -> Divider {
  claim never panics
  claim result.divides_by(step)

  lift = u32(4096) >> (step - 1).bit_width()
  lifted = lift * step
  reciprocal = ((1 << 27) + lifted / 2) / lifted
  nudge: u16 = if reciprocal * lifted < 1 << 27 { 1 } else { 0 }
  by_step = Divider { lift: u16(lift), nudge, reciprocal: u16(reciprocal) }
  prove every height: u16 {
    if height < 16 * step { by_step.top_code(height) == 4096 * (height / step) }
  } by {
    is_exact(by_step, step, lifted, height, height / step)
  }

  by_step
}

// Divides a height of under 16 steps by the step, and returns that in a word's top four bits.
pub inline fn Divider.top_code(self, height: u16) -> u16 {
  product = u16((u32(height *% @lift +% @nudge) * u32(@reciprocal)) >> 16)
  (product +% product) & 0xf000
}

proof fn is_exact(by_step: Divider, step: Int, lifted: Int, height: u16, code: Int) {
  require step >= 1, lifted == by_step.lift * step, 2048 < lifted <= 4096
  require 2 * (by_step.reciprocal * lifted - (1 << 27)).abs() <= lifted
  require by_step.nudge == Int(by_step.reciprocal * lifted < 1 << 27)
  require 0 <= code < 16, code * step <= height < (code + 1) * step
  claim by_step.top_code(height) == 4096 * code

  Divider { lift, nudge, reciprocal } = by_step
  raised = height * lift + nudge

  // Lifting the height and the step alike keeps their quotient.
  prove code * lifted <= height * lift < (code + 1) * lifted
  prove reciprocal >= 32_768
  prove raised < 65_536
  mul_monotonic(code * lifted + nudge, raised, reciprocal)
  mul_monotonic(raised, (code + 1) * lifted - 1 + nudge, reciprocal)
  prove code << 27 <= raised * reciprocal < (code + 1) << 27
}
