// Divides by a four-bit scale's step with two 16-bit multiplications, since vectors can't divide.

pub type Step = u16 where 1 <= it <= 4096

// `lift` is the power of two that brings the step above 2^11, and `reciprocal` is 2^27 over the
// lifted step, to the nearest whole number. So it's out by at most half, which is too little to
// change a quotient under 16, provided that `nudge` adds 1 to the height where it was rounded down.
pub data Divider { lift: u16, nudge: u16, reciprocal: u16 }

pub inline fn for_step(step: Step) -> Divider {
  lift = u32(4096) >> (step - 1).bit_width()
  lifted = lift * step
  reciprocal = ((1 << 27) + lifted / 2) / lifted
  nudge: u16 = if reciprocal * lifted < 1 << 27 { 1 } else { 0 }
  Divider { lift: u16(lift), nudge, reciprocal: u16(reciprocal) }
}

// Divides a height of under 16 steps by the step, and returns that in a word's top four bits.
pub inline fn Divider.top_code(self, height: u16) -> u16 {
  product = u16((u32(height *% @lift +% @nudge) * u32(@reciprocal)) >> 16)
  (product +% product) & 0xf000
}
