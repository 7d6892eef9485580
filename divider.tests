// A quotient never falls as the height rises, so the heights in between are right too.
test "every step divides the first and last height of every level" {
  for step in 1..=4370 {
    by_step = for_step(u16(step))
    for code in 0..=min(15, 65_534 / step) {
      expect by_step.top_code(u16(code * step)) == code << 12
      expect by_step.top_code(u16(min(code * step + step - 1, 65_534))) == code << 12
    }
  }
}
