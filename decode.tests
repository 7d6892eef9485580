import random
import ./scale { Depth }

test "codes, worked by hand" {
  var samples = List<i16>()
  read_values([0b11_10_01_00, 0b10], 1, 4, Scale { depth: :two, low: -20, step: 10 }, edit samples)
  expect samples == [-5, 5, 15, 5]
  read_values([0xf0, 0x12], 0, 4, Scale { depth: :four, low: -32_768, step: 4096 }, edit samples)
  expect samples == [-5, 5, 15, 5, -30_720, 30_720, -22_528, -26_624]
}

test "any run of codes matches a reading of one bit at a time" (
  seed: Int,
  depth: Depth,
  low: i16,
  step: u16,
  first: u8,
  count: u8,
) {
  chosen = scale.fitted(depth, low, u32(step) + 1)
  var rng = random.new(seed), samples = List<i16>()
  codes = rng.bytes(((Int(first) + count) * depth.bits).ceil_div(8))
  read_values(codes, first, count, chosen, edit samples)
  expect samples.size == count
  for at, sample in samples {
    var code = 0
    for place in 0..depth.bits {
      bit = (first + at) * depth.bits + place
      code += Int((codes[bit / 8] >> (bit % 8)) & 1) << place
    }

    expect sample == chosen.low + code * chosen.step + chosen.step / 2
  }
}
