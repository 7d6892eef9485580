import random
import ./scale { Depth }

test "codes, worked by hand" {
  var samples = List<i16>()
  read_values([0b11_10_01_00, 0b10], 1, 4, Scale { depth: :two, low: -20, step: 10 }, edit samples)
  expect samples == [-5, 5, 15, 5]
  read_values([0xf0, 0x12], 0, 4, Scale { depth: :four, low: -32_768, step: 4096 }, edit samples)
  expect samples == [-5, 5, 15, 5, -30_720, 30_720, -22_528, -26_624]
}

test "any run of codes matches a reading of one bit at a time" (
  seed: Int,
  depth: Depth,
  low: i16,
  step: u16,
  first: u8,
  count: u8,
) {
  chosen = scale.fitted(depth, low, u32(step) + 1)
  var rng = random.new(seed), samples = List<i16>()
  codes = rng.bytes(((Int(first) + count) * depth.bits).ceil_div(8))
  read_values(codes, first, count, chosen, edit samples)
  expect samples.size == count
  for at, sample in samples {
    var code = 0
    for place in 0..depth.bits {
      bit = (first + at) * depth.bits + place
      code += Int((codes[bit / 8] >> (bit % 8)) & 1) << place
    }

    expect sample == chosen.low + code * chosen.step + chosen.step / 2
  }
}

test "a middle beyond the range reads as its end, whether in a row or singly" {
  (low, step) = each((-37_137, 4370), (-32_768, 4370), (-1093, 2186), (32_767, 1))
  var samples = List<i16>()
  codes = List.filled_by(96, at => u8(at % 16 * 0x11))
  read_values(codes, 1, 190, Scale { depth: :four, low: i32(low), step: u16(step) }, edit samples)
  expect samples == List.filled_by(190, at => {
    i16((low + (at + 1) / 2 % 16 * step + step / 2).clamp(-32_768, 32_767))
  })
}
