// Which depths and scales follow short bursts, silence and frequent flushes.

import sunpack { Recording, Scale }
import ./helpers { bits_of_blocks, flushed_after, packed, span, unpacked }
import ./signals { alternating }

test "a burst across a block's end can be twice as long, and still keep two bits" {
  bytes = packed(
    alternating(1946, 100, -100) + alternating(204, 30_000, -30_000) + alternating(922, 100, -100)
  )
  expect bits_of_blocks(bytes) == [2, 2, 2]
  history = Recording.open(bytes).unpack(span(0, 1), span(2047, 2049))[0]
  expect history.samples == [-149, 301] and history.clipped == 204
  expect history.stretches.map(stretch => stretch.clipped) == [102, 102]
  expect history.stretches.map(stretch => stretch.scale)
    == [Scale { depth: :two, low: -199, step: 100 }, Scale { depth: :two, low: -399, step: 200 }]
}

test "a signal that returns after silence takes four bits until its background has caught up" {
  bytes = packed(
    alternating(1024, 500, -500) + List.filled(1024, i16(0)) + alternating(10 * 1024, 500, -500)
  )
  expect bits_of_blocks(bytes) == [2, 2, 4, 4, 4, 4, 4, 4, 4, 4, 2, 2] and bytes.size == 5420
  scales = unpacked(bytes)[0].stretches.map(stretch => stretch.scale)
  expect scales[1] == Scale { depth: :two, low: -1, step: 1 }
  expect scales[2..10] == [Scale { depth: :four, low: -502, step: 67 }; 8]
  expect scales[10..]
    == [Scale { depth: :two, low: -511, step: 256 }, Scale { depth: :two, low: -999, step: 500 }]
}

test "a packer that's flushed every 32 instants never adapts, but one that's flushed every 34 does" {
  (instants, four_bit_blocks, size) = each((32, 9, 402), (34, 3, 364))
  samples = alternating(instants, 100, -100) + alternating(9 * instants, 3000, -3000)
  bytes = flushed_after([instants; 10], samples)
  expect bits_of_blocks(bytes)
    == [2] + List.filled(four_bit_blocks, 4) + List.filled(9 - four_bit_blocks, 2)
  expect bytes.size == size
}

test "short bursts raise the background, and can keep a later, long one at two bits" {
  var samples = alternating(1024, 100, -100)
  for _ in 0..5 {
    samples += alternating(984, 100, -100) + alternating(40, 8000, -8000)
  }

  bytes = packed(samples + alternating(512, 100, -100) + alternating(512, 2500, -2500))
  expect bits_of_blocks(bytes) == [2; 7]
  history = unpacked(bytes)[0]
  expect history.stretches[6].scale == Scale { depth: :two, low: -3169, step: 1585 }
  expect history.stretches[6].clipped == 0
  expect history.samples[6 * 1024..][..512] == alternating(512, 793, -792)
}
