// What a reader finds around a burst.

import codec
import sunpack { Options, Scale, Stretch }
import ./helpers { bits_of_blocks, flushed_after, packed, unpacked }
import ./signals { alternating, side_by_side }

fn steady(instants: Int, sample: i16) -> List<i16> { List.filled(instants, sample) }

fn saturating_burst() -> List<i16> {
  alternating(1724, 50, -50) + alternating(324, 32_767, -32_768)
}

test "the quiet before a saturating burst reads 0" {
  history = unpacked(packed(saturating_burst()))[0]
  expect history.samples[1024..] == steady(700, 0) + alternating(324, 30_590, -30_590)
  expect history.stretches[1].scale == Scale { depth: :four, low: -32_775, step: 4370 }
  expect history.stretches[1].scale.thresholds().last() == 32_775
  expect history.stretches[1].clipped == 0
}

test "a full-scale spike doesn't shift the noise around it" {
  (spike, low) = each((32_767, -1093), (-32_768, -33_883))
  var samples = alternating(2048, 20, -20)
  samples[1500] = i16(spike)
  history = unpacked(packed(samples))[0]
  expect history.samples[1024..] == steady(476, 0) + [i16(spike)] + steady(547, 0)
  expect history.stretches[1].scale == Scale { depth: :four, low: i32(low), step: 2186 }
}

test "power samples keep their quiet level before and after a burst of several blocks" {
  samples =
    alternating(1500, 2050, 1950) + alternating(2000, 20_000, 10_000) + alternating(596, 2050, 1950)
  history = unpacked(packed(samples))[0]
  expect history.samples[1024..2048] == steady(476, 2000) + alternating(548, 20_060, 10_428)
  expect history.samples[3072..] == alternating(428, 20_060, 10_428) + steady(596, 2000)
  edge = Scale { depth: :four, low: 1398, step: 1204 }
  expect history.stretches[1..].map(stretch => stretch.scale)
    == [edge, Scale { depth: :four, low: 9671, step: 667 }, edge]
}

test "a flushed block only sets the quiet level if it has over 32 instants" {
  (instants, quiet) = each((32, 2000), (33, 2101))
  before = alternating(1024, 2050, 1950) + alternating(instants, 2150, 2050)
  samples = before + alternating(1004, 2050, 1950) + steady(20, 20_000)
  history = unpacked(flushed_after([before.size, 1024], samples))[0]
  expect history.samples[before.size..][..1004] == steady(1004, i16(quiet))
}

test "a whole block sets the quiet level, however short it is" {
  samples = steady(8, 2000) + steady(12, 2100) + steady(4, 20_000)
  history = unpacked(packed(samples, 1, Options { block_instants: 8 }))[0]
  expect history.samples[16..20] == steady(4, 2100)
}

test "a block that has four bits for another frequency's sake sets the quiet level" {
  own = alternating(1024, 2050, 1950)
    + alternating(1276, 3050, 2950)
    + steady(20, 20_000)
    + alternating(752, 3050, 2950)
  other = alternating(1024, 50, -50) + alternating(1024, 5000, -5000) + alternating(1024, 50, -50)
  history = unpacked(packed(side_by_side([own, other]), 2))[0]
  expect history.stretches.map(stretch => stretch.scale.depth.bits) == [2, 4, 4]
  expect history.samples[2048..] == steady(252, 3000) + steady(20, 20_055) + steady(752, 3000)
}

test "a silent block sets the quiet level too" {
  quiet = alternating(1024, 510, 490)
  rest = alternating(1536, 510, 490) + alternating(512, 21_000, 19_000)

  dropout = packed(quiet + steady(1024, 0) + rest)
  expect bits_of_blocks(dropout) == [2, 2, 4, 4]
  expect unpacked(dropout)[0].stretches[3].scale == Scale { depth: :four, low: -684, step: 1368 }
  expect unpacked(dropout)[0].samples[3072..][..512] == steady(512, 0)

  unbroken = packed(quiet + quiet + rest)
  expect bits_of_blocks(unbroken) == [2, 2, 2, 4]
  expect unpacked(unbroken)[0].stretches[3].scale == Scale { depth: :four, low: -184, step: 1368 }
  expect unpacked(unbroken)[0].samples[3072..][..512] == steady(512, 500)
}

test "a burst in the first block goes by that block's own mean" {
  history = unpacked(packed(alternating(700, 50, -50) + alternating(324, 32_767, -32_768)))[0]
  expect history.samples == steady(700, -1) + alternating(324, 30_589, -30_591)
}

// This doesn't look at how scales are chosen. With one frequency, a block has four bits just if
// that frequency exceeded the limit.
test "whatever the burst, the samples near the quiet level come back as exactly that level" (
  level: i16,
  noise: u8,
  peaks: [i16; 2],
  onset: u8,
  length: u8,
) {
  var samples = alternating(640, level.saturating_add(noise), level.saturating_sub(noise))
  samples[128 + Int(onset)..][..length].copy_from(alternating(length, peaks[0], peaks[1]))
  history = unpacked(packed(samples, 1, Options { block_instants: 128 }))[0]
  var quiet_level: Int? = none
  for Stretch { period, scale, clipped } in history.stretches {
    mean = samples[period.start..period.end].sum(sample => Int(sample)).floor_div(128)
    if scale.depth is :two {
      quiet_level = mean
      continue
    }

    expect clipped == 0
    quiet = quiet_level else mean
    for at in period.start..period.end {
      expect 2 * (Int(history.samples[at]) - samples[at]).abs() <= scale.step
      if 2 * (samples[at] - quiet).abs() < scale.step { expect history.samples[at] == quiet }
    }
  }
}

// What packers wrote for `saturating_burst` while every scale had to fit in 16 bits.
fn old_recording() -> List<u8> {
  hex = "53554e310000000000000000010000000004029dff32000000{"22".repeat(256)}"
    + "53554e31000400000000000001000000000404008000100000{"78".repeat(350)}{"0f".repeat(162)}"
  codec.from_hex(hex) else panic("it's all hexadecimal")
}

test "a recording whose burst's scale was narrowed and moved to fit reads as it always did" {
  expect unpacked(old_recording())[0].samples
    == alternating(1024, 26, -74)
      + alternating(700, 2048, -2048)
      + alternating(324, 30_720, -30_720)
}

test "new blocks can be appended to such a recording" {
  new_blocks = packed(saturating_burst(), 1, Options { first_instant: 2048 })
  history = unpacked(old_recording() + new_blocks)[0]
  expect history.samples[..2048] == unpacked(old_recording())[0].samples
  expect history.samples[2048..] == unpacked(packed(saturating_burst()))[0].samples
}
