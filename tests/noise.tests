// What steady noise reads as, and which kinds of it take four bits.

import random
import sunpack { Options, Recording, Scale }
import ./helpers { bits_of_blocks, packed, span, unpacked }
import ./signals

// The mean square of all the frequencies but the first, in each block.
fn steady_powers(bytes: [u8]) -> List<F64> {
  opened = Recording.open(bytes)
  found = opened.spectrum(span(1, 256), opened.period(), 255, 1024)
  found.cells.filter_map(cell => cell?.mean_square())
}

fn is_within_two_percent(power: F64) -> Bool { 9800.0 <= power <= 10_200.0 }

test "one frequency's burst raises the others' estimated power, but not their measured power" {
  set_time_limit(120s)
  samples = signals.gaussian(256, 5120, (instant, channel) => {
    if channel == 0 and 2304 <= instant < 2816 { 3000.0 } else { 100.0 }
  })

  unmeasured = packed(samples, 256, Options {})
  expect bits_of_blocks(unmeasured) == [2, 2, 4, 2, 2]
  estimated = steady_powers(unmeasured)
  expect is_within_two_percent(estimated[2])
  expect [0, 1, 3, 4].all(block => 8600.0 <= estimated[block] <= 9100.0)

  measured = steady_powers(packed(samples, 256, Options { slice_instants: 256 }))
  expect measured.size == 5 and measured.all(is_within_two_percent)
}

const tolerant = Options { clip_limit_percent: 15 }

test "steady samples on a few coarse levels take four bits, until the limit is 15%" {
  pattern = [i16(256), -256] + List.filled(14, i16(0))
  samples = List.filled_by(10 * 1024, at => pattern[at % 16])
  usual = packed(samples, 1, Options {})
  expect bits_of_blocks(usual) == [4; 10] and usual.size == 5370

  bytes = packed(samples, 1, tolerant)
  expect bits_of_blocks(bytes) == [2; 10] and bytes.size == 2810
  for stretch in unpacked(bytes)[0].stretches {
    expect stretch.scale == Scale { depth: :two, low: -181, step: 91 } and stretch.clipped == 128
  }
}

const wide_band = 1024
const blocks = 20

fn four_bit_blocks(samples: [i16], options: Options) -> Int {
  bits_of_blocks(packed(samples, wide_band, options)).count(bits => bits == 4)
}

// An 8-bit receiver's noise, in the upper byte of each sample.
fn coarse_noise(deviation: F64) -> List<i16> {
  signals.gaussian(wide_band, blocks * 1024, (_, _) => deviation).map(sample => sample * 256)
}

test "an 8-bit receiver's faint noise mostly takes four bits, until the limit is 15%" {
  set_time_limit(120s)
  samples = coarse_noise(1.5)
  expect four_bit_blocks(samples, Options {}) > blocks / 2
  expect four_bit_blocks(samples, tolerant) == 0
}

test "an 8-bit receiver's noise keeps two bits if its deviation is four levels" {
  set_time_limit(120s)
  expect four_bit_blocks(coarse_noise(4.0), Options {}) == 0
}

test "noise with a correlation of 0.8 mostly takes four bits, until the limit is 15%" {
  set_time_limit(120s)
  var rng = random.new(1), voltages = List.filled_by(wide_band, _ => rng.normal())
  var samples = List<i16>()
  for _ in 0..blocks * 1024 {
    for edit voltage in voltages {
      voltage = 0.8 * voltage + 0.6 * rng.normal()
      samples.push(i16((500.0 * voltage).round().to_int_clamped(-32_768, 32_767)))
    }
  }

  expect four_bit_blocks(samples, Options {}) > blocks / 2
  expect four_bit_blocks(samples, tolerant) == 0
}
