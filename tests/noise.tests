// What steady noise reads as.

import sunpack { Options, Packer, Recording, Span }
import ./signals

fn packed(samples: [i16], channels: Int, options: Options) -> List<u8> {
  var packer = Packer.new(channels, options), bytes = List<u8>()
  packer.push(samples, edit bytes)
  bytes
}

fn bits_of_blocks(bytes: [u8]) -> List<Int> {
  Recording.open(bytes).headers().map(header => header.depth.bits)
}

// The mean square of all the frequencies but the first, in each block.
fn steady_powers(bytes: [u8]) -> List<F64> {
  opened = Recording.open(bytes)
  found = opened.spectrum(Span { start: 1, end: 256 }, opened.period(), 255, 1024)
  found.cells.filter_map(cell => cell?.mean_square())
}

fn is_within_two_percent(power: F64) -> Bool { 9800.0 <= power <= 10_200.0 }

test "one frequency's burst raises the others' estimated power, but not their measured power" {
  set_time_limit(120s)
  samples = signals.gaussian(256, 5120, (instant, channel) => {
    if channel == 0 and 2304 <= instant < 2816 { 3000.0 } else { 100.0 }
  })

  unmeasured = packed(samples, 256, Options {})
  expect bits_of_blocks(unmeasured) == [2, 2, 4, 2, 2]
  estimated = steady_powers(unmeasured)
  expect is_within_two_percent(estimated[2])
  expect [0, 1, 3, 4].all(block => 8600.0 <= estimated[block] <= 9100.0)

  measured = steady_powers(packed(samples, 256, Options { slice_instants: 256 }))
  expect measured.size == 5 and measured.all(is_within_two_percent)
}
