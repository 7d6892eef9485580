// Times packing and unpacking on 512 MB of samples. For one core's speed, set STET_CORES=1.

import random
import sunpack { Options, Packer, Recording }

const total_samples = 1 << 28

fn rate(samples: Int, time: Duration) -> Text {
  "{(F64(samples) / time.float_seconds() / 1e9).to_fixed(2).pad_start(6)} G/s"
}

// The best of three, since the first run also pays for its output's memory.
fn best_time<E>(work: fn() fails E) -> Duration fails E {
  var best = 24h
  for _ in 0..3 {
    start = Clock.monotonic()
    work()
    best = min(best, Clock.monotonic() - start)
  }

  best
}

fn pack(samples: [i16], channels: sunpack.ChannelCount, options: Options, edit bytes: List<u8>) {
  var packer = Packer.new(channels, options)
  bytes.clear()
  packer.push(samples, edit bytes)
  packer.flush(edit bytes)
}

fn report(noise: [i16], channels: sunpack.ChannelCount, options: Options) {
  samples = noise[..noise.size.round_down(channels)]
  var bytes = List<u8>(), unpacked = 0
  packing = best_time(() => pack(samples, channels, options, edit bytes))

  recording = Recording.open(bytes)
  headers = recording.headers()
  unpacking = best_time(() => {
    unpacked = 0
    for header in headers {
      period = sunpack.Span { start: header.first_instant, end: header.end_instant() }
      for history in recording.unpack(recording.band(), period) { unpacked += history.samples.size }
    }
  })

  Console.print(
    "{"{channels}".pad_start(5)} frequencies: pack {rate(samples.size, packing)}, "
      + "unpack {rate(unpacked, unpacking)}, "
      + "{headers.count(header => header.depth is :four)} of {headers.size} blocks at four bits"
  )
}

// The three take turns, so that a change in the machine's speed affects them alike.
fn packing_rates(
  noise: [i16],
  channels: sunpack.ChannelCount,
  choices: [Options; 3],
) -> List<Text> {
  samples = noise[..noise.size.round_down(channels)]
  var bytes = List<u8>(), best = [24h; 3]
  for _ in 0..5 {
    for at, options in choices {
      best[at] = min(best[at], best_time(() => pack(samples, channels, options, edit bytes)))
    }
  }

  best.map(time => rate(samples.size, time))
}

fn report_measuring(noise: [i16], channels: sunpack.ChannelCount) {
  choices = [Options {}, Options { slice_instants: 256 }, Options { slice_instants: 1024 }]
  rates = packing_rates(noise, channels, choices)
  Console.print(
    "{"{channels}".pad_start(5)} frequencies: pack {rates[0]}, "
      + "with slices of 256 {rates[1]}, of 1,024 {rates[2]}"
  )
}

fn report_marking(noise: [i16], channels: sunpack.ChannelCount) {
  all = Options { marked_channels: List.filled_by(channels, channel => channel) }
  rates = packing_rates(noise, channels, [Options {}, Options { marked_channels: [0] }, all])
  Console.print(
    "{"{channels}".pad_start(5)} frequencies: pack {rates[0]}, "
      + "with one marked {rates[1]}, with all {rates[2]}"
  )
}

fn main() {
  var rng = random.new(1)
  noise =
    List.filled_by(total_samples, _ => i16((rng.normal() * 300.0).to_int_clamped(-9999, 9999)))
  for channels in [8, 64, 1000, 1024, 4096, 16_384] {
    report(noise, channels, Options {})

    // With no clipping allowed, every block is tried at two bits and then stored at four.
    report(noise, channels, Options { clip_limit_percent: 0 })
  }

  for channels in [8, 1000, 4096, 16_384] { report_measuring(noise, channels) }
  for channels in [8, 1000, 4096, 16_384] { report_marking(noise, channels) }
}
