// Times a day's work at an observatory: three recordings of 512 MB, each packed from small buffers
// and from large ones, and then read back by blocks and by bands.

import random
import sunpack { ChannelCount, Packer, Recording, Span }

const total_samples = 1 << 28
const rounds = 9

// Noise whose strength differs by frequency. In every ten blocks, a burst takes two to sweep down.
fn receive(channels: ChannelCount) -> List<i16> {
  var samples = List.filled(total_samples, i16(0))
  samples.parallel_chunks(channels, (start, edit spectrum) => {
    instant = start / channels
    var rng = random.stream(channels, instant)
    for channel in 0..spectrum.size {
      since_onset = instant % 10_240 - 3200 - 1500 * (channels - channel) / channels
      gain = if 0 <= since_onset < 300 { 8.0 } else { 1.0 }
      voltage = rng.normal() * F64(50 + channel * 37 % 700) * gain
      spectrum[channel] = i16(voltage.round().to_int_clamped(-32_768, 32_767))
    }
  })

  samples
}

// Hands each buffer's output to `store`, and then takes it away.
fn pack(samples: [i16], channels: ChannelCount, buffer_instants: Int, store: fn([u8])) {
  var packer = Packer.new(channels), output = List<u8>()
  for buffer in samples.chunks(channels * buffer_instants) {
    packer.push(buffer, edit output)
    store(output)
    output.clear()
  }

  packer.flush(edit output)
  store(output)
}

fn digest(histories: [sunpack.History]) -> Int {
  histories.sum(history => history.clipped + history.samples[history.samples.size / 2])
}

fn read_blocks(recording: Recording) -> Int {
  var total = 0
  for header in recording.headers() {
    period = Span { start: header.first_instant, end: header.end_instant() }
    total += digest(recording.unpack(recording.band(), period))
  }

  total
}

fn read_bands(recording: Recording) -> Int {
  var rng = random.new(1), total = 0
  for _ in 0..200 {
    channel = rng.between(0, recording.band().end - 64)
    instant = rng.between(0, recording.period().end - 20_000)
    band = Span { start: channel, end: channel + 64 }
    total += digest(recording.unpack(band, Span { start: instant, end: instant + 20_000 }))
  }

  total
}

fn time<E>(edit times: List<Duration>, work: fn() fails E) fails E {
  start = Clock.monotonic()
  work()
  times.push(Clock.monotonic() - start)
}

fn column(time: Duration) -> Text { (1000.0 * time.float_seconds()).to_fixed(1).pad_start(12) }

fn main() {
  Console.print("Median milliseconds of {rounds} rounds")
  Console.print("frequencies    pack 256   pack 4096      blocks       bands")
  var day = 0s
  for channels in [256, 1024, 4096] {
    samples = receive(channels)
    var bytes = List<u8>(), total = 0, times = List.filled(4, List<Duration>())
    pack(samples, channels, 4096, output => bytes.extend(output))
    recording = Recording.open(bytes)
    for _ in 0..rounds {
      for job, buffer_instants in [256, 4096] {
        time(edit times[job], () => {
          pack(samples, channels, buffer_instants, output => { total += output.size })
        })
      }

      time(edit times[2], () => { total += read_blocks(recording) })
      time(edit times[3], () => { total += read_bands(recording) })
    }

    medians = times.map(each => each.sorted()[rounds / 2])
    for median in medians { day += median }
    headers = recording.headers()
    Console.print(
      "{"{channels}".pad_start(11)}{medians.map(median => column(median)).join("")}   "
        + "{headers.count(header => header.depth is :four)} of {headers.size} blocks at four bits, "
        + "digest {total}"
    )
  }

  Console.print("        day{column(day)}")
}
