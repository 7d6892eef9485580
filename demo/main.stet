// Packs a made-up solar burst, and draws its dynamic spectrum from the packed bytes.

import random
import sunpack { Cell, Options, Packer, Recording, Span }

const channels = 96
const instants = 12 * 1024
const channels_per_row = 6
const instants_per_column = 256
const shades = " .:-=+*#%@"

// Noise that's louder at some frequencies, with a burst that sweeps from high ones to low ones.
fn receive(instant: Int, channel: Int, edit rng: random.Rng) -> i16 {
  since_onset = F64(instant - 3300 - 30 * (channels - channel))
  burst = if since_onset < 0.0 { 0.0 } else { 40.0 * (-since_onset / 300.0).exp() }
  voltage = rng.normal() * F64(30 + channel) * (1.0 + burst)
  i16(voltage.round().to_int_clamped(-32_768, 32_767))
}

fn record() -> List<u8> {
  var packer = Packer.new(channels, Options { slice_instants: instants_per_column })
  var rng = random.new(1), bytes = List<u8>()
  for instant in 0..instants {
    packer.push(
      List.filled_by(channels, channel => receive(instant, channel, edit rng)),
      edit bytes,
    )
  }

  packer.flush(edit bytes)
  bytes
}

fn power(cell: Cell?) -> F64 { cell?.mean_square() else panic("each column holds a slice") }

// Each shade is 3 dB above the one before, and a blank is the power at the start.
fn draw(row: [Cell?]) -> Text {
  quiet = power(row[0])
  var line = ""
  for cell in row {
    shade = (power(cell) / quiet).log2().round().to_int_clamped(0, shades.size - 1)
    line.push_char(Char(shades[shade]))
  }

  line
}

fn main() {
  bytes = record()
  Console.print(
    "{(2 * channels * instants).with_commas()} bytes became {bytes.size.with_commas()}.\n"
  )

  recording = Recording.open(bytes)
  spectrum =
    recording.spectrum(recording.band(), recording.period(), channels_per_row, instants_per_column)
  for row in 0..spectrum.rows {
    Console.print("{"{row * channels_per_row}".pad_start(4)} |{draw(spectrum.row(row))}|")
  }

  Console.print("bits  {recording.headers().map(header => "{header.depth.bits}").join("   ")}\n")

  Console.print("Frequency 48, as the burst arrives:")
  history = recording.unpack(Span { start: 48, end: 49 }, Span { start: 2048, end: 6144 })[0]
  for stretch in history.stretches {
    thresholds = stretch.scale.thresholds()
    Console.print(
      "  from instant {stretch.period.start}: {thresholds.size} thresholds, "
        + "{stretch.scale.step} apart from {thresholds[0]}, and {stretch.clipped} samples clipped"
    )
  }
}
