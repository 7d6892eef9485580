// Packs noise in blocks of 128 MiB of samples, and checks the most memory that the packer held. A
// process has only one peak, so each run tries one way of pushing. budget.stet has the sizes that
// keep it within the limit.

import random
import sunpack { Options, Packer }
import unix

const block_samples = 1 << 26
const mebibyte = 1 << 20
const allowed = 145 * mebibyte

fn peak_memory() -> Int {
  :ok(_, _, peak) = Process.resource_usage() else panic("the peak memory is unknown")
  peak
}

// Each push has a drawn number of instants, from `least` to `most`.
fn main() {
  [block_instants, least, most] = Env.args().filter_map(arg => arg.to_int()) else {
    panic("give a block's instants, and a push's least and most")
  }

  channels = block_samples / block_instants
  var rng = random.new(1)
  noise = List.filled_by(channels * max(most, block_instants), _ => i16(rng.between(-500, 500)))

  var packer = Packer.new(channels, Options { block_instants }), output = List<u8>()
  var pushed = 0, written = 0, most_output = 0
  while pushed < 20 * block_instants {
    instants = rng.between(least, most)
    start = rng.between(0, noise.size / channels - instants)
    packer.push(noise[start * channels..][..instants * channels], edit output)
    pushed += instants
    written += output.size
    most_output = max(most_output, output.size)
    output.clear()
  }

  if written < 20 * block_samples / 4 { panic("some blocks weren't written") }
  held = peak_memory() - 2 * noise.size - most_output
  Console.print(
    "Blocks of {block_instants}, pushes of {least} to {most}: {held.ceil_div(mebibyte)} MiB"
  )
  if held > allowed { panic("that's over {allowed / mebibyte} MiB") }
}
