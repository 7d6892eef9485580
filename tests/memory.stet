// Packs noise at 65,536 frequencies, and checks the most memory that the packer held. A process has
// only one peak, so each run tries one way of pushing.

import random
import sunpack { Packer }
import unix

const channels = 65_536
const block_instants = 1024
const mebibyte = 1 << 20
const allowed = 145 * mebibyte

// A header, and a label and 256 bytes of codes for each frequency.
const block_size = 17_170_451

fn peak_memory() -> Int {
  :ok(_, _, peak) = Process.resource_usage() else panic("the peak memory is unknown")
  peak
}

// The argument is the instants in each push, or "drawn".
fn main() {
  [sizes] = Env.args() else panic("say how large the pushes are")
  var rng = random.new(1)
  noise = List.filled_by(channels * block_instants, _ => i16(rng.between(-500, 500)))

  var packer = Packer.new(channels), output = List<u8>(), pushed = 0, written = 0
  while pushed < 20 * block_instants {
    instants = sizes.to_int() else rng.between(1, block_instants)
    start = pushed % (block_instants - instants + 1)
    packer.push(noise[start * channels..][..instants * channels], edit output)
    pushed += instants
    written += output.size
    output.clear()
  }

  if written != 20 * block_size { panic("the packer wrote {written} bytes") }
  held = peak_memory() - 2 * noise.size - block_size
  Console.print("Pushes of {sizes} instants: {held.ceil_div(mebibyte)} MiB")
  if held > allowed { panic("that's over {allowed / mebibyte} MiB") }
}
