# sunpack
A Stet package that reduces a solar radio receiver's 16-bit samples to two or four bits, and regroups them from one spectrum for each instant into one history for each frequency. Blocks with a sudden burst get four bits and wider scales. Readers can unpack any band and period, with its scales and clipping counts.

Add it to your project with `stet add PATH/TO/THIS/FOLDER solar/sunpack`.

```stet
import solar/sunpack { Packer, Recording, Span }

fn main() {
  // 4,096 instants of 64 frequencies. All of an instant's samples are together.
  samples = List.filled_by(4096 * 64, at => i16(at * at % 199 - 99))

  var packer = Packer.new(64), bytes = List<u8>()
  packer.push(samples, edit bytes)  // Call this as samples arrive. Write `bytes` out and clear it.
  packer.flush(edit bytes)  // Without this, an unfinished last block is never stored.

  // Frequencies 10 and 11, for the instants from 1,000 up to 3,000.
  recording = Recording.open(bytes)
  for history in recording.unpack(Span { start: 10, end: 12 }, Span { start: 1000, end: 3000 }) {
    Console.print("{history.channel}: {history.samples.size} samples, {history.clipped} clipped")
    for stretch in history.stretches { Console.print("  {stretch.scale.thresholds()}") }
  }
}
```

For a demo that packs a burst and draws it again: `stet build demo/main.stet -o tmp/demo && tmp/demo`.

## Writing
`push` takes any number of whole instants. `Packer.new(channels, Options { … })` has these options:

| Option | Default | Meaning |
|-|-|-|
| `block_instants` | 1,024 | The instants in a block, up to 65,535. With 256 or fewer, noise alone begins to exceed the default limit by chance |
| `clip_limit_percent` | 10 | A block is stored at four bits if two would clip more than this share of any one frequency's samples. Gaussian noise clips about 5% |
| `first_instant` | 0 | The first instant's number, for a recording that goes on from another |

A scale is 4 or 16 levels of equal width, and a sample outside them is *clipped* to the nearest one. Each frequency gets a new scale in each block:
- **At two bits,** the thresholds are at its mean and one standard deviation to each side. The deviation that's used is never above the frequency's *background*, which follows its signal but at most doubles with each block. So a burst clips.
- **At four bits,** a frequency that exceeded the limit gets a scale that holds all of its samples, with a level centered on its *quiet level*. The others get finer steps that reach three deviations.

A frequency's quiet level is its mean, rounded down, in the packer's latest earlier block where it didn't exceed the limit, whichever depth that block got. A block that a flush cut off at 32 instants or fewer doesn't count. A burst's step is (greatest sample − least + 1) / 15, rounded up, so it can reach 4,370, and its lowest level holds the least sample. However strong the burst, a sample that's less than half a step from the quiet level comes back as exactly that level.

**A sample that isn't clipped can still be half a step out,** so these limits remain:
- Noise that's much finer than a burst's step reads as flat.
- A burst in a packer's first block has no quiet level to go by. The block's own mean stands in, which the burst may have shifted, until that frequency has had a block within the limit.
- A two-bit scale has no level on the quiet, which reads about half a step to either side.

A block takes 19 bytes, and 6 more for each frequency, besides its codes. Its layout is at the top of format.stet. There's no checksum, so a flipped bit can give wrong samples or times.

## Reading
`Recording.open` takes any whole blocks in order, even a single one. `unpack(band, period)` returns a `History` for each frequency:
- `samples` has one for each instant, in the receiver's units.
- `stretches` has the `period`, `scale` and `clipped` count of each block that the period touches. `scale.code_of(sample)` gives back the stored code.
- `clipped` is their total. **It counts whole blocks,** even where the period covers only part of one.

A burst's scale is never moved to fit in 16 bits, so a scale's `low` and `thresholds()` are `i32`s, and may lie beyond a sample's range. A code whose middle lies beyond it comes back as −32,768 or 32,767. Recordings from earlier versions read as they did and can be appended to, but an earlier version's reader refuses such a scale with `:bad_scale`.

A period that no block holds fails with `:missing(instant)`. A file that was cut short fails with `:truncated(offset)`, and `bytes[..offset]` can still be opened. Cut the file there before you append to it, or the new bytes will be taken for the rest of the torn block. For a file that's too large for memory, step through it with `read_header` and `block_size()`, and load just the blocks that you need.

## Speed
`push` shares a block's frequencies among up to four cores, and a large `unpack` uses several too. The results are the same on any number. Set `STET_CORES=1` to keep a program on one.

These are billions of samples a second, for 512 MB of samples, on a virtual Xeon with four CPUs and AVX-512, whose timings vary by about a fifth. With only AVX2, packing takes about half as long again. A block that ends up at four bits is begun at two first. To measure yours: `stet build bench/main.stet -o tmp/bench && tmp/bench`.

| Frequencies | Two bits | Four bits | Two bits, on one core | Unpacking whole blocks |
|-:|-:|-:|-:|-:|
| 8 | 2.2 | 1.1 | 2.0 | 15 |
| 1,000 | 6.2 | 4.0 | 2.8 | 11 |
| 4,096 | 8.4 | 5.2 | 3.1 | 12 |
| 16,384 | 9.3 | 5.9 | 3.1 | 13 |

A band of 64 frequencies over 20,000 instants unpacks at about 27, since it has far fewer lists to allocate. bench/day.stet times a day's work at an observatory, with bursts, two sizes of buffer and both kinds of read.

A packer holds the samples of an unfinished block, with the frequencies rounded up to a multiple of 32, and about 2 MB more at the default block size.

## What's proved
**From end to end** (`round_trip` in proved.stet). Whatever one packer's options are, and however its samples are pushed and flushed, its output opens, and any band and period of it unpacks. Then:
- Each sample is the value of its original's code, so one that wasn't clipped is within half a step.
- Each clipping count is the true one for that frequency and block, and is within the limit.
- The same holds of any one block that's cut out and opened by itself (`read_alone`).

**Writing.** model.stet is a plain version for proofs, which takes one sample at a time in exact arithmetic.
- `push` and `flush` add exactly the model's bytes, with its scales, codes and clipping counts. That covers the vector code, the sums that wrap, the floats and the sharing among cores. Splitting the samples differently among calls of `push` changes nothing.
- A block is at four bits if two would exceed the limit at some frequency, and otherwise at two. Such a frequency then clips nothing.
- At such a frequency, a sample that's less than half a step from the quiet level gets a code whose value is exactly that level (`quiet_stays_quiet`). The model works out quiet levels by itself.
- Each instant is stored once and in order, and earlier output is never changed.
- `push` only refuses part of an instant, or an instant numbered 2^62 or more. It then changes nothing.
- Each scale's step is as fine as described above, and a burst's scale has exactly the step and the start that are described.
- A background rises to a block's deviation, but at most doubles. It falls to exactly that deviation, plus a short block's margin, and a block that's flushed at 32 instants or fewer leaves it alone.

**Reading,** for any bytes at all.
- `Recording.open` accepts just those that are whole blocks, with possible headers and the same number of frequencies, in order and with no overlap.
- If it fails with `:truncated(offset)`, the bytes before the offset open, and those after it are less than a block.
- `band()` is just the frequencies that can be unpacked, and `period()` runs from the first stored instant to the last.
- `unpack` fails just when the band or period is backward or not all there, or a scale or count that it needs is impossible. An instant that it reports missing is the period's first that no block holds.
- Otherwise it returns the samples, scales and counts that the blocks hold. Each block's share depends on that block's bytes alone.
- A code is how many of its scale's `thresholds()` the sample reaches, and the value of any sample's code has that same code.
- A scale that fits in 16 bits, as those of earlier versions do, is read as the scale that it always was. A step of 0, a four-bit step over 4,370 and a two-bit scale that leaves that range are refused.

**No call can panic,** unless memory runs out or an argument breaks its type or a `require`, as 0 frequencies or a two-bit `value_of(4)` would. `push`, `flush`, `open` and `unpack` always end.

The proofs assume that a parallel loop gives a plain loop's result, and that the compiler keeps the code's meaning. The lemmas are in proofs/, and `stet doc FILE --code` prints a file without its proofs.

## What's only tested
- **The rest of the formulas for scales and backgrounds,** such as where a scale other than a burst's lies when it's moved to fit in 16 bits. The model calls the packer's own, in gain.stet, so a slip there could choose four bits more or less often, and leave all of the above true. Whole recordings are compared byte for byte with tests/plain.stet, which shares no code with the package or the model.
- **That those formulas suit real signals:** steady noise stays at two bits, even after a flush, a burst gets four, and a signal that stays strong returns to two. NOTES.md lists the signals that they suit badly.
- **The built code.** test/full_size.sh compares optimized builds with tests/plain.stet, on several cores, with and without AVX-512, up to the longest block and 70,001 frequencies.
- That a whole recording from an earlier version gives the same samples, also with new blocks appended.
- **Which failure a reader reports,** and the offsets of those other than `:truncated`.
- What a recording's `headers()` returns.
