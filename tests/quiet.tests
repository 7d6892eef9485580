// What a reader finds around a burst.

import codec
import sunpack { History, Recording }

// This many samples, which alternate and begin with `first`.
fn alternating(instants: Int, first: i16, second: i16) -> List<i16> {
  List.filled_by(instants, at => if at % 2 == 0 { first } else { second })
}

// All of frequency 0.
fn unpacked(bytes: [u8]) -> History {
  opened = Recording.open(bytes)
  opened.unpack(opened.band(), opened.period())[0]
}

// What packers wrote while every scale had to fit in 16 bits, for 1,724 instants of 50 and -50 and
// then 324 of 32,767 and -32,768.
fn old_recording() -> List<u8> {
  hex = "53554e310000000000000000010000000004029dff32000000{"22".repeat(256)}"
    + "53554e31000400000000000001000000000404008000100000{"78".repeat(350)}{"0f".repeat(162)}"
  codec.from_hex(hex) else panic("it's all hexadecimal")
}

test "a recording whose burst's scale was narrowed and moved to fit reads as it always did" {
  expect unpacked(old_recording()).samples
    == alternating(1024, 26, -74)
      + alternating(700, 2048, -2048)
      + alternating(324, 30_720, -30_720)
}
