const header = Header { first_instant: 0x0102, channels: 3, instants: 5, depth: :two }

fn header_bytes() -> List<u8> {
  var bytes = List.filled(header_size, u8(0))
  write_header(header, edit bytes)
  bytes
}

test "a header, worked by hand" {
  expect header_bytes() == ['S', 'U', 'N', '1', 2, 1, 0, 0, 0, 0, 0, 0, 3, 0, 0, 0, 5, 0, 2]
  expect read_header(concat(["..", header_bytes()]), 2) == header
  expect header.history_size() == 8 and header.block_size() == 43
}

test "a measured block's header, worked by hand" {
  measured = Header { ..header, slice_instants: 2 }
  var bytes = [u8(0); header_size]
  write_header(measured, edit bytes)
  expect bytes[..4] == ['m', 's', 2, 0] and bytes[4..] == header_bytes()[4..]
  expect read_header(bytes, 0) == measured
  expect measured.slices() == 3 and measured.block_size() == 43 + 3 * 3 * 14
  expect Header { ..header, slice_instants: 65_535 }.slices() == 1 and header.slices() == 0
}

test "a slice length of 0, or half of each magic number, is refused" {
  magic = each([u8('m'), 's', 0, 0], [u8('m'), 'U', 'N', '1'], [u8('S'), 's', 1, 0])
  expect read_header(concat([magic, header_bytes()[4..]]), 0) fails :bad_header(0)
}

test "a header that's cut short is refused" {
  expect read_header(header_bytes()[..each(0..header_size)], 0) fails :truncated(0)
}

test "a wrong magic number, a huge instant, an empty block or another depth is refused" {
  (at, byte) = each((3, '2'), (11, u8(0x40)), (12, u8(0)), (16, u8(0)), (18, u8(3)))
  var bytes = header_bytes()
  bytes[at] = byte
  expect read_header(bytes, 0) fails :bad_header(0)
}

test "a label, worked by hand" {
  label = Label { scale: Scale { depth: :two, low: -2, step: 256 }, clipped: 5 }
  var bytes = [u8(0); label_size]
  write_label(label, edit bytes)
  expect bytes == [0xfe, 0xff, 0, 1, 5, 0]
  expect read_label(bytes, header) == label
}

test "a label with no step, levels out of range or too many clipped samples is refused" {
  expect read_label([0, 0, 0, 0, 0, 0], header) is none
  expect read_label([0xfd, 0x7f, 1, 0, 0, 0], header) is none
  expect read_label([0, 0, 1, 0, 6, 0], header) is none
}

test "a two-bit label that begins below the range is refused" {
  expect read_label([0xff, 0x7f, 10, 0, 0, 0], header) is none
}

test "a four-bit label that begins below the range, worked by hand" {
  label = Label { scale: Scale { depth: :four, low: -32_775, step: 4370 }, clipped: 0 }
  var bytes = [u8(0); label_size]
  write_label(label, edit bytes)
  expect bytes == [0xf9, 0x7f, 0x12, 0x11, 0, 0]
  expect read_label(bytes, Header { ..header, depth: :four }) == label
}

test "a four-bit label with no step, one over 4,370 or one that no burst needs is refused" {
  four_bit = Header { ..header, depth: :four }
  expect read_label([0xf9, 0x7f, 0, 0, 0, 0], four_bit) is none
  expect read_label([0, 0x7f, 0x13, 0x11, 0, 0], four_bit) is none
  expect read_label([0, 0, 0x12, 0x11, 0, 0], four_bit) is none
}
