import codec
import ./shapes { in_metres, rectangle }

fn sample() -> List<Area> {
  [
    Area { ..shapes.area("Ü", rectangle(-1, 2, 3, 4)), hours: shapes.hours("22:00-06:00") },
    shapes.area("Far", in_metres([(-1_000_000_000, 0), (1_000_000_000, 0), (0, 1_000_000_000)])),
  ]
}

fn with_checksum(body: [u8]) -> List<u8> { concat([body, crc.crc32(0, body).le_bytes()]) }

test "a file has the layout that was worked out by hand" {
  header = "41535031 0100"
  index = "ffffffff 02000000 03000000 04000000 1800"
  record = "02 c39c 00000000 64000000 01 2805 6801 04"
  corners = "ffffffff 02000000 03000000 02000000 03000000 04000000 ffffffff 04000000"
  body = codec.from_hex((header + index + record + corners).replace(" ", "")) else panic("it's hex")
  expect encode(sample()[..1]) == with_checksum(body)
}

test "a file has the size that was foreseen, and reads back" {
  areas = copy sample()[..each(0..=2)]
  expect encode(areas).size == empty_size + areas.sum(size_of)
  expect decode(encode(areas)).map(entry => entry.area) == areas
}

test "a flipped bit or a missing end is noticed" {
  whole = encode(sample())
  for at in 0..whole.size {
    expect decode(whole[..at]) fails Unreadable(_)
    for bit in 0..8 {
      var bytes = copy whole
      bytes[at] ^= u8(1 << bit)
      expect decode(bytes) fails Unreadable(_)
    }
  }
}

test "even with a good checksum, only what the encoder could write is read" {
  whole = encode(sample())
  for at in 0..whole.size - checksum_size {
    for byte in [u8(0), 1, 2, 5, 127, 128, 255] {
      var body = copy whole[..whole.size - checksum_size]
      body[at] = byte
      entries = decode(with_checksum(body)) catch _ { continue }
      expect encode(entries.map(entry => entry.area)) == with_checksum(body)
    }
  }
}

test "a clockwise outline, which would cover nothing, is refused" {
  expect decode(encode([shapes.area("A", rectangle(0, 0, 1, 1).reversed())])) fails :damaged
}

test "an outline that crosses or touches itself is refused" {
  outline = each(
    shapes.looped,
    in_metres([(0, 0), (9, 0), (9, 9), (5, 0), (0, 9)]),          // a corner is on an edge
    in_metres([(0, 0), (5, 5), (9, 0), (9, 9), (5, 5), (0, 9)]),  // it's pinched
    in_metres([(0, 0), (20, 0), (9, 0), (0, 9)]),                 // an edge doubles back
    in_metres([(0, 0), (9, 0), (9, 0), (0, 9)]),                  // a corner is repeated
    rectangle(0, 0, 9, 9) + rectangle(0, 0, 9, 9),                // it goes around twice
  )

  expect geometry.double_area(outline) > 0
  expect decode(encode([shapes.area("A", outline)])) fails :damaged
}

// The last record's offset fits in its two bytes, so only the size gives such a file away.
test "a file that's larger than the format allows is refused" {
  last = shapes.area("Z", in_metres(List.filled_by(max_corners, i => (i, i * i))))
  triangle = shapes.area("A", in_metres([(0, 0), (9, 0), (0, 9)]))
  areas = List.filled(1093, triangle) + [last]
  whole = encode(areas)

  // Give the last area a name that's 254 bytes longer.
  record = whole.size - checksum_size - (size_of(last) - index_entry_size)
  rest = whole[record + 2..whole.size - checksum_size]
  longer = with_checksum(concat([whole[..record], [255], "Z".repeat(255), rest]))
  expect longer.size > 65_535
  expect decode(longer) fails :damaged
}
