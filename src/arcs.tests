fn arc_to(distance: Distance) -> Arc {
  Arc { letter: 2, ends_word: false, is_last: true, anchor: :after_arc, distance }
}

test "the format, worked by hand" {
  expect encode(arc_to(0)) == (0b1_1_0_00010, 1)
  expect encode(arc_to(5)) == (0b000101_0_10_1_0_00010, 2)
  expect encode(Arc { ..arc_to(0), ends_word: true, anchor: :before_end })
    == (0b000000_1_10_1_1_00010, 2)
}

test "each further byte reaches 128 times as far" {
  for size in 2..max_size {
    reach = 1 << (7 * (size - 1) - 1)
    expect encode(arc_to(reach - 1)).1 == size
    expect encode(arc_to(reach)).1 == size + 1
  }
}

test "a target is where decoding says" (random_bytes: u64, at: u32, end: u32) {
  for extra in 0..max_size {
    bytes = (random_bytes & ~(((u64(1) << extra) - 1) << 7)) | (u64(0x80) << extra)
    (arc, size) = decode(bytes)
    from = if arc.anchor is :after_arc { Int(at) + size } else { Int(end) }
    offset = if arc.anchor is :after_arc { from + arc.distance } else { from - arc.distance }
    expect size == 1 + extra and target(bytes, u64(at), u64(end)) == u64.wrap(offset)
  }
}
