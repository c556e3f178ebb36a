test "states whose hashes are the same are told apart by their edges" {
  // The last of these hashes has its home at the table's end, so its entries wrap around.
  hash = each(0, u64(1) << 63, u64.max_value())
  var register = Register(0, 1000), places = List<Size>()
  for _ in 0..2 {
    for letter in 0..26 {
      word_end = u64(letter) | arcs.ends_word_bit | arcs.is_last_bit
      place = register.add_one([word_end], hash)
      longer = register.add_one([word_end | (u64(place) << head_bits)], hash)
      places.extend([place, longer])
    }
  }

  expect Set.of(places).size == 52 and places[..52] == places[52..]
}
