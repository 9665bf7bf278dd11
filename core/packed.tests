test "numbers of any width are read back" (numbers: List<u64>) {
  for width in 0..=56 {
    cut = numbers.map(n => Size(n & ((u64(1) << width) - 1))) + [Size(1 << width)]
    packed = Packed(cut, 1 << width)
    expect List.filled_by(packed.size, i => packed.at(i)) == cut
  }
}

test "a search finds the last number up to a limit" (numbers: List<u8>, limit: u8) {
  sorted = (numbers + [u8(100)]).sorted()
  packed = Packed(sorted.map(n => Size(n)), 255)
  expect packed.last_up_to(0, sorted.size, limit)
    == (sorted.find_last_where(n => n <= limit) else 0)
}
