fn numbers(size: Size) -> List<u8> { List.filled_by(size, i => u8(i % 251 + 1)) }

test "a load or a store of any length copies just its own bytes" {
  for at in [0, 1, 63] {
    for size in 0..=4 * line_size + 1 {
      var loaded = List.filled(size, u8(0)), memory = List.filled(400, u8(0))
      load(numbers(400), at, edit loaded, upcoming: 399)
      expect loaded == numbers(400)[at..at + size]

      store(edit memory, at, numbers(size), upcoming: 399)
      expect memory == List.filled(at, u8(0)) + numbers(size) + List.filled(400 - at - size, u8(0))
    }
  }
}
