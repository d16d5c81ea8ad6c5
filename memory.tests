const test_page_size = 16
const test_capacity = 8 * test_page_size

type TestAddress = Int where 0 <= it <= test_capacity

// Returns full memory in which each byte holds its own address. Neighboring pages don't have
// neighboring frames, so an access that runs off the end of a frame gets the wrong bytes.
fn numbered_memory() -> Memory {
  var memory = Memory(8, test_page_size)
  for (from, to) in [(7, 0), (5, 2), (4, 3)] { memory.table.slide_down(from, to, 1) }
  _ = memory.grow(test_capacity)
  memory.store(0, numbers())
  memory
}

fn numbers() -> List<u8> { List.filled_by(test_capacity, address => u8(address)) }

fn Memory.contents(self) -> List<u8> {
  var bytes = List.filled(@top, u8(0))
  @load(0, edit bytes)
  bytes
}

test "an address is found through the page table" {
  memory = numbered_memory()
  expect memory.table.frames == [7, 1, 5, 4, 3, 2, 6, 0]
  expect memory.physical[7 * test_page_size + 3] == 3
  expect memory.physical[0] == 7 * test_page_size
}

test "a store changes just its own bytes, and they read back" (a: TestAddress, b: TestAddress) {
  (start, end) = (min(a, b), max(a, b))
  var memory = numbered_memory(), expected = numbers()
  bytes = List.filled_by(end - start, i => u8(255 - i))
  memory.store(start, bytes)
  expected[start..end].copy_from(bytes)
  expect memory.contents() == expected

  var loaded = List.filled(end - start, u8(0))
  memory.load(start, edit loaded)
  expect loaded == bytes
}

test "a word is stored among the other bytes" {
  var memory = numbered_memory()
  memory.store_word(40, 0x0102)
  expect memory.load_word(40) == 0x0102
  expect memory.contents()[39..49] == [39, 2, 1, 0, 0, 0, 0, 0, 0, 48]
}

test "memory that's used again starts as zeros" (top: TestAddress) {
  var memory = numbered_memory()
  memory.shrink_to(top)
  expect memory.grow(test_capacity - top) == top
  expect memory.contents() == numbers()[..top] + List.filled(test_capacity - top, u8(0))
}

test "a page is mapped while any of it is in use" {
  var memory = numbered_memory()
  for (top, pages) in [(128, 8), (17, 2), (16, 1), (1, 1), (0, 0)] {
    memory.shrink_to(top)
    expect memory.mapped_pages() == pages
  }
}
