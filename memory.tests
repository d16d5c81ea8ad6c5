const test_page_size = 16
const test_capacity = 8 * test_page_size

type TestAddress = Int where 0 <= it <= test_capacity

// Returns full memory in which each byte holds its own address. Neighboring pages don't have
// neighboring frames, so an access that runs off the end of a frame gets the wrong bytes.
fn numbered_memory() -> Memory {
  var memory = Memory(8, test_page_size)
  _ = memory.grow(test_capacity)
  for (from, to) in [(7, 0), (5, 2), (4, 3)] { memory.table.slide_down(from, to, 1) }
  memory.store(0, numbers())
  memory
}

fn numbers() -> List<u8> { List.filled_by(test_capacity, address => u8(address)) }

fn Memory.contents(self) -> List<u8> {
  var bytes = List.filled(@top, u8(0))
  @load(0, edit bytes)
  bytes
}

fn Memory.copy_now(edit self, from: ByteCount, to: ByteCount, size: ByteCount) {
  var queue = CopyQueue()
  @copy_down(edit queue, from, to, size)
  @finish_moves(edit queue)
}

fn Memory.remap_now(edit self, from: ByteCount, to: ByteCount, size: ByteCount) -> Size {
  var queue = CopyQueue()
  pages = @remap_down(edit queue, from, to, size)
  @finish_moves(edit queue)
  pages
}

test "an address is found through the page table" {
  memory = numbered_memory()
  expect memory.table.frames == [7, 1, 5, 4, 3, 2, 6, 0]
  expect memory.physical[7 * test_page_size + 3] == 3
  expect memory.physical[0] == 7 * test_page_size
}

test "a store changes just its own bytes, and they read back" (a: TestAddress, b: TestAddress) {
  (start, end) = (min(a, b), max(a, b))
  var memory = numbered_memory(), expected = numbers()
  bytes = List.filled_by(end - start, i => u8(255 - i))
  memory.store(start, bytes)
  expected[start..end].copy_from(bytes)
  expect memory.contents() == expected

  var loaded = List.filled(end - start, u8(0))
  memory.load(start, edit loaded)
  expect loaded == bytes
}

test "a word is stored among the other bytes" {
  var memory = numbered_memory()
  memory.store_word(40, 0x0102)
  expect memory.load_word(40) == 0x0102
  expect memory.contents()[39..49] == [39, 2, 1, 0, 0, 0, 0, 0, 0, 48]
}

test "memory that's used again can be cleared" (top: TestAddress) {
  var memory = numbered_memory()
  _ = memory.set_top(top)
  expect memory.grow(test_capacity - top) == top
  memory.clear(top, test_capacity - top)
  expect memory.contents() == numbers()[..top] + List.filled(test_capacity - top, u8(0))
}

test "growing by many of the host's pages leaves what's below alone" {
  var memory = Memory(2048, 4096), loaded = [u8(0); 3]
  _ = memory.grow(3 * 4096)
  memory.store(4096, [1, 2, 3])
  _ = memory.remap_now(from: 4096, to: 0, size: 2 * 4096)
  _ = memory.set_top(8)
  _ = memory.grow(memory.capacity() - 8)
  memory.load(0, edit loaded)
  expect loaded == [1, 2, 3]
}

test "a page is mapped while any of it is in use" {
  var memory = numbered_memory()
  for (top, pages) in [(128, 8), (17, 2), (16, 1), (1, 1), (0, 0)] {
    _ = memory.set_top(top)
    expect memory.mapped_pages() == pages
  }
}

// Checks that the bytes arrived, and that those outside both ranges are as they were.
fn Memory.has_moved(self, from: Int, to: Int, size: Int) -> Bool {
  for address, byte in @contents() {
    if to <= address < to + size {
      if byte != address - to + from { return false }
    } else if not from <= address < from + size and byte != address {
      return false
    }
  }

  true
}

test "copying moves any range, and leaves its neighbors and the page table alone" {
  original = numbered_memory()
  for from in 0..=50 {
    for to in 0..=from {
      for size in [0, 1, 15, 16, 17, 40, test_capacity - from] {
        var memory = copy original
        memory.copy_now(from, to, size)
        expect memory.has_moved(from, to, size)
        expect memory.table.frames == original.table.frames
      }
    }
  }
}

test "remapping moves any range by any number of pages, and leaves its neighbors alone" {
  original = numbered_memory()
  for from in 0..=test_capacity {
    for to in from % test_page_size..=from by test_page_size {
      for size in 0..=test_capacity - from {
        var memory = copy original
        _ = memory.remap_now(from, to, size)
        expect memory.has_moved(from, to, size)
      }
    }
  }
}

test "remapping writes only the ragged edges to physical memory" {
  original = numbered_memory()
  var memory = copy original

  // This has 4 bytes before three whole pages, and 5 after them.
  expect memory.remap_now(from: 60, to: 28, size: 57) == 3
  expect memory.table.frames[2..5] == original.table.frames[4..7]

  var changed = 0
  for at, byte in memory.physical { changed += Int(byte != original.physical[at]) }
  expect changed == 4 + 5
}

test "copying upward moves any range, and leaves its neighbors and the page table alone" {
  original = numbered_memory()
  for to in 0..=50 {
    for from in 0..=to {
      for size in [0, 1, 15, 16, 17, 40, test_capacity - to] {
        var memory = copy original
        memory.copy_up(from, to, size)
        expect memory.has_moved(from, to, size)
        expect memory.table.frames == original.table.frames
      }
    }
  }
}

test "remapping upward moves any range, and writes no more than its ragged edges" {
  original = numbered_memory()
  for to in 0..=test_capacity {
    for from in to % test_page_size..=to by test_page_size {
      for size in 0..=test_capacity - to {
        var memory = copy original, changed = 0
        pages = memory.remap_up(from, to, size)
        expect memory.has_moved(from, to, size)
        expect pages == max((from + size) / test_page_size - from.ceil_div(test_page_size), 0)

        for at, byte in memory.physical { changed += Int(byte != original.physical[at]) }
        expect changed <= size - pages * test_page_size
      }
    }
  }
}
