fn contents(heap: SampleHeap, array: Handle) -> List<u8> {
  var bytes = List.filled(heap.size_of(array), u8(0))
  heap.load(array, 0, edit bytes)
  bytes
}

test "an array starts as zeros, and keeps what's stored in it" {
  var heap = SampleHeap(4, page_size: 8)
  array = heap.allocate(10)
  heap.store(array, 6, [1, 2, 3])
  expect contents(heap, array) == [0, 0, 0, 0, 0, 0, 1, 2, 3, 0]
}

test "an access outside an array is refused, and changes nothing" {
  var heap = SampleHeap(1), two = [u8(0); 2]
  array = heap.allocate(5, links: 1)
  offset = each(-1, 4, 5, Int.max_value(), Int.min_value())
  expect heap.store(array, offset, [7, 7]) fails :out_of_range
  expect heap.load(array, offset, edit two) fails :out_of_range
  expect contents(heap, array) == [0, 0, 0, 0, 0]

  index = each(-1, 1, Int.max_value())
  expect heap.link(array, index) fails :out_of_range
  expect heap.set_link(array, index, array) fails :out_of_range
}

test "links and samples don't disturb each other" {
  var heap = SampleHeap(1)
  first = heap.allocate(3, links: 2)
  second = heap.allocate(0)
  heap.set_link(first, 1, second)
  heap.store(first, 0, [255, 255, 255])
  expect heap.link_count(first) == 2
  expect heap.link(first, 0) is none and heap.link(first, 1) == second

  heap.set_link(first, 0, first)
  heap.set_link(first, 1, none)
  expect heap.link(first, 0) == first and heap.link(first, 1) is none
  expect contents(heap, first) == [255, 255, 255]
}

test "arrays are packed a word apart, until the heap is exactly full" {
  var heap = SampleHeap(3, page_size: 16)
  expect heap.address_of(heap.allocate(9)) == 0
  expect heap.address_of(heap.allocate(0)) == 16
  expect heap.mapped_frames() == [0, 1] and heap.free_frames() == [2]

  expect heap.allocate(17, links: 1) fails :out_of_memory
  expect heap.address_of(heap.allocate(16, links: 1)) == 24
  expect heap.used_bytes() == 48 and heap.free_bytes() == 0
  expect heap.allocate(0) fails :out_of_memory
}

test "absurd sizes are refused" {
  expect SampleHeap((1 << 36) + 1) fails :too_large
  expect SampleHeap(1 << 56, page_size: 1 << 48) fails :too_large

  var heap = SampleHeap(1)
  expect heap.allocate(1 << 56, links: 1 << 56) fails :out_of_memory
  expect heap.used_bytes() == 0
}
