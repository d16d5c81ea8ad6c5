// Mixes up the handles of heaps with different ids. It uses only what a caller of the package can.
import remapheap { Handle, Policy, SampleHeap }
import ./helpers { contents }

// Heap A has x, which holds 1, 2, 3.
fn heap_a() -> (SampleHeap, Handle) {
  var a = SampleHeap(16, 4096, 1)
  x = a.allocate(3, links: 1)
  a.store(x, 0, [1, 2, 3])
  (a, x)
}

// Heap B has y, which holds 4, 5, 6, and then z. Only the id tells y's handle from x's.
fn heap_b() -> (SampleHeap, Handle, Handle) {
  var b = SampleHeap(16, id: 2)
  (y, z) = (b.allocate(3, links: 1), b.allocate(3))
  b.store(y, 0, [4, 5, 6])
  (b, y, z)
}

test "another heap's handle can't store or load" {
  (a, x) = heap_a()
  var (b, y, _) = heap_b()
  var buffer = [u8(7); 3]
  expect b.store(x, 0, [9, 9, 9]) fails :wrong_heap
  expect b.load(x, 0, edit buffer) fails :wrong_heap
  expect buffer == [7, 7, 7]
  expect contents(a, x) == [1, 2, 3] and contents(b, y) == [4, 5, 6]
}

test "another heap's handle describes nothing, and can't be at either end of a link" {
  (_, x) = heap_a()
  var (b, y, _) = heap_b()
  expect not b.has(x) and x != y
  expect b.size_of(x) fails :wrong_heap
  expect b.link_count(x) fails :wrong_heap
  expect b.address_of(x) fails :wrong_heap
  expect b.link(x, 0) fails :wrong_heap
  expect b.set_link(y, 0, x) fails :wrong_heap
  expect b.set_link(x, 0, none) fails :wrong_heap
  expect b.link(y, 0) is none
}

test "a collection with a root from another heap frees nothing" {
  (_, x) = heap_a()
  var (b, y, z) = heap_b()
  expect b.collect([y, x]) fails :wrong_heap
  expect b.has(z) and b.used_bytes() == 24

  expect b.collect([y]).arrays_freed == 1
  expect b.used_bytes() == 16 and b.id() == 2
}

test "a mix-up wins over any other failure" {
  (_, x) = heap_a()
  var (b, y, z) = heap_b()
  _ = b.collect([y])
  expect b.collect([z, x]) fails :wrong_heap
  expect b.collect([x, z]) fails :wrong_heap
  expect b.set_link(z, 0, x) fails :wrong_heap
  expect b.set_link(x, 0, z) fails :wrong_heap
  expect b.set_link(y, 5, x) fails :wrong_heap
  expect b.store(x, -1, [9]) fails :wrong_heap
}

test "the other failures keep their order" {
  var (b, y, z) = heap_b()
  _ = b.collect([y])
  expect b.collect([z, y]) fails :freed
  expect b.store(z, -1, [9]) fails :freed
  expect b.set_link(z, 5, y) fails :freed
  expect b.set_link(y, 5, z) fails :out_of_range
}

test "a handle that's read from a link belongs to that heap" {
  (a, _) = heap_a()
  var (b, y, z) = heap_b()
  b.set_link(y, 0, z)
  _ = b.collect([y])
  target = b.link(y, 0) else panic("the link was set")
  expect target == z and b.size_of(target) == 3
  expect a.size_of(target) fails :wrong_heap
}

test "a copy of a heap keeps its id" {
  (a, x) = heap_a()
  twin = copy a
  expect twin.id() == 1 and contents(twin, x) == [1, 2, 3]
}

test "a heap with no id has id 0, and refuses other ids even while it's empty" {
  (_, x) = heap_a()
  heap = SampleHeap(16)
  expect heap.id() == 0
  expect heap.size_of(x) fails :wrong_heap
}

test "ids that differ in any one bit are told apart" {
  var first = SampleHeap(1, id: 1), second = SampleHeap(1, id: (1 << each(1..56)) + 1)
  (in_first, in_second) = (first.allocate(8), second.allocate(8))
  expect first.size_of(in_second) fails :wrong_heap
  expect second.size_of(in_first) fails :wrong_heap
}

// Returns the bytes copied, the pages remapped and the padding.
fn collect_two_of_four(take heap: SampleHeap, max_total_padding: Size) -> (Int, Int, Int) {
  arrays = [4000, 100_000, 4296, 1_000_000].map(size => heap.allocate(size))
  report = heap.collect([arrays[1], arrays[3]], Policy { max_total_padding })
  (report.bytes_copied, report.pages_remapped, report.padding_bytes)
}

test "the total padding goes in order of address, with or without an id" {
  heap = if each(false, true) { SampleHeap(1024, id: (1 << 40) + 1) } else { SampleHeap(1024) }
  expect collect_two_of_four(heap, max_total_padding: 4096) == (1_000_000, 0, 4000)
  expect collect_two_of_four(heap, max_total_padding: 8192) == (4672, 243, 4200)
}
