// Mixes frees, resizes, collections and copies, using only what a caller of the package can.
import remapheap { Policy, Report, SampleHeap }
import ./helpers { add, contents, samples }

test "a heap of no pages has no room, but can be collected" {
  var heap = SampleHeap(0)
  expect heap.allocate(0) fails :out_of_memory
  expect heap.collect([]) == Report {}
  expect heap.used_bytes() == 0 and heap.free_bytes() == 0
  expect heap.mapped_frames().is_empty() and heap.free_frames().is_empty()
}

test "an array can be freed from a cycle, and the link to it stays empty after a move" {
  var heap = SampleHeap(16)
  (a, b) = (heap.allocate(5000, links: 2), heap.allocate(16, links: 1))
  heap.set_link(a, 0, a)
  heap.set_link(a, 1, b)
  heap.set_link(b, 0, a)
  expect heap.address_of(b) == 5016

  expect heap.free(a) == Report { arrays_freed: 1 }
  expect heap.link(b, 0) is none
  expect heap.collect([b]) == Report { bytes_copied: 24, arrays_copied: 1, pages_freed: 1 }
  expect heap.address_of(b) == 0 and heap.link(b, 0) is none
}

test "the roots of a refused collection keep nothing alive in the next" {
  var heap = SampleHeap(16)
  (a, b, c) = (heap.allocate(16, links: 1), heap.allocate(5000), heap.allocate(16))
  d = add(edit heap, samples(0, 16))
  heap.set_link(a, 0, b)
  expect heap.free(c) == Report { arrays_freed: 1 }

  expect heap.collect([a, c]) fails :freed
  expect heap.address_of(d) == 5040
  expect heap.collect([d])
    == Report { bytes_copied: 16, arrays_copied: 1, arrays_freed: 2, pages_freed: 1 }
  expect heap.address_of(d) == 0 and contents(heap, d) == samples(0, 16)
}

test "records around a freed one are pushed together, and come back down after a trim" {
  var heap = SampleHeap(256)
  scan = heap.allocate(4096)
  p = add(edit heap, samples(0, 64))
  q = add(edit heap, samples(1, 64))
  r = add(edit heap, samples(2, 64))
  expect heap.free(q) == Report { arrays_freed: 1 }

  expect heap.resize(scan, 600_000) == Report { bytes_copied: 128, arrays_copied: 2 }
  s = heap.allocate(16)
  expect [p, r, s].map(array => heap.address_of(array)) == [600_000, 600_064, 600_128]
  expect heap.resize(scan, 4096) == Report {}

  expect heap.collect([scan, p, r, s])
    == Report { bytes_copied: 144, arrays_copied: 3, arrays_unmoved: 1, pages_freed: 145 }
  expect [p, r, s].map(array => heap.address_of(array)) == [4096, 4160, 4224]
  expect contents(heap, p) == samples(0, 64) and contents(heap, r) == samples(2, 64)
}

// Returns the report, and the array's new address.
fn push_32_mib_on_large_pages(policy: Policy) -> (Report, Int) {
  var heap = SampleHeap(32, page_size: 2_097_152)
  (scan, array) = (heap.allocate(0), heap.allocate(33_554_432))
  expect heap.address_of(array) == 8
  report = heap.resize(scan, 8192, policy)
  (report, heap.address_of(array))
}

test "with large pages, a big array may need more than the default allowance to be remapped" {
  copied = Report { bytes_copied: 33_554_432, arrays_copied: 1 }
  expect push_32_mib_on_large_pages(Policy {}) == (copied, 8192)

  remapped = Report {
    bytes_copied: 2_097_152,
    pages_remapped: 15,
    padding_bytes: 2_088_968,
    arrays_remapped: 1,
  }

  expect push_32_mib_on_large_pages(Policy { padding_percent: 7 }) == (remapped, 2_097_160)
}

test "a freed array's gap can stay as padding, until the total no longer allows it" {
  var heap = SampleHeap(256)
  (a, b) = (heap.allocate(100), heap.allocate(1_000_000))
  expect heap.free(a) == Report { arrays_freed: 1 }
  expect heap.collect([b]) == Report { padding_bytes: 104, arrays_unmoved: 1 }
  expect heap.address_of(b) == 104

  expect heap.collect([b], Policy { max_total_padding: 103 })
    == Report { bytes_copied: 1_000_000, arrays_copied: 1 }
  expect heap.address_of(b) == 0
}

test "a copy of a heap isn't changed by what happens to the original" {
  var heap = SampleHeap(16)
  a = add(edit heap, [1, 2, 3])
  b = heap.allocate(0, links: 1)
  heap.set_link(b, 0, a)
  twin = copy heap

  heap.store(a, 0, [9, 9, 9])
  expect heap.free(a) == Report { arrays_freed: 1 }
  expect heap.collect([b]) == Report { bytes_copied: 8, arrays_copied: 1 }
  expect heap.address_of(b) == 0 and heap.link(b, 0) is none

  expect contents(twin, a) == [1, 2, 3] and twin.used_bytes() == 16
  expect twin.address_of(b) == 8 and twin.link(b, 0) == a
}
