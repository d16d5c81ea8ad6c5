import random
import ./tests/helpers { add, contents, samples, zeros }

test "an array starts as zeros, and keeps what's stored in it" {
  var heap = SampleHeap(4, page_size: 8)
  array = heap.allocate(10)
  heap.store(array, 6, [1, 2, 3])
  expect contents(heap, array) == [0, 0, 0, 0, 0, 0, 1, 2, 3, 0]
}

test "an access outside an array is refused, and changes nothing" {
  var heap = SampleHeap(1), two = [u8(9); 2]
  array = heap.allocate(5, links: 1)
  offset = each(-1, 4, 5, Int.max_value(), Int.min_value())
  expect heap.store(array, offset, [7, 7]) fails :out_of_range
  expect heap.load(array, offset, edit two) fails :out_of_range
  expect contents(heap, array) == [0, 0, 0, 0, 0] and two == [9, 9]

  index = each(-1, 1, Int.max_value())
  expect heap.link(array, index) fails :out_of_range
  expect heap.set_link(array, index, array) fails :out_of_range
}

test "links and samples don't disturb each other" {
  var heap = SampleHeap(1)
  first = heap.allocate(3, links: 2)
  second = heap.allocate(0)
  heap.set_link(first, 1, second)
  heap.store(first, 0, [255, 255, 255])
  expect heap.link_count(first) == 2
  expect heap.link(first, 0) is none and heap.link(first, 1) == second

  heap.set_link(first, 0, first)
  heap.set_link(first, 1, none)
  expect heap.link(first, 0) == first and heap.link(first, 1) is none
  expect contents(heap, first) == [255, 255, 255]
}

test "arrays are packed a word apart, until the heap is exactly full" {
  var heap = SampleHeap(3, page_size: 16)
  expect heap.address_of(heap.allocate(9)) == 0
  expect heap.address_of(heap.allocate(0)) == 16
  expect heap.mapped_frames() == [0, 1] and heap.free_frames() == [2]

  expect heap.allocate(17, links: 1) fails :out_of_memory
  expect heap.address_of(heap.allocate(16, links: 1)) == 24
  expect heap.used_bytes() == 48 and heap.free_bytes() == 0
  expect heap.allocate(0) fails :out_of_memory
}

test "a new heap has the pages that were asked for" {
  (page_count, page_size) = (each(0, 1, 3), 1 << each(3..=21))
  heap = SampleHeap(page_count, page_size)
  expect heap.free_frames().size == page_count and heap.free_bytes() == page_count * page_size
}

test "absurd sizes are refused" {
  expect SampleHeap((1 << 36) + 1) fails :too_large
  expect SampleHeap(1 << 56, page_size: 1 << 48) fails :too_large

  var heap = SampleHeap(1)
  expect heap.allocate(1 << 56, links: 1 << 56) fails :out_of_memory
  expect heap.used_bytes() == 0
}

const eager = Policy { cost_per_remap: 0, cost_per_page: 0, padding_percent: 100 }

test "a big array is remapped, and the pages that it shares are copied apart" {
  var heap = SampleHeap(8, page_size: 64)
  _ = add(edit heap, samples(0, 136))
  before = add(edit heap, samples(1, 16))
  big = add(edit heap, samples(2, 256))  // This has 40 bytes, then pages 3 to 5, and then 24 bytes.
  after = add(edit heap, samples(3, 16))

  expect heap.collect([before, big, after], eager) == Report {
    bytes_copied: 16 + 40 + 24 + 16,
    pages_remapped: 3,
    padding_bytes: 8,
    arrays_remapped: 1,
    arrays_copied: 2,
    arrays_freed: 1,
    pages_freed: 2,
  }

  expect [before, big, after].map(array => heap.address_of(array)) == [0, 24, 280]
  expect heap.mapped_frames()[1..4] == [3, 4, 5]
  expect contents(heap, before) == samples(1, 16)
  expect contents(heap, big) == samples(2, 256)
  expect contents(heap, after) == samples(3, 16)
}

test "two big arrays that share a page can move by different distances" {
  var heap = SampleHeap(16, page_size: 64)
  _ = add(edit heap, samples(0, 72))
  first = add(edit heap, samples(1, 192))
  _ = add(edit heap, samples(0, 8))
  second = add(edit heap, samples(2, 192))
  _ = add(edit heap, samples(0, 64))
  third = add(edit heap, samples(3, 192))

  expect heap.collect([first, second, third], eager).arrays_remapped == 3
  expect [first, second, third].map(array => heap.address_of(array)) == [8, 208, 400]
  for i, array in [first, second, third] { expect contents(heap, array) == samples(i + 1, 192) }
}

test "a full heap can be collected, and a second collection can win back the padding" {
  var heap = SampleHeap(4, page_size: 64)
  _ = add(edit heap, samples(0, 72))
  big = add(edit heap, samples(1, 184))
  expect heap.free_bytes() == 0

  expect heap.collect([big], eager).padding_bytes == 8
  expect heap.allocate(72) fails :out_of_memory
  expect heap.collect([big], Policy { ..eager, padding_percent: 0 }).padding_bytes == 0
  fresh = heap.allocate(72)
  expect contents(heap, fresh) == zeros(72)
  expect contents(heap, big) == samples(1, 184)
}

test "a new array never shows a freed one's samples, wherever it's first written" {
  var heap = SampleHeap(16)
  _ = add(edit heap, samples(0, heap.free_bytes()))
  _ = heap.collect([])

  size = each(100, 30_000)
  _ = heap.allocate(5000)
  array = heap.allocate(size, links: 2)
  var expected = zeros(size)
  for offset in [each(0, 7, size / 2), each(1, size / 3, size - 3)] {
    heap.store(array, offset, [1, 2, 3])
    expected[offset..offset + 3].copy_from([1, 2, 3])
    _ = heap.collect([array])
    expect contents(heap, array) == expected
  }

  expect heap.link(array, 0) is none and heap.link(array, 1) is none
}

test "a store that skips several MiB doesn't show a freed array's samples" {
  var heap = SampleHeap(2048)
  _ = add(edit heap, samples(0, heap.free_bytes()))
  _ = heap.collect([])

  gap = each((1 << 20) - 1, 1 << 20, (7 << 20) + 5)
  array = heap.allocate(heap.free_bytes())
  heap.store(array, gap, [1])
  found = contents(heap, array)
  expect found[gap] == 1 and found.count(byte => byte != 0) == 1
}

test "links over several MiB start empty, and read the same after a move" {
  var heap = SampleHeap(2048)
  _ = add(edit heap, samples(0, heap.free_bytes()))
  _ = heap.collect([])

  _ = add(edit heap, samples(0, 10_000))
  (index, links) = (heap.allocate(0, links: 300_000), [0, 511, 150_000, 299_999])
  targets = links.map(link => add(edit heap, samples(link, 24)))
  for i, link in links { heap.set_link(index, link, targets[i]) }

  expect heap.collect([index], each(Policy {}, Policy { cost_per_page: 4096 })).arrays_freed == 1
  for link in 0..300_000 {
    expect heap.link(index, link) == links.find(link).map(i => targets[i])
  }
}

test "links keep arrays alive, but a cycle doesn't keep itself alive" {
  var heap = SampleHeap(1)
  (a, b) = (heap.allocate(0, links: 1), heap.allocate(0, links: 1))
  (root, child) = (heap.allocate(0, links: 1), heap.allocate(0, links: 1))
  for (from, to) in [(a, b), (b, a), (root, child), (child, root)] { heap.set_link(from, 0, to) }

  expect heap.collect([root, root]).arrays_freed == 2
  expect not heap.has(a) and not heap.has(b)
  expect heap.link(root, 0) == child and heap.link(child, 0) == root
}

test "a freed array's handle is refused, even once its slot is used again" {
  var heap = SampleHeap(1), byte = [u8(0)]
  stale = heap.allocate(8, links: 1)
  _ = heap.collect([])
  expect heap.used_bytes() == 0 and heap.mapped_frames().is_empty()

  fresh = heap.allocate(8, links: 1)
  expect fresh.slot == stale.slot
  expect heap.load(stale, 0, edit byte) fails :freed
  expect heap.store(stale, 0, byte) fails :freed
  expect heap.set_link(fresh, 0, stale) fails :freed
  expect heap.collect([stale]) fails :freed
  expect heap.has(fresh)
}

test "a freed array's handle is refused while the arrays around it live on" {
  var heap = SampleHeap(2)
  arrays = List.filled_by(130, seed => add(edit heap, samples(seed, seed % 20)))
  gone = each(0, 1, 63, 64, 129)
  expect heap.collect(arrays.filter(array => array != arrays[gone])).arrays_freed == 1

  _ = add(edit heap, samples(0, 8))
  for seed, array in arrays {
    expect heap.has(array) == (seed != gone)
    if seed != gone { expect contents(heap, array) == samples(seed, seed % 20) }
  }
}

test "the largest arrays that share a group can be padded, and then packed again" {
  var heap = SampleHeap(200, page_size: 2048), kept = List<Handle>()
  size = catalog.max_member_footprint
  for seed in 0..70 {
    kept.push(add(edit heap, samples(seed, size)))
    if seed % 16 == 0 { _ = heap.allocate(size) }
  }

  for policy in [eager, Policy {}] {
    expect (heap.collect(kept, policy).padding_bytes > 0) == (policy == eager)
    for seed, array in kept { expect contents(heap, array) == samples(seed, size) }
  }
}

test "a wide group's arrays can be stored, loaded and collected" {
  var heap = SampleHeap(3)
  arrays = List.filled_by(130, _ => heap.allocate(20))
  widened = arrays[each(0, 63, 64, 129)]
  for size in [5000, 20] { _ = heap.resize(widened, size) }
  expect heap.arrays.groups[group_of(widened.slot)].contents is :wide(_)
  for seed, array in arrays { heap.store(array, 0, samples(seed, 20)) }

  later = add(edit heap, samples(130, 20))
  kept = List.filled_by(130, seed => seed).filter(seed => seed % 3 != 1)
  expect heap.collect(kept.map(seed => arrays[seed]) + [later]).arrays_freed == 43
  for seed in kept { expect contents(heap, arrays[seed]) == samples(seed, 20) }
  expect contents(heap, later) == samples(130, 20) and heap.used_bytes() == 88 * 24

  expect heap.collect([]).arrays_freed == 88
  expect not heap.arrays.groups.any(group => group.contents is :wide([_, ..]))
}

test "buffers that are freed don't pile up in the catalog, even if they were linked to" {
  var heap = SampleHeap(64)
  (size, is_linked) = (each(16, 5000), each(false, true))
  index = heap.allocate(0, links: 1000)
  for _ in 0..1000 { _ = heap.allocate(8) }

  for i in 0..5000 {
    buffer = heap.allocate(size)
    expect heap.link(index, (i + 999) % 1000) is none and heap.link(index, i % 1000) is none
    if is_linked { heap.set_link(index, i % 1000, buffer) }
    _ = heap.free(buffer)
  }

  expect heap.arrays.groups.size <= if is_linked { 1000 } else { 18 }

  expect heap.arrays.members.size - heap.arrays.dropped_members == 1000
  expect heap.arrays.dropped_members <= if size == 16 { 340 } else { 0 }
  expect heap.collect([index]).arrays_freed == 1000
    and heap.arrays.vacant_groups.size == heap.arrays.groups.size - 1
}

test "small arrays that are freed in any order leave no members behind" (seed: u32) {
  var heap = SampleHeap(256), rng = random.new(seed)
  kept = add(edit heap, samples(0, 16))
  _ = heap.allocate(5000)
  var arrays = List.filled_by(300, _ => heap.allocate(if rng.chance(0.02) { 5000 } else { 16 }))
  rng.shuffle(edit arrays)
  for array in arrays {
    if rng.chance(0.01) { _ = heap.resize(array, 10_000) }
    _ = heap.free(array)
  }

  expect heap.arrays.members.size == 1 and contents(heap, kept) == samples(0, 16)
}

test "buffers that come and go between records don't split up the records' groups" (seed: u32) {
  var heap = SampleHeap(256), rng = random.new(seed), small_count = 0
  (most, large_share) = (1 << rng.below(8), rng.float())
  for _ in 0..200 {
    _ = heap.allocate(16)
    sizes =
      List.filled_by(rng.between(0, most), _ => if rng.chance(large_share) { 5000 } else { 64 })
    var buffers = sizes.map(size => heap.allocate(size))
    rng.shuffle(edit buffers)
    for buffer in buffers { _ = heap.free(buffer) }

    // A slot isn't used twice, so a small buffer may use up one of a group's 64.
    small_count += 1 + sizes.count(size => size == 64)
    expect heap.arrays.order.size <= small_count.ceil_div(group_size)
  }
}

fn drawn_sizes(edit rng: random.Rng, count: Size) -> List<Size> {
  List.filled_by(count, _ => rng.below(if rng.chance(0.3) { 20_000 } else { 200 }))
}

// Planning and copying each record by itself would take over 100 times as long.
test "records that lie side by side are pushed in one move, whatever their past" (seed: u32) {
  var heap = SampleHeap(1 << 14), rng = random.new(seed)
  var records = List<Handle>(), buffers = List<List<Handle>>()
  sizes = drawn_sizes(edit rng, rng.between(1, 3))
  buffer_sizes = drawn_sizes(edit rng, rng.below(4))
  (scan, count, delay) = (heap.allocate(8192), 300, rng.below(1 << rng.below(8)))
  for n in 0..count + delay {
    if n < count {
      records.push(heap.allocate(sizes[0]))
      for size in sizes[1..] { _ = heap.resize(records[n], size) }
      buffers.push(buffer_sizes.map(size => heap.allocate(size)))
    }

    record = records.get(n - delay) else continue
    _ = heap.resize(record, 16)
    for buffer in buffers[n - delay] { _ = heap.free(buffer) }
  }

  // This closes any gaps between the records.
  _ = heap.resize(scan, heap.used_bytes() + rng.below(2) * (1 << 20))
  var plan = Planner(4096, Policy {}, top: heap.address_of(records[0]) + 8)
  expect heap.plan_moves(scan.slot, edit plan).size == 1
  expect heap.resize(scan, heap.size_of(scan) + 8192)
    == Report { bytes_copied: 16 * count, arrays_copied: count }
}

test "a long chain of links doesn't overflow the stack" {
  var heap = SampleHeap(200), head = heap.allocate(0)
  for _ in 0..100_000 {
    next = heap.allocate(0, links: 1)
    heap.set_link(next, 0, head)
    head = next
  }

  expect heap.collect([head]) == Report { arrays_unmoved: 100_001 }
}

test "a problem has a message for people" {
  expect "{Problem.freed}" == "the array has been freed"
  expect "{Problem.wrong_heap}" == "the handle is from another heap"
}
