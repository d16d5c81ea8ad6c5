// Resizes arrays, using only what a caller of the package can.
import remapheap { Handle, Policy, Report, SampleHeap }
import ./helpers { add, contents, samples, zeros }
import ./scene { Scene }

const first_addresses: List<Int> = [0, 10_000, 10_112, 1_010_112]

fn Scene.addresses(self) -> List<Int> {
  [@a, @r, @b, @s].map(array => Int(@heap.address_of(array)))
}

// Everything reads as it did at first, but that a has grown to this size.
fn Scene.expect_grown(self, size: Size) {
  expect contents(@heap, @a) == samples(0, 10_000) + zeros(size - 10_000)
  expect contents(@heap, @r) == samples(1, 100) and @heap.link(@r, 0) == @a
  expect contents(@heap, @b) == samples(2, 1_000_000)
  expect contents(@heap, @s) == samples(3, 24)
}

const b_remapped = Report {
  bytes_copied: 4808,
  pages_remapped: 243,
  padding_bytes: 2288,
  arrays_remapped: 1,
  arrays_copied: 2,
}

const all_copied = Report { bytes_copied: 1_000_136, arrays_copied: 3 }

test "the last array grows and shrinks with the bytes in use, and what's cut off is gone" {
  var heap = SampleHeap(16), byte = [u8(0)]
  array = add(edit heap, [1, 2, 3], links: 1)
  heap.set_link(array, 0, array)

  expect heap.resize(array, 10_000) == Report {}
  expect heap.used_bytes() == 10_008 and heap.mapped_frames().size == 3
  heap.store(array, 9999, [9])

  expect heap.resize(array, 2) == Report { pages_freed: 2 }
  expect heap.used_bytes() == 16
  expect heap.load(array, 2, edit byte) fails :out_of_range

  expect heap.resize(array, 10_000) == Report {}
  expect contents(heap, array) == [1, 2] + zeros(9998) and heap.link(array, 0) == array

  expect heap.resize(array, 65_528) == Report {} and heap.free_bytes() == 0
  expect heap.resize(array, 65_529) fails :out_of_memory
}

test "growing pushes up the arrays in the way, as far as the first that isn't" {
  var scene = Scene()
  expect scene.addresses() == first_addresses and scene.heap.used_bytes() == 1_010_136

  expect scene.heap.resize(scene.a, 20_000) == b_remapped
  expect scene.addresses() == [0, 20_000, 22_400, 1_022_400]
  expect scene.heap.used_bytes() == 1_022_424 and scene.heap.mapped_frames().size == 250
  scene.expect_grown(20_000)

  expect scene.heap.resize(scene.a, 22_288) == Report { bytes_copied: 112, arrays_copied: 1 }
  expect scene.addresses() == [0, 22_288, 22_400, 1_022_400]
  scene.expect_grown(22_288)

  expect scene.heap.resize(scene.a, 22_289) == Report { ..b_remapped, padding_bytes: 4088 }
  expect scene.addresses() == [0, 22_296, 26_496, 1_026_496]
  scene.expect_grown(22_289)
}

test "a pushed array is copied if its padding doesn't fit the allowance" {
  var scene = Scene()
  policy = each(Policy { max_total_padding: 2287 }, Policy { padding_percent: 0 })
  expect scene.heap.resize(scene.a, 20_000, policy) == all_copied
  expect scene.addresses() == [0, 20_000, 20_112, 1_020_112]
  scene.expect_grown(20_000)
}

test "a pushed array is remapped if its padding just fits the total" {
  var scene = Scene()
  expect scene.heap.resize(scene.a, 20_000, Policy { max_total_padding: 2288 }) == b_remapped
  expect scene.addresses() == [0, 20_000, 22_400, 1_022_400]
  scene.expect_grown(20_000)
}

test "a resize doesn't give up padding to make things fit, and then changes nothing" {
  var scene = Scene(page_count: 250)
  expect scene.heap.resize(scene.a, 23_000) fails :out_of_memory
  expect scene.addresses() == first_addresses and scene.heap.used_bytes() == 1_010_136
  expect scene.heap.mapped_frames() == List.filled_by(247, frame => frame)
  expect scene.heap.free_frames() == [247, 248, 249]
  scene.expect_grown(10_000)

  expect scene.heap.resize(scene.a, 23_000, Policy { padding_percent: 0 }) == all_copied
  expect scene.heap.free_bytes() == 864
  scene.expect_grown(23_000)
}

test "trimming leaves a gap, which growth can use and a collection closes" {
  var scene = Scene()
  expect scene.heap.resize(scene.b, 400_000) == Report {}
  expect contents(scene.heap, scene.b) == samples(2, 400_000)
  expect scene.heap.resize(scene.b, 500_000) == Report {}
  expect scene.addresses() == first_addresses and scene.heap.used_bytes() == 1_010_136

  expected = [
    samples(0, 10_000),
    samples(1, 100),
    samples(2, 400_000) + zeros(100_000),
    samples(3, 24),
  ]
  arrays = [scene.a, scene.r, scene.b, scene.s]
  for i, array in arrays { expect contents(scene.heap, array) == expected[i] }

  expect scene.heap.collect([scene.r, scene.b, scene.s])
    == Report { bytes_copied: 24, arrays_copied: 1, arrays_unmoved: 3, pages_freed: 122 }
  expect scene.addresses() == [0, 10_000, 10_112, 510_112]
  for i, array in arrays { expect contents(scene.heap, array) == expected[i] }
  expect scene.heap.link(scene.r, 0) == scene.a
}

test "a small record among others can become huge" {
  var heap = SampleHeap(1024)
  arrays = List.filled_by(100, n => add(edit heap, [u8(n); 16]))
  grown = List.filled(16, u8(10)) + zeros(999_984)

  expect heap.resize(arrays[10], 1_000_000) == Report { bytes_copied: 1424, arrays_copied: 89 }
  expect heap.address_of(arrays[10]) == 160 and heap.address_of(arrays[11]) == 1_000_160
  for n, array in arrays {
    expect contents(heap, array) == if n == 10 { grown } else { List.filled(16, u8(n)) }
  }

  expect heap.collect([arrays[10], arrays[99]]) == Report {
    bytes_copied: 16,
    padding_bytes: 160,
    arrays_copied: 1,
    arrays_unmoved: 1,
    arrays_freed: 98,
  }

  expect heap.address_of(arrays[10]) == 160 and heap.address_of(arrays[99]) == 1_000_160
  expect contents(heap, arrays[10]) == grown and contents(heap, arrays[99]) == [u8(99); 16]
}

test "a handle of another id or a freed array is reported before a lack of room" {
  var scene = Scene(), other = SampleHeap(1, id: 1)
  expect scene.heap.collect([scene.r, scene.b]).arrays_freed == 1
  expect scene.heap.resize(scene.s, 1 << 56) fails :freed
  expect scene.heap.resize(scene.a, 1 << 56) fails :out_of_memory
  expect scene.heap.resize(other.allocate(0), 1 << 56) fails :wrong_heap

  expect scene.heap.resize(scene.a, 10_000) == Report {}
  expect scene.heap.resize(scene.r, 0) == Report {}
  expect [scene.a, scene.r, scene.b].map(array => scene.heap.address_of(array))
    == [0, 10_000, 10_112]
  expect scene.heap.used_bytes() == 1_010_112
  expect scene.heap.size_of(scene.r) == 0 and scene.heap.link(scene.r, 0) == scene.a
  expect contents(scene.heap, scene.a) == samples(0, 10_000)
  expect contents(scene.heap, scene.b) == samples(2, 1_000_000)
}

test "a store past a trim doesn't bring back what was cut off, or show a pushed neighbor" {
  var heap = SampleHeap(16)
  size = each(100, 10_000)
  array = add(edit heap, samples(0, size))
  neighbor = add(edit heap, samples(1, size))
  _ = heap.resize(array, 5)
  _ = heap.resize(array, 2 * size)
  heap.store(array, 2 * size - 1, [7])
  expect contents(heap, array) == samples(0, 5) + zeros(2 * size - 6) + [7]
  expect contents(heap, neighbor) == samples(1, size)
}

test "in a full heap, an array can still push its neighbor into a gap" {
  var heap = SampleHeap(1)
  arrays = List.filled_by(4, seed => add(edit heap, samples(seed, 1024)))
  _ = heap.resize(arrays[2], 24)
  expect heap.free_bytes() == 0

  expect heap.resize(arrays[0], 2025) fails :out_of_memory
  expect heap.resize(arrays[0], 2024) == Report { bytes_copied: 1048, arrays_copied: 2 }
  for seed, size in [1024, 1024, 24, 1024] {
    expect contents(heap, arrays[seed])[..size] == samples(seed, size)
  }
}

test "growth uses the gap that a trimmed record left, before it pushes the next" {
  var heap = SampleHeap(16)
  scan = heap.allocate(0)
  records = List.filled_by(3, seed => add(edit heap, samples(seed, 64)))
  expect records.map(record => heap.address_of(record)) == [8, 72, 136]
  expect heap.resize(records[0], 16) == Report {}

  expect heap.resize(scan, 56) == Report { bytes_copied: 16, arrays_copied: 1 }
  expect records.map(record => heap.address_of(record)) == [56, 72, 136]
  expect heap.resize(scan, 57) == Report { bytes_copied: 144, arrays_copied: 3 }
  expect records.map(record => heap.address_of(record)) == [64, 80, 144]
  for seed, size in [16, 64, 64] { expect contents(heap, records[seed]) == samples(seed, size) }
}

test "records with different pasts are pushed together, as far as the first gap that's left" {
  var heap = SampleHeap(64), records = List<Handle>(), buffers = List<Handle>()
  scan = heap.allocate(5000)
  for seed in 0..12 {
    records.push(add(edit heap, samples(seed, if seed % 3 == 0 { 5000 } else { 16 })))
    if seed % 3 == 1 { _ = heap.resize(records[seed], 5000) }
    _ = heap.resize(records[seed], 16)
    buffers.push(heap.allocate(5000))
  }

  for buffer in buffers { _ = heap.free(buffer) }
  for count in 1..=12 {
    size = 5000 * count + 8
    expect heap.resize(scan, size) == Report { bytes_copied: 16 * count, arrays_copied: count }
    for seed, record in records {
      expect heap.address_of(record) == 16 * seed + max(size, 5000 * (seed + 1))
      expect contents(heap, record) == samples(seed, 16)
    }
  }
}
