// Frees arrays one at a time, using only what a caller of the package can.
import remapheap { Handle, Report, SampleHeap }
import ./helpers { add, contents, samples, zeros }
import ./scene { Scene }

fn freed(pages: Size) -> Report { Report { arrays_freed: 1, pages_freed: pages } }

// Just these arrays are left, at these addresses, and they read as they did at first.
fn expect_left(scene: Scene, left: [(Handle, Int)]) {
  sizes = [10_000, 100, 1_000_000, 24]
  for seed, array in [scene.a, scene.r, scene.b, scene.s] {
    expect scene.heap.has(array) == left.any(((handle, _)) => handle == array)
    if scene.heap.has(array) {
      expect contents(scene.heap, array) == samples(seed, sizes[seed])
    }
  }

  for (array, address) in left { expect scene.heap.address_of(array) == address }
}

test "a full heap's only array can be freed, and its handle is then dead" {
  var heap = SampleHeap(16), byte = [u8(0)]
  array = add(edit heap, samples(0, 65_536))
  expect heap.free(array) == freed(pages: 16)
  expect heap.used_bytes() == 0 and not heap.has(array)

  fresh = heap.allocate(100)
  expect heap.load(array, 0, edit byte) fails :freed
  expect heap.resize(array, 8) fails :freed
  expect heap.free(array) fails :freed
  expect heap.address_of(fresh) == 0 and contents(heap, fresh) == zeros(100)
}

test "freeing the last array gives back its room and its pages" {
  var scene = Scene()
  expect scene.heap.free(scene.s) == freed(pages: 0)
  expect scene.heap.used_bytes() == 1_010_112
  expect_left(scene, [(scene.a, 0), (scene.r, 10_000), (scene.b, 10_112)])

  expect scene.heap.free(scene.b) == freed(pages: 244)
  expect scene.heap.used_bytes() == 10_112 and scene.heap.mapped_frames().size == 3
  fresh = scene.heap.allocate(50)
  expect scene.heap.address_of(fresh) == 10_112 and contents(scene.heap, fresh) == zeros(50)
  expect_left(scene, [(scene.a, 0), (scene.r, 10_000)])
}

test "freeing another leaves a gap, which goes with the last array" {
  var scene = Scene()
  expect scene.heap.free(scene.b) == freed(pages: 0)
  expect scene.heap.used_bytes() == 1_010_136
  expect_left(scene, [(scene.a, 0), (scene.r, 10_000), (scene.s, 1_010_112)])

  expect scene.heap.free(scene.s) == freed(pages: 244)
  expect scene.heap.used_bytes() == 10_112
  expect_left(scene, [(scene.a, 0), (scene.r, 10_000)])
}

test "growth can use a freed array's gap" {
  var scene = Scene()
  _ = scene.heap.free(scene.b)
  expect scene.heap.resize(scene.r, 1_000_104) == Report {}
  expect scene.heap.address_of(scene.s) == 1_010_112
  expect contents(scene.heap, scene.r) == samples(1, 100) + zeros(1_000_004)

  expect scene.heap.resize(scene.r, 1_000_105) == Report { bytes_copied: 24, arrays_copied: 1 }
  expect contents(scene.heap, scene.r) == samples(1, 100) + zeros(1_000_005)
  _ = scene.heap.resize(scene.r, 100)
  expect_left(scene, [(scene.a, 0), (scene.r, 10_000), (scene.s, 1_010_120)])
}

test "a collection closes the gap, and doesn't count the array again" {
  var scene = Scene(), other = SampleHeap(1, id: 1)
  _ = scene.heap.free(scene.b)
  expect scene.heap.collect([scene.r, scene.b]) fails :freed
  expect scene.heap.free(other.allocate(0)) fails :wrong_heap
  expect scene.heap.used_bytes() == 1_010_136
  expect_left(scene, [(scene.a, 0), (scene.r, 10_000), (scene.s, 1_010_112)])

  expect scene.heap.collect([scene.r, scene.s])
    == Report { bytes_copied: 24, arrays_copied: 1, arrays_unmoved: 2, pages_freed: 244 }
  expect_left(scene, [(scene.a, 0), (scene.r, 10_000), (scene.s, 10_112)])
}

test "what a freed array linked to stays until it's collected, and padding goes with its array" {
  var scene = Scene()
  expect scene.heap.free(scene.r) == freed(pages: 0)
  expect_left(scene, [(scene.a, 0), (scene.b, 10_112), (scene.s, 1_010_112)])

  expect scene.heap.collect([scene.b, scene.s]) == Report {
    bytes_copied: 4696,
    pages_remapped: 243,
    padding_bytes: 1920,
    arrays_remapped: 1,
    arrays_copied: 1,
    arrays_freed: 1,
    pages_freed: 2,
  }

  expect_left(scene, [(scene.b, 1920), (scene.s, 1_001_920)])
  expect scene.heap.free(scene.s) == freed(pages: 0)
  expect_left(scene, [(scene.b, 1920)])
  expect scene.heap.free(scene.b) == freed(pages: 245)
  expect scene.heap.used_bytes() == 0
}

test "small records can be freed from among others" {
  var heap = SampleHeap(1024)
  arrays = List.filled_by(100, n => add(edit heap, [u8(n); 16]))
  gone = [10, 63, 64, 99]
  for n in gone { expect heap.free(arrays[n]) == freed(pages: 0) }
  expect heap.used_bytes() == 1584

  kept = List.filled_by(100, n => n).filter(n => not gone.has(n))
  for n in kept { expect contents(heap, arrays[n]) == [u8(n); 16] }
  expect heap.collect(kept.map(n => arrays[n]))
    == Report { bytes_copied: 1376, arrays_copied: 86, arrays_unmoved: 10 }
  expect heap.address_of(arrays[11]) == 160 and heap.address_of(arrays[98]) == 1520
  for n in kept { expect contents(heap, arrays[n]) == [u8(n); 16] }
}

test "a freed work buffer leaves nothing for a growing scan to push" {
  var heap = SampleHeap(1024)
  scan = heap.allocate(0)
  for block in 1..=100 {
    expect heap.resize(scan, block * 8192) == Report {}
    expect heap.free(heap.allocate(65_536)) == freed(pages: 16)
  }

  expect heap.used_bytes() == 819_200 and heap.mapped_frames().size == 200
}

test "a link to a freed array is empty, never leads to a later one, and keeps nothing alive" {
  var heap = SampleHeap(64)
  size = each(16, 5000)
  index = heap.allocate(0, links: 3)
  child = add(edit heap, samples(0, size))
  target = heap.allocate(size, links: 1)
  heap.set_link(target, 0, child)
  for i, array in [target, index, target] { heap.set_link(index, i, array) }

  _ = heap.free(target)
  expect heap.set_link(index, 1, target) fails :freed
  for unreached in [11, 10] {
    for _ in 0..10 { _ = heap.allocate(size, links: 1) }
    expect [0, 1, 2].map(i => heap.link(index, i)) == [none, index, none]
    expect heap.collect([index]).arrays_freed == unreached
  }

  heap.set_link(index, 0, index)
  expect [0, 1, 2].map(i => heap.link(index, i)) == [index, index, none]
}

test "a dead link is found, even among many records that have no links" {
  var heap = SampleHeap(64)
  linking = each(0, 1, 63, 64, 127, 199)
  records = List.filled_by(200, n => heap.allocate(16, links: Int(n == linking)))
  target = heap.allocate(5000)
  heap.set_link(records[linking], 0, target)
  _ = heap.free(target)
  expect heap.collect(records) == Report { arrays_unmoved: 200 }

  _ = heap.allocate(5000)
  expect heap.link(records[linking], 0) is none
}

test "growth passes over the places of several freed arrays, to the next one that's in its way" {
  var heap = SampleHeap(16)
  arrays = List.filled_by(5, seed => add(edit heap, samples(seed, 4096)))
  (a, e) = (arrays[0], arrays[4])
  for array in arrays[1..4] { expect heap.free(array) == freed(pages: 0) }

  expect heap.resize(a, 16_384) == Report {}
  expect contents(heap, a) == samples(0, 4096) + zeros(12_288)
  expect heap.resize(a, 16_385) == Report { bytes_copied: 4096, arrays_copied: 1 }
  expect heap.address_of(e) == 16_392 and contents(heap, e) == samples(4, 4096)

  expect heap.free(e) == freed(pages: 1)
  expect heap.used_bytes() == 16_392
  expect heap.collect([a]) == Report { arrays_unmoved: 1 }
}

test "records that take freed buffers' places never take their handles or their links" {
  var heap = SampleHeap(32), buffers = List<Handle>()
  size = each(64, 65_536)
  header = heap.allocate(0, links: 1)
  for n in 0..200 {
    buffers.push(add(edit heap, List.filled(size, u8(7))))
    heap.set_link(header, 0, buffers[n])
    expect heap.free(buffers[n]) == freed(pages: if size == 64 { 0 } else { 16 })

    record = heap.allocate(16)
    expect heap.address_of(record) == 8 + 16 * n and contents(heap, record) == zeros(16)
    expect heap.link(header, 0) is none and not buffers.any(buffer => heap.has(buffer))
  }

  expect heap.collect([header]) == Report { arrays_freed: 200, arrays_unmoved: 1 }
}
