// Helpers for the tests of resizing and freeing.
import remapheap { Handle, SampleHeap }

// None of these bytes is zero, and they repeat only every 251, so a misplaced page shows.
pub fn samples(seed: Int, size: Size) -> List<u8> {
  List.filled_by(size, i => u8((seed * 37 + i) % 251 + 1))
}

pub fn zeros(size: Size) -> List<u8> { List.filled(size, u8(0)) }

pub fn contents(heap: SampleHeap, array: Handle) -> List<u8> {
  var bytes = List.filled(heap.size_of(array), u8(255))
  heap.load(array, 0, edit bytes)
  bytes
}

pub fn add(edit heap: SampleHeap, bytes: [u8], links: Size = 0) -> Handle {
  array = heap.allocate(bytes.size, links)
  heap.store(array, 0, bytes)
  array
}

// Four arrays, in order of address. r links to a.
pub data Scene { heap: SampleHeap, a: Handle, r: Handle, b: Handle, s: Handle }

pub fn Scene.new(page_count: Size = 1024) -> Scene {
  var heap = SampleHeap(page_count)
  a = add(edit heap, samples(0, 10_000))
  r = add(edit heap, samples(1, 100), links: 1)
  b = add(edit heap, samples(2, 1_000_000))
  s = add(edit heap, samples(3, 24))
  heap.set_link(r, 0, a)
  Scene { heap, a, r, b, s }
}
