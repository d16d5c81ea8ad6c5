// Fills arrays and reads them back, for the tests here and in remapheap.tests.
import remapheap { Handle, SampleHeap }

// None of these bytes is zero, and they repeat only every 251, so a misplaced page shows.
pub fn samples(seed: Int, size: Size) -> List<u8> {
  List.filled_by(size, i => u8((seed * 37 + i) % 251 + 1))
}

pub fn zeros(size: Size) -> List<u8> { List.filled(size, u8(0)) }

pub fn contents(heap: SampleHeap, array: Handle) -> List<u8> {
  var bytes = List.filled(heap.size_of(array), u8(255))
  heap.load(array, 0, edit bytes)
  bytes
}

pub fn add(edit heap: SampleHeap, bytes: [u8], links: Size = 0) -> Handle {
  array = heap.allocate(bytes.size, links)
  heap.store(array, 0, bytes)
  array
}
