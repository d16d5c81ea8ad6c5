// The heap that many tests of resizing and freeing start from.
import remapheap { Handle, SampleHeap }
import ./helpers { add, samples }

// Four arrays, in order of address. r links to a.
pub data Scene { heap: SampleHeap, a: Handle, r: Handle, b: Handle, s: Handle }

pub fn Scene.new(page_count: Size = 1024) -> Scene {
  var heap = SampleHeap(page_count)
  a = add(edit heap, samples(0, 10_000))
  r = add(edit heap, samples(1, 100), links: 1)
  b = add(edit heap, samples(2, 1_000_000))
  s = add(edit heap, samples(3, 24))
  heap.set_link(r, 0, a)
  Scene { heap, a, r, b, s }
}
