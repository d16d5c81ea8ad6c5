// Collects large heaps by remapping and by copying, times both, and checks every surviving sample.
// The argument is the heap's size in MiB.
import random
import remapheap { Handle, Policy, Report, SampleHeap }
import ./helpers { Wrong, check_frames, heap_mib, page_size }

const chunk_size = 1 << 16

// Remapping a page costs as much as copying it, so nothing is remapped.
const only_copy = Policy { cost_per_page: page_size }

data Array { handle: Handle, id: Int }

// Each word of samples says which array it's in, and where.
fn write_chunk(id: Int, offset: Int, edit chunk: [u8]) {
  for at in 0..chunk.size by 8 { chunk.store_le64(at, (u64(id) << 34) + u64(offset + at)) }
}

// Fills the heap with arrays of 8 bytes to `largest`, with as many of each order of magnitude.
// Returns two thirds of them, and leaves the rest as garbage.
fn fill(edit heap: SampleHeap, largest: Int) -> List<Array> {
  var rng = random.new(1), kept = List<Array>(), chunk = List.filled(chunk_size, u8(0)), id = 0
  while heap.free_bytes() > 0 {
    words = 1 + rng.below(1 << rng.below((largest / 8).bit_width()))
    size = min(8 * words, heap.free_bytes())
    handle = heap.allocate(size)
    for offset in 0..size by chunk_size {
      length = min(chunk_size, size - offset)
      write_chunk(id, offset, edit chunk[..length])
      heap.store(handle, offset, chunk[..length])
    }

    if id % 3 != 0 { kept.push(Array { handle, id }) }
    id += 1
  }

  kept
}

fn check(heap: SampleHeap, kept: [Array], page_count: Int) {
  var found = List.filled(chunk_size, u8(0)), expected = List.filled(chunk_size, u8(0))
  for array in kept {
    size = heap.size_of(array.handle)
    for offset in 0..size by chunk_size {
      length = min(chunk_size, size - offset)
      heap.load(array.handle, offset, edit found[..length])
      write_chunk(array.id, offset, edit expected[..length])
      if found[..length] != expected[..length] { fail Wrong { what: "array {array.id} changed" } }
    }
  }

  check_frames(heap, page_count)
}

// Takes all the space that a collection freed, and writes only its last byte.
fn check_reuse(edit heap: SampleHeap) {
  gap = heap.free_bytes() - 1
  array = heap.allocate(gap + 1)
  heap.store(array, gap, [1])

  zeros = List.filled(chunk_size, u8(0))
  var found = List.filled(chunk_size, u8(0))
  for offset in 0..gap by chunk_size {
    length = min(chunk_size, gap - offset)
    heap.load(array, offset, edit found[..length])
    if found[..length] != zeros[..length] { fail Wrong { what: "a new array shows old samples" } }
  }
}

fn run(title: Str, capacity: Int, largest: Int, policy: Policy) -> Report {
  var heap = SampleHeap(capacity / page_size, page_size)
  kept = fill(edit heap, largest)
  roots = kept.map(array => array.handle)

  start = Clock.monotonic()
  report = heap.collect(roots, policy)
  Console.print("{title}: {Clock.monotonic() - start} for {kept.size} survivors\n  {report}")

  check_reuse(edit heap)
  check(heap, kept, capacity / page_size)
  report
}

fn main() {
  mib = heap_mib(usual: 512, least: 512)
  capacity = mib << 20
  remapped = run("Mixed sizes", capacity, capacity / 16, Policy {})
  copied = run("Mixed sizes, only copying", capacity, capacity / 16, only_copy)
  if remapped.bytes_copied * 50 > copied.bytes_copied {
    fail Wrong { what: "remapping saved less than 98% of the copying" }
  }

  _ = run("Small arrays", capacity / 8, 256, Policy {})
}
