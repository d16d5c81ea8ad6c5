// Times resizes above and below millions of records, grows one scan until the heap is full, and
// checks every sample. The argument is the heap's size in MiB.
import remapheap { Handle, Policy, Report, SampleHeap }
import ./helpers { Wrong, add_records, check_frames, heap_mib, page_size, record_size }

const block_size = 8192

fn check_records(heap: SampleHeap, records: [Handle]) {
  var found = [u8(0); record_size]
  for n, record in records {
    heap.load(record, 0, edit found)
    if found.load_le64(0) != 0 or found.load_le64(8) != u64(n) {
      fail Wrong { what: "record {n} changed" }
    }
  }
}

// Each word of a scan says where it is.
fn write_block(offset: Int, edit block: [u8]) {
  for at in 0..block.size by 8 { block.store_le64(at, u64(offset + at + 1)) }
}

fn check_scan(heap: SampleHeap, scan: Handle) {
  var found = [u8(0); block_size], expected = [u8(0); block_size]
  for offset in 0..heap.size_of(scan) by block_size {
    heap.load(scan, offset, edit found)
    write_block(offset, edit expected)
    if found != expected { fail Wrong { what: "the scan changed at {offset}" } }
  }
}

// The least time that 10,000 rounds take, with `count` records below the middle and as many above.
// A round grows and trims the last array, and has one in the middle push its neighbor into a gap.
fn time_rounds(count: Size) -> Duration {
  var heap = SampleHeap(2 * count * record_size / page_size + 1024), times = List<Duration>()
  _ = add_records(edit heap, count)
  (middle, neighbor) = (heap.allocate(8), heap.allocate(1 << 20))
  _ = add_records(edit heap, count)
  last = heap.allocate(0)

  for _ in 0..10 {
    start = Clock.monotonic()
    for _ in 0..10_000 {
      _ = heap.resize(last, block_size)
      _ = heap.resize(last, 0)
      _ = heap.resize(neighbor, 16)
      _ = heap.resize(neighbor, 8)
      if heap.resize(middle, heap.size_of(middle) + 8).arrays_copied != 1 {
        fail Wrong { what: "the push didn't move just one array" }
      }
    }

    times.push(Clock.monotonic() - start)
  }

  times.sorted()[0]
}

fn timed_resize(
  title: Str,
  edit heap: SampleHeap,
  array: Handle,
  size: Size,
  policy: Policy,
) -> Report {
  start = Clock.monotonic()
  report = heap.resize(array, size, policy)
  Console.print("{title}: {Clock.monotonic() - start}\n  {report}")
  report
}

fn grow_and_push(capacity: Size) {
  var heap = SampleHeap(capacity / page_size), block = [u8(0); block_size]
  first = heap.allocate(0)
  records = add_records(edit heap, capacity / 256)
  (label, scan) = (heap.allocate(0), heap.allocate(0))

  start = Clock.monotonic()
  while heap.free_bytes() >= block_size {
    offset = heap.size_of(scan)
    if heap.resize(scan, offset + block_size) != Report {} {
      fail Wrong { what: "growing the last array moved something" }
    }

    write_block(offset, edit block)
    heap.store(scan, offset, block)
  }

  Console.print("Recording {heap.size_of(scan) >> 20} MiB: {Clock.monotonic() - start}")

  _ = timed_resize("Trimming it", edit heap, scan, heap.size_of(scan) - (1 << 20), Policy {})
  remapped = timed_resize("Remapping it", edit heap, label, 1000, Policy {})
  copied = timed_resize("Copying it", edit heap, label, 10_000, Policy { padding_percent: 0 })
  pushed = timed_resize("Pushing the records too", edit heap, first, 100_000, Policy {})
  if remapped.bytes_copied > 2 * page_size
      or copied.bytes_copied != heap.size_of(scan)
      or pushed.arrays_copied != records.size + 1 {
    fail Wrong { what: "a push moved the wrong arrays" }
  }

  check_scan(heap, scan)
  check_records(heap, records)
  _ = heap.collect([scan])
  check_scan(heap, scan)
  check_frames(heap, capacity / page_size)
}

fn main() {
  mib = heap_mib(usual: 512, least: 512)
  count = mib << 12
  (alone, crowded) = (time_rounds(0), time_rounds(count))
  Console.print("50,000 resizes: {alone} alone, and {crowded} among {2 * count} records")

  // Visiting each group of records even once in a round would take hundreds of times as long.
  if crowded > alone * 20 { fail Wrong { what: "resizing slows down among many arrays" } }

  grow_and_push(mib << 20)
}
