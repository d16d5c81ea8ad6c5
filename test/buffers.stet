// Times work buffers above millions of records, frees such records one by one, and records a scan
// with a new buffer for each block. The argument is the heap's size in MiB.
import random
import remapheap { Handle, Report, SampleHeap }
import ./helpers { Wrong, add_records, check_frames, heap_mib, page_size, record_size }

const block_size = 8192
const buffer_size = 65_536

// The least time of three that `rounds` buffers take, above `count` records.
fn time_buffers(count: Size, rounds: Size, size: Size, is_linked: Bool) -> Duration {
  var heap = SampleHeap(count * record_size / page_size + 1024), times = List<Duration>()
  header = heap.allocate(0, links: 1)
  for _ in 0..count { _ = heap.allocate(record_size) }

  for _ in 0..3 {
    start = Clock.monotonic()
    for _ in 0..rounds {
      buffer = heap.allocate(size)
      if heap.link(header, 0) is not none { fail Wrong { what: "a dead link came back" } }
      if is_linked { heap.set_link(header, 0, buffer) }
      _ = heap.free(buffer)
    }

    times.push(Clock.monotonic() - start)
  }

  times.sorted()[0]
}

fn compare_buffers(count: Size, size: Size, is_linked: Bool) {
  // That's enough rounds to include several searches for dead links.
  alone = time_buffers(0, rounds: count, size, is_linked)
  crowded = time_buffers(count, rounds: count, size, is_linked)
  kind = if is_linked { "linked" } else { "unlinked" }
  Console.print("{count} {kind} buffers of {size}: {alone} alone, {crowded} above as many records")

  // Visiting each group of records even once in a round would take hundreds of times as long.
  if crowded > alone * 20 { fail Wrong { what: "freeing slows down above many arrays" } }
}

// Frees every other record in a random order, and then the rest from the lowest up.
fn free_records(count: Size) {
  var heap = SampleHeap(count * record_size / page_size + 1), rng = random.new(1)
  records = add_records(edit heap, count)
  var odd = List.filled_by(count / 2, n => records[2 * n + 1]), found = [u8(0); record_size]
  rng.shuffle(edit odd)

  start = Clock.monotonic()
  for record in odd { _ = heap.free(record) }
  for n in 0..count by 2 {
    heap.load(records[n], 0, edit found)
    if found.load_le64(8) != u64(n) { fail Wrong { what: "record {n} changed" } }
    _ = heap.free(records[n])
  }

  Console.print("Freeing {count} records: {Clock.monotonic() - start}")
  if heap.used_bytes() != 0 { fail Wrong { what: "an empty heap has bytes in use" } }
}

fn record_scan(size: Size) {
  page_count = (size + buffer_size) / page_size
  var heap = SampleHeap(page_count), block = [u8(0); block_size]
  scan = heap.allocate(0)

  start = Clock.monotonic()
  for offset in 0..size by block_size {
    if heap.resize(scan, offset + block_size) != Report {} {
      fail Wrong { what: "growing the scan moved something" }
    }

    buffer = heap.allocate(buffer_size)
    block.store_le64(0, u64(offset))
    heap.store(buffer, 0, block)
    heap.store(scan, offset, block)
    if heap.free(buffer).pages_freed != 16 { fail Wrong { what: "a buffer kept its pages" } }
  }

  Console.print("Recording {size >> 20} MiB: {Clock.monotonic() - start}")
  for offset in 0..size by block_size {
    heap.load(scan, offset, edit block)
    if block.load_le64(0) != u64(offset) { fail Wrong { what: "the scan changed at {offset}" } }
  }

  _ = heap.free(scan)
  if not heap.mapped_frames().is_empty() { fail Wrong { what: "an empty heap has pages mapped" } }
  check_frames(heap, page_count)
}

fn main() {
  mib = heap_mib(usual: 256, least: 256)
  count = mib << 13
  for size in [buffer_size, record_size] {
    for is_linked in [false, true] { compare_buffers(count, size, is_linked) }
  }

  free_records(count)
  record_scan(mib << 20)
}
