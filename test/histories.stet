// Checks that a job takes about as long whatever was freed, trimmed or collected before it.
import random
import remapheap { Handle, Problem, Report, SampleHeap }
import ./helpers { Wrong }

const million = 1_000_000

fn check(is_right: Bool, what: Str) {
  if not is_right { fail Wrong { what } }
}

fn freed(pages: Size) -> Report { Report { arrays_freed: 1, pages_freed: pages } }

// A shared machine's speed varies, so a job that's only a few times too slow gets three tries.
fn check_time<E>(title: Str, limit: Duration, job: fn() -> Duration fails E) {
  for _ in 0..3 {
    time = job()
    Console.print("{title}: {time}")
    if time <= limit { return }
    if time > limit * 5 { break }
  }

  fail Wrong { what: "{title} took over {limit}" }
}

fn time_frees(stride: Size) -> Duration {
  var heap = SampleHeap(1 << 20)
  arrays = List.filled_by(million, _ => heap.allocate(4096))

  // Fetching scattered handles takes half as long as freeing them, so it's done before the timing.
  turns = List.filled_by(million, n => arrays[n * stride % million])

  start = Clock.monotonic()
  for n, array in turns {
    if stride == 1 {
      check(heap.used_bytes() == 4096 * million, "a gap gave back its room")
    }

    report = heap.free(array)
    if stride == 1 {
      check(report == freed(if n == million - 1 { million } else { 0 }), "a report is wrong")
    }
  }

  check(heap.used_bytes() == 0, "an empty heap has bytes in use")
  Clock.monotonic() - start
}

// Frees arrays of drawn sizes in stretches of a drawn length. The stretches come in any order, and
// each goes up or down. After each free, the lowest array grows toward the gap, and is trimmed.
fn time_drawn_frees(seed: u32) -> Duration {
  var heap = SampleHeap(1 << 20), rng = random.new(seed)
  lowest = heap.allocate(8192)
  (large_share, length) = (1.0 / F64(1 + rng.below(4)), 1 << rng.below(20))
  var arrays =
    List.filled_by(1 << 19, _ => heap.allocate(if rng.chance(large_share) { 4096 } else { 16 }))
  var starts = List.filled_by(arrays.size / length, n => n * length)
  rng.shuffle(edit starts)
  for first in starts {
    if rng.chance(0.5) { arrays[first..first + length].reverse() }
  }

  // Trimming it only now leaves it room to grow, so that it doesn't push all the others.
  _ = heap.resize(lowest, 0)

  start = Clock.monotonic()
  for first in starts {
    for array in arrays[first..first + length] {
      _ = heap.free(array)
      check(heap.resize(lowest, 8192) == Report {}, "growing into a gap moved something")
      _ = heap.resize(lowest, 0)
    }
  }

  check(heap.used_bytes() == 8, "freed arrays kept their room")
  Clock.monotonic() - start
}

fn check_frees() {
  check_time("Freeing oldest first", 1s, () => time_frees(stride: 1))
  check_time("Freeing in a scattered order", 1s, () => time_frees(stride: 618_031))
  for seed in 0..8 {
    check_time("Freeing in drawn order {seed}", 1s, () => time_drawn_frees(u32(seed)))
  }
}

// Grows a scan by 32,000 blocks. After each, `add_record` leaves a record of 16 bytes in its way.
fn time_growth(add_record: fn(edit SampleHeap) fails Problem) -> Duration {
  var heap = SampleHeap(1 << 19), bytes = 0, arrays = 0
  scan = heap.allocate(0)

  start = Clock.monotonic()
  for blocks in 1..=32_000 {
    report = heap.resize(scan, blocks * 8192)
    bytes += report.bytes_copied
    arrays += report.arrays_copied
    add_record(edit heap)
  }

  check(bytes == 8_191_744_000 and arrays == 511_984_000, "growth copied the wrong arrays")
  check(heap.used_bytes() == 262_656_000, "the wrong bytes are in use")
  Clock.monotonic() - start
}

// The machine's speed varies, so each try times the plain job again.
fn compare_growth(title: Str, add_record: fn(edit SampleHeap) fails Problem) {
  for _ in 0..3 {
    plain = time_growth((edit heap) => { _ = heap.allocate(16) })
    time = time_growth(add_record)
    Console.print("{title}: {time}, against {plain} below plain records")
    if time <= plain * 3 { return }
  }

  fail Wrong { what: "{title} took over three times as long" }
}

fn check_growth() {
  for size in [64, 16] {
    compare_growth("Growing below records resized from {size}", (edit heap) => {
      _ = heap.resize(heap.allocate(size), 16)
    })
  }

  for size in [65_536, 64] {
    compare_growth("Growing with freed buffers of {size}", (edit heap) => {
      _ = heap.allocate(16)
      _ = heap.free(heap.allocate(size))
    })
  }
}

// In each round, a buffer is linked to, and then freed or let go of, and the heap is collected.
fn time_rounds(edit heap: SampleHeap, roots: [Handle], frees: Bool) -> Duration {
  (header, start) = (roots[0], Clock.monotonic())
  for _ in 0..32_000 {
    buffer = heap.allocate(65_536)
    heap.set_link(header, 0, buffer)
    var expected = Report { arrays_unmoved: roots.size }
    if frees {
      check(heap.free(buffer) == freed(16), "a buffer kept its pages")
    } else {
      heap.set_link(header, 0, none)
      expected = Report { ..expected, arrays_freed: 1, pages_freed: 16 }
    }

    check(heap.collect(roots) == expected, "a collection's report is wrong")
  }

  Clock.monotonic() - start
}

fn time_rounds_after_a_million(frees: Bool) -> Duration {
  var heap = SampleHeap(1 << 20)
  header = heap.allocate(0, links: 1)
  gone = List.filled_by(million, _ => heap.allocate(4096))
  expected = Report { arrays_freed: million, pages_freed: million, arrays_unmoved: 1 }
  check(heap.collect([header]) == expected, "the first collection's report is wrong")

  time = time_rounds(edit heap, [header], frees)
  for _ in 0..million { _ = heap.allocate(4096) }
  check(not gone.any(array => heap.has(array)), "a freed array came back")
  check(heap.link(header, 0) is none, "a dead link came back")
  time
}

// The heap has held many arrays of drawn sizes. A few from anywhere among them are left, and the
// rest were freed or collected. A refused collection is timed too.
fn time_rounds_after_drawn(seed: u32) -> Duration {
  var heap = SampleHeap(1 << 20), rng = random.new(seed)
  var arrays = List.filled_by(
    500_000,
    _ => heap.allocate(rng.below(if rng.chance(0.3) { 20_000 } else { 200 })),
  )
  rng.shuffle(edit arrays)
  var roots: List<Handle> = [heap.allocate(0, links: 1)]
  roots.append(arrays.split_off(arrays.size - rng.below(10)))
  for root in roots { _ = heap.resize(root, 16) }
  for array in arrays[..rng.below(arrays.size)] {
    if rng.chance(0.5) { heap.set_link(roots[0], 0, array) }
    _ = heap.free(array)
  }

  _ = heap.collect(roots)
  (stale_roots, start) = (roots + [arrays[0]], Clock.monotonic())
  for _ in 0..32_000 {
    _ = heap.collect(stale_roots) catch :freed { continue }
    fail Wrong { what: "a freed root was accepted" }
  }

  refusals = Clock.monotonic() - start
  refusals + time_rounds(edit heap, roots, frees: rng.chance(0.5))
}

fn check_collections() {
  for seed in 0..6 {
    check_time(
      "Collecting after drawn arrays {seed}",
      250ms,
      () => time_rounds_after_drawn(u32(seed)),
    )
  }

  for frees in [true, false] {
    check_time(
      "Collecting after a million (frees: {frees})",
      250ms,
      () => time_rounds_after_a_million(frees),
    )
  }
}

fn main() {
  check_frees()
  check_growth()
  check_collections()
}
