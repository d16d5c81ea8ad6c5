// Checks that real memory follows the arrays that are left, and not those that have been freed.
import io
import random
import remapheap { Handle, SampleHeap }
import ./helpers { Wrong }

const record_count = 1_000_000
const most_mib = 130

// The most real memory that this process has had, or none if the system doesn't say.
fn peak_mib() -> Int? {
  status = io.read("/proc/self/status") catch io.Error { reason: :missing, .. } { return none }
  line = try status.split('\n').first_where(line => line.starts_with("VmHWM:"))
  kib = try (try line.words().get(1)).to_int()
  kib >> 10
}

fn check_peak(title: Str) {
  peak = peak_mib() else fail Wrong { what: "the peak can't be read" }
  Console.print("{title}: a peak of {peak} MiB so far")
  if peak > most_mib { fail Wrong { what: "{title} took over {most_mib} MiB" } }
}

fn free_neighbors(is_newest_first: Bool) {
  var heap = SampleHeap(1 << 18), others = List<Handle>()
  for n in 0..record_count {
    if heap.address_of(heap.allocate(16)) != 16 * n {
      fail Wrong { what: "record {n} is misplaced" }
    }

    others.clear()
    for _ in 0..63 { others.push(heap.allocate(8)) }
    if is_newest_first { others.reverse() }
    for other in others { _ = heap.free(other) }
  }

  if heap.used_bytes() != 16_000_000 { fail Wrong { what: "the wrong bytes are in use" } }
}

// After each record come a drawn number of others, which are freed in a drawn order. That may be
// after the next record is above them, and one of them may have been large for a while.
fn free_drawn_neighbors(edit rng: random.Rng, is_late: Bool, grows: Bool) {
  var heap = SampleHeap(1 << 19), others = List<Handle>()
  var turns = List.filled_by(rng.between(10, 150), n => n)
  rng.shuffle(edit turns)
  for _ in 0..record_count {
    if not is_late { _ = heap.allocate(16) }
    others.clear()
    for n in 0..turns.size {
      others.push(heap.allocate(8))
      if grows and n == turns[0] {
        for size in [5000, 8] { _ = heap.resize(others[n], size) }
      }
    }

    if is_late { _ = heap.allocate(16) }
    for n in turns { _ = heap.free(others[n]) }
  }
}

pub fn check_drawn_neighbors(edit rng: random.Rng, is_late: Bool, grows: Bool) {
  free_drawn_neighbors(edit rng, is_late, grows)
  check_peak("Freeing drawn neighbors (late: {is_late}, one grows: {grows})")
}

fn main() {
  if peak_mib() is none and Env.get("SKIP_FILE") is some(file) {
    io.save("{file}", "this system doesn't give a process's peak memory")
    return
  }

  // The runtime keeps some of a dropped heap's memory, which adds to the peaks of later jobs. So
  // the largest job comes last.
  free_neighbors(is_newest_first: false)
  check_peak("Freeing 63 oldest first")
  free_neighbors(is_newest_first: true)
  check_peak("Freeing 63 newest first")

  // slow/drawn_neighbors.stet tries all four kinds.
  var rng = random.new(1)
  check_drawn_neighbors(edit rng, is_late: true, grows: true)
}
