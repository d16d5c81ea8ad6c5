// What the scripts in this folder share.
//
// Stet builds each file in test/ that has a `main`, and runs it on real cores with a real clock, so
// the checks of time, memory and large heaps are here. Ordinary tests of the public calls are in
// tests/, where Stet simulates time.
import remapheap { Handle, SampleHeap }

// This is a new heap's default.
pub const page_size = 4096

pub const record_size = 16

const max_heap_mib = 1 << 20

pub data Wrong { what: Text }

// The heap's size in MiB, which is a script's only argument.
pub fn heap_mib(usual: Size, least: Size) -> Size {
  match Env.args() {
    [] => usual
    [arg] if arg.to_int() is some(n) and least <= n <= max_heap_mib => n
    else => fail Wrong { what: "give a size from {least} to {max_heap_mib} MiB" }
  }
}

// The second word of each record holds its number.
pub fn add_records(edit heap: SampleHeap, count: Size) -> List<Handle> {
  List.filled_by(count, n => {
    record = heap.allocate(record_size)
    heap.store(record, 8, u64(n).le_bytes())
    record
  })
}

pub fn check_frames(heap: SampleHeap, page_count: Size) {
  frames = heap.mapped_frames().list() + heap.free_frames().list()
  if frames.sorted() != List.filled_by(page_count, frame => frame) {
    fail Wrong { what: "a frame was lost or mapped twice" }
  }
}
