// Copies bytes to or from memory that isn't in the cache.
//
// The processor's own prefetcher doesn't run far enough ahead, and stops at the end of each page.
// So as each cache line is copied, one that will be needed later is asked for. Call these from a
// `simd fn`, where a line is one vector.

pub const line_size = 64

// Fills `into` from `memory` at `at`, and prefetches as many bytes from `upcoming` on.
pub inline fn load(memory: [u8], at: Size, edit into: [u8], upcoming: Size) {
  require at + into.size <= memory.size

  from = memory[at..at + into.size]
  if from.size < line_size {
    memory.prefetch(upcoming)
    into.copy_from(from)
    return
  }

  // The last line overlaps the one before it.
  last = from.size - line_size
  for done in 0..last by line_size {
    copy_line(from, edit into, done)
    memory.prefetch(upcoming + done)
  }

  copy_line(from, edit into, last)
  memory.prefetch(upcoming + last)
}

// Writes `bytes` to `memory` at `at`, and prefetches as many bytes from `upcoming` on.
pub inline fn store(edit memory: [u8], at: Size, bytes: [u8], upcoming: Size) {
  require at + bytes.size <= memory.size

  end = at + bytes.size
  if bytes.size < line_size {
    memory.prefetch(upcoming)
    memory[at..end].copy_from(bytes)
    return
  }

  last = bytes.size - line_size
  for done in 0..last by line_size {
    copy_line(bytes, edit memory[at..end], done)
    memory.prefetch(upcoming + done)
  }

  copy_line(bytes, edit memory[at..end], last)
  memory.prefetch(upcoming + last)
}

inline fn copy_line(from: [u8], edit into: [u8], at: Size) {
  require at + line_size <= from.size, from.size == into.size

  var line = [u8(0); line_size]
  for k in 0..line_size { line[k] = from[at + k] }
  for k in 0..line_size { into[at + k] = line[k] }
}
