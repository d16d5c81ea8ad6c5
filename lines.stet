// Copies bytes to or from memory that isn't in the cache. Call these from a `simd fn`, where a
// cache line is one vector.
//
// The processor's own prefetcher doesn't run far enough ahead, and stops at the end of each page.
// So as each line is copied, one that will be needed later is asked for.

pub const line_size = 64

// Up to this many bytes are copied without a loop, whose end would be mispredicted.
const max_short = 4 * line_size

// Fills `into` from `memory` at `at`, and prefetches as many bytes from `upcoming` on.
pub inline fn load(memory: [u8], at: Size, edit into: [u8], upcoming: Size) {
  require at + into.size <= memory.size
  claim every i, byte in into { byte == memory[at + i] }

  from = memory[at..at + into.size]
  if from.size <= max_short {
    prefetch_short(memory, upcoming, from.size)
    copy_short(from, edit into)
    return
  }

  // The last line overlaps the one before it.
  last = from.size - line_size
  for done in 0..last by line_size {
    copy_line(from, edit into, done)
    memory.prefetch(upcoming + done)
  }

  copy_line(from, edit into, last)
  memory.prefetch(upcoming + last)
}

// Writes `bytes` to `memory` at `at`. If they're few, this prefetches from `upcoming` on.
//
// A long store doesn't prefetch. When memory is busy, the processor skips reading the lines that
// it sees will be overwritten whole, and a prefetch would read them anyway.
pub inline fn store(edit memory: [u8], at: Size, bytes: [u8], upcoming: Size) {
  require at + bytes.size <= memory.size
  claim every i, byte in memory {
    byte == if at <= i < at + bytes.size { bytes[i - at] } else { (old memory)[i] }
  }

  if bytes.size <= max_short {
    prefetch_short(memory, upcoming, bytes.size)
    copy_short(bytes, edit memory[at..at + bytes.size])
    return
  }

  edit into = memory[at..at + bytes.size]
  last = bytes.size - line_size
  copy_line(bytes, edit into, 0)
  for done in line_size - at % line_size..last by line_size {
    invariant every i in 0..min(done, bytes.size) { into[i] == bytes[i] }

    copy_line(bytes, edit into, done)
  }

  copy_line(bytes, edit into, last)
}

// Accesses of less than a line are often at random, and if not, the processor keeps up with them.
inline fn prefetch_short(memory: [u8], at: Size, size: Size) {
  if size < line_size { return }
  for k in 0..max_short / line_size { memory.prefetch(at + k * line_size) }
}

inline fn copy_short(from: [u8], edit into: [u8]) {
  require from.size <= max_short, from.size == into.size
  claim into == from

  if from.size < line_size { return into.copy_from(from) }
  for k in 0..max_short / line_size {
    copy_line(from, edit into, min(k * line_size, from.size - line_size))
  }
}

inline fn copy_line(from: [u8], edit into: [u8], at: Size) {
  require at + line_size <= from.size, from.size == into.size
  claim every i, byte in into {
    byte == if at <= i < at + line_size { from[i] } else { (old into)[i] }
  }

  var line = [u8(0); line_size]
  for k in 0..line_size { line[k] = from[at + k] }
  for k in 0..line_size { into[at + k] = line[k] }
}
