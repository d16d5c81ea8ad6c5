// Simulated paged memory. Every access goes through the page table.
import ./copy_queue { CopyQueue }
import ./lines
import ./page_table { PageTable }

// Objects start and end on a word, so a word never straddles two pages.
pub const word_size = 8

// This is the most that one List can hold.
pub const max_capacity = 1 << 48

// Arrays are usually stored and loaded in order, so each access prefetches this far ahead.
const lookahead = 4096

// The size of a huge page on the machine that runs the simulation.
const host_page_size = 2 << 20

// An address, or a number of bytes.
pub type ByteCount = Int where 0 <= it <= max_capacity

pub type PageSize = Int where word_size <= it <= max_capacity and it.is_power_of_two()

// The addresses below `top` are in use. The pages that hold them are mapped, and the rest are free.
pub type Memory {
  pub readonly page_size: PageSize,
  pub readonly top: ByteCount = 0,
  pub readonly table: PageTable,
  physical: List<u8>,
  // The highest that `top` has been.
  high_water: ByteCount = 0,
}
  claim @physical.size == @table.frames.size * @page_size and @top <= @physical.size

pub fn Memory.new(page_count: Size, page_size: PageSize) -> Memory {
  physical = List.filled(page_count * page_size, u8(0))
  Memory { page_size, table: PageTable(page_count), physical }
}

pub fn Memory.capacity(self) -> Size { @physical.size }

pub fn Memory.mapped_pages(self) -> Int { @top.ceil_div(@page_size) }

// Adds `size` bytes at the top, and returns their address. They aren't cleared, so they may still
// hold an earlier owner's samples.
pub fn Memory.grow(edit self, size: ByteCount) -> ByteCount {
  require size <= @capacity() - @top

  start = @top
  @top += size
  if @top > @high_water {
    // No page this high has ever been remapped, so its address is also its place in `physical`.
    if @top - @high_water >= 2 * host_page_size { fault_in(edit @physical[@high_water..@top]) }
    @high_water = @top
  }

  start
}

// The host clears its own pages when they're first written. This has every core share that work.
fn fault_in(edit unused: [u8]) {
  unused.parallel_chunks(host_page_size, (_, edit chunk) => {
    for at in 0..chunk.size by 4096 { chunk[at] = 0 }
  })
}

pub fn Memory.clear(edit self, address: ByteCount, size: ByteCount) {
  require address + size <= @top

  var done = 0
  while done < size {
    (at, length) = @run_at(address + done, size - done)
    @physical[at..at + length].fill(0)
    done += length
  }
}

// Frees the addresses from `top` on, and the pages that hold nothing below it.
pub fn Memory.shrink_to(edit self, top: ByteCount) {
  require top <= @top
  claim @top == top and every a in 0..top { @byte_at(a) == (old self).byte_at(a) }

  @top = top
}

pub simd fn Memory.load(self, address: ByteCount, edit into: [u8]) {
  require address + into.size <= @top
  claim every i, byte in into { byte == @byte_at(address + i) }

  var done = 0
  while done < into.size {
    (at, length) = @run_at(address + done, into.size - done)
    proof run_is_contiguous(@table, @page_size, address + done, length)
    lines.load(@physical, at, edit into[done..done + length], @upcoming(address + done))
    done += length
  }
}

pub simd fn Memory.store(edit self, address: ByteCount, bytes: [u8]) {
  require address + bytes.size <= @top

  var done = 0
  while done < bytes.size {
    (at, length) = @run_at(address + done, bytes.size - done)
    upcoming = @upcoming(address + done)
    lines.store(edit @physical, at, bytes[done..done + length], upcoming)
    done += length
  }
}

pub fn Memory.load_word(self, address: ByteCount) -> u64 {
  require address % word_size == 0, address < @top
  claim result == @word_at(address)

  @physical.load_le64(@translate(address))
}

// Calls `visit` with each of the `count` words from `address` on.
pub inline fn Memory.each_word(self, address: ByteCount, count: Size, visit: fn(u64)) {
  require address % word_size == 0, address + count * word_size <= @top

  var done = 0
  while done < count * word_size {
    (at, length) = @run_at(address + done, count * word_size - done)
    words = @physical[at..at + length]
    upcoming = @upcoming(address + done)
    for i in 0..length / word_size {
      @physical.prefetch(upcoming + i * word_size)
      visit(words.load_le64(i * word_size))
    }

    done += length
  }
}

pub fn Memory.store_word(edit self, address: ByteCount, word: u64) {
  require address % word_size == 0, address < @top

  at = @translate(address)
  @physical.store_le64(at, word)
}

// Moves bytes to a lower address by copying them. The two ranges may overlap.
//
// The copying is left in `queue`, so nothing may be loaded or stored until `finish_moves`. Each
// move has to come from above the last one's source, and go above its target.
pub inline fn Memory.copy_down(
  edit self,
  edit queue: CopyQueue,
  from: ByteCount,
  to: ByteCount,
  size: ByteCount,
) {
  require to <= from, from + size <= @top

  // Going upward means that no byte is overwritten before it has been copied.
  var done = 0
  while done < size {
    (source, available) = @run_at(from + done, size - done)
    (target, length) = @run_at(to + done, available)
    queue.add(edit @physical, source, target, length)
    done += length
  }
}

pub fn Memory.finish_moves(edit self, edit queue: CopyQueue) { queue.finish(edit @physical) }

// Moves bytes down by a whole number of pages, and returns how many pages it remapped. The ragged
// edges are copied, since their pages may hold a neighbor's bytes too. Whatever was left in the old
// range is lost, and nothing outside the two ranges changes.
pub fn Memory.remap_down(
  edit self,
  edit queue: CopyQueue,
  from: ByteCount,
  to: ByteCount,
  size: ByteCount,
) -> Size {
  require to <= from, from + size <= @top, from % @page_size == to % @page_size
  claim @top == old @top and @page_size == old @page_size

  head = min(size, (@page_size - @offset_of(from)) % @page_size)
  pages = @page_of(size - head)
  tail_start = head + pages * @page_size

  // In a short move, each part lands where the one before it was, so the order matters.
  @copy_down(edit queue, from, to, head)
  if pages > 0 { @remap_pages(from + head, to + head, pages) }
  @copy_down(edit queue, from + tail_start, to + tail_start, size - tail_start)
  pages
}

fn Memory.remap_pages(edit self, from: ByteCount, to: ByteCount, count: Size) {
  require to <= from, from + count * @page_size <= @top
  proved require from % @page_size == 0 and to % @page_size == 0
  claim @top == old @top and @page_size == old @page_size
  claim is_moved(old self, self, from, to, count * @page_size)

  (source, target) = (@page_of(from), @page_of(to))
  @table.slide_down(source, target, count)
  prove every a in to..to + count * @page_size {
    location(@table, @page_size, a) == location(old @table, @page_size, a - to + from)
  } by {
    quotient_bound(a, @page_size, target + count)
    division_is_unique(a - to + from, @page_size, a / @page_size - target + source, a % @page_size)
  }

  prove every a in 0..@top {
    to <= a < to + count * @page_size
      or from <= a < from + count * @page_size
      or location(@table, @page_size, a) == location(old @table, @page_size, a)
  } by {
    quotient_bound(a, @page_size, target)
    quotient_bound(a, @page_size, target + count)
  }
}

// Returns where an address is in physical memory, and how many of `size` bytes follow it there
// before its page ends.
fn Memory.run_at(self, address: ByteCount, size: ByteCount) -> (Int, Int) {
  claim result.0 == location(@table, @page_size, address)
  claim result.1 == min(size, @page_size - address % @page_size)

  (@translate(address), min(size, @page_size - @offset_of(address)))
}

// Where to prefetch, during an access at `address`.
fn Memory.upcoming(self, address: ByteCount) -> Size {
  @translate(min(address + lookahead, @capacity() - 1))
}

fn Memory.translate(self, address: ByteCount) -> Int {
  @table.frames[@page_of(address)] * @page_size + @offset_of(address)
}

fn Memory.page_of(self, address: ByteCount) -> Int {
  claim result == address / @page_size

  address >> @page_size.trailing_zeros()
}

fn Memory.offset_of(self, address: ByteCount) -> Int { address & (@page_size - 1) }

// The claims above are written in terms of these definitions, which are never compiled.

// Where a virtual address is in physical memory.
spec fn location(table: PageTable, page_size: PageSize, address: Int) -> Int {
  opaque
  (table.frames.get(address / page_size) else 0) * page_size + address % page_size
}

// What a virtual address holds.
pub spec fn Memory.byte_at(self, address: Int) -> u8 {
  @physical.get(location(@table, @page_size, address)) else 0
}

pub spec fn Memory.word_at(self, address: Int) -> u64 {
  opaque
  at = location(@table, @page_size, address)
  if 0 <= at <= @physical.size - word_size { @physical.load_le64(at) } else { 0 }
}

// The bytes that were at `from` are now at `to`. What's left of the old range may hold anything,
// and no others have changed.
pub spec fn is_moved(before: Memory, after: Memory, from: Int, to: Int, size: Int) -> Bool {
  every a in 0..before.top {
    if to <= a < to + size {
      after.byte_at(a) == before.byte_at(a - to + from)
    } else {
      from <= a < from + size or after.byte_at(a) == before.byte_at(a)
    }
  }
}

// Within a page, neighboring addresses are neighbors in physical memory too.
proof fn run_is_contiguous(table: PageTable, page_size: PageSize, start: Int, length: Int) {
  require 0 <= start, start % page_size + length <= page_size
  claim every a in start..start + length {
    location(table, page_size, a) == location(table, page_size, start) + a - start
  }
}
