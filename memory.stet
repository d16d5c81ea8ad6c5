// Simulated paged memory. Every access goes through the page table.

part proofs/memory

import ./copy_queue { CopyQueue }
import ./lines
import ./page_table { PageTable, has_slid }

// Objects start and end on a word, so a word never straddles two pages.
pub const word_size = 8

// This is the most that one List can hold.
pub const max_capacity = 1 << 48

// Arrays are usually stored and loaded in order, so each access prefetches this far ahead.
const lookahead = 4096

// The size of a huge page on the machine that runs the simulation.
const host_page_size = 2 << 20

// An address, or a number of bytes.
pub type ByteCount = Int where 0 <= it <= max_capacity

pub type PageSize = Int where word_size <= it <= max_capacity and it.is_power_of_two()

pub spec data Total { pages: Int }

// The addresses below `top` are in use. The pages that hold them are mapped, and the rest are free.
pub type Memory {
  pub readonly page_size: PageSize,
  pub readonly top: ByteCount = 0,
  pub readonly table: PageTable,
  physical: List<u8>,
  // The highest that `top` has been.
  high_water: ByteCount = 0,
  // All the pages that have ever been remapped.
  pub readonly remapped: ProofOnly<Total> = proof_only(Total { pages: 0 }),
  // All the bytes that have ever been copied to a higher address.
  pub readonly copied_up: ProofOnly<copy_queue.Total> = proof_only(copy_queue.Total { bytes: 0 }),
}
  claim @physical.size == @table.frames.size * @page_size and @top <= @physical.size
  claim @top <= @high_water <= @physical.size
  claim every page in @high_water / @page_size..@table.frames.size { @table.frames[page] == page }

pub fn Memory.new(page_count: Size, page_size: PageSize) -> Memory {
  require page_count <= max_capacity / page_size
  claim result.top == 0 and result.page_size == page_size
  claim result.capacity() == page_count * page_size

  physical = List.filled(page_count * page_size, u8(0))
  Memory { page_size, table: PageTable(page_count), physical }
}

pub fn Memory.capacity(self) -> Size { @physical.size }

pub fn Memory.mapped_pages(self) -> Int { @top.ceil_div(@page_size) }

// Adds `size` bytes at the top, and returns their address. They aren't cleared, so they may still
// hold an earlier owner's samples.
pub fn Memory.grow(edit self, size: ByteCount) -> ByteCount {
  require size <= @capacity() - @top
  claim result == old @top and @top == result + size and @has_pages_of(old self)
  claim every a in 0..result { @byte_at(a) == (old self).byte_at(a) }

  prove every a in 0..@top { 0 <= location(@table, @page_size, a) < @high_water } by {
    used_is_below_high_water(self, a)
  }

  start = @top
  @top += size
  if @top > @high_water {
    // No page this high has ever been remapped, so its address is also its place in `physical`.
    if @top - @high_water >= 2 * host_page_size { fault_in(edit @physical[@high_water..@top]) }
    @high_water = @top
  }

  start
}

// The host clears its own pages when they're first written. This has every core share that work.
fn fault_in(edit unused: [u8]) {
  unused.parallel_chunks(host_page_size, (_, edit chunk) => {
    for at in 0..chunk.size by 4096 { chunk[at] = 0 }
  })
}

pub fn Memory.clear(edit self, address: ByteCount, size: ByteCount) {
  require address + size <= @top
  claim @top == old @top and @has_pages_of(old self)
  claim every a in 0..@top {
    @byte_at(a) == if address <= a < address + size { 0 } else { (old self).byte_at(a) }
  }

  var done = 0
  while done < size {
    invariant 0 <= done <= size
    invariant every a in 0..@top {
      @byte_at(a) == if address <= a < address + done { 0 } else { (old self).byte_at(a) }
    }

    (at, length) = @run_at(address + done, size - done)
    proof run_is_exclusive(self, address + done, length)
    @physical[at..at + length].fill(0)
    done += length
  }
}

// Has the bytes in use end at `top`, and returns how many pages that frees.
pub fn Memory.set_top(edit self, top: ByteCount) -> Size {
  require top <= @capacity()
  claim @top == top and @has_pages_of(old self) and @copied_up == old @copied_up
  claim has_same_bytes(old self, self)
  claim result == max((old self).mapped_pages() - @mapped_pages(), 0)

  if top >= @top {
    _ = @grow(top - @top)
    return 0
  }

  pages_before = @mapped_pages()
  @top = top
  pages_before - @mapped_pages()
}

pub simd fn Memory.load(self, address: ByteCount, edit into: [u8]) {
  require address + into.size <= @top
  claim every i, byte in into { byte == @byte_at(address + i) }

  var done = 0
  while done < into.size {
    (at, length) = @run_at(address + done, into.size - done)
    proof run_is_contiguous(@table, @page_size, address + done, length)
    lines.load(@physical, at, edit into[done..done + length], @upcoming(address + done))
    done += length
  }
}

pub simd fn Memory.store(edit self, address: ByteCount, bytes: [u8]) {
  require address + bytes.size <= @top
  claim @top == old @top and @has_pages_of(old self)
  claim has_stored(old self, self, address, bytes)

  var done = 0
  while done < bytes.size {
    invariant 0 <= done <= bytes.size and has_stored(old self, self, address, bytes[..done])

    (at, length) = @run_at(address + done, bytes.size - done)
    proof run_is_exclusive(self, address + done, length)
    upcoming = @upcoming(address + done)
    lines.store(edit @physical, at, bytes[done..done + length], upcoming)
    done += length
  }
}

pub fn Memory.load_word(self, address: ByteCount) -> u64 {
  require address % word_size == 0, address < @top
  claim result == @word_at(address)

  proof word_is_a_run(self, address)
  @physical.load_le64(@translate(address))
}

// Calls `visit` with the index and the value of each of the `count` words from `address` on.
pub inline fn Memory.each_word(self, address: ByteCount, count: Size, visit: fn(Int, u64)) {
  require address % word_size == 0, address + count * word_size <= @top

  var done = 0
  while done < count {
    decreases count - done

    start = address + done * word_size
    (at, length) = @run_at(start, (count - done) * word_size)
    proof run_has_words(self, start, (count - done) * word_size)
    words = @physical[at..at + length]
    upcoming = @upcoming(start)
    for i in 0..length / word_size {
      @physical.prefetch(upcoming + i * word_size)
      prove words.load_le64(i * word_size) == @word_at(address + (done + i) * word_size)
      visit(done + i, words.load_le64(i * word_size))
    }

    done += length / word_size
  }
}

pub fn Memory.store_word(edit self, address: ByteCount, word: u64) {
  require address % word_size == 0, address < @top
  claim @top == old @top and @has_pages_of(old self) and @word_at(address) == word
  claim every a in 0..@top {
    address <= a < address + word_size or @byte_at(a) == (old self).byte_at(a)
  }

  proof word_is_a_run(self, address)
  at = @translate(address)
  @physical.store_le64(at, word)
}

// Moves bytes to a lower address by copying them. The two ranges may overlap.
//
// The copying is left in `queue`, so nothing may be loaded or stored until `finish_moves`. Each
// move has to come from above the last one's source, and go above its target.
pub inline fn Memory.copy_down(
  edit self,
  edit queue: CopyQueue,
  from: ByteCount,
  to: ByteCount,
  size: ByteCount,
) {
  require to <= from, from + size <= @top
  proved require @is_settled_from(queue, to)
  claim @is_settled_from(queue, to + size) and queue.added.bytes == (old queue.added).bytes + size
  claim @top == old @top and @has_pages_of(old self)
  claim is_copied((old self).after(old queue), @after(queue), from, to, size)

  // Going upward means that no byte is overwritten before it has been copied.
  var done = 0
  while done < size {
    invariant 0 <= done <= size and @is_settled_from(queue, to + done)
    invariant is_copied((old self).after(old queue), @after(queue), from, to, done)

    (source, available) = @run_at(from + done, size - done)
    (target, length) = @run_at(to + done, available)

    // The queue only writes below `to + done`, and no frame is mapped twice, so its rule is kept.
    proof run_is_exclusive(self, from + done, length)
    proof run_is_settled(self, queue, to + done, from + done, length)
    proof run_is_settled(self, queue, to + done, to + done, length)
    queue.add(edit @physical, source, target, length)
    done += length
  }
}

pub fn Memory.finish_moves(edit self, edit queue: CopyQueue) {
  proved require queue.fits(@capacity())
  claim @top == old @top and @has_pages_of(old self) and queue.added == old queue.added
  claim every a, byte in (old self).after(old queue) { @byte_at(a) == byte }

  queue.finish(edit @physical)
}

// Moves bytes down by a whole number of pages, and returns how many pages it remapped. The ragged
// edges are copied, since their pages may hold a neighbor's bytes too. Whatever was left in the old
// range is lost, and nothing outside the two ranges changes.
pub fn Memory.remap_down(
  edit self,
  edit queue: CopyQueue,
  from: ByteCount,
  to: ByteCount,
  size: ByteCount,
) -> Size {
  require to <= from, from + size <= @top, from % @page_size == to % @page_size
  proved require @is_settled_from(queue, to)
  claim @is_settled_from(queue, to + size)
  claim @top == old @top and @page_size == old @page_size and @capacity() == (old self).capacity()
  claim is_moved((old self).after(old queue), @after(queue), from, to, size)

  // It remaps all the whole pages, and copies just the rest.
  claim result == whole_pages(@page_size, from, size)
  claim @remapped.pages == (old @remapped).pages + result
  claim queue.added.bytes == (old queue.added).bytes + size - result * @page_size

  (head, pages, tail_start) = @split_at_pages(from, size)
  proof edges_end_on_pages(@page_size, from, to, size, head, pages)

  // In a short move, each part lands where the one before it was, so the order matters.
  spec before = @after(queue)
  @copy_down(edit queue, from, to, head)
  if pages > 0 {
    spec unmapped = self
    @remap_pages(from + head, to + head, pages)
    proof remap_moves_bytes(unmapped, self, queue, from + head, to + head, pages)
  }

  prove is_moved(before, @after(queue), from, to, tail_start)
  @copy_down(edit queue, from + tail_start, to + tail_start, size - tail_start)
  pages
}

// Moves bytes to a higher address by copying them at once. The two ranges may overlap.
pub fn Memory.copy_up(edit self, from: ByteCount, to: ByteCount, size: ByteCount) {
  require from <= to, to + size <= @top
  claim @top == old @top and @has_pages_of(old self)
  claim has_copied(old self, self, from, to, size)
  claim @copied_up.bytes == (old @copied_up).bytes + size

  // Going downward means that no byte is overwritten before it has been copied.
  var left = size
  while left > 0 {
    invariant 0 <= left <= size and has_copied(old self, self, from + left, to + left, size - left)
    invariant @copied_up.bytes == (old @copied_up).bytes + size - left
    decreases left

    length = min(left, min(@offset_of(from + left - 1), @offset_of(to + left - 1)) + 1)
    left -= length
    proof run_ends_in_page(self, from + left, length)
    proof run_ends_in_page(self, to + left, length)
    spec earlier = self
    @physical.copy_items(@translate(from + left), @translate(to + left), length)
    @copied_up = proof_only(copy_queue.Total { bytes: @copied_up.bytes + length })
    proof run_is_copied(earlier, self, from + left, to + left, length)
  }
}

// Like `remap_down`, but toward higher addresses, and its edges are copied at once.
pub fn Memory.remap_up(edit self, from: ByteCount, to: ByteCount, size: ByteCount) -> Size {
  require from <= to, to + size <= @top, from % @page_size == to % @page_size
  claim @top == old @top and @page_size == old @page_size and @capacity() == (old self).capacity()
  claim has_moved(old self, self, from, to, size)

  // It remaps all the whole pages, and copies just the rest.
  claim result == whole_pages(@page_size, from, size)
  claim @remapped.pages == (old @remapped).pages + result
  claim @copied_up.bytes == (old @copied_up).bytes + size - result * @page_size

  (head, pages, tail_start) = @split_at_pages(from, size)
  proof edges_end_on_pages(@page_size, from, to, size, head, pages)

  // In a short move, each part lands where the one above it was, so the order matters.
  @copy_up(from + tail_start, to + tail_start, size - tail_start)
  if pages > 0 {
    spec unmapped = self
    @remap_pages(from + head, to + head, pages)
    proof remap_moves_bytes_at_once(unmapped, self, from + head, to + head, pages)
  }

  prove has_moved(old self, self, from + head, to + head, size - head)
  @copy_up(from, to, head)
  pages
}

// Splits a range into its whole pages and its two ragged edges. Returns the size of the first edge,
// the number of pages, and the offset of the second edge.
inline fn Memory.split_at_pages(self, from: ByteCount, size: ByteCount) -> (Int, Int, Int) {
  head = min(size, (@page_size - @offset_of(from)) % @page_size)
  pages = @page_of(size - head)
  (head, pages, head + pages * @page_size)
}

fn Memory.remap_pages(edit self, from: ByteCount, to: ByteCount, count: Size) {
  require max(from, to) + count * @page_size <= @top
  proved require from % @page_size == 0 and to % @page_size == 0
  claim @top == old @top and @page_size == old @page_size and @physical == old @physical
  claim has_slid(old @table.frames, @table.frames, from / @page_size, to / @page_size, count)
  claim @remapped.pages == (old @remapped).pages + count and @copied_up == old @copied_up

  (source, target) = (@page_of(from), @page_of(to))
  proof quotient_bound(@high_water, @page_size, source + count)
  if target <= source {
    @table.slide_down(source, target, count)
  } else {
    @table.slide_up(source, target, count)
  }

  @remapped = proof_only(Total { pages: @remapped.pages + count })
}

// Returns where an address is in physical memory, and how many of `size` bytes follow it there
// before its page ends.
fn Memory.run_at(self, address: ByteCount, size: ByteCount) -> (Int, Int) {
  proved require address < @capacity()
  claim result.0 == location(@table, @page_size, address)
  claim result.1 == min(size, @page_size - address % @page_size)

  (@translate(address), min(size, @page_size - @offset_of(address)))
}

// Where to prefetch, during an access at `address`.
fn Memory.upcoming(self, address: ByteCount) -> Size {
  proved require address < @capacity()

  @translate(min(address + lookahead, @capacity() - 1))
}

fn Memory.translate(self, address: ByteCount) -> Int {
  proved require address < @capacity()

  @table.frames[@page_of(address)] * @page_size + @offset_of(address)
}

fn Memory.page_of(self, address: ByteCount) -> Int {
  claim result == address / @page_size

  address >> @page_size.trailing_zeros()
}

fn Memory.offset_of(self, address: ByteCount) -> Int { address & (@page_size - 1) }

// The claims above are written in terms of these definitions, which are never compiled.

// Where a virtual address is in physical memory.
spec fn location(table: PageTable, page_size: PageSize, address: Int) -> Int {
  opaque
  (table.frames.get(address / page_size) else 0) * page_size + address % page_size
}

// What a virtual address holds.
pub spec fn Memory.byte_at(self, address: Int) -> u8 {
  opaque
  @physical.get(location(@table, @page_size, address)) else 0
}

pub spec fn Memory.word_at(self, address: Int) -> u64 {
  opaque
  at = location(@table, @page_size, address)
  if 0 <= at <= @physical.size - word_size { @physical.load_le64(at) } else { 0 }
}

// No page has been remapped.
pub spec fn Memory.has_pages_of(self, before: Memory) -> Bool {
  @page_size == before.page_size
    and @capacity() == before.capacity()
    and @table == before.table
    and @remapped == before.remapped
}

// The addresses that are in use in both hold the same bytes.
pub spec fn has_same_bytes(before: Memory, after: Memory) -> Bool {
  every a in 0..min(before.top, after.top) { after.byte_at(a) == before.byte_at(a) }
}

// What each address will hold, once the queue's copies have been made.
pub spec fn Memory.after(self, queue: CopyQueue) -> [u8] {
  opaque

  claim result.size == @top
  claim every a, byte in result {
    byte == queue.outcome(@physical, location(@table, @page_size, a))
  }

  range_list(0, @top).map(a => queue.outcome(@physical, location(@table, @page_size, a)))
}

// None of the queue's copies will write to `start` or any address above it.
pub spec fn Memory.is_settled_from(self, queue: CopyQueue, start: Int) -> Bool {
  queue.fits(@capacity())
    and queue.has_room()
    and every a in start..@capacity() { not queue.will_write(location(@table, @page_size, a)) }
}

// The bytes that were at `from` are now at `to` as well, and no others have changed.
pub spec fn is_copied(before: [u8], after: [u8], from: Int, to: Int, size: Int) -> Bool {
  after.size == before.size and 0 <= from <= before.size - size and every a, byte in after {
    byte == if to <= a < to + size { before[a - to + from] } else { before[a] }
  }
}

// The bytes that were at `from` are now at `to`. What's left of the old range may hold anything,
// and no others have changed.
pub spec fn is_moved(before: [u8], after: [u8], from: Int, to: Int, size: Int) -> Bool {
  after.size == before.size and 0 <= from <= before.size - size and every a, byte in after {
    if to <= a < to + size {
      byte == before[a - to + from]
    } else {
      from <= a < from + size or byte == before[a]
    }
  }
}

// These two are like `is_copied` and `is_moved`, for when no copy is waiting.
pub spec fn has_copied(before: Memory, after: Memory, from: Int, to: Int, size: Int) -> Bool {
  every a in 0..before.top {
    after.byte_at(a)
      == if to <= a < to + size { before.byte_at(a - to + from) } else { before.byte_at(a) }
  }
}

pub spec fn has_moved(before: Memory, after: Memory, from: Int, to: Int, size: Int) -> Bool {
  every a in 0..before.top {
    if to <= a < to + size {
      after.byte_at(a) == before.byte_at(a - to + from)
    } else {
      from <= a < from + size or after.byte_at(a) == before.byte_at(a)
    }
  }
}

pub spec fn has_stored(before: Memory, after: Memory, address: Int, bytes: [u8]) -> Bool {
  every a in 0..before.top {
    after.byte_at(a)
      == if address <= a < address + bytes.size { bytes[a - address] } else { before.byte_at(a) }
  }
}

// How many pages a range covers from end to end.
pub spec fn whole_pages(page_size: PageSize, from: Int, size: Int) -> Int {
  head = (page_size - from % page_size) % page_size
  max(size - head, 0) / page_size
}
