// Simulated paged memory. Every access goes through the page table.
import ./page_table { PageTable }

// Objects start and end on a word, so a word never straddles two pages.
pub const word_size = 8

// This is the most that one List can hold.
pub const max_capacity = 1 << 48

// An address, or a number of bytes.
pub type ByteCount = Int where 0 <= it <= max_capacity

pub type PageSize = Int where word_size <= it <= max_capacity and it.is_power_of_two()

// The addresses below `top` are in use. The pages that hold them are mapped, and the rest are free.
pub type Memory {
  pub readonly page_size: PageSize,
  pub readonly top: ByteCount = 0,
  pub readonly table: PageTable,
  physical: List<u8>,
}

pub fn Memory.new(page_count: Size, page_size: PageSize) -> Memory {
  physical = List.filled(page_count * page_size, u8(0))
  Memory { page_size, table: PageTable(page_count), physical }
}

pub fn Memory.capacity(self) -> Size { @physical.size }

pub fn Memory.mapped_pages(self) -> Int { @top.ceil_div(@page_size) }

// Adds `size` bytes of zeros at the top, and returns their address.
pub fn Memory.grow(edit self, size: ByteCount) -> ByteCount {
  require size <= @capacity() - @top

  start = @top
  @top += size

  // A frame that was freed still holds its last owner's samples.
  var address = start
  while address < @top {
    (at, length) = @run_at(address, @top - address)
    @physical[at..at + length].fill(0)
    address += length
  }

  start
}

// Frees the addresses from `top` on, and the pages that hold nothing below it.
pub fn Memory.shrink_to(edit self, top: ByteCount) {
  require top <= @top

  @top = top
}

pub fn Memory.load(self, address: ByteCount, edit into: [u8]) {
  require address + into.size <= @top

  var done = 0
  while done < into.size {
    (at, length) = @run_at(address + done, into.size - done)
    into[done..done + length].copy_from(@physical[at..at + length])
    done += length
  }
}

pub fn Memory.store(edit self, address: ByteCount, bytes: [u8]) {
  require address + bytes.size <= @top

  var done = 0
  while done < bytes.size {
    (at, length) = @run_at(address + done, bytes.size - done)
    @physical[at..at + length].copy_from(bytes[done..done + length])
    done += length
  }
}

pub fn Memory.load_word(self, address: ByteCount) -> u64 {
  require address % word_size == 0, address < @top

  @physical.load_le64(@translate(address))
}

pub fn Memory.store_word(edit self, address: ByteCount, word: u64) {
  require address % word_size == 0, address < @top

  at = @translate(address)
  @physical.store_le64(at, word)
}

// Moves bytes to a lower address by copying them. The two ranges may overlap.
pub fn Memory.copy_down(edit self, from: ByteCount, to: ByteCount, size: ByteCount) {
  require to <= from, from + size <= @top

  var done = 0
  while done < size {
    (source, available) = @run_at(from + done, size - done)
    (target, length) = @run_at(to + done, available)
    @physical.copy_items(source, target, length)
    done += length
  }
}

// Moves bytes down by a whole number of pages, and returns how many pages it remapped. The ragged
// edges are copied, since their pages may hold a neighbor's bytes too. Whatever was left in the old
// range is lost, and nothing outside the two ranges changes.
pub fn Memory.remap_down(edit self, from: ByteCount, to: ByteCount, size: ByteCount) -> Size {
  require to <= from, from + size <= @top, @offset_of(from) == @offset_of(to)

  head = min(size, from.round_up(@page_size) - from)
  pages = @page_of(size - head)
  tail_start = head + pages * @page_size

  // In a short move, each part lands where the one before it was, so the order matters.
  @copy_down(from, to, head)
  @table.slide_down(@page_of(from + head), @page_of(to + head), pages)
  @copy_down(from + tail_start, to + tail_start, size - tail_start)
  pages
}

// Returns where an address is in physical memory, and how many of `size` bytes follow it there
// before its page ends.
fn Memory.run_at(self, address: ByteCount, size: ByteCount) -> (Int, Int) {
  (@translate(address), min(size, @page_size - @offset_of(address)))
}

fn Memory.translate(self, address: ByteCount) -> Int {
  @table.frames[@page_of(address)] * @page_size + @offset_of(address)
}

fn Memory.page_of(self, address: ByteCount) -> Int { address >> @page_size.trailing_zeros() }

fn Memory.offset_of(self, address: ByteCount) -> Int { address & (@page_size - 1) }
