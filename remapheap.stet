// A heap for huge sample arrays, whose collector moves them by changing a simulated page table.

pub module

part collector

import masks
import ./catalog { Catalog, Member, Members, Object, bit_of, footprint, group_of, group_size, rank }
import ./copy_queue { CopyQueue }
import ./memory { ByteCount, Memory, word_size }
import ./planner { Planner }

// A power of two, of at least 8 bytes.
pub type PageSize = memory.PageSize

// Refers to an array, wherever it moves to. Once the array is freed, its handle finds nothing.
// Nothing ties a handle to one heap, so use it only with the heap that it came from.
pub type Handle { slot: Size, serial: Size }

pub Handle is Equal

pub table Problem | message: Str {
  too_large       | "a heap can't be larger than 2^48 bytes"
  out_of_memory   | "the heap has no room for the array"
  freed           | "the array has been freed"
  out_of_range    | "that's outside the array"
}

Problem is Shown {
  fn text(self) -> Text { @message }
}

pub type SampleHeap { memory: Memory, arrays: Catalog = Catalog {} }
  tested claim @arrays.is_consistent() and @arrays.is_laid_out(@memory.top)
  tested claim every slot in 0..@arrays.slot_count() { @has_sound_links(slot) }

pub fn SampleHeap.new(page_count: Size, page_size: PageSize = 4096) -> SampleHeap fails Problem {
  if page_count > memory.max_capacity / page_size { fail :too_large }
  SampleHeap { memory: Memory(page_count, page_size) }
}

// Adds an array of `size` zero bytes, with `links` empty links to other arrays. It never
// collects, so if it fails with :out_of_memory, call `collect` and try again.
pub fn SampleHeap.allocate(edit self, size: Size, links: Size = 0) -> Handle fails Problem {
  needed = footprint(links, size)
  if needed > @free_bytes() { fail :out_of_memory }

  address = @memory.grow(needed)
  if links > 0 { @memory.clear(address, links * word_size) }
  slot = @arrays.add(address, links, size)
  Handle { slot, serial: @arrays.last_serial }
}

// Whether the array hasn't been freed.
pub fn SampleHeap.has(self, array: Handle) -> Bool { @arrays.has(array.slot, array.serial) }

// The array's size in bytes, not counting its links.
pub fn SampleHeap.size_of(self, array: Handle) -> Size fails Problem { @find(array).size }

pub fn SampleHeap.link_count(self, array: Handle) -> Size fails Problem { @find(array).link_count }

// The virtual address where the array starts. Its links come first, and take 8 bytes each.
pub fn SampleHeap.address_of(self, array: Handle) -> Size fails Problem { @find(array).address }

// Fills `into` with the array's bytes from `offset` on.
pub fn SampleHeap.load(self, array: Handle, offset: Int, edit into: [u8]) fails Problem {
  claim succeeds == (@has(array) and 0 <= offset <= @arrays.size_in(array.slot) - into.size)
  claim if succeeds {
    every i, byte in into { byte == @sample(array, offset + i) }
  }

  object = @find(array)
  address = sample_address(object, offset, into.size)
  written = (object.written - offset).clamp(0, into.size)
  @memory.load(address, edit into[..written])
  if written < into.size { into[written..].fill(0) }
}

// Replaces the array's bytes from `offset` on.
pub fn SampleHeap.store(edit self, array: Handle, offset: Int, bytes: [u8]) fails Problem {
  object = @find(array)
  address = sample_address(object, offset, bytes.size)
  skipped = offset - object.written
  if skipped > 0 { @memory.clear(address - skipped, skipped) }
  @arrays.set_written(array.slot, max(object.written, offset + bytes.size))
  @memory.store(address, bytes)
}

// The array that one of this array's links leads to.
pub fn SampleHeap.link(self, array: Handle, index: Int) -> Handle? fails Problem {
  claim if succeeds and result is some(target) { @links_to(array.slot, target.slot) }

  slot = try target_of(@memory.load_word(link_address(@find(array), index)))
  Handle { slot, serial: @arrays.groups[group_of(slot)].serial }
}

// Points a link at `target`, or empties it.
pub fn SampleHeap.set_link(edit self, array: Handle, index: Int, target: Handle?) fails Problem {
  address = link_address(@find(array), index)
  word = if target is some(handle) { link_to(handle.slot, @find(handle)) } else { 0 }
  @memory.store_word(address, word)
}

// The address space that's taken, including padding and garbage.
pub fn SampleHeap.used_bytes(self) -> Size { @memory.top }

pub fn SampleHeap.free_bytes(self) -> Size { @memory.capacity() - @memory.top }

// The physical page behind each mapped page, in order of address.
pub fn SampleHeap.mapped_frames(self) -> [Int] { @memory.table.frames[..@memory.mapped_pages()] }

// The physical pages that aren't mapped.
pub fn SampleHeap.free_frames(self) -> [Int] {
  claim @mapped_frames() + result == @memory.table.frames

  @memory.table.frames[@memory.mapped_pages()..]
}

inline fn SampleHeap.find(self, array: Handle) -> Object fails Problem {
  if not @has(array) { fail :freed }
  @arrays.object(array.slot)
}

// A link is 0 if it's empty. Otherwise it holds its target's slot plus one, so moving the target
// doesn't change it. Below that is a bit that says whether the target has links of its own, so
// that marking doesn't have to look up those that don't.
fn link_to(slot: Size, target: Object) -> u64 { u64((slot + 1) * 2 + Int(target.link_count > 0)) }

fn target_of(link: u64) -> Size? {
  if link == 0 { none } else { Int(link / 2) - 1 }
}

fn leads_further(link: u64) -> Bool { link % 2 == 1 }

fn link_address(object: Object, index: Int) -> ByteCount fails Problem {
  if not 0 <= index < object.link_count { fail :out_of_range }
  object.address + index * word_size
}

fn sample_address(object: Object, offset: Int, length: Size) -> ByteCount fails Problem {
  if not 0 <= offset <= object.size - length { fail :out_of_range }
  object.address + object.link_count * word_size + offset
}

// The claims are written in terms of these definitions, which are never compiled.

// One byte of an array's samples.
spec fn SampleHeap.sample(self, array: Handle, offset: Int) -> u8 {
  object = @arrays.object_in(array.slot) else return 0
  if offset >= object.written { return 0 }
  @memory.byte_at(object.address + object.link_count * word_size + offset)
}
