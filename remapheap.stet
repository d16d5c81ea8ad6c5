// A heap for huge sample arrays, whose collector moves them by changing a simulated page table.

pub module

part collector

import ./memory { ByteCount, Memory, word_size }
import ./planner { Planner }

// A power of two, of at least 8 bytes.
pub type PageSize = memory.PageSize

// Refers to an array, wherever it moves to. Once the array is freed, its handle finds nothing.
// Nothing ties a handle to one heap, so use it only with the heap that it came from.
pub type Handle { slot: Size, serial: Size } where serial != no_serial

pub Handle is Equal

pub table Problem | message: Str {
  too_large       | "a heap can't be larger than 2^48 bytes"
  out_of_memory   | "the heap has no room for the array"
  freed           | "the array has been freed"
  out_of_range    | "that's outside the array"
}

Problem is Shown {
  fn text(self) -> Text { @message }
}

// In memory, an object is a word for each of its links, and then `size` bytes of samples. A link
// holds its target's slot plus one, or 0 for none, so moving the target doesn't change it.
//
// A new array isn't cleared, since it's usually about to be written. Only its first `written`
// samples are in memory, and the rest read as zeros whatever their place holds.
type Object {
  serial: Size,
  address: ByteCount,
  link_count: ByteCount,
  size: ByteCount,
  written: ByteCount = 0,
}

// The serial number of a vacant slot, which no handle has.
const no_serial = 0

// An empty object still takes a word, so that a heap can't hold unlimited numbers of them.
fn footprint(link_count: Size, size: Size) -> Int {
  max(link_count * word_size + size.round_up(word_size), word_size)
}

pub type SampleHeap {
  memory: Memory,
  // Indexed by slot.
  objects: List<Object> = [],
  // The slots that are in use, in order of address.
  order: List<Size> = [],
  vacant_slots: List<Size> = [],
  // Each object gets a new serial number, which tells it from its slot's earlier occupants.
  last_serial: Size = no_serial,
}
  claim is_laid_out(@objects, @order, @memory.top)
  claim every slot, object in @objects { object.serial == no_serial or @order.has(slot) }
  claim every slot in @vacant_slots { slot < @objects.size and @objects[slot].serial == no_serial }
  claim every j in 0..@vacant_slots.size {
    every i in 0..j { @vacant_slots[i] != @vacant_slots[j] }
  }

pub fn SampleHeap.new(page_count: Size, page_size: PageSize = 4096) -> SampleHeap fails Problem {
  if page_count > memory.max_capacity / page_size { fail :too_large }
  SampleHeap { memory: Memory(page_count, page_size) }
}

// Adds an array of `size` zero bytes, with `links` empty links to other arrays. It never
// collects, so if it fails with :out_of_memory, call `collect` and try again.
pub fn SampleHeap.allocate(edit self, size: Size, links: Size = 0) -> Handle fails Problem {
  needed = footprint(links, size)
  if needed > @free_bytes() { fail :out_of_memory }

  @last_serial += 1
  address = @memory.grow(needed)
  @memory.clear(address, links * word_size)
  object = Object { serial: @last_serial, address, link_count: links, size }
  slot = @vacant_slots.pop() else @objects.size
  if slot == @objects.size { @objects.push(object) } else { @objects[slot] = object }
  @order.push(slot)
  Handle { slot, serial: object.serial }
}

// Whether the array hasn't been freed.
pub fn SampleHeap.has(self, array: Handle) -> Bool {
  @objects.get(array.slot) is some(object) and object.serial == array.serial
}

// The array's size in bytes, not counting its links.
pub fn SampleHeap.size_of(self, array: Handle) -> Size fails Problem { @find(array).size }

pub fn SampleHeap.link_count(self, array: Handle) -> Size fails Problem { @find(array).link_count }

// The virtual address where the array starts. Its links come first, and take 8 bytes each.
pub fn SampleHeap.address_of(self, array: Handle) -> Size fails Problem { @find(array).address }

// Fills `into` with the array's bytes from `offset` on.
pub fn SampleHeap.load(self, array: Handle, offset: Int, edit into: [u8]) fails Problem {
  claim succeeds == (@has(array) and 0 <= offset <= @objects[array.slot].size - into.size)
  tested claim if succeeds {
    every i, byte in into { byte == @sample(array, offset + i) }
  }

  object = @find(array)
  address = object.sample_address(offset, into.size)
  written = (object.written - offset).clamp(0, into.size)
  @memory.load(address, edit into[..written])
  if written < into.size { into[written..].fill(0) }
}

// Replaces the array's bytes from `offset` on.
pub fn SampleHeap.store(edit self, array: Handle, offset: Int, bytes: [u8]) fails Problem {
  object = @find(array)
  address = object.sample_address(offset, bytes.size)
  skipped = offset - object.written
  if skipped > 0 { @memory.clear(address - skipped, skipped) }
  @objects[array.slot].written = max(object.written, offset + bytes.size)
  @memory.store(address, bytes)
}

// The array that one of this array's links leads to.
pub fn SampleHeap.link(self, array: Handle, index: Int) -> Handle? fails Problem {
  claim if succeeds and result is some(target) { @links_to(array.slot, target.slot) }

  slot = try @target_at(@find(array).link_address(index))
  Handle { slot, serial: @objects[slot].serial }
}

// Points a link at `target`, or empties it.
pub fn SampleHeap.set_link(edit self, array: Handle, index: Int, target: Handle?) fails Problem {
  address = @find(array).link_address(index)
  if target is some(handle) and not @has(handle) { fail :freed }
  @memory.store_word(address, if target is some(handle) { u64(handle.slot + 1) } else { 0 })
}

// The address space that's taken, including padding and garbage.
pub fn SampleHeap.used_bytes(self) -> Size { @memory.top }

pub fn SampleHeap.free_bytes(self) -> Size { @memory.capacity() - @memory.top }

// The physical page behind each mapped page, in order of address.
pub fn SampleHeap.mapped_frames(self) -> [Int] { @memory.table.frames[..@memory.mapped_pages()] }

// The physical pages that aren't mapped.
pub fn SampleHeap.free_frames(self) -> [Int] {
  claim @mapped_frames() + result == @memory.table.frames

  @memory.table.frames[@memory.mapped_pages()..]
}

fn SampleHeap.find(self, array: Handle) -> Object fails Problem {
  if not @has(array) { fail :freed }
  @objects[array.slot]
}

// The slot that the link at this address leads to.
fn SampleHeap.target_at(self, address: ByteCount) -> Size? {
  word = @memory.load_word(address)
  if word == 0 { none } else { Int(word) - 1 }
}

fn Object.link_address(self, index: Int) -> ByteCount fails Problem {
  if not 0 <= index < @link_count { fail :out_of_range }
  @address + index * word_size
}

fn Object.sample_address(self, offset: Int, length: Size) -> ByteCount fails Problem {
  if not 0 <= offset <= @size - length { fail :out_of_range }
  @address + @link_count * word_size + offset
}

// The claims are written in terms of these definitions, which are never compiled.

// One byte of an array's samples.
spec fn SampleHeap.sample(self, array: Handle, offset: Int) -> u8 {
  object = @objects.get(array.slot) else return 0
  if offset >= object.written { return 0 }
  @memory.byte_at(object.address + object.link_count * word_size + offset)
}

spec fn Object.end(self) -> Int { @address + footprint(@link_count, @size) }

// These slots hold objects, which lie one after another below `top`.
spec fn is_laid_out(objects: [Object], slots: [Size], top: Int) -> Bool {
  (every slot in slots {
    slot < objects.size and objects[slot].serial != no_serial and objects[slot].end() <= top
  })
    and every j in 0..slots.size {
      every i in 0..j { objects[slots[i]].end() <= objects[slots[j]].address }
    }
}
