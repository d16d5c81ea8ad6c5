// A heap for huge sample arrays, whose collector moves them by changing a simulated page table.

pub module

// A panic could leave a collection half done, so each index and sum has to be proved.
must only panic explicitly

part collector
part freeing
part marking
part report
part resizing
part sweep
part proofs/collector
part proofs/freeing
part proofs/marking
part proofs/narrow_groups
part proofs/remapheap
part proofs/resizing
part proofs/sweep

import masks
import ./bit_sets { count_below, count_of, rank }
import ./catalog {
  Block, Catalog, Entry, Group, Member, MemberRange, Object, mask_of, footprint, group_of,
  group_size, is_same_outside,
}
import ./copy_queue { CopyQueue }
import ./memory { ByteCount, Memory, word_size }
import ./planner { Placement, Plan, Planner, Tally }
import ./pushes { Push }

// A power of two, of at least 8 bytes.
pub type PageSize = memory.PageSize

// Refers to an array, wherever it moves to. Once the array is freed, its handle finds nothing.
// It belongs to the id of the heap that gave it out, and a heap with another id refuses it.
pub type Handle { heap_id: Size, slot: Size, serial: Size }

pub Handle is Equal

pub table Problem | message: Str {
  too_large       | "a heap can't be larger than 2^48 bytes"
  out_of_memory   | "the heap has no room for the array"
  freed           | "the array has been freed"
  out_of_range    | "that's outside the array"
  wrong_heap      | "the handle is from another heap"
}

Problem is Shown {
  fn text(self) -> Text { @message }
}

pub type SampleHeap {
  id: Size,
  memory: Memory,
  arrays: Catalog = Catalog {},
  targets: Targets = Targets {},
  // Collections reuse these. Making new ones would take time for every group that the heap has had.
  blank_marks: List<u64> = [],
}
  claim are_blank(@blank_marks) and @blank_marks.size <= @arrays.groups.size
  claim @arrays.is_consistent(@memory.top)
  claim has_sound_links(@arrays, @memory, @targets)
  // The page table lists each frame once, so this says that no call loses one.
  claim every method {
    @memory.capacity() == (old @memory).capacity() and @memory.page_size == old @memory.page_size
  }
  claim every method { @id == old @id }
  // A freed array's handle stays dead, whatever is called afterward.
  claim every method {
    every array: Handle {
      if (old self).has_freed(array) { @has_freed(array) }
    }
  }

// No two arrays share a byte, and each is inside the part of the heap that's in use.
pub proof fn arrays_never_overlap(heap: SampleHeap, a: Handle, b: Handle) {
  require heap.has(a), heap.has(b)

  spec first = heap.arrays.entry(a.slot)
  spec second = heap.arrays.entry(b.slot)
  claim a == b or first.end() <= second.address or second.end() <= first.address
  claim 0 <= first.address and first.end() <= heap.used_bytes()

  catalog.entries_are_apart(heap.arrays, heap.memory.top, a.slot, b.slot)
  catalog.entry_is_inside(heap.arrays, heap.memory.top, a.slot)
}

// Unless the heap is empty, the bytes in use end just where an array does.
pub proof fn used_bytes_end_with_an_array(heap: SampleHeap) {
  require heap.used_bytes() > 0
  claim any array: Handle {
    heap.has(array) and heap.arrays.entry(array.slot).end() == heap.used_bytes()
  }

  catalog.last_entry_ends_at_top(heap.arrays, heap.memory.top)
  slot = heap.arrays.last_slot()
  prove heap.has(Handle { heap_id: heap.id, slot, serial: heap.arrays.serial_of(slot) })
}

// Whatever a handle finds in one heap, it finds nothing in a heap with another id.
pub proof fn heaps_share_no_handle(a: SampleHeap, b: SampleHeap, in_a: Handle, in_b: Handle) {
  require a.id() != b.id(), a.has(in_a)
  claim not b.has(in_a) and if b.has(in_b) { in_a != in_b }
}

// Heaps are told apart only by `id`, so give each its own. A copy of a heap keeps its id.
pub fn SampleHeap.new(page_count: Size, page_size: PageSize = 4096, id: Size = 0) -> SampleHeap
    fails Problem {
  claim succeeds == (page_count * page_size <= 1 << 48)
  claim if succeeds {
    result.used_bytes() == 0 and result.free_bytes() == page_count * page_size
  }

  // The rule on remapping goes by this page size, so it has to be the one that was asked for.
  claim if succeeds { result.memory.page_size == page_size }

  claim if succeeds { result.id() == id }

  if page_count > memory.max_capacity / page_size { fail :too_large }
  SampleHeap { id, memory: Memory(page_count, page_size) }
}

pub fn SampleHeap.id(self) -> Size { @id }

// Adds an array of `size` zero bytes, with `links` empty links to other arrays. It never
// collects, so if it fails with :out_of_memory, call `collect` and try again.
//
// It's inline because the call itself would be a large share of its time.
pub inline fn SampleHeap.allocate(edit self, size: Size, links: Size = 0) -> Handle fails Problem {
  claim succeeds == (catalog.space_for(links, size) <= (old self).free_bytes())
  claim if fails { identical(self, old self) }
  claim if succeeds { result.heap_id == @id }

  // It goes at the top, and takes no more room than it needs.
  claim if succeeds {
    @arrays.entry(result.slot).address == (old self).used_bytes()
      and @used_bytes() == (old self).used_bytes() + catalog.space_for(links, size)
  }

  // A new array reads as zeros, whatever its place held before, and no other array changes.
  claim if succeeds { @has(result) and not (old self).has(result) }
  claim if succeeds {
    @samples(result).size == size and every byte in @samples(result) { byte == 0 }
  }

  claim if succeeds {
    @links(result).size == links and every link in @links(result) { link is none }
  }

  claim if succeeds { has_changed_only(old self, self, result) }

  needed = footprint(links, size)
  if needed > @free_bytes() { fail :out_of_memory }

  address = @memory.grow(needed)
  if links > 0 { @memory.clear(address, links * word_size) }
  slot = @arrays.add(address, links, size)
  proof new_array_is_blank(old self, @arrays, @memory, slot, links, size)
  proof others_read_the_same(old self, self, slot)
  Handle { heap_id: @id, slot, serial: @arrays.groups[group_of(slot)].serial }
}

// Whether the array is from this heap, and hasn't been freed.
pub fn SampleHeap.has(self, array: Handle) -> Bool {
  not @is_foreign(array) and @arrays.has(array.slot, array.serial)
}

// The array's size in bytes, not counting its links.
pub fn SampleHeap.size_of(self, array: Handle) -> Size fails Problem {
  claim succeeds == @has(array) and if succeeds { result == @samples(array).size }
  claim (fails :wrong_heap) == (array.heap_id != @id)

  @find(array).size
}

pub fn SampleHeap.link_count(self, array: Handle) -> Size fails Problem {
  claim succeeds == @has(array) and if succeeds { result == @links(array).size }
  claim (fails :wrong_heap) == (array.heap_id != @id)

  @find(array).link_count
}

// The virtual address where the array starts. Its links come first, and take 8 bytes each.
pub fn SampleHeap.address_of(self, array: Handle) -> Size fails Problem {
  claim succeeds == @has(array) and if succeeds { result == @arrays.entry(array.slot).address }
  claim (fails :wrong_heap) == (array.heap_id != @id)

  @find(array).address
}

// Fills `into` with the array's bytes from `offset` on.
pub fn SampleHeap.load(self, array: Handle, offset: Int, edit into: [u8]) fails Problem {
  claim never panics
  claim succeeds == (@has(array) and 0 <= offset <= @samples(array).size - into.size)
  claim (fails :wrong_heap) == (array.heap_id != @id)
  claim if succeeds { into == @samples(array)[offset..offset + into.size] }
  claim if fails { into == old into }

  object = @find(array)
  address = sample_address(object, offset, into.size)
  written = (object.written - offset).clamp(0, into.size)
  @memory.load(address, edit into[..written])
  if written < into.size { into[written..].fill(0) }
}

// Replaces the array's bytes from `offset` on.
pub fn SampleHeap.store(edit self, array: Handle, offset: Int, bytes: [u8]) fails Problem {
  spec was = (old self).samples(array)
  claim never panics
  claim succeeds == ((old self).has(array) and 0 <= offset <= was.size - bytes.size)
  claim (fails :wrong_heap) == (array.heap_id != @id)
  claim if fails { identical(self, old self) }

  // It changes those samples, and nothing else.
  claim if succeeds {
    @samples(array) == was[..offset] + bytes + was[offset + bytes.size..]
  }

  claim if succeeds { @has(array) and @links(array) == (old self).links(array) }
  claim has_changed_only(old self, self, array) and @used_bytes() == (old self).used_bytes()

  object = @find(array)
  address = sample_address(object, offset, bytes.size)
  skipped = offset - object.written
  if skipped > 0 { @memory.clear(address - skipped, skipped) }
  @arrays.set_written(array.slot, max(object.written, offset + bytes.size), proof_only(@memory.top))
  @memory.store(address, bytes)
  proof storing_changes_samples(old self, @arrays, @memory, array.slot, offset, bytes)
  proof others_read_the_same(old self, self, array.slot)
  proof links_read_the_same(old self, self, array)
}

// The array that one of this array's links leads to, or none if it's empty or that's been freed.
pub fn SampleHeap.link(self, array: Handle, index: Int) -> Handle? fails Problem {
  claim never panics
  claim succeeds == (@has(array) and 0 <= index < @links(array).size)
  claim (fails :wrong_heap) == (array.heap_id != @id)
  claim if succeeds { result == @links(array)[index] }
  claim if succeeds and result is some(target) { @has(target) and target.heap_id == @id }

  link = @memory.load_word(link_address(@find(array), index))
  proof link_is_sound(self, array.slot, index)
  slot = try target_of(link)
  if @targets.may_be_freed and not @arrays.is_live(slot) { return none }
  Handle { heap_id: @id, slot, serial: @arrays.groups[group_of(slot)].serial }
}

// Points a link at `target`, or empties it.
pub fn SampleHeap.set_link(edit self, array: Handle, index: Int, target: Handle?) fails Problem {
  spec was = (old self).links(array)
  spec is_target_there = if target is some(handle) { (old self).has(handle) } else { true }
  claim never panics
  claim succeeds == ((old self).has(array) and 0 <= index < was.size and is_target_there)
  claim (fails :wrong_heap)
    == (array.heap_id != @id or (target is some(handle) and handle.heap_id != @id))
  claim if fails { identical(self, old self) }

  // It changes that link, and nothing else.
  claim if succeeds { @links(array) == was.with_item_at(index, target) }
  claim if succeeds { @has(array) and @samples(array) == (old self).samples(array) }
  claim has_changed_only(old self, self, array) and @used_bytes() == (old self).used_bytes()

  // This comes first, so that no other failure can hide it.
  if target is some(handle) and @is_foreign(handle) { fail :wrong_heap }

  address = link_address(@find(array), index)
  word = if target is some(handle) { link_to(handle.slot, @find(handle)) } else { 0 }
  if target is some(handle) {
    @targets.newest_serial = max(@targets.newest_serial, handle.serial)
  }

  @memory.store_word(address, word)
  proof linking_changes_one_word(old self, @memory, @targets, array.slot, index, word)
}

// The address space that's taken, including padding and garbage.
pub fn SampleHeap.used_bytes(self) -> Size { @memory.top }

pub fn SampleHeap.free_bytes(self) -> Size {
  // `allocate` goes by this, so it has to count every byte of the pages that isn't in use.
  claim @used_bytes() + result == @memory.table.frames.size * @memory.page_size

  @memory.capacity() - @memory.top
}

// The physical page behind each mapped page, in order of address.
pub fn SampleHeap.mapped_frames(self) -> [Int] {
  // All that's in use is mapped, and no page above it is.
  claim 0 <= result.size * @memory.page_size - @used_bytes() < @memory.page_size

  @memory.table.frames[..@memory.mapped_pages()]
}

// The physical pages that aren't mapped.
pub fn SampleHeap.free_frames(self) -> [Int] {
  claim @mapped_frames() + result == @memory.table.frames

  @memory.table.frames[@memory.mapped_pages()..]
}

fn SampleHeap.is_foreign(self, array: Handle) -> Bool { array.heap_id != @id }

inline fn SampleHeap.find(self, array: Handle) -> Object fails Problem {
  claim succeeds == @has(array)
  claim (fails :wrong_heap) == (array.heap_id != @id)
  claim (fails :freed) == (array.heap_id == @id and not @has(array))
  claim if succeeds { result.entry() == @arrays.entry(array.slot) }
  claim if succeeds { result.entry().is_within(0, @memory.top) }

  if @is_foreign(array) { fail :wrong_heap }
  if not @has(array) { fail :freed }
  proof catalog.entry_is_inside(@arrays, @memory.top, array.slot)
  @arrays.object(array.slot)
}

// A link is 0 if it's empty. Otherwise it holds its target's slot plus one, so moving the target
// doesn't change it. Below that is a bit that says whether the target has links of its own, so
// that marking doesn't have to look up those that don't.
fn link_to(slot: Size, target: Object) -> u64 { u64((slot + 1) * 2 + Int(target.link_count > 0)) }

fn target_of(link: u64) -> Size? {
  proved require link == 0 or 0 <= slot_in(link) <= memory.max_capacity * group_size

  if link == 0 { none } else { Int(link / 2) - 1 }
}

fn leads_further(link: u64) -> Bool { link % 2 == 1 }

fn link_address(object: Object, index: Int) -> ByteCount fails Problem {
  proved require object.entry().end() <= memory.max_capacity

  if not 0 <= index < object.link_count { fail :out_of_range }
  object.address + index * word_size
}

fn sample_address(object: Object, offset: Int, length: Size) -> ByteCount fails Problem {
  proved require object.entry().end() <= memory.max_capacity

  if not 0 <= offset <= object.size - length { fail :out_of_range }
  object.address + object.link_count * word_size + offset
}

// The claims are written in terms of these definitions, which are never compiled.

// All that `load` can read from an array.
spec fn SampleHeap.samples(self, array: Handle) -> [u8] {
  samples_in(@memory, @arrays.entry(array.slot))
}

// All that `link` can read from an array.
spec fn SampleHeap.links(self, array: Handle) -> [Handle?] {
  handles_in(@id, @arrays, words_in(@memory, @arrays.entry(array.slot)))
}

// The handle finds nothing, and `allocate` will never return it.
spec fn SampleHeap.has_freed(self, array: Handle) -> Bool {
  not @has(array) and not @arrays.is_unused(array.slot, array.serial)
}

spec fn reads_the_same(before: SampleHeap, after: SampleHeap, array: Handle) -> Bool {
  after.samples(array) == before.samples(array) and after.links(array) == before.links(array)
}

spec fn has_changed_only(before: SampleHeap, after: SampleHeap, array: Handle) -> Bool {
  every other: Handle {
    other == array
      or (after.has(other) == before.has(other)
        and if before.has(other) { reads_the_same(before, after, other) })
  }
}
