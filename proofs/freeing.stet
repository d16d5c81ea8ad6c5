// Why a free only empties the links to its array, and why clearing those changes nothing that
// shows.

part of remapheap

proof fn removal_keeps_contents(
  heap: SampleHeap,
  arrays: Catalog,
  pages: Memory,
  targets: Targets,
  slot: Size,
) {
  spec may_be_linked = heap.arrays.serial_of(slot) <= heap.targets.newest_serial

  require heap.arrays.holds(slot), catalog.has_removed(heap.arrays, arrays, slot, may_be_linked)
  require arrays.is_consistent(pages.top), memory.has_same_bytes(heap.memory, pages)
  require targets
    == Targets { ..heap.targets, may_be_freed: heap.targets.may_be_freed or may_be_linked }

  claim survivors_keep_contents(heap, arrays, pages) and has_sound_links(arrays, pages, targets)
  claim not arrays.is_unused(slot, heap.arrays.serial_of(slot))

  prove every other: Size {
    if arrays.holds(other) {
      has_same_contents(heap.memory, heap.arrays.entry(other), pages, arrays.entry(other))
    }
  } by {
    catalog.entry_is_inside(heap.arrays, heap.memory.top, other)
    catalog.entry_is_inside(arrays, pages.top, other)
    contents_follow_bytes(heap.memory, heap.arrays.entry(other), pages, arrays.entry(other))
  }

  unfold has_sound_links(heap.arrays, heap.memory, heap.targets)
}

proof fn removal_loses_only_links(before: SampleHeap, after: SampleHeap, array: Handle) {
  require before.has(array), after.id == before.id
  require catalog.has_removed(
    before.arrays,
    after.arrays,
    array.slot,
    array.serial <= before.targets.newest_serial,
  )
  require survivors_keep_contents(before, after.arrays, after.memory)
  claim every other: Handle { other == array or after.has(other) == before.has(other) }
  claim every other: Handle {
    if after.has(other) { has_only_lost_links(before, after, other, array) }
  }
}

// Each word is the same, or else it led nowhere and is now empty.
spec fn are_cleared_from(arrays: Catalog, before: [u64], after: [u64]) -> Bool {
  after.size == before.size and every i, word in after {
    word == before[i] or (word == 0 and not arrays.holds(slot_in(before[i])))
  }
}

spec fn has_cleared_in(heap: SampleHeap, pages: Memory) -> Bool {
  opaque
  every slot: Size {
    if heap.arrays.holds(slot) {
      entry = heap.arrays.entry(slot)
      samples_in(pages, entry) == samples_in(heap.memory, entry)
        and are_cleared_from(heap.arrays, heap.words(slot), words_in(pages, entry))
    }
  }
}

spec fn has_same_layout(before: SampleHeap, after: SampleHeap) -> Bool {
  after.id == before.id
    and catalog.has_same_arrays(before.arrays, after.arrays)
    and after.memory.top == before.memory.top
    and after.memory.has_pages_of(before.memory)
    and after.memory.copied_up == before.memory.copied_up
}

// At most some dead links have been emptied, and some retired groups released.
spec fn has_only_cleared(before: SampleHeap, after: SampleHeap) -> Bool {
  has_same_layout(before, after) and has_cleared_in(before, after.memory)
}

spec fn has_cleared_one(before: SampleHeap, after: SampleHeap, slot: Size, index: Int) -> Bool {
  was = before.words(slot)
  word = was.get(index) else return false
  after.arrays == before.arrays
    and has_same_layout(before, after)
    and keeps_all_arrays_but(before, after.arrays, after.memory, slot)
    and samples_in(after.memory, before.arrays.entry(slot))
      == samples_in(before.memory, before.arrays.entry(slot))
    and after.words(slot)
      == was.with_item_at(index, if before.arrays.holds(slot_in(word)) { word } else { 0 })
}

// None of an array's first `count` links is dead.
spec fn SampleHeap.has_live_links(self, slot: Int, count: Int) -> Bool {
  every i, word in @words(slot) { i >= count or word == 0 or @arrays.holds(slot_in(word)) }
}

spec fn SampleHeap.has_live_links_below(self, address: Int) -> Bool {
  opaque
  every slot: Size {
    if @arrays.holds(slot) and @arrays.entry(slot).address < address {
      @has_live_links(slot, @words(slot).size)
    }
  }
}

proof fn clearing_starts(heap: SampleHeap) {
  claim has_only_cleared(heap, heap) and heap.has_live_links_below(0)

  prove every slot: Size {
    if heap.arrays.holds(slot) { heap.arrays.entry(slot).address >= 0 }
  } by {
    catalog.entry_is_inside(heap.arrays, heap.memory.top, slot)
  }
}

proof fn link_is_cleared(
  before: SampleHeap,
  earlier: SampleHeap,
  now: SampleHeap,
  reached: Int,
  slot: Size,
  index: Int,
) {
  require earlier.arrays == before.arrays, has_only_cleared(before, earlier)
  require earlier.has_live_links_below(reached), earlier.has_live_links(slot, index)
  require has_cleared_one(earlier, now, slot, index)
  claim has_only_cleared(before, now)
  claim now.has_live_links_below(reached) and now.has_live_links(slot, index + 1)
}

proof fn clearing_advances(heap: SampleHeap, start: Int, slot: Size, reached: Int) {
  spec entry = heap.arrays.entry(slot)

  require heap.has_live_links_below(start), heap.arrays.comes_next(start, entry.address)
  require heap.arrays.holds(slot), heap.has_live_links(slot, heap.words(slot).size)
  require heap.arrays.has_no_links_in(entry.end(), reached)

  claim heap.has_live_links_below(reached)

  prove every other: Size {
    if heap.arrays.holds(other) and start <= heap.arrays.entry(other).address < reached {
      heap.has_live_links(other, heap.words(other).size)
    }
  } by {
    catalog.entries_are_apart(heap.arrays, heap.memory.top, slot, other)
  }
}

proof fn clearing_ends(searched: SampleHeap, arrays: Catalog, targets: Targets) {
  require searched.has_live_links_below(memory.max_capacity)
  require catalog.has_same_arrays(searched.arrays, arrays)
  require targets.newest_serial == searched.targets.newest_serial
  claim has_sound_links(arrays, searched.memory, targets)

  prove every slot: Size {
    if searched.arrays.holds(slot) { searched.has_live_links(slot, searched.words(slot).size) }
  } by {
    catalog.entry_is_inside(searched.arrays, searched.memory.top, slot)
  }
}

proof fn clearing_reads_the_same(before: SampleHeap, after: SampleHeap) {
  require identical(after, before) or has_only_cleared(before, after)
  claim every array: Handle { after.has(array) == before.has(array) }
  claim every array: Handle {
    if before.has(array) { reads_the_same(before, after, array) }
  } by {
    prove every i, link in after.links(array) { link == before.links(array)[i] }
  }
}

proof fn clearing_keeps_reachability(before: SampleHeap, after: SampleHeap, roots: [Handle]) {
  require identical(after, before) or has_only_cleared(before, after)
  claim every slot: Size {
    after.is_reachable(roots, slot) == before.is_reachable(roots, slot)
  }

  prove every slot: Size {
    if before.arrays.holds(slot) {
      are_cleared_from(before.arrays, before.words(slot), after.words(slot))
    }
  }

  prove every marks: List<u64> {
    after.is_closed(roots, marks) == before.is_closed(roots, marks)
  }
}

proof fn clearing_keeps_marking(
  before: SampleHeap,
  after: SampleHeap,
  roots: [Handle],
  marks: [u64],
  pending: [Size],
) {
  require identical(after, before) or has_only_cleared(before, after)
  require before.is_marking(roots, marks, pending, none)
  claim after.is_marking(roots, marks, pending, none)

  clearing_keeps_reachability(before, after, roots)
  prove every slot: Size {
    if before.arrays.holds(slot) {
      are_cleared_from(before.arrays, before.words(slot), after.words(slot))
    }
  }
}

proof fn clearing_keeps_survivors(before: Catalog, after: Catalog, marks: [u64], count: Int) {
  require catalog.has_same_arrays(before, after)
  decreases count
  claim survivors_in(after, marks, count) == survivors_in(before, marks, count)
  claim array_count(after, count) == array_count(before, count)

  if count > 0 { clearing_keeps_survivors(before, after, marks, count - 1) }
}
