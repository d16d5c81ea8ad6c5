// Why a resize leaves each array where the rule on pushing says, and reading as it did.

part of remapheap

// Where the first `count` moves' arrays ended, before they moved.
spec fn reached_by(push: Push, moves: [Move], count: Int) -> Int {
  if moves.get(count - 1) is some(last) { last.block.end() } else { push.old_end }
}

spec fn has_planned_to(plan: Planner, push: Push, reached: Int) -> Bool {
  plan.page_size == push.page_size
    and plan.policy == push.policy
    and plan.top == push.tally(reached).top
    and plan.top % word_size == 0
    and plan.padding == push.tally(reached).padding
}

spec fn Move.added_to(self, tally: Tally, page_size: PageSize) -> Tally {
  if @to.method != :remap { return tally.with_copied(@block.size, @block.count()) }
  tally.with_remapped(page_size, @block.address, @block.size, @to.address - tally.top)
}

// It moves the first block from `reached` on, just as the rule does.
spec fn is_planned(push: Push, reached: Int, move: Move) -> Bool {
  opaque
  (block, to) = (move.block, move.to.address)
  push.old_end <= reached
    and push.arrays.has_block(block)
    and push.arrays.comes_next(reached, block.address)
    and block.address <= to
    and to % word_size == 0
    and (move.to.method != :remap or to % push.page_size == block.address % push.page_size)
    and push.shifts(block.address, block.end(), to - block.address)
    and push.tally(block.end()) == move.added_to(push.tally(reached), push.page_size)
    and push.tally(block.end()).top == to + block.size
    and to + block.size <= push.total().top
}

spec fn are_planned(push: Push, moves: [Move]) -> Bool {
  every i, move in moves { is_planned(push, reached_by(push, moves, i), move) }
}

spec fn SampleHeap.has_room_for(self, move: Move) -> Bool {
  (block, to) = (move.block, move.to.address)
  @arrays.can_move(block, to)
    and to + block.size <= @memory.capacity()
    and (move.to.method != :remap or to % @memory.page_size == block.address % @memory.page_size)
}

spec fn Report.has_counted(self, earlier: Report, move: Move, page_size: PageSize) -> Bool {
  sum = move.added_to(earlier.tally(0, 0), page_size)
  @tally(sum.top, sum.padding) == sum
    and @padding_bytes == earlier.padding_bytes
    and @arrays_freed == earlier.arrays_freed
}

// It has counted the arrays that started at or above `reached`.
spec fn Report.counts_from(self, push: Push, reached: Int) -> Bool {
  (rest, total) = (push.tally(reached), push.total())
  @bytes_copied == total.bytes_copied - rest.bytes_copied
    and @pages_remapped == total.pages_remapped - rest.pages_remapped
    and @arrays_remapped == total.arrays_remapped - rest.arrays_remapped
    and @arrays_copied == total.arrays_copied - rest.arrays_copied
    and @padding_bytes == total.padding
    and @arrays_unmoved == 0
    and @arrays_freed == 0
    and @work() <= 2 * (memory.max_capacity - reached)
}

proof fn move_is_counted(
  push: Push,
  top: Int,
  earlier: Report,
  report: Report,
  reached: Int,
  move: Move,
) {
  require push.arrays.is_consistent(top), is_planned(push, reached, move)
  require earlier.counts_from(push, move.block.end()),
    report.has_counted(earlier, move, push.page_size)
  claim report.counts_from(push, reached)
}

proof fn moving_keeps_contents(
  heap: SampleHeap,
  arrays: Catalog,
  pages: Memory,
  block: Block,
  to: Int,
) {
  require heap.arrays.can_move(block, to), catalog.has_moved_block(heap.arrays, arrays, block, to)
  require pages.top == max(heap.memory.top, to + block.size)
  require every a in to..to + block.size {
    pages.byte_at(a) == heap.memory.byte_at(a - to + block.address)
  }

  require every a in 0..heap.memory.top {
    block.address <= a < to + block.size or pages.byte_at(a) == heap.memory.byte_at(a)
  }

  claim keeps_all_arrays(heap, arrays, pages) and has_sound_links(arrays, pages, heap.targets)

  catalog.block_is_inside(heap.arrays, heap.memory.top, block)
  prove every slot: Size {
    if heap.arrays.holds(slot) {
      has_same_contents(heap.memory, heap.arrays.entry(slot), pages, arrays.entry(slot))
    }
  } by {
    catalog.entry_is_inside(heap.arrays, heap.memory.top, slot)
    catalog.block_splits_no_entry(heap.arrays, heap.memory.top, block, slot)

    // The block lands on no other array.
    catalog.clear_has_no_entry(heap.arrays, block.end(), to + block.size, slot)
    contents_follow_bytes(heap.memory, heap.arrays.entry(slot), pages, arrays.entry(slot))
  }

  unfold has_sound_links(heap.arrays, heap.memory, heap.targets)
}

// Where an array is, once those that started at or above `reached` have been pushed.
spec fn placed_from(push: Push, reached: Int, slot: Int) -> Entry {
  entry = push.arrays.entry(slot)
  if entry.address < reached { entry } else { push.placed(entry) }
}

spec fn is_pushed_from(push: Push, before: SampleHeap, now: SampleHeap, reached: Int) -> Bool {
  opaque

  claim if result {
    keeps_all_arrays(before, now.arrays, now.memory) and has_only_grown(before, now)
  }

  push.arrays == before.arrays
    and push.page_size == before.memory.page_size
    and has_only_grown(before, now)
    and keeps_all_arrays(before, now.arrays, now.memory)
    and catalog.has_blocks_below(push.arrays, now.arrays, reached)
    and every slot: Size {
      if push.arrays.holds(slot) { now.arrays.entry(slot) == placed_from(push, reached, slot) }
    }
}

spec fn has_only_grown(before: SampleHeap, now: SampleHeap) -> Bool {
  now.id == before.id
    and now.memory.page_size == before.memory.page_size
    and now.memory.capacity() == before.memory.capacity()
    and now.memory.top >= before.memory.top
}

proof fn pushing_starts(push: Push, heap: SampleHeap, reached: Int) {
  require push.arrays == heap.arrays,
    push.page_size == heap.memory.page_size,
    push.stops_at(reached)
  claim is_pushed_from(push, heap, heap, reached)

  prove every slot: Size {
    if push.arrays.holds(slot) { heap.arrays.entry(slot) == placed_from(push, reached, slot) }
  } by {
    catalog.entry_is_inside(heap.arrays, heap.memory.top, slot)
  }
}

proof fn nothing_is_pushed(heap: SampleHeap, push: Push) {
  require push.arrays == heap.arrays, push.page_size == heap.memory.page_size
  require push.old_end == heap.memory.top or push.end <= push.old_end <= heap.memory.top
  claim push.total() == Tally { top: push.end } and is_pushed_from(push, heap, heap, push.old_end)

  prove every slot: Size {
    if heap.arrays.holds(slot) { heap.arrays.entry(slot).address < heap.memory.top }
  } by {
    catalog.entry_is_inside(heap.arrays, heap.memory.top, slot)
  }

  pushes.rest_stay(push, push.old_end, push.end)
}

proof fn pushed_are_out_of_the_way(push: Push, before: SampleHeap, now: SampleHeap, reached: Int) {
  require is_pushed_from(push, before, now, reached), push.old_end <= reached

  spec limit = push.tally(reached).top
  claim now.arrays.is_clear(reached, limit)

  prove every slot: Size {
    if now.arrays.holds(slot) { not reached <= now.arrays.entry(slot).address < limit }
  } by {
    if push.arrays.entry(slot).address >= reached {
      pushes.placed_is_higher(push, before.memory.top, slot, reached)
    }
  }
}

proof fn move_has_room(push: Push, before: SampleHeap, now: SampleHeap, reached: Int, move: Move) {
  require is_pushed_from(push, before, now, move.block.end()), is_planned(push, reached, move)
  require push.total().top <= before.memory.capacity()
  claim now.has_room_for(move)

  pushed_are_out_of_the_way(push, before, now, move.block.end())
}

proof fn pushing_advances(
  push: Push,
  before: SampleHeap,
  earlier: SampleHeap,
  now: SampleHeap,
  reached: Int,
  move: Move,
) {
  spec (block, to) = (move.block, move.to.address)

  require is_pushed_from(push, before, earlier, block.end()), is_planned(push, reached, move)
  require catalog.has_moved_block(earlier.arrays, now.arrays, block, to)
  require catalog.has_blocks_below(earlier.arrays, now.arrays, block.address)
  require keeps_all_arrays(earlier, now.arrays, now.memory), has_only_grown(earlier, now)

  claim is_pushed_from(push, before, now, reached)

  prove keeps_all_arrays(before, now.arrays, now.memory)
  prove every slot: Size {
    if push.arrays.holds(slot) { now.arrays.entry(slot) == placed_from(push, reached, slot) }
  } by {
    if push.arrays.entry(slot).address >= block.end() {
      pushes.placed_is_higher(push, before.memory.top, slot, block.end())
    }
  }
}

proof fn pushing_leaves_room(push: Push, before: SampleHeap, now: SampleHeap) {
  require is_pushed_from(push, before, now, push.old_end)
  claim now.arrays.is_clear(push.old_end, push.end)
  claim every slot: Size {
    if before.arrays.holds(slot) {
      now.arrays.entry(slot) == push.placed(before.arrays.entry(slot))
    }
  }

  pushed_are_out_of_the_way(push, before, now, push.old_end)
}

proof fn pushed_read_the_same(before: SampleHeap, after: SampleHeap) {
  require keeps_all_arrays(before, after.arrays, after.memory), after.id == before.id
  claim every array: Handle { after.has(array) == before.has(array) }
  claim every array: Handle {
    if before.has(array) { reads_the_same(before, after, array) }
  } by {
    links_read_the_same(before, after, array)
  }
}

proof fn resizing_keeps_contents(
  heap: SampleHeap,
  arrays: Catalog,
  pages: Memory,
  slot: Size,
  now: Entry,
) {
  spec was = heap.arrays.entry(slot)

  require heap.arrays.holds(slot), catalog.has_set(heap.arrays, arrays, slot, now)
  require now == Entry { ..was, size: now.size, written: min(was.written, now.size) }
  require arrays.is_consistent(pages.top), memory.has_same_bytes(heap.memory, pages)

  claim is_resized(samples_in(heap.memory, was), samples_in(pages, now), now.size)
  claim words_in(pages, now) == heap.words(slot)
  claim keeps_all_arrays_but(heap, arrays, pages, slot)
    and has_sound_links(arrays, pages, heap.targets)

  catalog.entry_is_inside(heap.arrays, heap.memory.top, slot)
  catalog.entry_is_inside(arrays, pages.top, slot)
  prove every i, word in words_in(pages, now) {
    word == heap.words(slot)[i] and is_sound_link(heap.arrays, heap.targets, word)
  } by {
    address = was.address + i * word_size
    memory.same_bytes_same_word(heap.memory, address, pages, address)
  }

  prove every other: Size {
    if other != slot and heap.arrays.holds(other) {
      has_same_contents(heap.memory, heap.arrays.entry(other), pages, heap.arrays.entry(other))
    }
  } by {
    catalog.entry_is_inside(heap.arrays, heap.memory.top, other)
    catalog.entry_is_inside(arrays, pages.top, other)
    contents_follow_bytes(heap.memory, heap.arrays.entry(other), pages, heap.arrays.entry(other))
  }

  links_stay_sound(heap, arrays, pages, slot)
}
