// Grows or trims an array where it stands, and pushes up the arrays in its way.

part of remapheap

// Gives an array `size` bytes of samples. It keeps its handle, address and links, and the samples
// that aren't cut off. Added samples read as zeros. Arrays in its way are pushed up, by the rule
// that `collect` uses. It never collects, and doesn't give up padding to make things fit.
pub fn SampleHeap.resize(edit self, array: Handle, size: Size, policy: Policy = Policy {}) -> Report
    fails Problem {
  spec entry = (old @arrays).entry(array.slot)
  spec push = (old self).push_for(array.slot, Entry { ..entry, size }.end(), policy)
  claim never panics
  claim terminates
  claim (fails :wrong_heap) == (array.heap_id != @id)
  claim (fails :freed) == (array.heap_id == @id and not (old self).has(array))
  claim (fails :out_of_memory) == ((old self).has(array) and push.total().top > @memory.capacity())
  claim succeeds == ((old self).has(array) and push.total().top <= @memory.capacity())
  claim if fails { identical(self, old self) }

  // It changes no link, and no sample but those that it cuts off. Those that it adds are zeros.
  claim if succeeds { is_resized((old self).samples(array), @samples(array), size) }
  claim if succeeds { @has(array) and @links(array) == (old self).links(array) }
  claim has_changed_only(old self, self, array)

  // The array stays where it is, and the others go where the rule on pushing puts them.
  claim @arrays.entry(array.slot).address == entry.address
  claim every slot: Size {
    if succeeds and slot != array.slot and @arrays.holds(slot) {
      @arrays.entry(slot) == push.placed((old @arrays).entry(slot))
    }
  }

  // The report says what that took, and nothing else was copied or remapped.
  claim if succeeds { result.is_true_of_push(push, old @memory, @memory) }
  claim if succeeds {
    result.pages_freed == max((old @memory).mapped_pages() - @memory.mapped_pages(), 0)
  }

  // Trimming always works, even on a full heap, and it moves nothing and takes no room.
  claim if (old self).has(array) and size <= entry.size {
    succeeds and @used_bytes() <= (old self).used_bytes() and has_moved_nothing(old self, self)
  }

  object = @find(array)
  old_end = object.address + object.footprint()
  end = object.address + footprint(object.link_count, size)
  if end > @memory.capacity() { fail :out_of_memory }

  var report = Report {}
  if old_end < end and old_end < @memory.top {
    report = @make_room(array.slot, end, policy)
  } else {
    proof nothing_is_pushed(self, push)
  }

  spec pushed = self
  proof pushing_leaves_room(push, old self, self)
  proof pushed_read_the_same(old self, self)
  report.pages_freed = @set_size(array.slot, object, size)
  proof others_read_the_same(pushed, self, array.slot)
  proof links_read_the_same(pushed, self, array)
  report
}

// Resizes an array that has nothing in its way, and returns how many pages that frees.
fn SampleHeap.set_size(edit self, slot: Size, object: Object, size: ByteCount) -> Size {
  spec now = Entry { ..object.entry(), size, written: min(object.written, size) }
  proved require @arrays.entry(slot) == object.entry() and @arrays.can_set(slot, now)
  proved require now.end() <= @memory.capacity()
  claim catalog.has_set(old @arrays, @arrays, slot, now)
    and keeps_all_arrays_but(old self, @arrays, @memory, slot)
  claim is_resized(samples_in(old @memory, object.entry()), samples_in(@memory, now), size)
  claim @words(slot) == (old self).words(slot)
  claim @memory.top == catalog.top_after(old @memory.top, object.entry().end(), now.end())
  claim @memory.has_pages_of(old @memory) and @memory.copied_up == old @memory.copied_up
  claim result == max((old @memory).mapped_pages() - @memory.mapped_pages(), 0)

  // What's cut off stays in memory. It no longer counts as written, so it can't be read again.
  resized = Object { ..object, size, written: min(object.written, size) }
  @arrays.set_object(slot, resized, proof_only(@memory.top))

  is_last = object.address + object.footprint() == @memory.top
  pages_freed = if is_last { @memory.set_top(resized.address + resized.footprint()) } else { 0 }

  proof resizing_keeps_contents(old self, @arrays, @memory, slot, now)
  pages_freed
}

data Move { block: Block, to: Placement }

// Pushes up the arrays above `slot`, so that none of them starts below `end`.
fn SampleHeap.make_room(edit self, slot: Size, end: ByteCount, policy: Policy) -> Report
    fails Problem {
  spec push = (old self).push_for(slot, end, policy)
  proved require @arrays.holds(slot) and end % word_size == 0 and end <= @memory.capacity()
  claim succeeds == (push.total().top <= @memory.capacity())
  claim if fails { (fails :out_of_memory) and identical(self, old self) }
  claim if succeeds { is_pushed_from(push, old self, self, push.old_end) }
  claim if succeeds { result.is_true_of_push(push, old @memory, @memory) }

  // Everything is planned first, so that a push that doesn't fit changes nothing.
  var plan = Planner(@memory.page_size, policy, top: end)
  moves = @plan_moves(slot, edit plan)

  // Starting with the highest means that nothing lands on an array that has yet to move.
  var report = Report { padding_bytes: plan.padding }
  proof pushing_starts(push, self, reached_by(push, moves, moves.size))
  for i in reverse 0..moves.size {
    // The moves from `i` on have been made, and no other array has moved.
    invariant is_pushed_from(push, old self, self, reached_by(push, moves, i))
    invariant report.counts_from(push, reached_by(push, moves, i))

    spec (earlier, counted, reached) = (self, report, reached_by(push, moves, i))
    proof move_has_room(push, old self, self, reached, moves[i])
    @make_move(moves[i], edit report)
    proof pushing_advances(push, old self, earlier, self, reached, moves[i])
    proof move_is_counted(push, (old @memory).top, counted, report, reached, moves[i])
  }

  report
}

// Finds places for the arrays above `slot` that are in the way, in order of address.
fn SampleHeap.plan_moves(self, slot: Size, edit plan: Planner) -> List<Move> fails Problem {
  spec push = @push_for(slot, (old plan).top, (old plan).policy)
  proved require @arrays.holds(slot) and plan.page_size == @memory.page_size and plan.padding == 0
  proved require plan.top % word_size == 0 and plan.top <= @memory.capacity()
  claim succeeds == (push.total().top <= @memory.capacity()) and if fails { fails :out_of_memory }
  claim if succeeds {
    are_planned(push, result) and push.stops_at(reached_by(push, result, result.size))
  }

  claim if succeeds { plan.padding == push.total().padding }

  joins_small = not plan.may_remap(catalog.max_member_footprint)
  proof catalog.entry_is_inside(@arrays, @memory.top, slot)
  var moves = List<Move>(), turn: Size = @arrays.find_turn(slot, proof_only(@memory.top)) + 1
  spec var reached = push.old_end
  loop {
    invariant reached == reached_by(push, moves, moves.size)
      and push.old_end <= reached <= @memory.top
    invariant are_planned(push, moves) and moves.size <= reached and @arrays.divides(turn, reached)
    invariant has_planned_to(plan, push, reached) and plan.top <= @memory.capacity()
    decreases @memory.top - reached

    next = @arrays.next_slot(edit turn, proof_only(reached), proof_only(@memory.top))
    proof if next is none { pushes.rest_stay(push, reached, memory.max_capacity) }
    lowest = next else return moves
    first = @arrays.block_of(lowest)
    proof pushes.rest_stay(push, reached, first.address)
    if first.address >= plan.top { return moves }

    block = if joins_small {
      @arrays.run_from(lowest, first.address, edit turn, proof_only(@memory.top)) else first
    } else {
      first
    }

    proof pushes.tally_skips(push, reached, block.address, block.address)
    proof pushes.block_is_pushed(push, @memory.top, block)
    to = plan.place_higher(block.address, block.size, block.is_run(), @memory.capacity())
      else fail :out_of_memory

    proof catalog.block_is_inside(@arrays, @memory.top, block)
    proof planner.padding_keeps_offset(push.page_size, block.address, push.tally(reached).top)
    prove is_planned(push, reached, Move { block, to })
    moves.push(Move { block, to })
    spec reached = block.end()
  }
}

// Moves a block into the free space above it, and adds that to the report.
fn SampleHeap.make_move(edit self, move: Move, edit report: Report) {
  proved require @has_room_for(move) and report.can_count_more()
  claim catalog.has_moved_block(old @arrays, @arrays, move.block, move.to.address)
  claim catalog.has_blocks_below(old @arrays, @arrays, move.block.address)
  claim keeps_all_arrays(old self, @arrays, @memory) and @memory.top >= old @memory.top
  claim report.has_counted(old report, move, @memory.page_size)
  claim @memory.copied_up.bytes - report.bytes_copied
    == (old @memory).copied_up.bytes - old report.bytes_copied
  claim @memory.remapped.pages - report.pages_remapped
    == (old @memory).remapped.pages - old report.pages_remapped

  (from, to, size) = (move.block.address, move.to.address, move.block.size)
  proof catalog.block_is_inside(@arrays, @memory.top, move.block)
  @arrays.move_block(move.block, to, proof_only(@memory.top))
  if to + size > @memory.top { _ = @memory.grow(to + size - @memory.top) }

  if move.to.method == :remap {
    remapped = @memory.remap_up(from, to, size)
    report.count_remap(size, remapped, @memory.page_size)
  } else {
    @memory.copy_up(from, to, size)
    report.count_copy(size, move.block.count())
  }

  proof moving_keeps_contents(old self, @arrays, @memory, move.block, to)
}

// The claims above are written in terms of these definitions, which are never compiled.

// The push that lets the array in `slot` end at `end`.
spec fn SampleHeap.push_for(self, slot: Int, end: Int, policy: Policy) -> Push {
  old_end = @arrays.entry(slot).end()
  Push { arrays: @arrays, page_size: @memory.page_size, policy, old_end, end }
}

spec fn is_resized(before: [u8], after: [u8], size: Int) -> Bool {
  after.size == size and every i, byte in after {
    byte == if i < before.size { before[i] } else { 0 }
  }
}

spec fn has_moved_nothing(before: SampleHeap, after: SampleHeap) -> Bool {
  after.memory.table == before.memory.table and every slot: Size {
    if before.arrays.holds(slot) {
      after.arrays.entry(slot).address == before.arrays.entry(slot).address
    }
  }
}

spec fn Report.is_true_of_push(self, push: Push, before: Memory, after: Memory) -> Bool {
  @tally(push.total().top, @padding_bytes) == push.total()
    and @arrays_freed == 0
    and @counts_all_moves(before, after)
}

spec fn Report.counts_all_moves(self, before: Memory, after: Memory) -> Bool {
  @bytes_copied == after.copied_up.bytes - before.copied_up.bytes
    and @pages_remapped == after.remapped.pages - before.remapped.pages
}
