// Grows or trims an array where it stands, and pushes up the arrays in its way.

part of remapheap

// Gives an array `size` bytes of samples. It keeps its handle, address and links, and the samples
// that aren't cut off. Added samples read as zeros. Arrays in its way are pushed up, by the rule
// that `collect` uses. It never collects, and doesn't give up padding to make things fit.
pub fn SampleHeap.resize(edit self, array: Handle, size: Size, policy: Policy = Policy {}) -> Report
    fails Problem {
  object = @find(array)
  old_end = object.address + object.footprint()
  end = object.address + footprint(object.link_count, size)
  if end > @memory.capacity() { fail :out_of_memory }

  var report = Report {}
  is_last = old_end == @memory.top
  if is_last {
    report.pages_freed = set_top(edit @memory, end)
  } else if end > old_end {
    var plan = Planner(@memory.page_size, policy, top: end)
    moves = plan_moves(@arrays, array.slot, edit plan, @memory.capacity(), proof_only(@memory.top))

    // Nothing has changed yet, and from here on nothing can fail.
    if plan.top > @memory.top { _ = @memory.grow(plan.top - @memory.top) }
    report = make_moves(edit @arrays, edit @memory, moves)
    report.padding_bytes = plan.padding
  }

  // What's cut off stays in memory. It no longer counts as written, so it can't be read again.
  @arrays.set_object(
    array.slot,
    Object { ..object, size, written: min(object.written, size) },
    proof_only(if is_last { old_end } else { @memory.top }),
  )
  report
}

// Has the bytes in use end at `top`, and returns how many pages that frees.
fn set_top(edit pages: Memory, top: ByteCount) -> Size {
  require top <= pages.capacity()

  if top >= pages.top {
    _ = pages.grow(top - pages.top)
    return 0
  }

  pages_before = pages.mapped_pages()
  pages.shrink_to(top)
  pages_before - pages.mapped_pages()
}

data Move { block: Block, to: Placement }

// Finds places for the arrays above `slot` that are in the way, in order of address.
fn plan_moves(
  arrays: Catalog,
  slot: Size,
  edit plan: Planner,
  capacity: ByteCount,
  top: ProofOnly<Int>,
) -> List<Move> fails Problem {
  joins_small = not plan.may_remap(catalog.max_member_footprint)
  var moves = List<Move>(), turn: Size = arrays.find_turn(slot, top) + 1
  loop {
    spec reached = moves.last()?.block.end() else arrays.entry(slot).end()
    block = arrays.next_block(edit turn, joins_small, proof_only(reached), top) else break
    if block.address >= plan.top { break }

    to = plan.place_higher(block.address, block.size, block.is_whole_group, capacity)
      else fail :out_of_memory
    moves.push(Move { block, to })
  }

  moves
}

// Starting with the highest means that nothing lands on an array that has yet to move.
fn make_moves(edit arrays: Catalog, edit pages: Memory, moves: [Move]) -> Report {
  var report = Report {}
  for move in reverse moves {
    move_bytes(edit pages, move, edit report)
    arrays.move_block(move.block, move.to.address, proof_only(pages.top))
  }

  report
}

fn move_bytes(edit pages: Memory, move: Move, edit report: Report) {
  (from, to, size) = (move.block.address, move.to.address, move.block.size)
  if move.to.method == :remap {
    remapped = pages.remap_up(from, to, size)
    report.arrays_remapped += 1
    report.pages_remapped += remapped
    report.bytes_copied += size - remapped * pages.page_size
  } else {
    pages.copy_up(from, to, size)
    report.arrays_copied += move.block.count
    report.bytes_copied += size
  }
}
