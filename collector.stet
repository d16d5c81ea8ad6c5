// Marks the heap, and slides what survives toward address 0.

part of remapheap

pub type Percent = planner.Percent

// What remapping costs, and how much padding it may use.
pub type Policy = planner.Policy

// What one collection did. Each survivor was either remapped, copied or left where it was.
pub data Report {
  // This counts the edges of remapped arrays as well as the arrays that were copied whole.
  bytes_copied: Size = 0,
  pages_remapped: Size = 0,
  // All the padding in the heap afterward, including any that an earlier collection added.
  padding_bytes: Size = 0,
  arrays_remapped: Size = 0,
  arrays_copied: Size = 0,
  arrays_unmoved: Size = 0,
  arrays_freed: Size = 0,
  pages_freed: Size = 0,
}

// Frees every array that `roots` don't lead to, and compacts the rest. If a root has already been
// freed, this fails and changes nothing.
pub fn SampleHeap.collect(edit self, roots: [Handle], policy: Policy = Policy {}) -> Report
    fails Problem {
  is_marked = @mark(roots)
  var report = Report {}, plan = Planner(@memory.page_size, policy), survivors = 0

  // Going in order of address means that nothing lands on an object that has yet to move.
  for i in 0..@order.size {
    slot = @order[i]
    if is_marked[slot] {
      slide(edit @objects[slot], edit @memory, edit plan, edit report)
      @order[survivors] = slot
      survivors += 1
    } else {
      @objects[slot].serial = no_serial
      @vacant_slots.push(slot)
    }
  }

  report.arrays_freed = @order.size - survivors
  @order.truncate(survivors)

  pages_before = @memory.mapped_pages()
  @memory.shrink_to(plan.top)
  report.pages_freed = pages_before - @memory.mapped_pages()
  report.padding_bytes = plan.padding
  report
}

// Returns, for each slot, whether the roots lead to it.
fn SampleHeap.mark(self, roots: [Handle]) -> List<Bool> fails Problem {
  var is_marked = List.filled(@objects.size, false), pending = List<Size>()
  for root in roots {
    if not @has(root) { fail :freed }
    if not replace(edit is_marked[root.slot], true) { pending.push(root.slot) }
  }

  while pending.pop() is some(slot) {
    object = @objects[slot]
    for index in 0..object.link_count {
      target = @target_at(object.link_address(index)) else continue
      if not replace(edit is_marked[target], true) { pending.push(target) }
    }
  }

  is_marked
}

// Moves a survivor to the place that the plan gives it.
fn slide(edit object: Object, edit pages: Memory, edit plan: Planner, edit report: Report) {
  size = footprint(object.link_count, object.size)
  placement = plan.place(object.address, size)
  match placement.method {
    :stay => report.arrays_unmoved += 1
    :copy_bytes => {
      pages.copy_down(object.address, placement.address, size)
      report.arrays_copied += 1
      report.bytes_copied += size
    }
    :remap => {
      remapped = pages.remap_down(object.address, placement.address, size)
      report.arrays_remapped += 1
      report.pages_remapped += remapped
      report.bytes_copied += size - remapped * pages.page_size
    }
  }

  object.address = placement.address
}
