// Marks the heap, and slides what survives toward address 0.

part of remapheap

// A whole number from 0 to 100.
pub type Percent = planner.Percent

// What remapping costs, and how much padding it may use.
pub type Policy = planner.Policy

// What one collection did. Each survivor was either remapped, copied or left where it was.
pub data Report {
  // This counts the edges of remapped arrays as well as the arrays that were copied whole.
  bytes_copied: Size = 0,
  pages_remapped: Size = 0,
  // All the padding in the heap afterward, including any that an earlier collection added.
  padding_bytes: Size = 0,
  arrays_remapped: Size = 0,
  arrays_copied: Size = 0,
  arrays_unmoved: Size = 0,
  arrays_freed: Size = 0,
  pages_freed: Size = 0,
}

// Frees every array that `roots` don't lead to, and compacts the rest. If a root has already been
// freed, this fails and changes nothing.
pub fn SampleHeap.collect(edit self, roots: [Handle], policy: Policy = Policy {}) -> Report
    fails Problem {
  claim fails == roots.any(root => not (old self).has(root))
  claim if fails { identical(self, old self) } else { roots.all(root => @has(root)) }
  claim @memory.top <= old @memory.top

  // The padding as a whole fits the allowance.
  claim if succeeds {
    result.padding_bytes * 100 <= (@memory.top - result.padding_bytes) * policy.padding_percent
      and if policy.max_total_padding is some(limit) { result.padding_bytes <= limit }
  }

  // Nothing that a survivor linked to is freed.
  claim every slot, object in @objects {
    every target, was in old @objects {
      if object.serial != no_serial and (old self).links_to(slot, target) {
        @objects[target].serial == was.serial
      }
    }
  }

  // Every surviving sample reads the same afterward.
  claim every array: Handle {
    if @has(array) {
      (old self).has(array)
        and @objects[array.slot].size == (old @objects)[array.slot].size
        and every offset in 0..@objects[array.slot].size {
          @sample(array, offset) == (old self).sample(array, offset)
        }
    }
  }

  is_marked = @mark(roots)
  var report = Report {}, plan = Planner(@memory.page_size, policy), survivors = 0

  // Going in order of address means that nothing lands on an object that has yet to move.
  spec before = self
  for i in 0..@order.size {
    invariant 0 <= survivors <= i and @order.size == before.order.size
    invariant @memory.top == before.memory.top and plan.top <= @memory.top
    invariant @memory.page_size == plan.page_size and plan.policy == policy

    // What's still to come is untouched.
    invariant every k in i..@order.size {
      @order[k] == before.order[k]
        and @objects[before.order[k]] == before.objects[before.order[k]]
        and plan.top <= before.objects[before.order[k]].address
    }

    invariant if i < @order.size {
      every a in before.objects[before.order[i]].address..@memory.top {
        @memory.byte_at(a) == before.memory.byte_at(a)
      }
    }

    // What's done has arrived.
    invariant is_laid_out(@objects, @order[..survivors], plan.top)
    invariant every k in 0..survivors {
      is_marked[@order[k]]
        and has_arrived(before.objects[@order[k]], before.memory, @objects[@order[k]], @memory)
    }

    invariant every slot, object in @objects {
      object.serial == no_serial or @order[..survivors].has(slot) or before.order[i..].has(slot)
    }

    invariant every slot, object in @objects {
      if is_marked[slot] { object.serial == before.objects[slot].serial }
    }

    invariant every slot in @vacant_slots {
      slot < @objects.size and @objects[slot].serial == no_serial
    }

    invariant every b in 0..@vacant_slots.size {
      every a in 0..b { @vacant_slots[a] != @vacant_slots[b] }
    }

    slot = @order[i]
    if is_marked[slot] {
      slide(edit @objects[slot], edit @memory, edit plan, edit report)
      @order[survivors] = slot
      survivors += 1
    } else {
      @objects[slot].serial = no_serial
      @vacant_slots.push(slot)
    }
  }

  report.arrays_freed = @order.size - survivors
  @order.truncate(survivors)

  pages_before = @memory.mapped_pages()
  @memory.shrink_to(plan.top)
  report.pages_freed = pages_before - @memory.mapped_pages()
  report.padding_bytes = plan.padding
  report
}

// Returns, for each slot, whether the roots lead to it.
fn SampleHeap.mark(self, roots: [Handle]) -> List<Bool> fails Problem {
  claim fails == roots.any(root => not @has(root))
  claim if succeeds {
    result.size == @objects.size and roots.all(root => result[root.slot])
  }

  claim if succeeds {
    every slot in 0..result.size {
      if result[slot] { @has_marked_targets(result, slot) }
    }
  }

  var is_marked = List.filled(@objects.size, false), pending = List<Size>()
  for root in roots {
    if not @has(root) { fail :freed }
    if not replace(edit is_marked[root.slot], true) { pending.push(root.slot) }
  }

  while pending.pop() is some(slot) {
    invariant every other in 0..is_marked.size {
      if is_marked[other] { pending.has(other) or @has_marked_targets(is_marked, other) }
    }

    object = @objects[slot]
    for index in 0..object.link_count {
      invariant every other in 0..is_marked.size {
        if is_marked[other] and other != slot {
          pending.has(other) or @has_marked_targets(is_marked, other)
        }
      }

      invariant every done in 0..index {
        every target in 0..is_marked.size {
          if @link_word(slot, done) == target + 1 { is_marked[target] }
        }
      }

      target = @target_at(object.link_address(index)) else continue
      if not replace(edit is_marked[target], true) { pending.push(target) }
    }
  }

  is_marked
}

// Moves a survivor to the place that the plan gives it.
fn slide(edit object: Object, edit pages: Memory, edit plan: Planner, edit report: Report) {
  proved require plan.top <= object.address and object.end() <= pages.top
  proved require plan.page_size == pages.page_size
  claim pages.top == old pages.top and pages.page_size == old pages.page_size
  claim plan.page_size == old plan.page_size and plan.policy == old plan.policy
  claim old plan.top <= object.address <= old object.address and plan.top == object.end()
  claim has_arrived(old object, old pages, object, pages)
  claim every a in 0..pages.top {
    old plan.top <= a < (old object).end() or pages.byte_at(a) == (old pages).byte_at(a)
  }

  size = footprint(object.link_count, object.size)
  placement = plan.place(object.address, size)
  match placement.method {
    :stay => report.arrays_unmoved += 1
    :copy_bytes => {
      pages.copy_down(object.address, placement.address, size)
      report.arrays_copied += 1
      report.bytes_copied += size
    }
    :remap => {
      remapped = pages.remap_down(object.address, placement.address, size)
      report.arrays_remapped += 1
      report.pages_remapped += remapped
      report.bytes_copied += size - remapped * pages.page_size
    }
  }

  object.address = placement.address
}

// Only the object's address has changed, and its links and samples have gone with it.
spec fn has_arrived(was: Object, before: Memory, now: Object, after: Memory) -> Bool {
  now == Object { ..was, address: now.address } and every a in now.address..now.end() {
    after.byte_at(a) == before.byte_at(a - now.address + was.address)
  }
}

// What one of an object's links holds.
spec fn SampleHeap.link_word(self, slot: Int, index: Int) -> Int {
  object = @objects.get(slot) else return 0
  @memory.word_at(object.address + index * word_size)
}

spec fn SampleHeap.links_to(self, slot: Int, target: Int) -> Bool {
  @objects.get(slot) is some(object)
    and any index in 0..object.link_count { @link_word(slot, index) == target + 1 }
}

spec fn SampleHeap.has_marked_targets(self, is_marked: [Bool], slot: Int) -> Bool {
  every target in 0..is_marked.size {
    if @links_to(slot, target) { is_marked[target] }
  }
}
