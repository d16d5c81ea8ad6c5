// Marks the heap, and slides what survives toward address 0.

part of remapheap

// A whole number from 0 to 100.
pub type Percent = planner.Percent

// What remapping costs, and how much padding it may use.
pub type Policy = planner.Policy

// What one collection did. Each survivor was either remapped, copied or left where it was.
pub data Report {
  // This counts the edges of remapped arrays as well as the arrays that were copied whole.
  bytes_copied: Size = 0,
  pages_remapped: Size = 0,
  // All the padding in the heap afterward, including any that an earlier collection added.
  padding_bytes: Size = 0,
  arrays_remapped: Size = 0,
  arrays_copied: Size = 0,
  arrays_unmoved: Size = 0,
  arrays_freed: Size = 0,
  pages_freed: Size = 0,
}

// Frees every array that `roots` don't lead to, and compacts the rest. If a root has already been
// freed, this fails and changes nothing.
pub fn SampleHeap.collect(edit self, roots: [Handle], policy: Policy = Policy {}) -> Report
    fails Problem {
  claim fails == roots.any(root => not (old self).has(root))
  claim if fails { identical(self, old self) } else { roots.all(root => @has(root)) }
  claim @memory.top <= old @memory.top

  // The padding as a whole fits the allowance.
  claim if succeeds {
    result.padding_bytes * 100 <= (@memory.top - result.padding_bytes) * policy.padding_percent
      and if policy.max_total_padding is some(limit) { result.padding_bytes <= limit }
  }

  // Nothing that a survivor linked to is freed.
  tested claim every slot in 0..@arrays.groups.size * group_size {
    array = Handle { slot, serial: @arrays.serial_of(slot) }
    if @has(array) {
      every link in (old self).links(array) {
        if link is some(target) { @has(target) }
      }
    }
  }

  // Every surviving sample reads the same afterward.
  tested claim every slot in 0..@arrays.groups.size * group_size {
    array = Handle { slot, serial: @arrays.serial_of(slot) }
    if @has(array) {
      (old self).has(array) and reads_the_same(old self, self, array)
    }
  }

  marks = @mark(roots)
  goal: ProofOnly<Plan> = proof_only(plan_for(@arrays, @memory.page_size, marks, policy))
  var sweep = Sweep { plan: Planner(@memory.page_size, policy), goal, before: proof_only(@memory) }
  var groups_kept = 0

  // Going in order of address means that nothing lands on an object that has yet to move.
  for i in 0..@arrays.order.size {
    invariant sweep.plan.policy == policy
    invariant every root in roots { @has(root) }

    index = @arrays.order[i]
    if @arrays.order.get(i + 8) is some(later) { @arrays.groups.prefetch(later) }
    edit group = @arrays.groups[index]
    (live, kept) = (group.live, marks[index])
    sweep.report.arrays_freed += (live & ~kept).count_ones()
    group.live = kept
    if kept == 0 {
      @arrays.vacant_groups.push(index)
      continue
    }

    match edit group.contents {
      :large(object) => {
        size = footprint(object.link_count, object.size)
        object.address = sweep.slide(edit @memory, object.address, size)
      }
      :small(members) => {
        members = sweep.slide_members(edit @memory, edit @arrays.members, members, live, kept)
      }
    }

    @arrays.order[groups_kept] = index
    groups_kept += 1
  }

  @memory.finish_moves(edit sweep.queue)
  @arrays.order.truncate(groups_kept)
  @arrays.members.truncate(sweep.members_kept)
  @arrays.room = 0

  pages_before = @memory.mapped_pages()
  @memory.shrink_to(sweep.plan.top)
  pages_freed = pages_before - @memory.mapped_pages()
  Report { ..sweep.report, pages_freed, padding_bytes: sweep.plan.padding }
}

// Returns, for each group, the bits of the arrays that the roots lead to.
fn SampleHeap.mark(self, roots: [Handle]) -> List<u64> fails Problem {
  claim fails == roots.any(root => not @has(root))
  claim if succeeds {
    @are_sound_marks(roots, result) and @is_closed(roots, result)
  }

  var marks = List.filled(@arrays.groups.size, u64(0)), pending = List<Size>()
  proof marking_starts(self, roots, marks)
  for i, root in roots {
    invariant every earlier in roots[..i] { @has(earlier) and is_marked(marks, earlier.slot) }
    invariant @is_marking(roots, marks, pending, none)

    link = link_to(root.slot, @find(root))
    proof root_is_reachable(self, roots, i)
    spec (had_marks, had_pending) = (marks, pending)
    follow(link, edit marks, edit pending)
    proof marking_follows(self, roots, none, link, had_marks, had_pending, marks, pending)
  }

  while not pending.is_empty() {
    invariant every root in roots { is_marked(marks, root.slot) }
    invariant @is_marking(roots, marks, pending, none)

    proof marking_takes_last(self, roots, marks, pending)
    slot = pending.pop() else never
    object = @arrays.object(slot)
    @memory.each_word(object.address, object.link_count, (index, link) => {
      invariant every root in roots { is_marked(marks, root.slot) }
      invariant @is_marking(roots, marks, pending, slot)
      invariant @has_marked_targets(marks, slot, index)

      prove link == @words(slot)[index]
      proof target_is_reachable(self, roots, slot, index)
      spec (had_marks, had_pending) = (marks, pending)
      follow(link, edit marks, edit pending)
      proof marking_follows(self, roots, slot, link, had_marks, had_pending, marks, pending)
    })

    proof marking_finishes_array(self, roots, marks, pending, slot)
  }

  proof marking_ends(self, roots, marks, pending)
  marks
}

// Marks a link's target. If that's new and has links of its own, it's added to `pending`.
inline fn follow(link: u64, edit marks: [u64], edit pending: List<Size>) {
  proved require link == 0 or 0 <= slot_in(link) < marks.size * group_size
  claim has_followed(link, old marks, old pending, marks, pending)

  slot = target_of(link) else return
  proof marking_adds_one(marks, slot)
  edit marked = marks[group_of(slot)]
  if leads_further(link) and (marked & bit_of(slot)) == 0 { pending.push(slot) }
  marked |= bit_of(slot)
}

// The claims above are written in terms of these definitions, which are never compiled.

// A set of slots has a word for each group.
spec fn is_marked(marks: [u64], slot: Int) -> Bool {
  opaque
  slot >= 0 and marks.get(slot / group_size) is some(word) and has_bit(word, slot % group_size)
}

// The set has whatever an array's first `count` links lead to.
spec fn SampleHeap.has_marked_targets(self, marks: [u64], slot: Int, count: Int) -> Bool {
  every i, word in @words(slot) { i >= count or word == 0 or is_marked(marks, slot_in(word)) }
}

// The set has the roots, and no link leads out of it.
spec fn SampleHeap.is_closed(self, roots: [Handle], marks: [u64]) -> Bool {
  opaque
  (every root in roots { is_marked(marks, root.slot) }) and every slot: Size {
    if is_marked(marks, slot) { @has_marked_targets(marks, slot, @words(slot).size) }
  }
}

// The roots lead to an array if no such set can leave it out.
spec fn SampleHeap.is_reachable(self, roots: [Handle], slot: Int) -> Bool {
  opaque
  every marks: List<u64> {
    if @is_closed(roots, marks) { is_marked(marks, slot) }
  }
}

// The plan for keeping just the arrays in `marks`.
spec fn plan_for(arrays: Catalog, page_size: PageSize, marks: [u64], policy: Policy) -> Plan {
  Plan { page_size, policy, survivors: survivors_in(arrays, marks, arrays.order.size) }
}

// The marked arrays in the first `count` groups, in order of address.
spec fn survivors_in(arrays: Catalog, marks: [u64], count: Int) -> [Entry] {
  decreases count

  index = arrays.order.get(count - 1) else return []
  group = arrays.groups.get(index) else return []
  survivors_in(arrays, marks, count - 1)
    + picked(group.entries(arrays.members), group.live, marks.get(index) else 0, group_size)
}

// There's an entry for each bit of `live`. These are the ones for the bits of `kept` below `limit`.
spec fn picked(entries: [Entry], live: u64, kept: u64, limit: Int) -> [Entry] {
  decreases limit
  claim result.size == count_below(kept, limit)

  if limit <= 0 { return [] }
  earlier = picked(entries, live, kept, limit - 1)
  if not has_bit(kept, limit - 1) { return earlier }
  earlier + [entries.get(count_below(live, limit - 1)) else catalog.no_entry()]
}
