// Marks the heap, and slides what survives toward address 0.

part of remapheap

// A whole number from 0 to 100.
pub type Percent = planner.Percent

// What remapping costs, and how much padding it may use.
pub type Policy = planner.Policy

// Frees every array that `roots` don't lead to, and compacts the rest. If a root is from another
// heap or has already been freed, this fails and changes nothing.
pub fn SampleHeap.collect(edit self, roots: [Handle], policy: Policy = Policy {}) -> Report
    fails Problem {
  claim fails == roots.any(root => not (old self).has(root))
  claim (fails :wrong_heap) == roots.any(root => root.heap_id != @id)
  claim if fails { identical(self, old self) } else { roots.all(root => @has(root)) }
  claim @memory.top <= old @memory.top

  // It always finishes, even on a full heap.
  claim never panics
  claim terminates

  // The padding as a whole fits the allowance.
  claim if succeeds { result.padding_fits(@memory.top, policy) }

  // Remapping as a whole costs less than copying the same pages would have.
  claim if succeeds {
    planner.has_paid_off(result.tally(@memory.top, result.padding_bytes), policy, @memory.page_size)
  }

  // An array survives exactly when a root leads to it, so no freed array comes back.
  claim every array: Handle {
    if succeeds {
      @has(array) == ((old self).has(array) and (old self).is_reachable(roots, array.slot))
    }
  }

  // What it frees is freed for good, so `allocate` can't hand out the same handle again.
  claim every array: Handle {
    if (old self).has(array) and not @has(array) { @has_freed(array) }
  }

  // Every survivor keeps its size, and its samples and links read the same afterward.
  claim every array: Handle {
    if @has(array) {
      (old self).has(array) and reads_the_same(old self, self, array)
    }
  }

  // Nothing that a survivor linked to is freed.
  claim every array: Handle {
    if @has(array) { @has_all((old self).links(array)) }
  }

  // Each survivor goes where the rule on remapping puts it, and the report says what that took.
  claim if succeeds { has_followed_plan(old self, self, policy, result) }
  claim if succeeds {
    result.pages_remapped == @memory.remapped.pages - (old @memory).remapped.pages
      and result.pages_freed == (old @memory).mapped_pages() - @memory.mapped_pages()
  }

  var (marks, pending) = @mark_roots(roots)

  // This saves marking from looking up each link's target.
  spec uncleared = self
  if @targets.may_be_freed { @clear_dead_links() }

  spec cleared = self
  proof clearing_starts(old self)
  proof clearing_reads_the_same(old self, cleared)
  proof clearing_keeps_reachability(old self, cleared, roots)
  proof clearing_keeps_marking(uncleared, cleared, roots, marks, pending)
  @mark_linked(edit marks, edit pending, proof_only(roots))
  proof marks_are_subsets(self, roots, marks)
  report = compact(edit @arrays, edit @memory, marks, policy)
  proof clearing_keeps_survivors(old @arrays, cleared.arrays, marks, cleared.arrays.order.size)
  spec plan = plan_for(old @arrays, @memory.page_size, marks, policy)
  proof planner.remapping_pays(plan, plan.survivors.size)
  proof survivors_keep_sound_links(cleared, roots, marks, @arrays, @memory)
  proof survivors_read_the_same(cleared, roots, marks, self)
  @give_back_marks(marks, @arrays.groups.size)
  report
}

// Frees the arrays that aren't marked, and slides the rest down.
fn compact(edit arrays: Catalog, edit pages: Memory, marks: [u64], policy: Policy) -> Report {
  spec plan = plan_for(old arrays, (old pages).page_size, marks, policy)
  proved require arrays.is_consistent(pages.top) and are_subsets(marks, arrays)
  claim arrays.is_consistent(pages.top) and live_sets(arrays) == marks
  claim has_kept_marked(old arrays, old pages, marks, arrays, pages)
  claim are_at_planned_places(old arrays, arrays, plan)
    and result.is_true_of(plan, old arrays, pages.top)
  claim pages.top <= (old pages).top and result.padding_fits(pages.top, policy)
  claim pages.page_size == (old pages).page_size and pages.capacity() == (old pages).capacity()
  claim result.pages_remapped == pages.remapped.pages - (old pages).remapped.pages
  claim result.pages_freed == (old pages).mapped_pages() - pages.mapped_pages()

  goal: ProofOnly<Plan> = proof_only(plan_for(arrays, pages.page_size, marks, policy))
  proof plan_is_laid_out(arrays, pages.top, marks, goal)
  var sweep = Sweep(pages, policy, goal)
  indexes = arrays.order.take_all()
  proof sweeping_starts(old arrays, pages.top, marks, goal, arrays)

  // Going in order of address means that nothing lands on an object that has yet to move.
  for i, index in indexes {
    invariant sweep.is_on_course(pages)
      and identical(sweep.goal, goal)
      and identical(sweep.before, old pages)
    invariant sweep.done() == survivors_in(old arrays, marks, i).size
    invariant sweep.report.arrays_freed == array_count(old arrays, i) - sweep.done()
    invariant is_swept_to(old arrays, marks, goal, arrays, i, sweep.members_kept)

    spec (earlier, members_before) = (arrays, sweep.members_kept)
    proof next_group(old arrays, pages.top, marks, goal, arrays, i, members_before)
    if indexes.get(i + 8) is some(later) { arrays.groups.prefetch(later) }
    kept = marks[index]
    sweep.slide_group(edit pages, edit arrays.members, edit arrays.groups[index], kept)
    if kept == 0 { arrays.vacant_groups.push(index) } else { arrays.order.push(index) }
    proof group_is_swept(
      old arrays,
      pages.top,
      marks,
      goal,
      earlier,
      arrays,
      i,
      members_before,
      sweep.members_kept,
    )
  }

  spec swept = arrays
  arrays.members.truncate(sweep.members_kept)
  arrays.dropped_members = 0
  proof sweeping_ends(old arrays, pages.top, marks, goal, swept, arrays, sweep.members_kept)
  report = sweep.finish(edit pages)
  proof marked_are_kept(old arrays, old pages, marks, goal, arrays, pages)
  report
}

// The claims above are written in terms of these definitions, which are never compiled.

// The plan for keeping just the arrays in `marks`.
spec fn plan_for(arrays: Catalog, page_size: PageSize, marks: [u64], policy: Policy) -> Plan {
  Plan { page_size, policy, survivors: survivors_in(arrays, marks, arrays.order.size) }
}

// The marked arrays in the first `count` groups, in order of address.
spec fn survivors_in(arrays: Catalog, marks: [u64], count: Int) -> [Entry] {
  decreases count

  index = arrays.order.indexes.get(count - 1) else return []
  group = arrays.groups.get(index) else return []
  survivors_in(arrays, marks, count - 1)
    + picked(group.entries(arrays.members), group.live, marks.get(index) else 0, group_size)
}

// There's an entry for each bit of `live`. These are the ones for the bits of `kept` below `limit`.
spec fn picked(entries: [Entry], live: u64, kept: u64, limit: Int) -> [Entry] {
  decreases limit
  claim result.size == count_below(kept, limit)

  if limit <= 0 { return [] }
  earlier = picked(entries, live, kept, limit - 1)
  if not has_bit(kept, limit - 1) { return earlier }
  earlier + [entries.get(count_below(live, limit - 1)) else catalog.no_entry()]
}

spec fn SampleHeap.has_all(self, links: [Handle?]) -> Bool {
  opaque
  every link in links {
    if link is some(target) { @has(target) }
  }
}

spec fn has_followed_plan(
  before: SampleHeap,
  after: SampleHeap,
  policy: Policy,
  report: Report,
) -> Bool {
  plan = plan_for(before.arrays, before.memory.page_size, live_sets(after.arrays), policy)
  are_at_planned_places(before.arrays, after.arrays, plan)
    and report.is_true_of(plan, before.arrays, after.memory.top)
}

spec fn are_at_planned_places(before: Catalog, after: Catalog, plan: Plan) -> Bool {
  opaque
  every slot: Size {
    if after.holds(slot) {
      any n, was in plan.survivors {
        was == before.entry(slot) and plan.placed()[n] == after.entry(slot)
      }
    }
  }
}

spec fn Report.is_true_of(self, plan: Plan, before: Catalog, top: Int) -> Bool {
  @tally(top, @padding_bytes) == plan.tally(plan.survivors.size)
    and @arrays_freed == array_count(before, before.order.size) - plan.survivors.size
}

spec fn Report.padding_fits(self, top: Int, policy: Policy) -> Bool {
  @padding_bytes * 100 <= (top - @padding_bytes) * policy.padding_percent
    and if policy.max_total_padding is some(limit) { @padding_bytes <= limit }
}

// The set of the slots that are in use.
spec fn live_sets(arrays: Catalog) -> [u64] { arrays.groups.map(group => group.live) }

// How many arrays are in the first `count` groups.
spec fn array_count(arrays: Catalog, count: Int) -> Int {
  decreases count
  claim 0 <= result <= max(count, 0) * group_size

  index = arrays.order.indexes.get(count - 1) else return 0
  array_count(arrays, count - 1) + (arrays.groups.get(index)?.count() else 0)
}
