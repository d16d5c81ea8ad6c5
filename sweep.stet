// Slides the survivors toward address 0, one group at a time.

part of remapheap

// How far a collection has got.
type Sweep {
  plan: Planner,
  queue: CopyQueue = CopyQueue(),
  report: Report = Report {},
  members_kept: Size = 0,
  // What it has to do, and memory as it was at the start.
  goal: ProofOnly<Plan>,
  before: ProofOnly<Memory>,
}

// Moves a survivor to the place that the plan gives it, and returns that address.
fn Sweep.slide(edit self, edit pages: Memory, from: ByteCount, size: ByteCount) -> ByteCount {
  proved require @is_on_course(pages) and @comes_next(from, size, 1)
  claim @has_advanced(old self, pages, 1) and @members_kept == old @members_kept
  claim result == @goal.placed()[(old self).done()].address

  proof sweep_is_ready(self, pages)
  placement = @plan.place(from, size)
  match placement.method {
    :stay => @report.arrays_unmoved += 1
    :copy_bytes => {
      pages.copy_down(edit @queue, from, placement.address, size)
      @report.arrays_copied += 1
      @report.bytes_copied += size
    }
    :remap => {
      remapped = pages.remap_down(edit @queue, from, placement.address, size)
      @report.arrays_remapped += 1
      @report.pages_remapped += remapped
      @report.bytes_copied += size - remapped * pages.page_size
    }
  }

  prove @tally() == @goal.step((old self).tally(), from, size) by {
    unfold @goal.step((old self).tally(), from, size)
  }

  proof sweep_advances(old self, old pages, self, pages, from, placement.address, size, 1)
  placement.address
}

// Moves `count` survivors that lie side by side, none of which is worth remapping.
inline fn Sweep.slide_run(
  edit self,
  edit pages: Memory,
  from: ByteCount,
  size: ByteCount,
  count: Size,
) {
  proved require @is_on_course(pages) and @comes_next(from, size, count)
  proved require @goal.must_copy(@done(), @done() + count)
  claim @has_advanced(old self, pages, count) and @members_kept == old @members_kept

  proof sweep_is_ready(self, pages)
  proof planner.run_is_packed(@goal, pages.top, @done(), @done() + count)
  to = @plan.place_unpadded(from, size)
  if to == from {
    @report.arrays_unmoved += count
  } else {
    pages.copy_down(edit @queue, from, to, size)
    @report.arrays_copied += count
    @report.bytes_copied += size
  }

  proof sweep_advances(old self, old pages, self, pages, from, to, size, count)
}

// Moves the `kept` ones of a group's `live` arrays, and their entries in `all`. Returns where they
// are now.
fn Sweep.slide_members(
  edit self,
  edit pages: Memory,
  edit all: [Member],
  was: Members,
  live: u64,
  kept: u64,
) -> Members {
  spec start = (old self).done()
  spec kept_count = count_below(kept, group_size)
  proved require @is_on_course(pages) and @members_kept <= was.first
  proved require come_from(@goal.survivors, @done(), all, was, live, kept)
  claim @has_advanced(old self, pages, kept_count)
  claim result.first == old @members_kept and @members_kept == result.first + kept_count
  claim is_same_outside(old all, all, result.first, kept_count)
  claim describes(result, all, @goal, start, kept_count)

  proof group_comes_next(@goal.survivors, @done(), all, was, live, kept)
  (first, count) = (@members_kept, count_of(kept))
  @members_kept += count
  for ahead in 0..group_size by 8 { all.prefetch(was.first + 4 * group_size + ahead) }
  if was.is_padded or @plan.may_remap(catalog.max_member_footprint) {
    return @slide_singly(edit pages, edit all, was, live, kept, first)
  }

  prove @goal.never_remaps_small()
  proof planner.small_survivors_are_adjacent(@goal, pages.top, @done(), @done() + count)
  address = @plan.top
  if kept == live {
    proof whole_group_is_a_run(@goal, pages.top, @done(), all, was, live)
    all.copy_items(was.first, first, count)
    @slide_run(edit pages, was.address, was.extent, count)
  } else {
    @slide_runs(edit pages, edit all, was, live, kept, first)
  }

  now = Members { first, address, extent: @plan.top - address }
  proof group_is_described(now, all, @goal, pages.top, (old self).done(), count)
  now
}

// Where a run of survivors starts: its offset in words before and after the move, and how many of
// the group's survivors come before it.
data RunStart { from: u16 = 0, to: u16 = 0, rank: u16 = 0 }

// Finds the runs of survivors between the garbage, and then moves each as one.
inline fn Sweep.slide_runs(
  edit self,
  edit pages: Memory,
  edit all: [Member],
  was: Members,
  live: u64,
  kept: u64,
  first: Size,
) {
  spec count = count_below(kept, group_size)
  proved require @is_on_course(pages) and first <= was.first
  proved require come_from(@goal.survivors, @done(), all, was, live, kept)
  proved require @goal.must_copy(@done(), @done() + count)
  claim @has_advanced(old self, pages, count) and @members_kept == old @members_kept
  claim is_same_outside(old all, all, first, count)
  claim are_placed(all, first, old @plan.top, @goal, (old self).done(), count)

  var starts = [RunStart {}; group_size + 1], runs = 0, words = 0, done = 0, last_gap = -1
  var left = kept
  spec (goal, base) = (@goal, @done())
  proof bit_sets.all_is_left(kept)
  while left != 0 {
    invariant bit_sets.is_left(kept, left, done) and 0 <= runs <= done <= count
    invariant is_same_outside(old all, all, first, done)
    invariant are_placed(all, first, @plan.top, goal, base, done)
    invariant 0 <= words * word_size <= done * catalog.max_member_footprint
    invariant goal.tally(base + done).top == @plan.top + words * word_size
    invariant are_runs(starts, runs, goal, base, was.address, done)
    invariant done > 0 or last_gap == -1
    invariant done == 0
      or goal.survivors[base + done - 1].end() == was.address + (last_gap + words) * word_size

    proof next_member(goal.survivors, base, old all, was, live, kept, left, done)
    proof planner.small_survivor_is_packed(goal, pages.top, base + done)
    member = all[was.first + rank(live, masks.first_set_bit(left))]
    prove member.entry(was.address) == goal.survivors[base + done]
    all[first + done] = Member { ..member, offset: u16(words) }

    // Garbage is scattered at random, so this doesn't branch on it.
    gap = Int(member.offset) - words
    spec had = starts
    starts[runs] = RunStart { from: member.offset, to: u16(words), rank: u16(done) }
    proof runs_grow(had, starts, runs, goal, base, was.address, done, gap != last_gap)
    runs += Int(gap != last_gap)
    last_gap = gap

    words += footprint(member.link_count, member.size) / word_size
    done += 1
    left = masks.clear_first_set_bit(left)
  }

  proof bit_sets.take_first(kept, left, done)
  spec unended = starts
  starts[runs] = RunStart { to: u16(words), rank: u16(done) }
  proof runs_end(unended, starts, runs, goal, base, was.address, done)
  for run in 0..runs {
    invariant @has_advanced(old self, pages, starts[run].rank)
      and @members_kept == old @members_kept

    (start, next) = (starts[run], starts[run + 1])
    prove start.begins_run(goal, base, was.address, next.rank)
      and next.is_planned(goal, base)
      and next.rank <= done
    proof planner.run_is_packed(goal, pages.top, base + start.rank, base + next.rank)
    from = was.address + Int(start.from) * word_size
    @slide_run(edit pages, from, Int(next.to - start.to) * word_size, next.rank - start.rank)
  }
}

// Asks the plan about each survivor, for when pages are so small that these may be remapped.
fn Sweep.slide_singly(
  edit self,
  edit pages: Memory,
  edit all: [Member],
  was: Members,
  live: u64,
  kept: u64,
  first: Size,
) -> Members {
  spec count = count_below(kept, group_size)
  proved require @is_on_course(pages) and first <= was.first
  proved require come_from(@goal.survivors, @done(), all, was, live, kept)
  claim @has_advanced(old self, pages, count) and @members_kept == old @members_kept
  claim result.first == first and is_same_outside(old all, all, first, count)
  claim describes(result, all, @goal, (old self).done(), count)

  var address = 0, unpadded = 0, left = kept
  spec (goal, base) = (@goal, @done())
  proof group_comes_next(goal.survivors, base, all, was, live, kept)
  proof bit_sets.all_is_left(kept)
  for done in 0..count_of(kept) {
    invariant bit_sets.is_left(kept, left, done)
    invariant @has_advanced(old self, pages, done) and @members_kept == old @members_kept
    invariant is_same_outside(old all, all, first, done)
    invariant are_placed(all, first, address, goal, base, done)
    invariant 0 <= unpadded <= done * catalog.max_member_footprint
    invariant if done > 0 {
      0 <= address
        and address % word_size == 0
        and address == goal.placed()[base].address
        and unpadded <= @plan.top - address <= 2 * unpadded
        and (unpadded < @plan.top - address
          or catalog.are_adjacent(goal.placed(), base, base + done))
    }

    proof next_member(goal.survivors, base, old all, was, live, kept, left, done)
    proof planner.survivor_is_placed(goal, pages.top, base + done)
    proof if done > 0 { planner.survivor_is_placed(goal, pages.top, base + done - 1) }
    member = all[was.first + rank(live, masks.first_set_bit(left))]
    prove member.entry(was.address) == goal.survivors[base + done]
    size = footprint(member.link_count, member.size)
    to = @slide(edit pages, was.address + Int(member.offset) * word_size, size)
    if done == 0 { address = to }
    all[first + done] = Member { ..member, offset: u16((to - address) / word_size) }
    unpadded += size
    left = masks.clear_first_set_bit(left)
  }

  extent = @plan.top - address
  now = Members { first, address, extent, is_padded: extent > unpadded }
  proof group_is_described(now, all, goal, pages.top, base, count)
  now
}
