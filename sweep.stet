// Slides the survivors toward address 0, one group at a time.

part of remapheap

// How far a collection has got.
type Sweep {
  plan: Planner,
  queue: CopyQueue = CopyQueue(),
  report: Report = Report {},
  members_kept: Size = 0,
  // What it has to do, and memory as it was at the start.
  goal: ProofOnly<Plan>,
  before: ProofOnly<Memory>,
}

// Moves a survivor to the place that the plan gives it, and returns that address.
fn Sweep.slide(edit self, edit pages: Memory, from: ByteCount, size: ByteCount) -> ByteCount {
  proved require @is_on_course(pages) and @comes_next(from, size, 1)
  claim @has_advanced(old self, pages, 1) and @members_kept == old @members_kept
  claim result == @goal.placed()[(old self).done()].address

  proof sweep_is_ready(self, pages)
  placement = @plan.place(from, size)
  match placement.method {
    :stay => @report.arrays_unmoved += 1
    :copy_bytes => {
      pages.copy_down(edit @queue, from, placement.address, size)
      @report.arrays_copied += 1
      @report.bytes_copied += size
    }
    :remap => {
      remapped = pages.remap_down(edit @queue, from, placement.address, size)
      @report.arrays_remapped += 1
      @report.pages_remapped += remapped
      @report.bytes_copied += size - remapped * pages.page_size
    }
  }

  prove @tally() == @goal.step((old self).tally(), from, size) by {
    unfold @goal.step((old self).tally(), from, size)
  }

  proof sweep_advances(old self, old pages, self, pages, from, placement.address, size, 1)
  placement.address
}

// Moves `count` survivors that lie side by side, none of which is worth remapping.
inline fn Sweep.slide_run(
  edit self,
  edit pages: Memory,
  from: ByteCount,
  size: ByteCount,
  count: Size,
) {
  proved require @is_on_course(pages) and @comes_next(from, size, count)
  proved require @goal.must_copy(@done(), @done() + count)
  claim @has_advanced(old self, pages, count) and @members_kept == old @members_kept

  proof sweep_is_ready(self, pages)
  proof planner.run_is_packed(@goal, pages.top, @done(), @done() + count)
  to = @plan.place_unpadded(from, size)
  if to == from {
    @report.arrays_unmoved += count
  } else {
    pages.copy_down(edit @queue, from, to, size)
    @report.arrays_copied += count
    @report.bytes_copied += size
  }

  proof sweep_advances(old self, old pages, self, pages, from, to, size, count)
}

// Moves the `kept` ones of a group's `live` arrays, and their entries in `all`. Returns where they
// are now.
fn Sweep.slide_members(
  edit self,
  edit pages: Memory,
  edit all: [Member],
  was: Members,
  live: u64,
  kept: u64,
) -> Members {
  claim @plan.policy == old @plan.policy

  (first, count) = (@members_kept, kept.count_ones())
  @members_kept += count
  for ahead in 0..group_size by 8 { all.prefetch(was.first + 4 * group_size + ahead) }
  if was.is_padded or @plan.may_remap(catalog.max_member_footprint) {
    return @slide_singly(edit pages, edit all, was, live, kept, first)
  }

  address = @plan.top
  if kept == live {
    all.copy_items(was.first, first, count)
    @slide_run(edit pages, was.address, was.extent, count)
  } else {
    @slide_runs(edit pages, edit all, was, live, kept, first)
  }

  Members { first, address, extent: @plan.top - address }
}

// Where a run of survivors starts: its offset in words before and after the move, and how many of
// the group's survivors come before it.
data RunStart { from: u16 = 0, to: u16 = 0, rank: u16 = 0 }

// Finds the runs of survivors between the garbage, and then moves each as one.
inline fn Sweep.slide_runs(
  edit self,
  edit pages: Memory,
  edit all: [Member],
  was: Members,
  live: u64,
  kept: u64,
  first: Size,
) {
  claim @plan.policy == old @plan.policy

  var starts = [RunStart {}; group_size + 1], runs = 0, words = 0, done = 0, last_gap = -1
  var left = kept
  while left != 0 {
    member = all[was.first + rank(live, left.trailing_zeros())]
    all[first + done] = Member { ..member, offset: u16(words) }

    // Garbage is scattered at random, so this doesn't branch on it.
    gap = Int(member.offset) - words
    starts[runs] = RunStart { from: member.offset, to: u16(words), rank: u16(done) }
    runs += Int(gap != last_gap)
    last_gap = gap

    words += footprint(member.link_count, member.size) / word_size
    done += 1
    left = masks.clear_first_set_bit(left)
  }

  starts[runs] = RunStart { to: u16(words), rank: u16(done) }
  for run in 0..runs {
    (start, next) = (starts[run], starts[run + 1])
    from = was.address + Int(start.from) * word_size
    @slide_run(edit pages, from, Int(next.to - start.to) * word_size, next.rank - start.rank)
  }
}

// Asks the plan about each survivor, for when pages are so small that these may be remapped.
fn Sweep.slide_singly(
  edit self,
  edit pages: Memory,
  edit all: [Member],
  was: Members,
  live: u64,
  kept: u64,
  first: Size,
) -> Members {
  claim @plan.policy == old @plan.policy

  var address = 0, unpadded = 0, left = kept
  for done in 0..kept.count_ones() {
    member = all[was.first + rank(live, left.trailing_zeros())]
    size = footprint(member.link_count, member.size)
    to = @slide(edit pages, was.address + Int(member.offset) * word_size, size)
    if done == 0 { address = to }
    all[first + done] = Member { ..member, offset: u16((to - address) / word_size) }
    unpadded += size
    left = masks.clear_first_set_bit(left)
  }

  extent = @plan.top - address
  Members { first, address, extent, is_padded: extent > unpadded }
}
