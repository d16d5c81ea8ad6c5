// Why each survivor's bytes arrive where the plan says, and stay there.

part of remapheap

// How many survivors have been placed.
spec fn Sweep.done(self) -> Int {
  @report.arrays_remapped + @report.arrays_copied + @report.arrays_unmoved
}

spec fn Sweep.tally(self) -> Tally { @report.tally(@plan.top, @plan.padding) }

// The first `done` survivors' bytes are in their new places, and the rest are in their old ones.
spec fn have_arrived(goal: Plan, before: Memory, bytes: [u8], done: Int) -> Bool {
  opaque
  0 <= done <= goal.survivors.size
    and (every n in 0..done {
      has_arrived(goal.survivors[n], before, goal.placed()[n], bytes)
    })
    and every a, byte in bytes {
      a < catalog.end_of(goal.survivors, done, 0) or byte == before.byte_at(a)
    }
}

spec fn has_arrived(was: Entry, before: Memory, now: Entry, bytes: [u8]) -> Bool {
  every a, byte in bytes {
    if now.address <= a < now.end() { byte == before.byte_at(a - now.address + was.address) }
  }
}

// The sweep has done just what the plan says so far, and has counted all that it did.
spec fn Sweep.is_on_course(self, pages: Memory) -> Bool {
  keeps_to(@goal, @before, @plan, @queue, pages, @tally(), @done())
}

spec fn keeps_to(
  goal: Plan,
  before: Memory,
  plan: Planner,
  queue: CopyQueue,
  pages: Memory,
  tally: Tally,
  done: Int,
) -> Bool {
  opaque

  claim if result { goal.starts_below(pages.top) and pages.top == before.top }
  claim if result { tally == goal.tally(done) and done <= goal.survivors.size }
  claim if result {
    plan.policy == goal.policy and plan.page_size == goal.page_size
  }

  goal.starts_below(pages.top)
    and pages.top == before.top
    and pages.capacity() == before.capacity()
    and pages.page_size == before.page_size
    and pages.page_size == goal.page_size
    and plan.page_size == goal.page_size
    and plan.policy == goal.policy
    and tally == goal.tally(done)
    and queue.added.bytes == tally.bytes_copied
    and pages.remapped.pages == before.remapped.pages + tally.pages_remapped
    and pages.is_settled_from(queue, tally.top)
    and have_arrived(goal, before, pages.after(queue), done)
}

// The next `count` survivors fill the `size` bytes at `from`.
spec fn Sweep.comes_next(self, from: Int, size: Int, count: Int) -> Bool {
  0 < count <= @goal.survivors.size - @done()
    and @goal.survivors[@done()].address == from
    and @goal.survivors[@done() + count - 1].end() == from + size
    and catalog.are_adjacent(@goal.survivors, @done(), @done() + count)
}

spec fn Sweep.has_advanced(self, earlier: Sweep, pages: Memory, count: Int) -> Bool {
  @is_on_course(pages)
    and @done() == earlier.done() + count
    and identical(@goal, earlier.goal)
    and identical(@before, earlier.before)
    and @report.arrays_freed == earlier.report.arrays_freed
}

proof fn sweep_is_ready(sweep: Sweep, pages: Memory) {
  require sweep.is_on_course(pages), sweep.done() < sweep.goal.survivors.size
  claim sweep.goal.survivors[sweep.done()].is_within(sweep.plan.top, pages.top)
  claim pages.page_size == sweep.plan.page_size
    and pages.is_settled_from(sweep.queue, sweep.plan.top)
  claim max(sweep.report.bytes_copied, sweep.report.pages_remapped) <= sweep.plan.top
  claim sweep.done() <= sweep.plan.top
  claim sweep.goal.placed()[sweep.done()] == sweep.goal.placed_at(sweep.done())

  planner.survivor_is_placed(sweep.goal, pages.top, sweep.done())
  planner.tally_is_bounded(sweep.goal, pages.top, sweep.done())
}

proof fn run_arrives(
  goal: Plan,
  before: Memory,
  had: [u8],
  bytes: [u8],
  first: Int,
  limit: Int,
  from: Int,
  to: Int,
  size: Int,
) {
  require goal.starts_below(before.top), have_arrived(goal, before, had, first)
  require goal.moves_together(first, limit, from, to, size),
    memory.is_moved(had, bytes, from, to, size)
  require goal.survivors[first].address == from, goal.survivors[limit - 1].end() == from + size
  claim have_arrived(goal, before, bytes, limit)

  planner.survivor_is_placed(goal, before.top, first)
  prove every n in 0..first {
    has_arrived(goal.survivors[n], before, goal.placed()[n], bytes)
  } by {
    planner.placed_are_laid_out(goal, before.top, 0, first)
  }
}

proof fn sweep_advances(
  earlier: Sweep,
  had: Memory,
  sweep: Sweep,
  pages: Memory,
  from: Int,
  to: Int,
  size: Int,
  count: Int,
) {
  spec goal = earlier.goal

  require earlier.is_on_course(had), earlier.comes_next(from, size, count)
  require identical(sweep.goal, earlier.goal), identical(sweep.before, earlier.before)
  require sweep.plan.policy == earlier.plan.policy, sweep.plan.page_size == earlier.plan.page_size
  require pages.top == had.top, pages.page_size == had.page_size, pages.capacity() == had.capacity()
  require sweep.done() == earlier.done() + count, sweep.tally() == goal.tally(sweep.done())
  require goal.moves_together(earlier.done(), sweep.done(), from, to, size)
  require memory.is_moved(had.after(earlier.queue), pages.after(sweep.queue), from, to, size)
  require pages.is_settled_from(sweep.queue, sweep.plan.top)
  require sweep.queue.added.bytes - earlier.queue.added.bytes
    == sweep.report.bytes_copied - earlier.report.bytes_copied

  require pages.remapped.pages - had.remapped.pages
    == sweep.report.pages_remapped - earlier.report.pages_remapped

  claim sweep.is_on_course(pages)

  run_arrives(
    goal,
    earlier.before,
    had.after(earlier.queue),
    pages.after(sweep.queue),
    earlier.done(),
    sweep.done(),
    from,
    to,
    size,
  )
}

spec fn have_same_contents(goal: Plan, before: Memory, after: Memory) -> Bool {
  opaque
  every n, was in goal.survivors { has_same_contents(before, was, after, goal.placed()[n]) }
}

proof fn contents_arrive(goal: Plan, before: Memory, bytes: [u8], after: Memory) {
  spec count = goal.survivors.size

  require goal.starts_below(before.top), have_arrived(goal, before, bytes, count)
  require after.top == goal.tally(count).top, after.top <= bytes.size
  require every a in 0..after.top { after.byte_at(a) == bytes[a] }

  claim have_same_contents(goal, before, after)

  planner.placed_are_laid_out(goal, before.top, 0, count)
  prove every n, was in goal.survivors {
    has_same_contents(before, was, after, goal.placed()[n])
  } by {
    contents_follow_bytes(before, was, after, goal.placed()[n])
  }
}
