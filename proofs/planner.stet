// Why a plan only moves arrays down, keeps them apart, and packs those that it can't remap.

part of planner

// The survivors lie one after another below `top`.
pub spec fn Plan.starts_below(self, top: Int) -> Bool {
  opaque
  are_laid_out(@survivors, 0, top)
}

pub proof fn survivor_is_placed(plan: Plan, top: Int, n: Int) {
  require plan.starts_below(top), 0 <= n < plan.survivors.size
  decreases n

  spec was = plan.survivors[n]
  spec now = plan.placed()[n]
  spec start = plan.tally(n).top
  claim was.is_within(0, top)
    and now.is_within(0, top)
    and now == Entry { ..was, address: now.address }
  claim 0 <= start <= end_of(plan.survivors, n, 0) <= was.address
  claim start <= now.address <= min(was.address, start + was.space())
  claim plan.tally(n + 1).top == now.end()

  if n > 0 { survivor_is_placed(plan, top, n - 1) }

  prove now == plan.placed_at(n)
  step_is_bounded(plan, plan.tally(n), was.address, was.space())
}

proof fn step_is_bounded(plan: Plan, tally: Tally, from: Int, size: Int) {
  require 0 <= tally.top <= from, 0 <= size, tally.top % word_size == 0, from % word_size == 0

  spec to = plan.step(tally, from, size).top - size
  claim tally.top <= to <= min(from, tally.top + size) and to % word_size == 0
}

pub proof fn placed_are_laid_out(plan: Plan, top: Int, first: Int, limit: Int) {
  require plan.starts_below(top), 0 <= first <= limit <= plan.survivors.size
  decreases limit
  claim are_laid_out(plan.placed()[first..limit], plan.tally(first).top, plan.tally(limit).top)

  if first < limit {
    placed_are_laid_out(plan, top, first, limit - 1)
    survivor_is_placed(plan, top, limit - 1)
  }
}

// These survivors are small, and no small array is worth remapping.
pub spec fn Plan.must_copy(self, first: Int, limit: Int) -> Bool {
  @never_remaps_small()
    and 0 <= first <= limit <= @survivors.size
    and every n in first..limit { @survivors[n].space() <= catalog.max_member_footprint }
}

pub spec fn Plan.never_remaps_small(self) -> Bool {
  opaque
  is_never_cheaper(@policy, @page_size, catalog.max_member_footprint)
}

// Adds `count` arrays that lie side by side at `from`, and get no padding.
pub spec fn Tally.with_run(self, from: Int, size: Int, count: Int) -> Tally {
  if from == @top {
    return Tally { ..self, top: @top + size, arrays_unmoved: @arrays_unmoved + count }
  }

  Tally {
    ..self,
    top: @top + size,
    arrays_copied: @arrays_copied + count,
    bytes_copied: @bytes_copied + size,
  }
}

proof fn small_step_is_a_run(plan: Plan, tally: Tally, from: Int, size: Int) {
  require plan.never_remaps_small(), 0 <= from, 0 <= size <= catalog.max_member_footprint
  claim plan.step(tally, from, size) == tally.with_run(from, size, 1)

  prove remap_cost(plan.policy, plan.page_size, from % plan.page_size, size) >= size
}

pub proof fn small_push_is_a_copy(
  tally: Tally,
  page_size: PageSize,
  policy: Policy,
  from: Int,
  size: Int,
) {
  require is_never_cheaper(policy, page_size, catalog.max_member_footprint)
  require 0 <= from, 0 <= size <= catalog.max_member_footprint
  claim tally.with_pushed(page_size, policy, from, size) == tally.with_copied(size, 1)

  prove remap_cost(policy, page_size, from % page_size, size) >= size
}

// This holds for a negative distance too, as in a move up.
proof fn mask_is_remainder(distance: Int, page_size: PageSize) {
  require -memory.max_capacity <= distance <= memory.max_capacity
  claim (distance & (page_size - 1)) == distance.floor_mod(page_size) by {
    cases page_size.trailing_zeros()
  }
}

pub proof fn padding_keeps_offset(page_size: PageSize, from: Int, top: Int) {
  require 0 <= from < top, from % word_size == 0

  spec to = top + (from - top).floor_mod(page_size)
  claim to % page_size == from % page_size and to % word_size == 0

  // The new address is a whole number of pages above the old one.
  pages = from / page_size - (from - top).floor_div(page_size)
  division_is_unique(to, page_size, pages, from % page_size)
}

pub proof fn small_survivor_is_packed(plan: Plan, top: Int, n: Int) {
  require plan.starts_below(top), plan.must_copy(n, n + 1)

  spec was = plan.survivors[n]
  claim plan.tally(n + 1) == plan.tally(n).with_run(was.address, was.space(), 1)
  claim plan.placed()[n] == Entry { ..was, address: plan.tally(n).top }

  small_step_is_a_run(plan, plan.tally(n), was.address, was.space())
}

// So moving a run of them as one is just what the plan would have done.
pub proof fn run_is_packed(plan: Plan, top: Int, first: Int, limit: Int) {
  require plan.starts_below(top), plan.must_copy(first, limit), first < limit
  require catalog.are_adjacent(plan.survivors, first, limit)
  decreases limit

  spec from = plan.survivors[first].address
  spec size = plan.survivors[limit - 1].end() - from
  claim plan.tally(limit) == plan.tally(first).with_run(from, size, limit - first)
  claim plan.moves_together(first, limit, from, plan.tally(first).top, size)

  small_survivor_is_packed(plan, top, limit - 1)
  if limit > first + 1 { run_is_packed(plan, top, first, limit - 1) }
}

// These survivors are in the `size` bytes at `from`, and keep their offsets there at `to`.
pub spec fn Plan.moves_together(
  self,
  first: Int,
  limit: Int,
  from: Int,
  to: Int,
  size: Int,
) -> Bool {
  0 <= first < limit <= @survivors.size and every n in first..limit {
    from <= @survivors[n].address
      and @survivors[n].end() <= from + size
      and @placed()[n].address == @survivors[n].address - from + to
  }
}

pub proof fn small_survivors_are_adjacent(plan: Plan, top: Int, first: Int, limit: Int) {
  require plan.starts_below(top), plan.must_copy(first, limit), first < limit
  decreases limit
  claim catalog.are_adjacent(plan.placed(), first, limit)
  claim plan.placed()[first].address == plan.tally(first).top
  claim plan.tally(first).top <= plan.tally(limit).top

  small_survivor_is_packed(plan, top, limit - 1)
  if limit > first + 1 { small_survivors_are_adjacent(plan, top, first, limit - 1) }
}

pub proof fn plan_ends_below(plan: Plan, top: Int) {
  require plan.starts_below(top)

  spec end = plan.tally(plan.survivors.size).top
  claim 0 <= end <= top and end % word_size == 0

  if plan.survivors.size > 0 { survivor_is_placed(plan, top, plan.survivors.size - 1) }
}

// So none of a report's counts can overflow.
pub proof fn tally_is_bounded(plan: Plan, top: Int, count: Int) {
  require plan.starts_below(top), 0 <= count <= plan.survivors.size
  decreases count

  spec tally = plan.tally(count)
  claim count <= tally.top and tally.bytes_copied <= tally.top and tally.pages_remapped <= tally.top

  if count > 0 {
    tally_is_bounded(plan, top, count - 1)
    survivor_is_placed(plan, top, count - 1)
  }
}

pub proof fn remapping_pays(plan: Plan, count: Int) {
  require 0 <= count <= plan.survivors.size
  decreases count
  claim has_paid_off(plan.tally(count), plan.policy, plan.page_size)

  if count > 0 { remapping_pays(plan, count - 1) }
}
