// Decides where each surviving object goes, and how it gets there.
//
// Objects slide toward address 0 and keep their order. One that's worth remapping is placed at the
// next address with the same offset within a page as it has now, and the gap before it is padding.
// Those that a growing array pushes up are placed by the same rule.

part proofs/planner

import ./catalog { Entry, are_laid_out, end_of }
import ./memory { ByteCount, PageSize, whole_pages, word_size }

pub type Percent = Int where 0 <= it <= 100

// Costs are in units of the time that it takes to copy one byte. The defaults suppose copying at
// 8 GB/s, 2 us for a system call and a TLB flush, and 32 ns for each entry in the page table.
pub data Policy {
  // What remapping costs once for each array.
  cost_per_remap: Size = 16_384,
  // What remapping costs for each of the array's whole pages.
  cost_per_page: Size = 256,
  // The most padding that an array may have, as a share of its own size.
  padding_percent: Percent = 5,
  // The most padding in the whole heap, in bytes. Arrays get it in order of address, so a tight
  // total can run out before the largest. A page for each survivor of a page or more is enough.
  // In a resize, it limits only the padding in front of the arrays that the call moves.
  max_total_padding: Size? = none,
}

pub type Method = stay | copy_bytes | remap

pub data Placement { address: ByteCount, method: Method }

// Everything below `top` has been planned, and `padding` bytes of that are padding.
pub type Planner {
  pub readonly page_size: PageSize,
  pub readonly policy: Policy,
  pub readonly top: ByteCount = 0,
  pub readonly padding: ByteCount = 0,
}
  claim @padding <= @top
  claim @padding * 100 <= (@top - @padding) * @policy.padding_percent
  claim if @policy.max_total_padding is some(limit) { @padding <= limit }

pub fn Planner.new(page_size: PageSize, policy: Policy, top: ByteCount = 0) -> Planner {
  claim result.top == top and result.padding == 0
  claim result.page_size == page_size and result.policy == policy

  Planner { page_size, policy, top }
}

// Places the object that's now at `from`. Objects have to be given in order of address.
pub fn Planner.place(edit self, from: ByteCount, size: ByteCount) -> Placement {
  require @top <= from, from + size <= memory.max_capacity

  // The spec's rule: an array keeps its offset exactly when that's both cheaper and allowed.
  spec needed = (from - old @top) % (old @page_size)
  spec is_chosen = remap_cost(old @policy, old @page_size, from, size) < size
    and is_allowed(old @policy, needed, size, old @padding)

  claim result.address == old @top + if is_chosen { needed } else { 0 }
  claim (result.method == :stay) == (result.address == from)
  claim (result.method == :remap) == (is_chosen and result.address != from)

  // An object never lands on one that was placed before it, or on one that has yet to move.
  claim old @top <= result.address <= from
  claim if result.method == :remap { result.address % @page_size == from % @page_size }

  // Padding never takes up a page by itself, and all of it is counted.
  claim result.address - old @top < @page_size
  claim @padding == old @padding + result.address - old @top
  claim @top == result.address + size
  claim @page_size == old @page_size and @policy == old @policy

  @advance(from, size, @padding_to_remap(from, size))
}

// Whether any object of up to `size` bytes could be cheaper to remap than to copy.
pub fn Planner.may_remap(self, size: ByteCount) -> Bool {
  claim result or is_never_cheaper(@policy, @page_size, size)

  @is_cheaper_to_remap(0, size)
}

// Places objects that lie side by side at `from`, if `may_remap` has ruled out remapping them.
pub fn Planner.place_unpadded(edit self, from: ByteCount, size: ByteCount) -> ByteCount {
  require @top <= from, from + size <= memory.max_capacity
  claim result == old @top and @top == result + size and @padding == old @padding
  claim @page_size == old @page_size and @policy == old @policy

  replace(edit @top, @top + size)
}

// Places what's now at `from`, which is in the way, or returns none if it would end beyond `limit`.
// It's one object, or else a run of several that `may_remap` has ruled out remapping.
pub fn Planner.place_higher(
  edit self,
  from: ByteCount,
  size: ByteCount,
  is_run: Bool,
  limit: ByteCount,
) -> Placement? {
  require from < @top, from + size <= memory.max_capacity

  // The spec's rule again, where the next address with the same offset is above the old one.
  spec needed = (from - old @top).floor_mod(old @page_size)
  spec is_chosen = not is_run
    and remap_cost(old @policy, old @page_size, from, size) < size
    and is_allowed(old @policy, needed, size, old @padding)
  spec planned = old @top + if is_chosen { needed } else { 0 }

  claim (result is none) == (planned + size > limit)
  claim if result is some(placement) {
    placement.address == planned
      and (placement.method == :remap) == is_chosen
      and @padding == old @padding + planned - old @top
      and @top == planned + size
  }

  claim @page_size == old @page_size and @policy == old @policy

  padding = if is_run { none } else { @padding_to_remap(from, size) }
  if @top + (padding else 0) + size > limit { return none }
  @advance(from, size, padding)
}

// The padding that lets an object keep its offset within a page, or none if it's to be copied.
inline fn Planner.padding_to_remap(self, from: ByteCount, size: ByteCount) -> ByteCount? {
  proof mask_is_remainder(from - @top, @page_size)
  padding = (from - @top) & (@page_size - 1)
  if @is_cheaper_to_remap(from, size) and @can_spend(padding, size) { padding } else { none }
}

// Gives an object the next address. `padding` is what `padding_to_remap` has decided for it.
inline fn Planner.advance(
  edit self,
  from: ByteCount,
  size: ByteCount,
  padding: ByteCount?,
) -> Placement {
  spec spent = padding else 0
  proved require @can_spend(spent, size) and @top + spent + size <= memory.max_capacity

  address = @top + (padding else 0)
  @padding += address - @top
  @top = address + size

  method: Method = if address == from {
    :stay
  } else if padding is none {
    :copy_bytes
  } else {
    :remap
  }

  Placement { address, method }
}

// The edges are copied either way, so this weighs only the whole pages.
fn Planner.is_cheaper_to_remap(self, from: ByteCount, size: ByteCount) -> Bool {
  claim result == (remap_cost(@policy, @page_size, from, size) < size)

  if size < @page_size or @policy.cost_per_page >= @page_size { return false }
  pages = (from + size) / @page_size - from.ceil_div(@page_size)
  prove pages == whole_pages(@page_size, from, size)
  pages * (@page_size - @policy.cost_per_page) > @policy.cost_per_remap
}

fn Planner.can_spend(self, padding: ByteCount, size: ByteCount) -> Bool {
  if @policy.max_total_padding is some(limit) and @padding + padding > limit { return false }
  padding * 100 <= size * @policy.padding_percent
}

// The claims above are written in terms of these definitions, which are never compiled.

// What it costs to remap an object's whole pages and copy the rest. Copying it all costs its size.
spec fn remap_cost(policy: Policy, page_size: PageSize, from: Int, size: Int) -> Int {
  pages = whole_pages(page_size, from, size)
  edges = size - pages * page_size
  policy.cost_per_remap + pages * policy.cost_per_page + edges
}

spec fn is_allowed(policy: Policy, padding: Int, size: Int, already_spent: Int) -> Bool {
  padding <= size * policy.padding_percent / 100
    and if policy.max_total_padding is some(limit) { already_spent + padding <= limit }
}

// No object of up to `size` bytes is cheaper to remap than to copy, wherever it is in its page.
pub spec fn is_never_cheaper(policy: Policy, page_size: PageSize, size: Int) -> Bool {
  every from in 0..page_size {
    every smaller in 0..=size { remap_cost(policy, page_size, from, smaller) >= smaller }
  }
}

// A whole collection, worked out plainly. `survivors` are in order of address.
pub spec data Plan { page_size: PageSize, policy: Policy, survivors: List<Entry> }

// What it has taken to place some survivors.
pub spec data Tally {
  top: Int = 0,
  padding: Int = 0,
  bytes_copied: Int = 0,
  pages_remapped: Int = 0,
  arrays_remapped: Int = 0,
  arrays_copied: Int = 0,
  arrays_unmoved: Int = 0,
}

// The spec's rule for one array: it's remapped only if that's cheaper and its padding is allowed.
pub spec fn Plan.step(self, tally: Tally, from: Int, size: Int) -> Tally {
  opaque
  needed = (from - tally.top) % @page_size
  is_chosen = remap_cost(@policy, @page_size, from, size) < size
    and is_allowed(@policy, needed, size, tally.padding)

  padding = if is_chosen { needed } else { 0 }
  var next = Tally { ..tally, top: tally.top + padding + size, padding: tally.padding + padding }
  if tally.top + padding == from {
    next.arrays_unmoved += 1
  } else if is_chosen {
    pages = whole_pages(@page_size, from, size)
    next.arrays_remapped += 1
    next.pages_remapped += pages
    next.bytes_copied += size - pages * @page_size
  } else {
    next.arrays_copied += 1
    next.bytes_copied += size
  }

  next
}

// The same rule, for an array that starts below `top` and so has to move up.
pub spec fn Tally.with_pushed(
  self,
  page_size: PageSize,
  policy: Policy,
  from: Int,
  size: Int,
) -> Tally {
  needed = (from - @top).floor_mod(page_size)
  if remap_cost(policy, page_size, from, size) < size
      and is_allowed(policy, needed, size, @padding) {
    return @with_remapped(page_size, from, size, needed)
  }

  @with_copied(size, 1)
}

pub spec fn Tally.with_remapped(
  self,
  page_size: PageSize,
  from: Int,
  size: Int,
  padding: Int,
) -> Tally {
  pages = whole_pages(page_size, from, size)
  Tally {
    ..self,
    top: @top + padding + size,
    padding: @padding + padding,
    arrays_remapped: @arrays_remapped + 1,
    pages_remapped: @pages_remapped + pages,
    bytes_copied: @bytes_copied + size - pages * page_size,
  }
}

pub spec fn Tally.with_copied(self, size: Int, count: Int) -> Tally {
  Tally {
    ..self,
    top: @top + size,
    arrays_copied: @arrays_copied + count,
    bytes_copied: @bytes_copied + size,
  }
}

// The tally of the first `count` survivors.
pub spec fn Plan.tally(self, count: Int) -> Tally {
  decreases count

  last = @survivors.get(count - 1) else return Tally {}
  @step(@tally(count - 1), last.address, last.space())
}

// The survivors at their new addresses.
pub spec fn Plan.placed(self) -> [Entry] {
  opaque

  claim result.size == @survivors.size

  range_list(0, @survivors.size).map(n => @placed_at(n))
}

pub spec fn Plan.placed_at(self, n: Int) -> Entry {
  survivor = @survivors.get(n) else catalog.no_entry()
  Entry { ..survivor, address: @tally(n + 1).top - survivor.space() }
}

// With a total of one page for each survivor that takes a page or more, the first `count` survivors
// are placed just as they would be with no total.
pub proof fn a_page_each_is_enough(plan: Plan, count: Int) {
  require plan.policy.max_total_padding is some(total)
    and total >= a_page_each(plan.survivors, plan.page_size)
  require 0 <= count <= plan.survivors.size
  decreases count

  spec unlimited = Plan { ..plan, policy: Policy { ..plan.policy, max_total_padding: none } }
  claim plan.tally(count) == unlimited.tally(count)
  claim plan.tally(count).padding <= a_page_each(plan.survivors[..count], plan.page_size)

  if count > 0 { a_page_each_is_enough(plan, count - 1) }
}

spec fn a_page_each(survivors: [Entry], page_size: PageSize) -> Int {
  survivors.sum(survivor => if survivor.space() >= page_size { page_size } else { 0 })
}

// Each remapped array has saved at least the time that it takes to copy a byte.
pub spec fn has_paid_off(tally: Tally, policy: Policy, page_size: Int) -> Bool {
  cost = tally.arrays_remapped * policy.cost_per_remap + tally.pages_remapped * policy.cost_per_page
  tally.pages_remapped * page_size - cost >= tally.arrays_remapped
}
