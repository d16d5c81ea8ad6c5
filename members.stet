// Changes the members of a narrow group, without making it wide.

part of catalog

// Packing the members is put off until it costs only this many steps for each that was dropped.
const steps_per_dropped_member = 4

// The farthest that a member can start from its group's address, in bytes.
const max_offset = Int(u16.max_value()) * word_size

fn MemberRange.can_hold(self, object: Object) -> Bool {
  object.footprint() <= max_member_footprint and object.address - @address <= max_offset
}

inline fn Object.member_at(self, offset: ByteCount) -> Member {
  proved require offset <= max_offset and @footprint() <= max_member_footprint and @written <= @size

  Member {
    offset: u16(offset / word_size),
    link_count: u16(@link_count),
    size: u16(@size),
    written: u16(@written),
  }
}

// Replaces the member that has `n` of the `count` before it.
fn MemberRange.set(edit self, edit all: [Member], count: Size, n: Size, object: Object) {
  spec entries = (old self).entries(count, old all)
  spec changed = entries.with_item_at(n, object.entry())
  proved require n < count <= all.size - @first and @is_sound(entries) and @can_hold(object)
  proved require are_laid_out(changed, @address, memory.max_capacity)
  claim @is_refitted(old self, all, changed) and is_same_outside(old all, all, @first, count)

  all[@first + n] = object.member_at(object.address - @address)
  @refit(edit all, count, n)
}

fn MemberRange.remove(edit self, edit all: [Member], count: Size, n: Size) {
  spec entries = (old self).entries(count, old all)
  proved require max(n, 1) < count <= all.size - @first and @is_sound(entries)
  proved require @address + @extent <= memory.max_capacity
  claim @is_refitted(old self, all, all_but(entries, n))
    and is_same_outside(old all, all, @first, count)

  all.copy_items(@first + n + 1, @first + n, count - n - 1)
  @refit(edit all, count - 1, n)
}

// Brings the address, the extent and `has_gaps` up to date, after a change at member `n`.
fn MemberRange.refit(edit self, edit all: [Member], count: Size, n: Size) {
  spec entries = (old self).entries(count, old all)
  proved require max(n, 1) <= count <= all.size - @first and are_small(entries)
  proved require are_laid_out(entries, @address, memory.max_capacity)
  proved require @has_gaps or have_gaps_only_at(entries, n)
  claim @is_refitted(old self, all, entries) and is_same_outside(old all, all, @first, count)

  (lowest, limit) = (all[@first].offset, @first + count)
  prove every m in @first..limit { all[m].entry(@address) == entries[m - @first] }
  prove are_laid_out(entries, entries[0].address, entries[count - 1].end())
  if lowest > 0 {
    for m in @first..limit { all[m].offset -= lowest }
    @address += Int(lowest) * word_size
  }

  prove @entries(count, all) == entries
  prove every m in @first..limit { all[m].entry(@address) == entries[m - @first] }
  @extent = all[limit - 1].end()

  // The rest of the members only need a look if the change may have closed the last gap.
  @has_gaps = has_gap_in(all, @first + max(n - 1, 0), @first + min(n + 2, count))
    or (@has_gaps and has_gap_in(all, @first, limit))
  prove @has_gaps or are_adjacent(entries, 0, entries.size)
}

fn has_gap_in(all: [Member], first: Size, limit: Size) -> Bool {
  proved require limit <= all.size
  claim result
    or every m in first + 1..limit { all[m].entry(0).address == all[m - 1].entry(0).end() }

  for m in first + 1..limit {
    if Int(all[m].offset) * word_size != all[m - 1].end() { return true }
  }

  false
}

// Where it ends, in bytes from its group's address.
fn Member.end(self) -> Int { Int(@offset) * word_size + footprint(@link_count, @size) }

// Notes that a group has given up `count` members. Those are packed away without waiting for a
// collection, since a program that frees its arrays may never collect. Packing visits every group,
// but among 34 million records, only one free in 11 million does it.
fn Catalog.drop_members(edit self, count: Size, top: ProofOnly<Int>) {
  proved require @is_consistent(top)
  claim @is_consistent(top) and has_only_packed(old self, self) and has_same_handles(old self, self)
  claim every slot: Size { is_same_slot(old self, self, slot) }

  dropped = @dropped_members + count
  if dropped * steps_per_dropped_member >= @members.size + @order.size {
    @pack_members(top)
  } else {
    @dropped_members = dropped
  }

  proof packing_keeps_arrays(old self, self)
}

fn Catalog.pack_members(edit self, top: ProofOnly<Int>) {
  proved require @is_consistent(top)
  claim @is_consistent(top) and has_only_packed(old self, self)

  var start: Size = 0, packed: Size = 0
  proof packing_starts(self, top)
  while @order.first_from(start) is some((index, position)) {
    invariant @is_consistent(top)
      and @is_packed_to(start, packed)
      and has_only_packed(old self, self)
    decreases @order.end() - start

    spec (earlier, had) = (self, packed)
    prove @groups[index].has_members_in(packed, @members.size)
    edit group = @groups[index]
    if edit group.contents is :narrow(range) {
      count = count_of(group.live)
      if range.first != packed { @members.copy_items(range.first, packed, count) }
      range.first = packed
      packed += count
    }

    proof packing_advances(old self, earlier, self, top, start, index, had, packed)
    start = position + 1
  }

  spec walked = self
  @members.truncate(packed)
  @dropped_members = 0
  proof packing_ends(old self, walked, self, top, start, packed)
}
