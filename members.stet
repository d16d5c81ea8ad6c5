// Changes the members of a group of small arrays, without making it wide.

part of catalog

// Packing the members is put off until it costs only this many steps for each that was dropped.
const steps_per_dropped_member = 4

// The farthest that a member can start from its group's address, in bytes.
const max_offset = Int(u16.max_value()) * word_size

fn Members.can_hold(self, object: Object) -> Bool {
  object.footprint() <= max_member_footprint and object.address - @address <= max_offset
}

inline fn Object.member_at(self, offset: ByteCount) -> Member {
  proved require offset <= max_offset and @footprint() <= max_member_footprint and @written <= @size

  Member {
    offset: u16(offset / word_size),
    link_count: u16(@link_count),
    size: u16(@size),
    written: u16(@written),
  }
}

// Replaces the member that has `n` of the `count` before it.
fn Members.set(edit self, edit all: [Member], count: Size, n: Size, object: Object) {
  all[@first + n] = object.member_at(object.address - @address)
  @refit(edit all, count, n)
}

fn Members.remove(edit self, edit all: [Member], count: Size, n: Size) {
  all.copy_items(@first + n + 1, @first + n, count - n - 1)
  @refit(edit all, count - 1, n)
}

// Brings the address, the extent and `is_padded` up to date, after a change at member `n`.
fn Members.refit(edit self, edit all: [Member], count: Size, n: Size) {
  (lowest, limit) = (all[@first].offset, @first + count)
  if lowest > 0 {
    for m in @first..limit { all[m].offset -= lowest }
    @address += Int(lowest) * word_size
  }

  @extent = all[limit - 1].end()

  // The rest of the members only need a look if the change may have closed the last gap.
  @is_padded = has_gaps(all, @first + max(n - 1, 0), @first + min(n + 2, count))
    or (@is_padded and has_gaps(all, @first, limit))
}

fn has_gaps(all: [Member], first: Size, limit: Size) -> Bool {
  for m in first + 1..limit {
    if Int(all[m].offset) * word_size != all[m - 1].end() { return true }
  }

  false
}

// Where it ends, in bytes from its group's address.
fn Member.end(self) -> Int { Int(@offset) * word_size + footprint(@link_count, @size) }

// Notes that a group has given up `count` members. Those are packed away without waiting for a
// collection, since a program that frees its arrays may never collect.
fn Catalog.drop_members(edit self, count: Size) {
  dropped = @dropped_members + count
  if dropped * steps_per_dropped_member >= @members.size + @order.size {
    @pack_members()
  } else {
    @dropped_members = dropped
  }
}

fn Catalog.pack_members(edit self) {
  var start = 0, packed = 0
  while @order.first_from(start) is some((index, position)) {
    edit group = @groups[index]
    if edit group.contents is :small(members) {
      count = count_of(group.live)
      if members.first != packed { @members.copy_items(members.first, packed, count) }
      members.first = packed
      packed += count
    }

    start = position + 1
  }

  @members.truncate(packed)
  @dropped_members = 0
}
