// Why the catalog stays consistent, and says the same of every array, as its members are packed.

part of catalog

pub spec fn is_same_outside(before: [Member], after: [Member], first: Int, count: Int) -> Bool {
  after.size == before.size
    and every m, member in after { first <= m < first + count or member == before[m] }
}

// It's sound, and has these arrays in the same place in the list of members, and the same room.
spec fn MemberRange.is_refitted(self, was: MemberRange, all: [Member], entries: [Entry]) -> Bool {
  @first == was.first
    and @room == was.room
    and @entries(entries.size, all) == entries
    and @is_sound(entries)
}

// Any gap is just before or just after the array at `changed`.
spec fn have_gaps_only_at(entries: [Entry], changed: Int) -> Bool {
  every n in 1..entries.size {
    n == changed or n == changed + 1 or entries[n].address == entries[n - 1].end()
  }
}

// They differ at most in where their members are listed.
spec fn Group.is_repacked_from(self, all: [Member], other: Group, others: [Member]) -> Bool {
  @serial == other.serial
    and @has_same_bounds(other)
    and @room() == other.room()
    and (@contents is :narrow(_)) == (other.contents is :narrow(_))
    and (@live == 0 or @entries(all) == other.entries(others))
}

spec fn has_only_packed(before: Catalog, after: Catalog) -> Bool {
  opaque
  has_same_lists(before, after) and every index, group in after.groups {
    group.is_repacked_from(after.members, before.groups[index], before.members)
  }
}

// The groups before `start` have their members below `packed`, and the rest have them above.
spec fn Catalog.is_packed_to(self, start: Int, packed: Int) -> Bool {
  opaque
  0 <= packed <= @members.size and every index, group in @groups {
    group.live == 0
      or if @order.position(index) < start {
        group.has_members_in(0, packed)
      } else {
        group.has_members_in(packed, @members.size)
      }
  }
}

proof fn packing_starts(catalog: Catalog, top: Int) {
  require catalog.is_consistent(top)
  claim catalog.is_packed_to(0, 0) and has_only_packed(catalog, catalog)

  consistent_is_sorted(catalog, top)
}

// The members of the group at `index` now start at `packed`.
spec fn has_packed_one(
  before: Catalog,
  after: Catalog,
  index: Int,
  packed: Size,
  limit: Int,
) -> Bool {
  has_changed_one_group(before, after, index)
    and after.groups[index].live == before.groups[index].live
    and if before.groups[index].contents is :narrow(was) {
      count = before.groups[index].count()
      after.groups[index].contents == :narrow(MemberRange { ..was, first: packed })
        and limit == packed + count
        and is_same_outside(before.members, after.members, packed, count)
        and every m, member in after.members {
          if packed <= m < limit { before.members.get(m - packed + was.first) == member }
        }
    } else {
      after == before and limit == packed
    }
}

proof fn packing_advances(
  first: Catalog,
  before: Catalog,
  after: Catalog,
  top: Int,
  start: Int,
  index: Size,
  packed: Size,
  limit: Int,
) {
  require before.is_consistent(top),
    before.is_packed_to(start, packed),
    has_only_packed(first, before)
  require before.is_next(start, index), has_packed_one(before, after, index, packed, limit)
  claim after.is_consistent(top) and has_only_packed(first, after)
  claim after.is_packed_to(before.order.position(index) + 1, limit)

  consistent_is_sorted(before, top)
  unfold before.is_packed_to(start, packed)
  (was, group) = (before.groups[index], after.groups[index])
  prove group.entries(after.members) == was.entries(before.members)
  prove every other, each in after.groups {
    each.is_repacked_from(after.members, before.groups[other], before.members)
      and if each.live != 0 { after.has_sound_group(other) }
      and (each.live == 0
        or if after.precedes(index, other) {
          each.has_members_in(limit, after.members.size)
        } else {
          each.has_members_in(0, limit)
        })
  } by {
    if each.live != 0 {
      group_is_inside(before, top, other)
      groups_are_apart(before, top, index, other)
    }
  }

  prove after.is_sorted() by { unfold before.is_sorted() }
  lists_are_kept(before, after)
  sorted_is_consistent(after)
  prove after.top() == top
}

proof fn packing_ends(
  first: Catalog,
  before: Catalog,
  after: Catalog,
  top: Int,
  start: Int,
  packed: Int,
) {
  require before.is_consistent(top),
    before.is_packed_to(start, packed),
    has_only_packed(first, before)
  require before.order.has_none_in(start, before.order.end())
  require has_same_lists(before, after), after.groups == before.groups
  require after.members.is_prefix_of(before.members),
    after.members.size == min(packed, before.members.size)
  claim after.is_consistent(top) and has_only_packed(first, after)

  consistent_is_sorted(before, top)
  prove every index, group in after.groups {
    if group.live != 0 {
      group.entries(after.members) == group.entries(before.members) and after.has_sound_group(index)
    }
  }

  sorted_is_consistent(after)
}

proof fn packing_keeps_arrays(before: Catalog, after: Catalog) {
  require has_only_packed(before, after)
  claim has_same_handles(before, after) and every slot: Size { is_same_slot(before, after, slot) }
}
