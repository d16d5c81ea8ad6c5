// Says where each array is, and how big.
//
// Most arrays are small, so up to 64 that were allocated in a row share a narrow group, where each
// needs only 8 bytes of its own. A collection marks a group in one word, and if all of the group
// survives or all of it is freed, doesn't have to look at its members. An array that's large when
// it's allocated gets a group to itself.
//
// Handles and links name an array by its slot in its group, so it can't leave when it's resized.
// If its size or its offset no longer fits those 8 bytes, the group becomes wide, which allows any.
// That's once an array grows to 4 KiB, or a push parts the group by over 512 KiB.
//
// In all, a group takes about 100 bytes. Each array in a wide group takes 32 more, or up to 64 once
// some are freed. Empty groups are used again, but aren't given back to the machine.

part blocks
part members
part runs
part walk
part proofs/blocks
part proofs/catalog
part proofs/changed_groups
part proofs/members
part proofs/removal
part proofs/runs
part proofs/walk

import ./bit_sets { BitIndex, count_below, count_of, rank }
import ./memory { ByteCount, word_size }
import ./order { Order, positions_rise }

pub const group_size = 64

// The most space that a member of a narrow group takes. Even with as much padding again, 64 of them
// span fewer words than a u16 can count.
pub const max_member_footprint = 4096 - word_size

// In memory, an object is a word for each of its links, and then `size` bytes of samples.
//
// A new array isn't cleared, since it's usually about to be written. Only its first `written`
// samples are in memory, and the rest read as zeros whatever their place holds.
pub data Object { address: ByteCount, link_count: ByteCount, size: ByteCount, written: ByteCount }

// An empty object still takes a word, so that a heap can't hold unlimited numbers of them.
pub fn footprint(link_count: Size, size: Size) -> Int {
  claim result == space_for(link_count, size)

  max(link_count * word_size + size.round_up(word_size), word_size)
}

pub fn Object.footprint(self) -> Int { footprint(@link_count, @size) }

fn Object.end(self) -> Int { @address + @footprint() }

// A small object. Its offset is in words, from its group's address.
pub data Member { offset: u16, link_count: u16, size: u16, written: u16 }

inline fn Member.object(self, group_address: ByteCount) -> Object {
  proved require group_address + @offset * word_size <= memory.max_capacity

  address = group_address + Int(@offset) * word_size
  Object { address, link_count: @link_count, size: @size, written: @written }
}

pub data Group {
  // Each group gets a new serial number, which tells it from earlier ones at the same index.
  serial: Size,
  // A bit for each slot that holds an array. A slot isn't used again until the whole group is free.
  live: u64,
  // These mean nothing once `live` is 0.
  contents: Contents,
}

// How a group describes its arrays. That goes by their past, and not by how big they are now.
// - A single group has one array that was allocated large, and may since have been trimmed.
// - A narrow group has a `Member` for each array, so they're all small.
// - A wide group has an `Object` for each bit of `live`, in order of address. Its arrays may be of
//   any size, and it never becomes narrow again.
pub type Contents = single(Object) | narrow(MemberRange) | wide(List<Object>)

// A narrow group's part of `Catalog.members`, which starts at `first` and has one for each bit of
// `live`. Their arrays lie in the `extent` bytes from `address`.
pub data MemberRange {
  first: Size,
  address: ByteCount,
  extent: ByteCount,
  // Whether there's any space between them, be it padding or what a trim, a push or a free left.
  has_gaps: Bool = false,
  // The group's last `room` slots are unused. New arrays take them whenever it's the last group.
  room: u8 where it < group_size = 0,
}

// An array's slot is its group's index times 64, plus the number of its bit.
pub data Catalog {
  groups: List<Group> = [],
  // These are in order of address. Between the groups' own, there may be some that no group has.
  members: List<Member> = [],
  // How many members have been given up since the list was last packed.
  dropped_members: Size = 0,
  // The groups that are in use, in order of address.
  order: Order = Order(),
  // The empty groups that may be used again.
  vacant_groups: List<Size> = [],
  // The empty groups that may not, since links may still hold their slots.
  retired_groups: List<Size> = [],
  last_serial: Size = 0,
}

pub fn group_of(slot: Size) -> Size { slot / group_size }

pub fn mask_of(slot: Size) -> u64 { u64(1) << (slot % group_size) }

// Adds an array that starts where the last one ends, and returns its slot.
pub inline fn Catalog.add(
  edit self,
  address: ByteCount,
  link_count: ByteCount,
  size: ByteCount,
) -> Size {
  spec added = Entry { address, link_count, size, written: 0 }
  proved require @is_consistent(address) and added.end() <= memory.max_capacity
  claim @is_consistent(added.end()) and has_added(old self, self, result, added)

  object = Object { address, link_count, size, written: 0 }
  space = object.footprint()
  if space > max_member_footprint {
    index = @add_group(:single(object))
    return index * group_size
  }

  if @order.last() is some(index) {
    proof group_is_inside(self, address, index)
    edit group = @groups[index]
    if edit group.contents is :narrow(range) and range.room > 0 and range.extent <= max_offset {
      slot = index * group_size + group_size - range.room

      // The new member has to follow the group's own. Any that lie there now were given up by a
      // free or a resize, since no later group is in use.
      @members.truncate(range.first + count_of(group.live))
      @members.push(object.member_at(range.extent))
      range.extent += space
      range.room -= 1
      group.live |= mask_of(slot)
      proof new_member_fits(old self, self, index, added)
      return slot
    }
  }

  range = MemberRange { first: @members.size, address, extent: space, room: group_size - 1 }
  index = @add_group(:narrow(range))
  @members.push(object.member_at(0))
  proof new_group_fits(old self, self, index, added)
  index * group_size
}

inline fn Catalog.add_group(edit self, take contents: Contents) -> Size {
  proved require @lists_each_group_once()
  claim has_new_group(old self, self, result) and @groups[result].contents == contents
  claim @lists_each_group_once() and @members == old @members

  @last_serial += 1
  group = Group { serial: @last_serial, live: 1, contents }
  index = @vacant_groups.pop() else @groups.size
  if index == @groups.size { @groups.push(group) } else { @groups[index] = group }
  @order.push(index)
  index
}

pub inline fn Catalog.has(self, slot: Size, serial: Size) -> Bool {
  claim result == (@holds(slot) and @serial_of(slot) == serial)

  @groups.get(group_of(slot)) is some(group)
    and group.serial == serial
    and (group.live & mask_of(slot)) != 0
}

pub inline fn Catalog.is_live(self, slot: Size) -> Bool {
  claim result == @holds(slot)

  @groups.get(group_of(slot)) is some(group) and (group.live & mask_of(slot)) != 0
}

// The array in a slot that's in use.
pub inline fn Catalog.object(self, slot: Size) -> Object {
  proved require @can_look_up(slot)
  claim result.entry() == @entry(slot)

  // The arms are tested in order, so the commonest comes first.
  group = @groups[group_of(slot)]
  match group.contents {
    :narrow(range) =>
      @members[range.first + rank(group.live, slot % group_size)].object(range.address)
    :single(object) => object
    :wide(objects) => objects[rank(group.live, slot % group_size)]
  }
}

pub inline fn Catalog.set_written(edit self, slot: Size, written: ByteCount, top: ProofOnly<Int>) {
  proved require @is_consistent(top) and @holds(slot) and written <= @entry(slot).size
  claim @is_consistent(top) and has_written(old self, self, slot, written)

  proof entry_is_inside(self, top, slot)
  edit group = @groups[group_of(slot)]
  match edit group.contents {
    :narrow(range) =>
      @members[range.first + rank(group.live, slot % group_size)].written = u16(written)
    :single(object) => object.written = written
    :wide(objects) => objects[rank(group.live, slot % group_size)].written = written
  }

  proof writing_changes_one_entry(old self, self, top, slot, written)
}

// Gives the array in a slot another size or a higher address. It mustn't reach the next array.
pub fn Catalog.set_object(edit self, slot: Size, object: Object, top: ProofOnly<Int>) {
  spec was = (old self).entry(slot)
  spec now = object.entry()
  proved require @is_consistent(top) and @can_set(slot, now)
  claim @is_consistent(top_after(top, was.end(), now.end())) and has_set(old self, self, slot, now)
  claim other_groups_have_same_bounds(old self, self, slot / group_size)

  index = group_of(slot)
  if @groups[index].contents is :narrow(range) and not range.can_hold(object) { @widen(index, top) }

  spec widened = self
  proof clear_is_kept(old self, widened, was.end(), now.end())
  proof object_has_room(self, top, slot, now)
  edit group = @groups[index]
  n = rank(group.live, slot % group_size)
  match edit group.contents {
    :single(only) => only = object
    :narrow(range) => range.set(edit @members, count_of(group.live), n, object)
    :wide(objects) => objects[n] = object
  }

  proof new_object_fits(widened, self, top, slot, object)
}

// Takes the array out of a slot. If that empties its group, the group is retired or else vacant.
pub fn Catalog.remove(edit self, slot: Size, retires: Bool, top: ProofOnly<Int>) {
  proved require @is_consistent(top) and @holds(slot)
  claim @is_consistent(@top()) and @top() <= top and has_removed(old self, self, slot, retires)

  index = group_of(slot)
  proof group_is_inside(self, top, index)
  edit group = @groups[index]
  was_member = group.contents is :narrow(_)
  if group.live == mask_of(slot) {
    group.set_live(0)
    @order.remove(index)
    if retires { @retired_groups.push(index) } else { @vacant_groups.push(index) }
    proof emptied_group_fits(old self, self, top, slot, retires)
  } else {
    group.remove(edit @members, slot % group_size)
    proof smaller_group_fits(old self, self, top, slot)
  }

  @drop_members(Int(was_member), proof_only(@top()))
}

// Says which slots still hold arrays. Nothing reads an empty group's contents, and overwriting them
// slows a collection, so if none does, this only gives back a wide group's memory.
pub inline fn Group.set_live(edit self, live: u64) {
  @live = live
  if live == 0 and edit @contents is :wide(objects) { objects = [] }
}

// Takes out one of a group's arrays, which isn't its only one.
fn Group.remove(edit self, edit all: [Member], bit: BitIndex) {
  spec entries = (old self).entries(old all)
  proved require has_bit(@live, bit) and @live != mask_of(bit)
  proved require @is_sound(entries)
    and @has_members_in(0, all.size)
    and @end() <= memory.max_capacity
  claim has_shrunk(old self, old all, self, all, bit)

  n = rank(@live, bit)
  spec rest = @live & ~mask_of(bit)
  proof unfold @is_sound(entries)
  proof bit_sets.count_without(@live, rest, bit, group_size)
  proof bit_sets.count_grows(@live, bit, group_size)
  prove rest != 0
  prove count_below(rest, group_size) > 0
  proof rest_are_laid_out(entries, n, @start(), @end())
  match edit @contents {
    :narrow(range) => range.remove(edit all, count_of(@live), n)
    :single(_) => never
    :wide(objects) => {
      objects.remove(n)
      if objects.size.is_power_of_two() { objects.shrink_to_fit() }
    }
  }

  @live &= ~mask_of(bit)
}

// Lets every empty group be used again.
pub fn Catalog.release_retired(edit self) {
  proved require @is_consistent(@top())
  claim @is_consistent(@top()) and has_same_arrays(old self, self)

  @vacant_groups.append(@retired_groups.take())
}

// Where the last array ends, or 0 if there's none.
pub fn Catalog.end(self) -> ByteCount {
  proved require @is_consistent(@top())
  claim result == @top()

  index = @order.last() else return 0
  proof group_is_listed(self, @top(), index)
  match @groups[index].contents {
    :narrow(range) => range.address + range.extent
    :single(object) => object.end()
    :wide(objects) => objects[objects.size - 1].end()
  }
}

// If the group is narrow, this makes it wide, and then no more arrays may join it.
fn Catalog.widen(edit self, index: Size, top: ProofOnly<Int>) {
  proved require @is_consistent(top) and index < @groups.size and @groups[index].live != 0
  claim @is_consistent(top) and other_groups_have_same_bounds(old self, self, index)
  claim @groups[index].contents is not :narrow(_) and has_same_handles(old self, self)
  claim every slot: Size { is_same_slot(old self, self, slot) }

  proof group_is_inside(self, top, index)
  edit group = @groups[index]
  :narrow(range) = group.contents else return
  count = count_of(group.live)
  group.contents = :wide(range.objects(count, @members))
  proof changed_group_fits(old self, self, top, index)
  proof serials_are_kept(old self, self, index)
  prove every slot: Size { is_same_slot(old self, self, slot) }
  @drop_members(count, top)
}

fn MemberRange.objects(self, count: Size, all: [Member]) -> List<Object> {
  proved require @first + count <= all.size
  proved require are_laid_out(@entries(count, all), 0, memory.max_capacity)
  claim entries_of(result) == @entries(count, all)

  List.filled_by(count, n => all[@first + n].object(@address))
}

// The claims are written in terms of these definitions, which are never compiled.

// What the catalog says of an array, whatever kind of group it's in.
pub spec data Entry { address: Int, link_count: Int, size: Int, written: Int }

pub spec fn Object.entry(self) -> Entry {
  Entry { address: @address, link_count: @link_count, size: @size, written: @written }
}

pub spec fn Member.entry(self, group_address: Int) -> Entry {
  address = group_address + @offset * word_size
  Entry { address, link_count: @link_count, size: @size, written: @written }
}

pub spec fn space_for(link_count: Int, size: Int) -> Int {
  opaque

  claim result % word_size == 0 and result >= max(link_count * word_size + size, word_size)

  max(link_count + (max(size, 0) + word_size - 1) / word_size, 1) * word_size
}

pub spec fn Entry.space(self) -> Int { space_for(@link_count, @size) }

pub spec fn Entry.end(self) -> Int { @address + @space() }

pub spec fn Entry.is_within(self, start: Int, end: Int) -> Bool {
  start <= @address
    and @end() <= end
    and @address % word_size == 0
    and 0 <= @link_count
    and 0 <= @written <= @size
}

// Whether a slot is in use.
pub spec fn Catalog.holds(self, slot: Int) -> Bool {
  opaque

  claim if result { 0 <= slot < @groups.size * group_size }

  slot >= 0
    and @groups.get(slot / group_size) is some(group)
    and has_bit(group.live, slot % group_size)
}

pub spec fn no_entry() -> Entry { Entry { address: 0, link_count: 0, size: 0, written: 0 } }

// The array in a slot that's in use.
pub spec fn Catalog.entry(self, slot: Int) -> Entry {
  opaque
  group = @groups.get(slot / group_size) else return no_entry()
  group.entries(@members).get(count_below(group.live, slot % group_size)) else no_entry()
}

pub spec fn Catalog.serial_of(self, slot: Int) -> Size {
  opaque
  @groups.get(slot / group_size)?.serial else 0
}

// Whether a new array may yet take this slot, by joining its group.
pub spec fn Catalog.is_open(self, slot: Int) -> Bool {
  opaque
  slot >= 0
    and @groups.get(slot / group_size) is some(group)
    and slot % group_size >= group_size - group.room()
}

// Whether this slot and serial number may yet be given to a new array.
pub spec fn Catalog.is_unused(self, slot: Int, serial: Int) -> Bool {
  serial > @last_serial or (@is_open(slot) and serial == @serial_of(slot))
}

// No slot and serial number that have been used become unused, and no group is lost.
pub spec fn reopens_nothing(before: Catalog, after: Catalog) -> Bool {
  after.groups.size >= before.groups.size
    and after.last_serial >= before.last_serial
    and every slot: Size {
      if after.is_open(slot) { before.is_unused(slot, after.serial_of(slot)) }
    }
}

// The slot is empty, and `add` won't fill it until `release_retired` or a collection allows that.
pub spec fn Catalog.is_dead(self, slot: Int) -> Bool {
  opaque

  claim if result { not @holds(slot) and 0 <= slot < @groups.size * group_size }

  slot >= 0
    and not @holds(slot)
    and slot < @groups.size * group_size
    and not @is_open(slot)
    and not @vacant_groups.has(slot / group_size)
}

pub spec fn keeps_dead_slots(before: Catalog, after: Catalog) -> Bool {
  every slot: Size {
    if before.is_dead(slot) {
      after.is_dead(slot) and after.serial_of(slot) == before.serial_of(slot)
    }
  }
}

pub spec fn Catalog.top(self) -> Int { end_of_groups(@groups, @order.indexes, @order.size) }

// The groups lie one after another, and so do the arrays in each. The last ends at `top`.
pub spec fn Catalog.is_consistent(self, top: Int) -> Bool {
  opaque

  claim if result {
    @lists_each_group_once() and top % word_size == 0 and top == @top()
  }

  top % word_size == 0
    and top <= memory.max_capacity
    and @lists_each_group_once()
    and are_in_order(@groups, @order.indexes, @order.size, @members.size, top)
    and end_of_groups(@groups, @order.indexes, @order.size) == top
    and (every group in @groups {
      0 < group.serial <= @last_serial
        and (group.live == 0 or group.is_sound(group.entries(@members)))
    })
}

// There's one more array, under a slot and serial number that no array has had.
pub spec fn has_added(before: Catalog, after: Catalog, slot: Int, added: Entry) -> Bool {
  not before.holds(slot)
    and after.holds(slot)
    and after.entry(slot) == added
    and before.is_unused(slot, after.serial_of(slot))
    and reopens_nothing(before, after)
    and keeps_dead_slots(before, after)
    and every other: Size { other == slot or is_same_slot(before, after, other) }
}

pub spec fn has_written(before: Catalog, after: Catalog, slot: Int, written: Int) -> Bool {
  after.holds(slot)
    and after.entry(slot) == Entry { ..before.entry(slot), written }
    and after.serial_of(slot) == before.serial_of(slot)
    and after.last_serial == before.last_serial
    and reopens_nothing(before, after)
    and keeps_dead_slots(before, after)
    and every other: Size { other == slot or is_same_slot(before, after, other) }
}

// Just that array is gone. Unless it `retires`, its group's slots may be used again.
pub spec fn has_removed(before: Catalog, after: Catalog, slot: Int, retires: Bool) -> Bool {
  not after.holds(slot)
    and (after.is_dead(slot) or not retires)
    and after.last_serial == before.last_serial
    and reopens_nothing(before, after)
    and every other: Size {
      (other == slot or is_same_slot(before, after, other))
        and after.serial_of(other) == before.serial_of(other)
        and if before.is_dead(other)
            and (retires or before.serial_of(other) != before.serial_of(slot)) {
              after.is_dead(other)
            }
    }
}

// They differ at most in which empty groups may be used again.
pub spec fn has_same_arrays(before: Catalog, after: Catalog) -> Bool {
  after == Catalog {
    ..before,
    vacant_groups: after.vacant_groups,
    retired_groups: after.retired_groups,
  } and every slot: Size { is_same_slot(before, after, slot) }
}

// The space that's taken by the array that starts at an address, or 0 if none does.
pub spec fn Catalog.space_at(self, address: Int) -> Int {
  opaque

  claim result >= 0

  if @slot_starting_at(address, @groups.size * group_size) is some(slot) {
    @entry(slot).space()
  } else {
    0
  }
}

spec fn Catalog.slot_starting_at(self, address: Int, limit: Int) -> Int? {
  decreases limit
  claim if result is some(slot) {
    @holds(slot) and @entry(slot).address == address
  } else {
    every slot in 0..limit { not @holds(slot) or @entry(slot).address != address }
  }

  if limit <= 0 { return none }
  if @holds(limit - 1) and @entry(limit - 1).address == address { return limit - 1 }
  @slot_starting_at(address, limit - 1)
}

// No array starts in this range.
pub spec fn Catalog.is_clear(self, start: Int, end: Int) -> Bool {
  opaque

  claim result or start < end

  every slot: Size { not (@holds(slot) and start <= @entry(slot).address < end) }
}

// The array would start no lower, and wouldn't reach the next.
pub spec fn Catalog.can_set(self, slot: Int, now: Entry) -> Bool {
  @holds(slot)
    and now.is_within(@entry(slot).address, memory.max_capacity)
    and @is_clear(@entry(slot).end(), now.end())
}

// Where the last array ends, once what ended at `old_end` ends at `end`.
pub spec fn top_after(top: Int, old_end: Int, end: Int) -> Int {
  if old_end == top { end } else { top }
}

pub spec fn has_set(before: Catalog, after: Catalog, slot: Int, now: Entry) -> Bool {
  has_same_handles(before, after) and every other: Size {
    if before.holds(other) {
      after.entry(other) == if other == slot { now } else { before.entry(other) }
    }
  }
}

// The same handles find an array, and none that's been used becomes unused.
pub spec fn has_same_handles(before: Catalog, after: Catalog) -> Bool {
  after.last_serial == before.last_serial
    and reopens_nothing(before, after)
    and keeps_dead_slots(before, after)
    and every slot: Size {
      after.holds(slot) == before.holds(slot) and after.serial_of(slot) == before.serial_of(slot)
    }
}

pub spec fn is_same_slot(before: Catalog, after: Catalog, slot: Int) -> Bool {
  after.holds(slot) == before.holds(slot)
    and if before.holds(slot) {
      after.entry(slot) == before.entry(slot) and after.serial_of(slot) == before.serial_of(slot)
    }
}
