// Says where each array is, and how big.
//
// Most arrays are small, so up to 64 that were allocated in a row share a group, and each needs
// only 8 bytes of its own. A collection marks a group in one word, and if all of the group survives
// or all of it is freed, doesn't have to look at its members. A large array has a group to itself.
import ./memory { ByteCount, word_size }

pub const group_size = 64

// The most space that a member of a shared group takes. Even with as much padding again, 64 of them
// span fewer words than a u16 can count.
pub const max_member_footprint = 4096 - word_size

// In memory, an object is a word for each of its links, and then `size` bytes of samples.
//
// A new array isn't cleared, since it's usually about to be written. Only its first `written`
// samples are in memory, and the rest read as zeros whatever their place holds.
pub data Object { address: ByteCount, link_count: ByteCount, size: ByteCount, written: ByteCount }

// An empty object still takes a word, so that a heap can't hold unlimited numbers of them.
pub fn footprint(link_count: Size, size: Size) -> Int {
  max(link_count * word_size + size.round_up(word_size), word_size)
}

// A small object. Its offset is in words, from its group's address.
pub data Member { offset: u16, link_count: u16, size: u16, written: u16 }

pub data Group {
  // Each group gets a new serial number, which tells it from earlier ones at the same index.
  serial: Size,
  // A bit for each slot that holds an array. A slot isn't used again until the whole group is free.
  live: u64,
  contents: Contents,
}

pub type Contents = large(Object) | small(Members)

// A group's arrays are in `Catalog.members` from `first` on, one for each bit of `live`. They lie
// in the `extent` bytes from `address`, with no gaps unless `is_padded`.
pub data Members { first: Size, address: ByteCount, extent: ByteCount, is_padded: Bool = false }

// An array's slot is its group's index times 64, plus the position of its bit.
pub data Catalog {
  groups: List<Group> = [],
  // These are in order of address.
  members: List<Member> = [],
  // The groups that are in use, in order of address.
  order: List<Size> = [],
  vacant_groups: List<Size> = [],
  last_serial: Size = 0,
  // How many more arrays may join the last group.
  room: Int where 0 <= it <= group_size = 0,
}

pub fn group_of(slot: Size) -> Size { slot / group_size }

pub fn bit_of(slot: Size) -> u64 { u64(1) << (slot % group_size) }

// Adds an array that starts where the last one ends, and returns its slot. The serial number of
// its group is then `last_serial`.
pub inline fn Catalog.add(
  edit self,
  address: ByteCount,
  link_count: ByteCount,
  size: ByteCount,
) -> Size {
  space = footprint(link_count, size)
  if space > max_member_footprint {
    @room = 0
    return @add_group(:large(Object { address, link_count, size, written: 0 })) * group_size
  }

  if @room == 0 {
    _ = @add_group(:small(Members { first: @members.size, address, extent: 0 }))
    @room = group_size
  }

  index = @order[@order.size - 1]
  slot = index * group_size + group_size - @room
  edit group = @groups[index]
  :small(members) = edit group.contents else panic("only a group of small arrays has room")
  offset = u16(members.extent / word_size)
  @members.push(Member { offset, link_count: u16(link_count), size: u16(size), written: 0 })
  members.extent += space
  group.live |= bit_of(slot)
  @room -= 1
  slot
}

fn Catalog.add_group(edit self, contents: Contents) -> Size {
  @last_serial += 1
  group = Group { serial: @last_serial, live: 1, contents }
  index = @vacant_groups.pop() else @groups.size
  if index == @groups.size { @groups.push(group) } else { @groups[index] = group }
  @order.push(index)
  index
}

pub inline fn Catalog.has(self, slot: Size, serial: Size) -> Bool {
  @groups.get(group_of(slot)) is some(group)
    and group.serial == serial
    and (group.live & bit_of(slot)) != 0
}

// The array in a slot that's in use.
pub inline fn Catalog.object(self, slot: Size) -> Object {
  group = @groups[group_of(slot)]
  match group.contents {
    :large(object) => object
    :small(members) => {
      member = @members[members.first + rank(group.live, bit_of(slot))]
      Object {
        address: members.address + Int(member.offset) * word_size,
        link_count: member.link_count,
        size: member.size,
        written: member.written,
      }
    }
  }
}

pub inline fn Catalog.set_written(edit self, slot: Size, written: ByteCount) {
  edit group = @groups[group_of(slot)]
  match edit group.contents {
    :large(object) => object.written = written
    :small(members) =>
      @members[members.first + rank(group.live, bit_of(slot))].written = u16(written)
  }
}

// How many of a group's arrays come before the one with this bit.
pub inline fn rank(live: u64, bit: u64) -> Int { (live & (bit - 1)).count_ones() }

// The claims are written in terms of these definitions, which are never compiled.

pub spec fn Catalog.slot_count(self) -> Int { @groups.size * group_size }

// The array in a slot, if there is one.
pub spec fn Catalog.object_in(self, slot: Int) -> Object? {
  if 0 <= slot < @slot_count() and @has(slot, @serial_of(slot)) { @object(slot) } else { none }
}

pub spec fn Catalog.size_in(self, slot: Int) -> Int { @object_in(slot)?.size else 0 }

pub spec fn Catalog.serial_of(self, slot: Int) -> Int {
  @groups.get(slot / group_size)?.serial else 0
}

// `order` and `vacant_groups` list each group once between them, and the members of the groups in
// `order` follow one another.
pub spec fn Catalog.is_consistent(self) -> Bool {
  is_permutation(@order + @vacant_groups, range_list(0, @groups.size))
    and (every index, group in @groups {
      (group.live != 0) == @order.has(index) and 0 < group.serial <= @last_serial
    })
    and (every i, index in @order {
      match @groups[index].contents {
        :large(_) => @groups[index].live == 1
        :small(members) => members.first == @order[..i].sum(each => @groups[each].member_count())
      }
    })
    and @members.size == @groups.sum(group => group.member_count())
}

spec fn Group.member_count(self) -> Int {
  if @contents is :small(_) { @live.count_ones() } else { 0 }
}

// The arrays lie one after another below `top`.
pub spec fn Catalog.is_laid_out(self, top: Int) -> Bool {
  objects = @order.flat_map(index => {
    range_list(0, group_size).filter_map(position => @object_in(index * group_size + position))
  })

  every i, object in objects {
    next = objects.get(i + 1)?.address else top
    object.address + footprint(object.link_count, object.size) <= next
  }
}
