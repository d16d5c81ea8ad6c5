// Why a call that writes to one array leaves the others alone.

part of remapheap

spec fn samples_in(pages: Memory, entry: Entry) -> [u8] {
  opaque
  spec start = entry.address + entry.link_count * word_size
  claim result.size == max(entry.size, 0)
  claim every i, byte in result {
    byte == if i < entry.written { pages.byte_at(start + i) } else { 0 }
  }

  first = entry.address + entry.link_count * word_size
  range_list(0, entry.size).map(i => if i < entry.written { pages.byte_at(first + i) } else { 0 })
}

// An array's links, as they're stored.
spec fn words_in(pages: Memory, entry: Entry) -> [u64] {
  opaque

  claim result.size == max(entry.link_count, 0)
  claim every i, word in result { word == pages.word_at(entry.address + i * word_size) }

  range_list(0, entry.link_count).map(i => pages.word_at(entry.address + i * word_size))
}

spec fn slot_in(word: u64) -> Int { Int(word / 2) - 1 }

spec fn handle_in(heap_id: Size, arrays: Catalog, word: u64) -> Handle? {
  slot = slot_in(word)
  if arrays.holds(slot) { Handle { heap_id, slot, serial: arrays.serial_of(slot) } } else { none }
}

spec fn handles_in(heap_id: Size, arrays: Catalog, words: [u64]) -> [Handle?] {
  opaque

  claim result.size == words.size
    and every i, link in result { link == handle_in(heap_id, arrays, words[i]) }

  words.map(word => handle_in(heap_id, arrays, word))
}

// A link is empty, or is what `link_to` gives for an array that's still there.
spec fn is_live_link(arrays: Catalog, word: u64) -> Bool {
  word == 0
    or (arrays.holds(slot_in(word))
      and (word % 2 == 1) == (arrays.entry(slot_in(word)).link_count > 0))
}

// Or else it holds a slot that no array can be given. Either way, `targets` allows for it.
spec fn is_sound_link(arrays: Catalog, targets: Targets, word: u64) -> Bool {
  (word == 0 or arrays.serial_of(slot_in(word)) <= targets.newest_serial)
    and (is_live_link(arrays, word) or (targets.may_be_freed and arrays.is_dead(slot_in(word))))
}

spec fn has_sound_links(arrays: Catalog, pages: Memory, targets: Targets) -> Bool {
  opaque
  every slot: Size {
    if arrays.holds(slot) {
      every word in words_in(pages, arrays.entry(slot)) { is_sound_link(arrays, targets, word) }
    }
  }
}

spec fn SampleHeap.words(self, slot: Int) -> [u64] { words_in(@memory, @arrays.entry(slot)) }

proof fn link_is_sound(heap: SampleHeap, slot: Size, index: Int) {
  require heap.arrays.holds(slot), 0 <= index < heap.words(slot).size
  claim is_sound_link(heap.arrays, heap.targets, heap.words(slot)[index])
}

spec fn has_same_contents(before: Memory, was: Entry, after: Memory, now: Entry) -> Bool {
  samples_in(after, now) == samples_in(before, was)
    and words_in(after, now) == words_in(before, was)
}

proof fn contents_follow_bytes(before: Memory, was: Entry, after: Memory, now: Entry) {
  require was.is_within(0, before.top), now.is_within(0, after.top)
  require now == Entry { ..was, address: now.address }
  require every a in now.address..now.end() {
    after.byte_at(a) == before.byte_at(a - now.address + was.address)
  }

  claim has_same_contents(before, was, after, now)

  prove every i in 0..was.link_count { words_in(after, now)[i] == words_in(before, was)[i] } by {
    memory.same_bytes_same_word(
      before,
      was.address + i * word_size,
      after,
      now.address + i * word_size,
    )
  }
}

// Some arrays may be gone, but those that are left have the same samples and links.
spec fn survivors_keep_contents(heap: SampleHeap, arrays: Catalog, pages: Memory) -> Bool {
  every slot: Size {
    if arrays.holds(slot) {
      has_same_contents(heap.memory, heap.arrays.entry(slot), pages, arrays.entry(slot))
    }
  }
}

// The same arrays are there, and have the same samples and links, though they may have moved.
spec fn keeps_all_arrays(heap: SampleHeap, arrays: Catalog, pages: Memory) -> Bool {
  opaque

  claim if result { catalog.has_same_handles(heap.arrays, arrays) }

  catalog.has_same_handles(heap.arrays, arrays) and survivors_keep_contents(heap, arrays, pages)
}

// Every array but the one in `slot` is as it was, and that one keeps its serial number.
spec fn keeps_all_arrays_but(heap: SampleHeap, arrays: Catalog, pages: Memory, slot: Size) -> Bool {
  arrays.holds(slot)
    and catalog.keeps_dead_slots(heap.arrays, arrays)
    and (not heap.arrays.holds(slot) or arrays.serial_of(slot) == heap.arrays.serial_of(slot))
    and every other: Size {
      other == slot
        or (catalog.is_same_slot(heap.arrays, arrays, other)
          and if arrays.holds(other) {
            has_same_contents(heap.memory, heap.arrays.entry(other), pages, arrays.entry(other))
          })
    }
}

proof fn writing_inside_keeps_others(heap: SampleHeap, arrays: Catalog, pages: Memory, slot: Size) {
  spec entry = heap.arrays.entry(slot)

  require heap.arrays.holds(slot), pages.top == heap.memory.top
  require catalog.has_written(heap.arrays, arrays, slot, arrays.entry(slot).written)
  require every a in 0..pages.top {
    entry.address <= a < entry.end() or pages.byte_at(a) == heap.memory.byte_at(a)
  }

  claim keeps_all_arrays_but(heap, arrays, pages, slot)

  prove every other: Size {
    if other != slot and heap.arrays.holds(other) {
      has_same_contents(heap.memory, heap.arrays.entry(other), pages, heap.arrays.entry(other))
    }
  } by {
    catalog.entry_is_inside(heap.arrays, pages.top, other)
    catalog.entries_are_apart(heap.arrays, pages.top, slot, other)
    contents_follow_bytes(heap.memory, heap.arrays.entry(other), pages, heap.arrays.entry(other))
  }
}

proof fn links_stay_sound(heap: SampleHeap, arrays: Catalog, pages: Memory, slot: Size) {
  require keeps_all_arrays_but(heap, arrays, pages, slot)
  require not heap.arrays.holds(slot)
    or arrays.entry(slot).link_count == heap.arrays.entry(slot).link_count
  require every word in words_in(pages, arrays.entry(slot)) {
    is_sound_link(heap.arrays, heap.targets, word)
  }

  claim has_sound_links(arrays, pages, heap.targets)
}

proof fn links_read_the_same(before: SampleHeap, after: SampleHeap, array: Handle) {
  require before.has(array), after.has(array), after.words(array.slot) == before.words(array.slot)
  require every slot: Size {
    if before.arrays.holds(slot) and after.arrays.holds(slot) {
      after.arrays.serial_of(slot) == before.arrays.serial_of(slot)
    }
  }

  require every word in before.words(array.slot) {
    after.arrays.holds(slot_in(word)) == before.arrays.holds(slot_in(word))
  }

  claim after.links(array) == before.links(array)
}

proof fn others_read_the_same(before: SampleHeap, after: SampleHeap, slot: Size) {
  require keeps_all_arrays_but(before, after.arrays, after.memory, slot), after.id == before.id

  spec changed = Handle { heap_id: after.id, slot, serial: after.arrays.serial_of(slot) }
  claim has_changed_only(before, after, changed)

  prove every other: Handle {
    if other.slot != slot and before.has(other) { reads_the_same(before, after, other) }
  } by {
    prove every i, word in before.words(other.slot) {
      after.arrays.holds(slot_in(word)) == before.arrays.holds(slot_in(word))
    } by {
      link_is_sound(before, other.slot, i)
    }

    links_read_the_same(before, after, other)
  }
}

proof fn new_array_is_blank(
  heap: SampleHeap,
  arrays: Catalog,
  pages: Memory,
  slot: Size,
  link_count: Size,
  size: Size,
) {
  spec address = heap.memory.top
  spec added = Entry { address, link_count, size, written: 0 }

  require catalog.has_added(heap.arrays, arrays, slot, added), pages.top == added.end()
  require every a in 0..address { pages.byte_at(a) == heap.memory.byte_at(a) }
  require every a in address..address + link_count * word_size { pages.byte_at(a) == 0 }

  claim every word in words_in(pages, added) { word == 0 }
  claim keeps_all_arrays_but(heap, arrays, pages, slot)
    and has_sound_links(arrays, pages, heap.targets)

  prove every i, word in words_in(pages, added) { word == 0 } by {
    memory.zeros_make_zero(pages, address + i * word_size)
  }

  prove every other: Size {
    if heap.arrays.holds(other) {
      has_same_contents(heap.memory, heap.arrays.entry(other), pages, heap.arrays.entry(other))
    }
  } by {
    catalog.entry_is_inside(heap.arrays, address, other)
    contents_follow_bytes(heap.memory, heap.arrays.entry(other), pages, heap.arrays.entry(other))
  }

  links_stay_sound(heap, arrays, pages, slot)
}

proof fn storing_changes_samples(
  heap: SampleHeap,
  arrays: Catalog,
  pages: Memory,
  slot: Size,
  offset: Int,
  bytes: [u8],
) {
  spec entry = heap.arrays.entry(slot)
  spec start = entry.address + entry.link_count * word_size

  require heap.arrays.holds(slot),
    pages.top == heap.memory.top,
    0 <= offset <= entry.size - bytes.size
  require catalog.has_written(heap.arrays, arrays, slot, max(entry.written, offset + bytes.size))
  require every a in 0..pages.top {
    pages.byte_at(a)
      == if offset <= a - start < offset + bytes.size {
        bytes[a - start - offset]
      } else if entry.written <= a - start < offset {
        0
      } else {
        heap.memory.byte_at(a)
      }
  }

  spec was = samples_in(heap.memory, entry)
  claim samples_in(pages, arrays.entry(slot)) == was[..offset] + bytes + was[offset + bytes.size..]
  claim words_in(pages, arrays.entry(slot)) == heap.words(slot)
  claim keeps_all_arrays_but(heap, arrays, pages, slot)
    and has_sound_links(arrays, pages, heap.targets)

  catalog.entry_is_inside(heap.arrays, pages.top, slot)
  prove every i, word in words_in(pages, arrays.entry(slot)) {
    word == heap.words(slot)[i] and is_sound_link(heap.arrays, heap.targets, word)
  } by {
    address = entry.address + i * word_size
    memory.same_bytes_same_word(heap.memory, address, pages, address)
  }

  writing_inside_keeps_others(heap, arrays, pages, slot)
  links_stay_sound(heap, arrays, pages, slot)
}

proof fn linking_changes_one_word(
  heap: SampleHeap,
  pages: Memory,
  targets: Targets,
  slot: Size,
  index: Int,
  link: u64,
) {
  spec entry = heap.arrays.entry(slot)
  spec start = entry.address + index * word_size

  require heap.arrays.holds(slot), pages.top == heap.memory.top, 0 <= index < entry.link_count
  require pages.word_at(start) == link, is_sound_link(heap.arrays, targets, link)
  require targets.newest_serial >= heap.targets.newest_serial
  require targets.may_be_freed == heap.targets.may_be_freed
  require every a in 0..pages.top {
    start <= a < start + word_size or pages.byte_at(a) == heap.memory.byte_at(a)
  }

  claim samples_in(pages, entry) == samples_in(heap.memory, entry)
  claim words_in(pages, entry) == heap.words(slot).with_item_at(index, link)
  claim keeps_all_arrays_but(heap, heap.arrays, pages, slot)
    and has_sound_links(heap.arrays, pages, targets)

  catalog.entry_is_inside(heap.arrays, pages.top, slot)
  prove every i, word in words_in(pages, entry) {
    if i != index {
      word == heap.words(slot)[i] and is_sound_link(heap.arrays, heap.targets, word)
    }
  } by {
    address = entry.address + i * word_size
    memory.same_bytes_same_word(heap.memory, address, pages, address)
  }

  writing_inside_keeps_others(heap, heap.arrays, pages, slot)
}
