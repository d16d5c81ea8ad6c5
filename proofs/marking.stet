// Why marking finds all that the roots lead to, and nothing else.

part of remapheap

spec fn SampleHeap.are_sound_marks(self, roots: [Handle], marks: [u64]) -> Bool {
  marks.size == @arrays.groups.size and every slot: Size {
    if is_marked(marks, slot) { @arrays.holds(slot) and @is_reachable(roots, slot) }
  }
}

// Each marked array has had its links followed, unless it's pending or is the current one.
spec fn SampleHeap.is_marking(
  self,
  roots: [Handle],
  marks: [u64],
  pending: [Size],
  current: Size?,
) -> Bool {
  opaque

  claim if result { marks.size == @arrays.groups.size }

  @are_sound_marks(roots, marks)
    and (every slot in pending { is_marked(marks, slot) })
    and every slot: Size {
      if is_marked(marks, slot) and current != slot and not pending.has(slot) {
        @has_marked_targets(marks, slot, @words(slot).size)
      }
    }
}

spec fn SampleHeap.has_marked_roots(self, roots: [Handle], marks: [u64], pending: [Size]) -> Bool {
  @is_marking(roots, marks, pending, none) and every root in roots { is_marked(marks, root.slot) }
}

spec fn has_followed(
  link: u64,
  had_marks: [u64],
  had_pending: [Size],
  marks: [u64],
  pending: [Size],
) -> Bool {
  target = slot_in(link)
  is_added = link % 2 == 1 and not is_marked(had_marks, target)
  marks.size == had_marks.size
    and (every slot: Size {
      is_marked(marks, slot) == (slot == target or is_marked(had_marks, slot))
    })
    and had_pending.is_prefix_of(pending)
    and pending.size == had_pending.size + Int(is_added)
    and if is_added { pending[had_pending.size] == target }
}

// An array only becomes pending as its bit is set, which takes at least as much off this.
spec fn work_left(marks: [u64], pending: [Size]) -> Int {
  opaque

  claim result >= 0

  marks.sum(word => u64.max_value() - word) + pending.size
}

proof fn root_is_reachable(heap: SampleHeap, roots: [Handle], i: Int) {
  require 0 <= i < roots.size
  claim heap.is_reachable(roots, roots[i].slot)
}

proof fn target_is_reachable(heap: SampleHeap, roots: [Handle], slot: Size, index: Int) {
  require heap.arrays.holds(slot),
    heap.is_reachable(roots, slot),
    0 <= index < heap.words(slot).size
  require not heap.targets.may_be_freed

  spec link = heap.words(slot)[index]
  claim is_live_link(heap.arrays, link)
  claim link == 0 or heap.is_reachable(roots, slot_in(link))
}

proof fn marking_starts(heap: SampleHeap, roots: [Handle], marks: [u64]) {
  require marks.size == heap.arrays.groups.size, every word in marks { word == 0 }
  claim heap.is_marking(roots, marks, [], none)
}

proof fn marking_follows(
  heap: SampleHeap,
  roots: [Handle],
  current: Size?,
  link: u64,
  had_marks: [u64],
  had_pending: [Size],
  marks: [u64],
  pending: [Size],
) {
  require heap.is_marking(roots, had_marks, had_pending, current)
  require is_live_link(heap.arrays, link), link == 0 or heap.is_reachable(roots, slot_in(link))
  require has_followed(link, had_marks, had_pending, marks, pending)
  claim heap.is_marking(roots, marks, pending, current)
}

proof fn marking_takes_last(heap: SampleHeap, roots: [Handle], marks: [u64], pending: [Size]) {
  require heap.is_marking(roots, marks, pending, none), pending.size > 0

  spec slot = pending[pending.size - 1]
  claim heap.is_marking(roots, marks, pending[..pending.size - 1], slot)
  claim heap.arrays.holds(slot) and heap.is_reachable(roots, slot)
  claim heap.arrays.can_look_up(slot) and heap.arrays.entry(slot).is_within(0, heap.memory.top)

  catalog.entry_is_inside(heap.arrays, heap.memory.top, slot)
}

proof fn marking_finishes_array(
  heap: SampleHeap,
  roots: [Handle],
  marks: [u64],
  pending: [Size],
  slot: Size,
) {
  require heap.is_marking(roots, marks, pending, slot)
  require heap.has_marked_targets(marks, slot, heap.words(slot).size)
  claim heap.is_marking(roots, marks, pending, none)
}

proof fn marking_ends(heap: SampleHeap, roots: [Handle], marks: [u64], pending: [Size]) {
  require heap.is_marking(roots, marks, pending, none), pending.size == 0
  require every root in roots { is_marked(marks, root.slot) }
  claim heap.are_sound_marks(roots, marks) and heap.is_closed(roots, marks)
}
