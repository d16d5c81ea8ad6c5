// Finds the arrays that the roots lead to.

part of remapheap

// Borrows the heap's blank marks, and sets the roots' bits. It returns those marks, and the roots
// that have links to follow.
//
// This is also where a bad root is refused, since checking them all in a pass of its own would make
// a collection with many roots about 15% slower.
fn SampleHeap.mark_roots(edit self, roots: [Handle]) -> (List<u64>, List<Size>) fails Problem {
  claim fails == roots.any(root => not (old self).has(root))
  claim (fails :wrong_heap) == roots.any(root => root.heap_id != @id)
  claim if fails { identical(self, old self) }
  claim differ_only_in_marks(old self, self)
  claim if succeeds { @has_marked_roots(roots, result.0, result.1) }

  blank_count = @blank_marks.size
  var marks = @blank_marks.take(), pending = List<Size>()
  marks.grow_to(@arrays.groups.size, 0)
  spec lent = self
  proof marking_starts(self, roots, marks)
  for i, root in roots {
    invariant every earlier in roots[..i] { @has(earlier) and is_marked(marks, earlier.slot) }
    invariant @is_marking(roots, marks, pending, none) and identical(self, lent)

    object = @find(root) catch problem {
      proof marks_are_subsets(self, roots, marks)
      @give_back_marks(marks, blank_count)

      // A freed root mustn't hide a later one from another heap.
      if roots[i..].any(later => @is_foreign(later)) { fail :wrong_heap }
      fail problem
    }

    link = link_to(root.slot, object)
    proof root_is_reachable(self, roots, i)
    follow(link, edit marks, edit pending)
  }

  (marks, pending)
}

// Marks all that the `pending` arrays lead to.
fn SampleHeap.mark_linked(
  self,
  edit marks: [u64],
  edit pending: List<Size>,
  roots: ProofOnly<List<Handle>>,
) {
  proved require @has_marked_roots(roots, marks, pending) and not @targets.may_be_freed
  claim @are_sound_marks(roots, marks) and @is_closed(roots, marks)

  while not pending.is_empty() {
    invariant every root in roots { is_marked(marks, root.slot) }
    invariant @is_marking(roots, marks, pending, none)
    decreases work_left(marks, pending)

    spec work = work_left(marks, pending)
    proof marking_takes_last(self, roots, marks, pending)
    slot = pending.pop() else never
    object = @arrays.object(slot)
    @memory.each_word(object.address, object.link_count, (index, link) => {
      invariant every root in roots { is_marked(marks, root.slot) }
      invariant @is_marking(roots, marks, pending, slot)
      invariant @has_marked_targets(marks, slot, index) and work_left(marks, pending) < work

      prove link == @words(slot)[index]
      proof target_is_reachable(self, roots, slot, index)
      spec (had_marks, had_pending) = (marks, pending)
      follow(link, edit marks, edit pending)
      proof marking_follows(self, roots, slot, link, had_marks, had_pending, marks, pending)
    })

    proof marking_finishes_array(self, roots, marks, pending, slot)
  }

  proof marking_ends(self, roots, marks, pending)
}

// Blanks the marks, and keeps `count` of them for the next collection.
inline fn SampleHeap.give_back_marks(edit self, take marks: List<u64>, count: Size) {
  proved require are_subsets(marks, @arrays) and count <= marks.size
  claim @blank_marks.size == count and differ_only_in_marks(old self, self)

  unmark(@arrays, edit marks)
  marks.truncate(count)
  @blank_marks = marks
}

// Only a group that's in use can have marks, so this needn't visit the rest.
fn unmark(arrays: Catalog, edit marks: [u64]) {
  proved require arrays.lists_each_group_once() and are_subsets(marks, arrays)
  claim are_blank(marks)

  var start: Size = 0
  while arrays.order.first_from(start) is some((index, position)) {
    invariant every other, word in marks {
      word == 0 or (arrays.order.indexes.has(other) and start <= arrays.order.position(other))
    }

    decreases arrays.order.end() - start

    marks[index] = 0
    start = position + 1
  }
}

// Marks a link's target. If that's new and has links of its own, it's added to `pending`.
inline fn follow(link: u64, edit marks: [u64], edit pending: List<Size>) {
  proved require link == 0 or 0 <= slot_in(link) < marks.size * group_size
  claim has_followed(link, old marks, old pending, marks, pending)
  claim work_left(marks, pending) <= work_left(old marks, old pending)

  slot = target_of(link) else return
  edit marked = marks[group_of(slot)]
  if leads_further(link) and (marked & mask_of(slot)) == 0 { pending.push(slot) }
  marked |= mask_of(slot)
}

// The claims are written in terms of these definitions, which are never compiled.

// A set of slots has a word for each group.
spec fn is_marked(marks: [u64], slot: Int) -> Bool {
  opaque
  slot >= 0 and marks.get(slot / group_size) is some(word) and has_bit(word, slot % group_size)
}

spec fn are_blank(marks: [u64]) -> Bool {
  opaque
  every word in marks { word == 0 }
}

spec fn differ_only_in_marks(before: SampleHeap, after: SampleHeap) -> Bool {
  after.id == before.id
    and identical(after.memory, before.memory)
    and identical(after.arrays, before.arrays)
    and after.targets == before.targets
}

// The set has whatever an array's first `count` links lead to. An empty or dead one leads nowhere.
spec fn SampleHeap.has_marked_targets(self, marks: [u64], slot: Int, count: Int) -> Bool {
  every i, word in @words(slot) {
    i >= count or not @arrays.holds(slot_in(word)) or is_marked(marks, slot_in(word))
  }
}

// The set has the roots, and no link leads out of it.
spec fn SampleHeap.is_closed(self, roots: [Handle], marks: [u64]) -> Bool {
  opaque
  (every root in roots { is_marked(marks, root.slot) }) and every slot: Size {
    if is_marked(marks, slot) and @arrays.holds(slot) {
      @has_marked_targets(marks, slot, @words(slot).size)
    }
  }
}

// The roots lead to an array if no such set can leave it out.
spec fn SampleHeap.is_reachable(self, roots: [Handle], slot: Int) -> Bool {
  opaque
  every marks: List<u64> {
    if @is_closed(roots, marks) { is_marked(marks, slot) }
  }
}
