// Finds the arrays that the roots lead to.

part of remapheap

// Sets, for each group, the bits of the arrays that the roots lead to.
fn SampleHeap.mark(self, roots: [Handle], edit marks: [u64]) fails Problem {
  proved require marks.size == @arrays.groups.size and are_blank(marks)
  proved require not @targets.may_be_freed or roots.any(root => not @has(root))
  claim fails == roots.any(root => not @has(root))
  claim (fails :wrong_heap) == roots.any(root => root.heap_id != @id)
  claim @are_sound_marks(roots, marks) and if succeeds { @is_closed(roots, marks) }

  var pending = List<Size>()
  proof marking_starts(self, roots, marks)
  for i, root in roots {
    invariant every earlier in roots[..i] { @has(earlier) and is_marked(marks, earlier.slot) }
    invariant @is_marking(roots, marks, pending, none)

    // A freed root mustn't hide a later one from another heap. Looking ahead only on the way to a
    // failure saves a pass over the roots.
    object = @find(root) catch problem {
      if roots[i..].any(later => @is_foreign(later)) { fail :wrong_heap }
      fail problem
    }

    link = link_to(root.slot, object)
    proof root_is_reachable(self, roots, i)
    spec (had_marks, had_pending) = (marks, pending)
    follow(link, edit marks, edit pending)
    proof marking_follows(self, roots, none, link, had_marks, had_pending, marks, pending)
  }

  while not pending.is_empty() {
    invariant every root in roots { is_marked(marks, root.slot) }
    invariant @is_marking(roots, marks, pending, none)
    decreases work_left(marks, pending)

    spec work = work_left(marks, pending)
    proof marking_takes_last(self, roots, marks, pending)
    slot = pending.pop() else never
    object = @arrays.object(slot)
    @memory.each_word(object.address, object.link_count, (index, link) => {
      invariant every root in roots { is_marked(marks, root.slot) }
      invariant @is_marking(roots, marks, pending, slot)
      invariant @has_marked_targets(marks, slot, index) and work_left(marks, pending) < work

      prove link == @words(slot)[index]
      proof target_is_reachable(self, roots, slot, index)
      spec (had_marks, had_pending) = (marks, pending)
      follow(link, edit marks, edit pending)
      proof marking_follows(self, roots, slot, link, had_marks, had_pending, marks, pending)
    })

    proof marking_finishes_array(self, roots, marks, pending, slot)
  }

  proof marking_ends(self, roots, marks, pending)
}

// Only a group that's in use can have marks, so this needn't visit the rest.
fn unmark(arrays: Catalog, edit marks: [u64]) {
  proved require arrays.lists_each_group_once() and are_subsets(marks, arrays)
  claim are_blank(marks)

  var start: Size = 0
  while arrays.order.first_from(start) is some((index, position)) {
    invariant every other, word in marks {
      word == 0 or (arrays.order.indexes.has(other) and start <= arrays.order.position(other))
    }

    decreases arrays.order.end() - start

    marks[index] = 0
    start = position + 1
  }
}

// Marks a link's target. If that's new and has links of its own, it's added to `pending`.
inline fn follow(link: u64, edit marks: [u64], edit pending: List<Size>) {
  proved require link == 0 or 0 <= slot_in(link) < marks.size * group_size
  claim has_followed(link, old marks, old pending, marks, pending)
  claim work_left(marks, pending) <= work_left(old marks, old pending)

  slot = target_of(link) else return
  edit marked = marks[group_of(slot)]
  if leads_further(link) and (marked & mask_of(slot)) == 0 { pending.push(slot) }
  marked |= mask_of(slot)
}

// The claims are written in terms of these definitions, which are never compiled.

// A set of slots has a word for each group.
spec fn is_marked(marks: [u64], slot: Int) -> Bool {
  opaque
  slot >= 0 and marks.get(slot / group_size) is some(word) and has_bit(word, slot % group_size)
}

spec fn are_blank(marks: [u64]) -> Bool {
  opaque
  every word in marks { word == 0 }
}

// The set has whatever an array's first `count` links lead to. An empty or dead one leads nowhere.
spec fn SampleHeap.has_marked_targets(self, marks: [u64], slot: Int, count: Int) -> Bool {
  every i, word in @words(slot) {
    i >= count or not @arrays.holds(slot_in(word)) or is_marked(marks, slot_in(word))
  }
}

// The set has the roots, and no link leads out of it.
spec fn SampleHeap.is_closed(self, roots: [Handle], marks: [u64]) -> Bool {
  opaque
  (every root in roots { is_marked(marks, root.slot) }) and every slot: Size {
    if is_marked(marks, slot) and @arrays.holds(slot) {
      @has_marked_targets(marks, slot, @words(slot).size)
    }
  }
}

// The roots lead to an array if no such set can leave it out.
spec fn SampleHeap.is_reachable(self, roots: [Handle], slot: Int) -> Bool {
  opaque
  every marks: List<u64> {
    if @is_closed(roots, marks) { is_marked(marks, slot) }
  }
}
