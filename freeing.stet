// Frees one array at once, without a collection.
//
// Finding the links to it would take a search of the whole heap, so they're left as they are. Such
// a dead link reads as empty, because its slot isn't used again until the link has been cleared.
//
// One search clears them all. It's only needed after a free of an array that has been linked to, or
// that's older than one that has, or shares its group. The next collection does the search. Until
// then, each retired group keeps up to 80 bytes, so a free does it once those come to about 25
// bytes for each array or link. Above 34 million records, that's one free in 11 million.

part of remapheap

// A search for dead links is put off until it costs only this many steps for each retired group.
const steps_per_retired_group = 4

// What's known of the links' targets, without a search.
data Targets {
  // No link holds a slot of a group whose serial number is higher than this.
  newest_serial: Size = 0,
  // Whether any link may be dead.
  may_be_freed: Bool = false,
  // How many arrays and links the last search for dead links stopped at.
  last_search_steps: Size = 0,
}

// Frees an array, and moves nothing. Links to it become empty, and the arrays that it linked to
// stay. The last array gives back its room at once, and any other leaves a gap.
pub fn SampleHeap.free(edit self, array: Handle) -> Report fails Problem {
  claim never panics
  claim terminates
  claim succeeds == (old self).has(array)
  claim (fails :wrong_heap) == (array.heap_id != @id)
  claim (fails :freed) == (array.heap_id == @id and not (old self).has(array))
  claim if fails { identical(self, old self) }

  // That array is freed for good, and no other is.
  claim if succeeds { @has_freed(array) }
  claim every other: Handle { other == array or @has(other) == (old self).has(other) }

  // Every other keeps its address, its size and its samples, and its links but those to this one.
  claim every other: Handle {
    if succeeds and @has(other) { has_only_lost_links(old self, self, other, array) }
  }

  // Nothing is copied or remapped, and the report says how many fewer pages are mapped.
  claim @memory.has_pages_of(old @memory) and @memory.copied_up == old @memory.copied_up
  claim @used_bytes() <= (old self).used_bytes()
  claim if succeeds {
    result == Report { arrays_freed: 1, pages_freed: result.pages_freed }
      and result.pages_freed == (old @memory).mapped_pages() - @memory.mapped_pages()
  }

  _ = @find(array)
  may_be_linked = array.serial <= @targets.newest_serial
  @arrays.remove(array.slot, retires: may_be_linked, top: proof_only(@memory.top))
  if may_be_linked { @targets.may_be_freed = true }
  pages_freed = @memory.set_top(@arrays.end())
  proof removal_keeps_contents(old self, @arrays, @memory, @targets, array.slot)
  spec removed = self
  proof removal_loses_only_links(old self, removed, array)

  // Otherwise a program that never collects would pile up retired groups without limit.
  if may_be_linked and @is_worth_searching() { @clear_dead_links() }
  proof clearing_reads_the_same(removed, self)
  Report { arrays_freed: 1, pages_freed }
}

// This can count arrays and links that are gone. So up to 1 GB of retired groups may pile up once,
// after a table of 50 million links is freed.
fn SampleHeap.is_worth_searching(self) -> Bool {
  steps = max(@targets.last_search_steps, @arrays.groups.size + @arrays.members.size)
  @arrays.retired_groups.size * steps_per_retired_group > steps
}

// Empties every dead link, so that the retired groups can be used again.
fn SampleHeap.clear_dead_links(edit self) {
  claim has_only_cleared(old self, self) and not @targets.may_be_freed

  var turn: Size = 0, steps = 0
  var reached: ProofOnly<Int> = proof_only(0)
  proof catalog.walk_starts(@arrays, @memory.top)
  proof clearing_starts(self)
  loop {
    invariant @arrays.divides(turn, reached)
      and 0 <= steps <= 2 * reached
      and reached <= @memory.top

    // The arrays that the walk has passed have no dead links, and nothing else has changed.
    invariant @has_live_links_below(reached) and has_only_cleared(old self, self)

    spec unsearched = @memory.top - reached

    decreases unsearched

    slot = @arrays.next_slot(edit turn, reached, proof_only(@memory.top)) else break
    object = @arrays.object(slot)
    steps += 1 + object.link_count
    for index in 0..object.link_count {
      spec uncleared = self
      @clear_if_dead(slot, object, index)
      proof link_is_cleared(old self, uncleared, self, reached, slot, index)
    }

    spec start = reached
    reached = proof_only(object.entry().end())
    @arrays.skip_group_without_links(slot, edit turn, edit reached, proof_only(@memory.top))
    proof clearing_advances(self, start, slot, reached)
  }

  spec searched = self
  @arrays.release_retired()
  @targets = Targets { ..@targets, may_be_freed: false, last_search_steps: steps }
  proof clearing_ends(searched, @arrays, @targets)
}

inline fn SampleHeap.clear_if_dead(edit self, slot: Size, object: Object, index: Size) {
  proved require @arrays.holds(slot) and object.entry() == @arrays.entry(slot)
  proved require index < object.link_count
  claim has_cleared_one(old self, self, slot, index)

  proof catalog.entry_is_inside(@arrays, @memory.top, slot)
  proof link_is_sound(self, slot, index)
  address = object.address + index * word_size
  if target_of(@memory.load_word(address)) is some(target) and not @arrays.is_live(target) {
    @memory.store_word(address, 0)
    proof linking_changes_one_word(old self, @memory, @targets, slot, index, 0)
  }
}

// The claims above are written in terms of these definitions, which are never compiled.

spec fn has_only_lost_links(
  before: SampleHeap,
  after: SampleHeap,
  array: Handle,
  freed: Handle,
) -> Bool {
  (was, now) = (before.links(array), after.links(array))
  after.arrays.entry(array.slot) == before.arrays.entry(array.slot)
    and after.samples(array) == before.samples(array)
    and now.size == was.size
    and every i, link in now {
      if was[i] == freed { link is none } else { link == was[i] }
    }
}
