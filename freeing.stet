// Frees one array at once, without a collection.
//
// Finding the links to it would take a search of the whole heap, so they're left as they are. Such
// a dead link reads as empty, because its slot isn't used again until the link has been cleared.

part of remapheap

// A search for dead links is put off until it costs only this many steps for each retired group.
const steps_per_retired_group = 4

// What's known of the links' targets, without a search.
data Targets {
  // No link holds a slot of a group whose serial number is higher than this.
  newest_serial: Size = 0,
  // Whether any link may be dead.
  may_be_freed: Bool = false,
  // How many arrays and links the last search for dead links looked at.
  last_search_steps: Size = 0,
}

// Frees an array, and moves nothing. Links to it become empty, and the arrays that it linked to
// stay. The last array gives back its room at once, and any other leaves a gap.
pub fn SampleHeap.free(edit self, array: Handle) -> Report fails Problem {
  _ = @find(array)
  may_be_linked = array.serial <= @targets.newest_serial
  @arrays.remove(array.slot, retires: may_be_linked, top: proof_only(@memory.top))
  if may_be_linked { @targets.may_be_freed = true }
  pages_freed = set_top(edit @memory, @arrays.end())

  // Otherwise a program that never collects would pile up retired groups without limit.
  if may_be_linked and @is_worth_searching() { @clear_dead_links() }
  Report { arrays_freed: 1, pages_freed }
}

fn SampleHeap.is_worth_searching(self) -> Bool {
  steps = max(@targets.last_search_steps, @arrays.groups.size + @arrays.members.size)
  @arrays.retired_count() * steps_per_retired_group > steps
}

// Empties every dead link, so that the retired groups can be used again.
fn SampleHeap.clear_dead_links(edit self) {
  var turn: Size = 0, steps = 0
  spec var reached = 0
  while @arrays.next_block(edit turn, false, proof_only(reached), proof_only(@memory.top))
      is some(block) {
    object = @arrays.object(block.slot)
    for index in 0..object.link_count {
      address = object.address + index * word_size
      if target_of(@memory.load_word(address)) is some(target) and not @arrays.is_live(target) {
        @memory.store_word(address, 0)
      }
    }

    steps += 1 + object.link_count
    spec reached = block.end()
  }

  @targets = Targets { ..@targets, may_be_freed: false, last_search_steps: steps }
  @arrays.release_retired()
}
