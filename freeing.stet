// Frees one array at once, without a collection.
//
// Finding the links to it would take a search of the whole heap, so they're left as they are. Such
// a dead link reads as empty, because its slot isn't used again until the link has been cleared.

part of remapheap

// Frees an array, and moves nothing. Links to it become empty, and the arrays that it linked to
// stay. The last array gives back its room at once, and any other leaves a gap.
pub fn SampleHeap.free(edit self, array: Handle) -> Report fails Problem {
  _ = @find(array)
  @has_dead_links = true
  @arrays.remove(array.slot, proof_only(@memory.top))
  Report { arrays_freed: 1, pages_freed: set_top(edit @memory, @arrays.end()) }
}

// Empties every dead link, so that the retired groups can be used again.
fn SampleHeap.clear_dead_links(edit self) {
  var next: Size = 0
  while @arrays.first_slot_from(next) is some(slot) {
    object = @arrays.object(slot)
    for index in 0..object.link_count {
      address = object.address + index * word_size
      if target_of(@memory.load_word(address)) is some(target) and not @arrays.is_live(target) {
        @memory.store_word(address, 0)
      }
    }

    next = slot + 1
  }

  @has_dead_links = false
  @arrays.release_retired()
}
