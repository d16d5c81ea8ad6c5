// Counts what a call has moved and freed.

part of remapheap

// What one collection, resize or free did. Each of a collection's survivors was either remapped,
// copied or left where it was. A resize counts only the arrays that it moved.
pub data Report {
  // This counts the edges of remapped arrays as well as the arrays that were copied whole.
  bytes_copied: Size = 0,
  pages_remapped: Size = 0,
  // For a collection, all the padding in the heap afterward, including any that was there before.
  // For a resize, only the padding in front of the arrays that it moved.
  padding_bytes: Size = 0,
  arrays_remapped: Size = 0,
  arrays_copied: Size = 0,
  arrays_unmoved: Size = 0,
  arrays_freed: Size = 0,
  pages_freed: Size = 0,
}

// Counts the copying of `size` bytes, which held `count` arrays.
inline fn Report.count_copy(edit self, size: ByteCount, count: Size) {
  proved require @can_count_more() and count <= memory.max_capacity

  @arrays_copied += count
  @bytes_copied += size
}

// Counts the remapping of an array of `size` bytes. All but its whole `pages` was copied.
inline fn Report.count_remap(edit self, size: ByteCount, pages: Size, page_size: PageSize) {
  proved require @can_count_more() and pages * page_size <= size

  @arrays_remapped += 1
  @pages_remapped += pages
  @bytes_copied += size - pages * page_size
}

// The claims are written in terms of these definitions, which are never compiled.

// No move can make its counts overflow.
spec fn Report.can_count_more(self) -> Bool { @work() <= 4 * memory.max_capacity }

// The sum of the four counts that a move adds to.
spec fn Report.work(self) -> Int {
  @bytes_copied + @pages_remapped + @arrays_copied + @arrays_remapped
}

spec fn Report.tally(self, top: Int, padding: Int) -> Tally {
  Tally {
    top,
    padding,
    bytes_copied: @bytes_copied,
    pages_remapped: @pages_remapped,
    arrays_remapped: @arrays_remapped,
    arrays_copied: @arrays_copied,
    arrays_unmoved: @arrays_unmoved,
  }
}
