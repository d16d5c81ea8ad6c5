// Why an access through the page table reaches its own bytes and no others.

part of memory

// Within a page, neighboring addresses are neighbors in physical memory too.
proof fn run_is_contiguous(table: PageTable, page_size: PageSize, start: Int, length: Int) {
  require 0 <= start, start % page_size + length <= page_size
  claim every a in start..start + length {
    location(table, page_size, a) == location(table, page_size, start) + a - start
  }
}

proof fn location_is_in_its_frame(memory: Memory, address: Int) {
  require 0 <= address < memory.capacity()

  spec page_size = memory.page_size
  spec at = location(memory.table, page_size, address)
  claim 0 <= address / page_size < memory.table.frames.size and 0 <= at < memory.capacity()
  claim at / page_size == memory.table.frames[address / page_size]
  claim at % page_size == address % page_size
}

proof fn locations_differ(memory: Memory, a: Int, b: Int) {
  require 0 <= a < memory.capacity(), 0 <= b < memory.capacity()
  claim a == b
    or location(memory.table, memory.page_size, a) != location(memory.table, memory.page_size, b)
}

// These addresses are side by side in physical memory, and no other address leads there.
spec fn Memory.is_run(self, start: Int, length: Int) -> Bool {
  at = location(@table, @page_size, start)
  0 <= at <= @capacity() - length and every a in 0..@capacity() {
    if start <= a < start + length {
      location(@table, @page_size, a) == at + a - start
    } else {
      0 <= location(@table, @page_size, a) < at
        or at + length <= location(@table, @page_size, a) < @capacity()
    }
  }
}

proof fn run_is_exclusive(memory: Memory, start: Int, length: Int) {
  require 0 <= start, 0 < length, start + length <= memory.capacity()
  require start % memory.page_size + length <= memory.page_size
  claim memory.is_run(start, length)
}

proof fn run_ends_in_page(memory: Memory, start: Int, length: Int) {
  require 0 <= start, 0 < length, start + length <= memory.capacity()
  require length <= (start + length - 1) % memory.page_size + 1
  claim memory.is_run(start, length) and start % memory.page_size + length <= memory.page_size

  run_is_exclusive(memory, start, length)
}

proof fn run_is_copied(before: Memory, after: Memory, from: Int, to: Int, length: Int) {
  spec source = location(before.table, before.page_size, from)
  spec target = location(before.table, before.page_size, to)

  require 0 <= from <= to, to + length <= before.top, after.has_pages_of(before)
  require before.is_run(from, length), before.is_run(to, length)
  require every at, byte in after.physical {
    byte == before.physical[if target <= at < target + length { at - target + source } else { at }]
  }

  claim has_copied(before, after, from, to, length)
}

proof fn run_is_settled(memory: Memory, queue: CopyQueue, limit: Int, start: Int, length: Int) {
  require 0 <= limit <= start, start + length <= memory.capacity()
  require memory.is_settled_from(queue, limit), memory.is_run(start, length)

  spec first = location(memory.table, memory.page_size, start)
  claim every at in first..first + length { not queue.will_write(at) } by {
    prove location(memory.table, memory.page_size, start + at - first) == at
  }
}

// A page is a whole number of words.
pub proof fn offset_is_whole_words(page_size: PageSize, address: Int) {
  require 0 <= address, address % word_size == 0
  claim page_size % word_size == 0 and address % page_size % word_size == 0

  prove page_size % word_size == 0
}

proof fn word_is_a_run(memory: Memory, address: Int) {
  require 0 <= address < memory.capacity(), address % word_size == 0
  claim address + word_size <= memory.capacity() and memory.is_run(address, word_size)

  offset_is_whole_words(memory.page_size, address)
  run_is_exclusive(memory, address, word_size)
}

proof fn run_has_words(memory: Memory, start: Int, size: Int) {
  require 0 <= start, 0 < size, start + size <= memory.top
  require start % word_size == 0, size % word_size == 0

  spec length = min(size, memory.page_size - start % memory.page_size)
  claim length % word_size == 0 and memory.is_run(start, length)

  offset_is_whole_words(memory.page_size, start)
  run_is_exclusive(memory, start, length)
}

pub proof fn same_bytes_same_word(before: Memory, from: Int, after: Memory, to: Int) {
  require 0 <= from < before.top, from % word_size == 0, 0 <= to < after.top, to % word_size == 0
  require every a in to..to + word_size { after.byte_at(a) == before.byte_at(a - to + from) }
  claim after.word_at(to) == before.word_at(from)

  word_is_a_run(before, from)
  word_is_a_run(after, to)
  source = location(before.table, before.page_size, from)
  target = location(after.table, after.page_size, to)
  prove every k in 0..word_size { after.physical[target + k] == before.physical[source + k] } by {
    unfold after.byte_at(to + k)
  }
}

pub proof fn zeros_make_zero(memory: Memory, address: Int) {
  require 0 <= address < memory.top, address % word_size == 0
  require every a in address..address + word_size { memory.byte_at(a) == 0 }
  claim memory.word_at(address) == 0

  word_is_a_run(memory, address)
  at = location(memory.table, memory.page_size, address)
  prove every k in 0..word_size { memory.physical[at + k] == 0 } by {
    unfold memory.byte_at(address + k)
  }
}

proof fn used_is_below_high_water(memory: Memory, address: Int) {
  require 0 <= address < memory.top

  spec at = location(memory.table, memory.page_size, address)
  claim 0 <= at < memory.high_water

  fresh = memory.high_water / memory.page_size
  if address / memory.page_size < fresh {
    frame = memory.table.frames[address / memory.page_size]
    prove frame < fresh or memory.table.frames[frame] == frame
  }
}

pub proof fn empty_queue_is_settled(memory: Memory, queue: CopyQueue) {
  require queue.is_empty()
  claim memory.is_settled_from(queue, 0)
  claim every a, byte in memory.after(queue) { byte == memory.byte_at(a) }
}

proof fn edges_end_on_pages(
  page_size: PageSize,
  from: Int,
  to: Int,
  size: Int,
  head: Int,
  pages: Int,
) {
  require 0 <= to, 0 <= from, 0 <= size, from % page_size == to % page_size
  require head == min(size, (page_size - from % page_size) % page_size)
  require pages == (size - head) / page_size
  claim 0 <= head and 0 <= pages * page_size <= size - head
  claim pages == whole_pages(page_size, from, size)
  claim if pages > 0 {
    (from + head) % page_size == 0 and (to + head) % page_size == 0
  }
}

// The copies that are waiting go to frames that a remap above them leaves alone.
proof fn remap_moves_bytes(
  before: Memory,
  after: Memory,
  queue: CopyQueue,
  from: ByteCount,
  to: ByteCount,
  count: Size,
) {
  spec page_size = before.page_size
  spec size = count * page_size

  require to <= from, from + size <= before.top, from % page_size == 0, to % page_size == 0
  require after.top == before.top, after.page_size == page_size, after.physical == before.physical
  require has_slid(before.table.frames, after.table.frames, from / page_size, to / page_size, count)
  require before.is_settled_from(queue, to)

  claim after.is_settled_from(queue, to)
  claim is_moved(before.after(queue), after.after(queue), from, to, size)

  slide_moves_locations(before.table, after.table, page_size, from, to, count)
  prove every a in to..after.capacity() {
    not queue.will_write(location(after.table, page_size, a))
  } by {
    was = earlier_address(before, after, a)
    locations_differ(after, a, was)
  }
}

proof fn remap_moves_bytes_at_once(
  before: Memory,
  after: Memory,
  from: ByteCount,
  to: ByteCount,
  count: Size,
) {
  spec page_size = before.page_size

  require from % page_size == 0, to % page_size == 0
  require after.page_size == page_size, after.physical == before.physical
  require has_slid(before.table.frames, after.table.frames, from / page_size, to / page_size, count)

  claim has_moved(before, after, from, to, count * page_size)

  slide_moves_locations(before.table, after.table, page_size, from, to, count)
}

// The address that led to the same place in physical memory, before a remap.
spec fn earlier_address(before: Memory, after: Memory, address: Int) -> Int {
  opaque

  require 0 <= address < after.capacity(), after.page_size == before.page_size
  require after.table.frames.size == before.table.frames.size
  claim 0 <= result < before.capacity()
  claim location(before.table, before.page_size, result)
    == location(after.table, before.page_size, address)

  (page_size, frames) = (before.page_size, before.table.frames)
  location_is_in_its_frame(after, address)
  frame = after.table.frames[address / page_size]
  prove frames.count(each => each == frame) == 1
  page = frames.find(frame) else never
  was = page * page_size + address % page_size
  division_is_unique(was, page_size, page, address % page_size)
  quotient_bound(was, page_size, frames.size)
  was
}

proof fn slide_moves_locations(
  before: PageTable,
  after: PageTable,
  page_size: PageSize,
  from: ByteCount,
  to: ByteCount,
  count: Size,
) {
  spec size = count * page_size

  require from % page_size == 0, to % page_size == 0
  require has_slid(before.frames, after.frames, from / page_size, to / page_size, count)

  spec source = from / page_size
  spec target = to / page_size
  claim every a in to..to + size {
    location(after, page_size, a) == location(before, page_size, a - to + from)
  } by {
    quotient_bound(a, page_size, target + count)
    division_is_unique(a - to + from, page_size, a / page_size - target + source, a % page_size)
  }

  claim every a in 0..before.frames.size * page_size {
    to <= a < to + size
      or from <= a < from + size
      or location(after, page_size, a) == location(before, page_size, a)
  }
}
