import random

// Slides runs of bytes down over random gaps, in memory whose pages have been shuffled.
fn expect_same_as_copying_at_once(seed: u32, page_size: Int, longest_run: Int) {
  size = 3 << 20
  var rng = random.new(seed), frames = List.filled_by(size / page_size, page => page)
  for _ in 0..frames.size / 8 { frames.swap(rng.below(frames.size), rng.below(frames.size)) }

  var memory = rng.bytes(size), queue = CopyQueue(), from = rng.below(2 * page_size), to = 0
  var expected = copy memory
  while from < size {
    room = page_size - max(from % page_size, to % page_size)
    length = min(1 + rng.below(longest_run), room)
    source = frames[from / page_size] * page_size + from % page_size
    target = frames[to / page_size] * page_size + to % page_size
    expected.copy_items(source, target, length)
    queue.add(edit memory, source, target, length)
    to += length
    from += length + if rng.chance(0.2) { rng.below(longest_run / 4) } else { 0 }
  }

  queue.finish(edit memory)
  expect memory.common_prefix(expected).size == size
}

test "queued copies have the same effect as copying at once" {
  page_size = each(256, 4096, 1 << 20)
  expect_same_as_copying_at_once(each(1, 2), page_size, longest_run: each(300, 20_000))
}

test "one copy may be larger than a batch" {
  var memory = random.new(1).bytes(3 * batch_bytes), queue = CopyQueue()
  size = each(batch_bytes + 1, 2 * batch_bytes + 1)
  expected = memory[8..8 + size] + memory[size..]
  queue.add(edit memory, source: 8, target: 0, size)
  queue.finish(edit memory)
  expect memory.common_prefix(expected).size == memory.size
}
