test "a slide past its own length exchanges two runs of frames" {
  var table = PageTable.new(6)
  table.slide_down(from: 3, to: 0, count: 2)
  expect table.frames == [3, 4, 2, 0, 1, 5]
}

test "a slide that overlaps itself keeps its frames in order" {
  var table = PageTable.new(6)
  table.slide_down(from: 2, to: 1, count: 3)
  expect table.frames == [0, 2, 3, 4, 1, 5]
}

test "a long slide, which cores share, is the same as swapping entries one by one" {
  count = each(4 * entries_per_pass - 1, 4 * entries_per_pass, 5 * entries_per_pass + 3)
  from = 5 + each(1, count - 1, count, count + 1)
  var table = PageTable.new(from + count + 2), expected = copy table.frames
  table.slide_down(from, to: 5, count)
  for i in 0..count { expected.swap(5 + i, from + i) }
  expect table.frames == expected
}

test "a slide upward is the same as swapping entries one by one, from the last" {
  count = each(0, 3, 5 * entries_per_pass + 3)
  to = 5 + each(0, 1, count / 2, count, count + 1)
  var table = PageTable.new(to + count + 2), expected = copy table.frames
  table.slide_up(from: 5, to, count)
  for i in reverse 0..count { expected.swap(5 + i, to + i) }
  expect table.frames == expected
  expect table.frames[to..to + count] == List.filled_by(count, i => 5 + i)
}
