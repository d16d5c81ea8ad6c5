test "a slide past its own length exchanges two runs of frames" {
  var table = PageTable.new(6)
  table.slide_down(from: 3, to: 0, count: 2)
  expect table.frames == [3, 4, 2, 0, 1, 5]
}

test "a slide that overlaps itself keeps its frames in order" {
  var table = PageTable.new(6)
  table.slide_down(from: 2, to: 1, count: 3)
  expect table.frames == [0, 2, 3, 4, 1, 5]
}
