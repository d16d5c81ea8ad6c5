const generous = Policy { cost_per_remap: 0, cost_per_page: 0, padding_percent: 100 }

// Places one object in an empty heap of 64-byte pages.
fn place_first(policy: Policy, from: ByteCount, size: ByteCount) -> (Int, Method) {
  var planner = Planner(64, policy)
  placement = planner.place(from, size)
  (placement.address, placement.method)
}

test "an object with no gap below it stays" {
  expect place_first(generous, from: 0, size: 640) == (0, :stay)
}

test "a big array is padded so that it keeps its offset within a page" {
  expect place_first(generous, from: 200, size: 640) == (8, :remap)
}

test "a big array stays if the gap below it can all be padding" {
  expect place_first(generous, from: 56, size: 640) == (56, :stay)
}

test "an object that covers no whole page is copied, even if it's longer than one" {
  expect place_first(generous, from: 72, size: 112) == (0, :copy_bytes)
  expect place_first(generous, from: 72, size: 120) == (8, :remap)
}

test "an array is copied if remapping would cost the same" {
  // Each of its two pages saves 54.
  policy = Policy { ..generous, cost_per_page: 10 }
  expect place_first(Policy { ..policy, cost_per_remap: 107 }, 64, 128) == (0, :remap)
  expect place_first(Policy { ..policy, cost_per_remap: 108 }, 64, 128) == (0, :copy_bytes)
}

test "padding may use up an array's allowance, but not go over it" {
  policy = Policy { ..generous, padding_percent: 2 }
  expect place_first(policy, from: 80, size: 800) == (16, :remap)
  expect place_first(policy, from: 80, size: 792) == (0, :copy_bytes)
}

test "once the total is spent, only arrays that need no padding are remapped" {
  var planner = Planner(64, Policy { ..generous, max_total_padding: 16 })
  expect planner.place(80, 256) == Placement { address: 16, method: :remap }
  expect planner.place(344, 256) == Placement { address: 272, method: :copy_bytes }
  expect planner.place(656, 256) == Placement { address: 528, method: :remap }
  expect planner.padding == 16 and planner.top == 784
}

test "the largest sizes and costs don't overflow" {
  size = memory.max_capacity - 64
  expect place_first(generous, 64, size) == (0, :remap)
  expect place_first(Policy { ..generous, cost_per_page: 1 << 56 }, 64, size) == (0, :copy_bytes)
  expect place_first(Policy { ..generous, cost_per_remap: 1 << 56 }, 64, size) == (0, :copy_bytes)
}

test "remapping is ruled out only for sizes that can't gain by it" {
  planner = Planner(4096, Policy {})
  expect not planner.may_remap(5 * 4096 - 8) and planner.may_remap(5 * 4096)
}
