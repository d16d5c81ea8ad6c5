// Says which physical page, or frame, is behind each virtual page.
//
// The table lists every frame once. The first entries are the mapped pages, in order of address,
// and the rest are the free frames. Entries are only ever exchanged, so there's no way to lose a
// frame or to map one twice, and remapping needs no spare ones.
import parallel

const entries_per_pass = 1024

pub type PageTable { pub readonly frames: List<Int> }
  claim every frame in 0..@frames.size { @frames.count(each => each == frame) == 1 }
  claim every frame in @frames { 0 <= frame < @frames.size }
  claim every a in 0..@frames.size {
    every b in 0..@frames.size { a == b or @frames[a] != @frames[b] }
  }

pub fn PageTable.new(page_count: Size) -> PageTable {
  claim result.frames.size == page_count

  PageTable { frames: List.filled_by(page_count, page => page) }
}

// Gives the frames of `count` pages at `from` to the pages at `to`, which may overlap them. The
// frames that this displaces go to the pages that are left behind.
pub fn PageTable.slide_down(edit self, from: Size, to: Size, count: Size) {
  require to <= from, from + count <= @frames.size
  claim has_slid(old @frames, @frames, from, to, count)

  if to + count <= from { @exchange_runs(from, to, count) } else { @swap_in_turn(from, to, count) }
}

// The same, toward higher pages.
pub fn PageTable.slide_up(edit self, from: Size, to: Size, count: Size) {
  require from <= to, to + count <= @frames.size
  claim has_slid(old @frames, @frames, from, to, count)

  if from + count <= to { return @exchange_runs(to, from, count) }
  for i in reverse 0..count {
    invariant has_slid(old @frames, @frames, from + i, to + i, count - i)

    @frames.swap(to + i, from + i)
  }
}

fn PageTable.swap_in_turn(edit self, from: Size, to: Size, count: Size) {
  require to <= from, from + count <= @frames.size
  claim has_slid(old @frames, @frames, from, to, count)

  for i in 0..count { @frames.swap(to + i, from + i) }
}

fn PageTable.exchange_runs(edit self, from: Size, to: Size, count: Size) {
  require to + count <= from, from + count <= @frames.size
  claim has_slid(old @frames, @frames, from, to, count)

  spec was = @frames
  @frames.edit_split(from, (low, high) => exchange(edit low[to..to + count], edit high[..count]))

  // The same five runs, in another order.
  spec below = was[..to]
  spec lower = was[to..to + count]
  spec between = was[to + count..from]
  spec upper = was[from..from + count]
  spec above = was[from + count..]
  prove @frames == below + upper + between + lower + above
}

// A large array's entries are seldom in the cache, so several cores wait for them at once.
fn exchange(edit a: [Int], edit b: [Int]) {
  require a.size == b.size
  claim a == old b and b == old a

  if a.size < 4 * entries_per_pass { return exchange_on_one_core(edit a, edit b) }
  parallel.each_index(a.size.ceil_div(entries_per_pass), k => {
    exchange_on_one_core(
      edit a.chunk_up_to(k, entries_per_pass),
      edit b.chunk_up_to(k, entries_per_pass),
    )
  })
}

simd fn exchange_on_one_core(edit a: [Int], edit b: [Int]) {
  require a.size == b.size
  claim a == old b and b == old a

  for i in 0..a.size { (a[i], b[i]) = (b[i], a[i]) }
}

pub spec fn has_slid(before: [Int], after: [Int], from: Size, to: Size, count: Size) -> Bool {
  after.size == before.size
    and from + count <= before.size
    and to + count <= before.size
    and (every i in 0..count { after[to + i] == before[from + i] })
    and every page, frame in after {
      to <= page < to + count or from <= page < from + count or frame == before[page]
    }
}
