// Runs the heap beside a plain model, which keeps each array in a list of its own and works out
// addresses a byte at a time. It uses only what a caller of the package can.
import random
import remapheap { Handle, PageSize, Policy, Report, SampleHeap }

// A heap holds this many units, and its arrays have up to 12. A unit is a page or more.
const units_in_heap = 96

// A link is a position in the model's `arrays`.
type ModelArray { handle: Handle, address: Int, bytes: List<u8>, links: List<Int?> }

// A freed array stays in `arrays`, and leaves `live`, which is in order of address.
type Model {
  page_size: Int,
  unit: Int,
  frames: List<Int>,
  arrays: List<ModelArray> = [],
  live: List<Int> = [],
  top: Int = 0,
}

fn space_for(size: Int, links: Int) -> Int {
  var space = 8
  while space < links * 8 + size { space += 8 }
  space
}

fn Model.reachable(self, roots: [Int]) -> Set<Int> {
  var found = Set.of(roots)
  loop {
    size_before = found.size
    for id in found.keys() {
      for link in @arrays[id].links {
        if link is some(target) { found.add(target) }
      }
    }

    if found.size == size_before { return found }
  }
}

fn pages_within(page: Int, from: Int, size: Int) -> List<Int> {
  var whole_pages = List<Int>()
  for n in from / page..=(from + size) / page {
    if from <= n * page and (n + 1) * page <= from + size { whole_pages.push(n) }
  }

  whole_pages
}

fn padding_for(page: Int, from: Int, start: Int) -> Int {
  var padding = 0
  while (start + padding) % page != from % page { padding += 1 }
  padding
}

fn is_worth_remapping(
  policy: Policy,
  size: Int,
  pages: Int,
  edges: Int,
  padding: Int,
  spent: Int,
) -> Bool {
  is_cheaper = policy.cost_per_remap + pages * policy.cost_per_page + edges < size
  is_allowed = padding * 100 <= size * policy.padding_percent
    and spent + padding <= (policy.max_total_padding else Int.max_value())

  is_cheaper and is_allowed
}

fn Model.collect(edit self, roots: [Int], policy: Policy) -> Report {
  found = @reachable(roots)
  page = @page_size
  var report = Report { arrays_freed: @live.size - found.size }, top = 0
  @live.retain(id => found.has(id))
  for id in @live {
    edit array = @arrays[id]
    (from, size) = (array.address, array.space())

    whole_pages = pages_within(page, from, size)
    pages = whole_pages.size
    padding = padding_for(page, from, top)
    edges = size - pages * page
    keeps_offset = is_worth_remapping(policy, size, pages, edges, padding, report.padding_bytes)
    if keeps_offset {
      top += padding
      report.padding_bytes += padding
    }

    if top == from {
      report.arrays_unmoved += 1
    } else if keeps_offset {
      report.arrays_remapped += 1
      report.pages_remapped += pages
      report.bytes_copied += edges
      for n in whole_pages { @frames.swap(n - (from - top) / page, n) }
    } else {
      report.arrays_copied += 1
      report.bytes_copied += size
    }

    array.address = top
    top += size
  }

  report.pages_freed = @top.ceil_div(page) - top.ceil_div(page)
  @top = top
  report
}

fn ModelArray.space(self) -> Int { space_for(@bytes.size, @links.size) }

// Returns none, and changes nothing, if the last array would end beyond the heap.
fn Model.resize(edit self, resized: Int, new_size: Size, policy: Policy) -> Report? {
  page = @page_size
  var report = Report {}, addresses = Map<Int, Int>(), remaps = List<(Int, Int)>()
  var end = @arrays[resized].address + space_for(new_size, @arrays[resized].links.size)
  for id in @live.filter(id => @arrays[id].address > @arrays[resized].address) {
    (from, size) = (@arrays[id].address, @arrays[id].space())
    if from >= end {
      end = from + size
      continue
    }

    whole_pages = pages_within(page, from, size)
    padding = padding_for(page, from, end)
    edges = size - whole_pages.size * page
    if is_worth_remapping(policy, size, whole_pages.size, edges, padding, report.padding_bytes) {
      end += padding
      report.padding_bytes += padding
      report.arrays_remapped += 1
      report.pages_remapped += whole_pages.size
      report.bytes_copied += edges
      for n in whole_pages { remaps.push((n, n + (end - from) / page)) }
    } else {
      report.arrays_copied += 1
      report.bytes_copied += size
    }

    addresses[id] = end
    end += size
  }

  if end > @frames.size * page { return none }

  for id, address in addresses { @arrays[id].address = address }
  @arrays[resized].bytes.truncate(new_size)
  @arrays[resized].bytes.grow_to(new_size, 0)
  report.pages_freed = max(@top.ceil_div(page) - end.ceil_div(page), 0)
  for (from, to) in reverse remaps { @frames.swap(from, to) }
  @top = end
  report
}

fn Model.free(edit self, freed: Int) -> Report {
  @live.retain(id => id != freed)
  for edit array in @arrays {
    for edit link in array.links {
      if link == freed { link = none }
    }
  }

  pages_before = @top.ceil_div(@page_size)
  @top = @live.map(id => @arrays[id].address + @arrays[id].space()).max() else 0
  Report { arrays_freed: 1, pages_freed: pages_before - @top.ceil_div(@page_size) }
}

fn expect_agreement(heap: SampleHeap, model: Model) {
  for id, array in model.arrays { expect heap.has(array.handle) == model.live.has(id) }

  for id in model.live {
    array = model.arrays[id]
    var bytes = List.filled(heap.size_of(array.handle), u8(255))
    heap.load(array.handle, 0, edit bytes)
    expect bytes == array.bytes
    expect heap.address_of(array.handle) == array.address
    expect heap.link_count(array.handle) == array.links.size
    for index, link in array.links {
      expect heap.link(array.handle, index) == link.map(target => model.arrays[target].handle)
    }
  }

  expect heap.used_bytes() == model.top
  expect heap.free_bytes() == model.frames.size * model.page_size - model.top
  expect heap.mapped_frames().size == model.top.ceil_div(model.page_size)
  frames = heap.mapped_frames().list() + heap.free_frames().list()
  expect frames == model.frames
  expect frames.sorted() == List.filled_by(model.frames.size, frame => frame)
}

fn allocate(edit heap: SampleHeap, edit model: Model, edit rng: random.Rng) {
  unit = model.unit
  size = match rng.below(4) {
    0 => rng.below(unit)
    1 => rng.below(3 * unit)
    2 => rng.below(6) * unit
    else => rng.below(12 * unit)
  }

  // Some arrays have so many links that those get remapped too.
  links = rng.below(if rng.chance(0.1) { min(unit, 4096) / 2 } else { 3 })
  add_array(edit heap, edit model, edit rng, size, links)
}

// Adds many small arrays in a row.
fn allocate_records(edit heap: SampleHeap, edit model: Model, edit rng: random.Rng) {
  largest = 8 << rng.below(6)
  for _ in 0..rng.below(150) {
    add_array(edit heap, edit model, edit rng, rng.below(largest), links: rng.below(8) / 7)
  }
}

fn add_array(
  edit heap: SampleHeap,
  edit model: Model,
  edit rng: random.Rng,
  size: Size,
  links: Size,
) {
  if model.top + space_for(size, links) > units_in_heap * model.unit {
    expect heap.allocate(size, links) fails :out_of_memory
    return
  }

  handle = heap.allocate(size, links)
  var array = ModelArray {
    handle,
    address: model.top,
    bytes: List.filled(size, u8(0)),
    links: List<Int?>.filled(links, none),
  }

  // What isn't written here has to read as zeros.
  start = if rng.chance(0.7) { 0 } else { rng.below(size + 1) }
  end = if rng.chance(0.7) { size } else { rng.between(start, size) }
  bytes = rng.bytes(end - start)
  heap.store(handle, start, bytes)
  array.bytes[start..end].copy_from(bytes)

  model.live.push(model.arrays.size)
  model.arrays.push(array)
  model.top += space_for(size, links)
}

// Stores one part of an array, and loads another.
fn store_and_load(edit heap: SampleHeap, edit model: Model, edit rng: random.Rng) {
  id = rng.choice(model.live) else return
  edit array = model.arrays[id]
  to = rng.below(array.bytes.size + 1)
  bytes = rng.bytes(rng.below(array.bytes.size - to + 1))
  heap.store(array.handle, to, bytes)
  array.bytes[to..to + bytes.size].copy_from(bytes)

  from = rng.below(array.bytes.size + 1)
  var loaded = List.filled(rng.below(array.bytes.size - from + 1), u8(255))
  heap.load(array.handle, from, edit loaded)
  expect loaded == array.bytes[from..from + loaded.size]
}

fn relink(edit heap: SampleHeap, edit model: Model, edit rng: random.Rng) {
  id = rng.choice(model.live) else return
  if model.arrays[id].links.is_empty() { return }

  index = rng.below(model.arrays[id].links.size)
  target = if rng.chance(0.2) { none } else { rng.choice(model.live) }
  heap.set_link(model.arrays[id].handle, index, target.map(each => model.arrays[each].handle))
  model.arrays[id].links[index] = target
}

fn random_policy(page: Int, edit rng: random.Rng) -> Policy {
  Policy {
    cost_per_remap: rng.below(2 * page),
    cost_per_page: if rng.chance(0.1) { rng.below(2 * page) } else { rng.below(page / 4) },
    padding_percent: rng.below(if rng.chance(0.5) { 101 } else { 10 }),
    max_total_padding: if rng.chance(0.3) { rng.below(3 * page) } else { none },
  }
}

// Returns none if there's no array, or no room.
fn resize(edit heap: SampleHeap, edit model: Model, edit rng: random.Rng) -> Report? {
  id = try rng.choice(if rng.chance(0.2) { model.live.last_items(2) } else { model.live[..] })
  (handle, was) = (model.arrays[id].handle, model.arrays[id].bytes.size)
  size = match rng.below(16) {
    0..=1 => rng.below(20)
    2..=5 => rng.below(was + 1)
    6..=9 => was + rng.below(40)
    10..=11 => was + rng.below(3) * model.page_size
    // This is about all that the heap has room for.
    12 => max(was + heap.free_bytes() + rng.between(-16, 16), 0)
    else => rng.below(12 * model.unit)
  }

  policy = random_policy(model.page_size, edit rng)
  expected = model.resize(id, size, policy)
  if expected is some(report) {
    expect heap.resize(handle, size, policy) == report
  } else {
    expect heap.resize(handle, size, policy) fails :out_of_memory
  }

  expect_agreement(heap, model)
  expected
}

// Frees one array or several in a row, often at the top, and sometimes links to each just before.
fn free(edit heap: SampleHeap, edit model: Model, edit rng: random.Rng) -> List<Report> {
  count = min(if rng.chance(0.1) { rng.below(100) } else { 1 }, model.live.size)
  last_start = model.live.size - count
  start = if rng.chance(0.4) { last_start } else { rng.below(last_start + 1) }
  var ids = copy model.live[start..start + count], reports = List<Report>()
  rng.shuffle(edit ids)
  for id in ids {
    handle = model.arrays[id].handle
    if rng.chance(0.2) { link_at_random(edit heap, edit model, edit rng, id) }
    report = heap.free(handle)
    expect report == model.free(id)
    expect heap.free(handle) fails :freed
    reports.push(report)
  }

  expect_agreement(heap, model)
  reports
}

fn link_at_random(edit heap: SampleHeap, edit model: Model, edit rng: random.Rng, target: Int) {
  id = rng.choice(model.live.filter(id => not model.arrays[id].links.is_empty())) else return
  index = rng.below(model.arrays[id].links.size)
  heap.set_link(model.arrays[id].handle, index, model.arrays[target].handle)
  model.arrays[id].links[index] = target
}

fn collect(edit heap: SampleHeap, edit model: Model, edit rng: random.Rng) -> Report {
  policy = random_policy(model.page_size, edit rng)

  // Long runs of arrays may all survive, or all be freed.
  share = match rng.below(8) {
    0 => 0.02
    1 => 0.99
    else => 0.6
  }

  roots = model.live.filter(_ => rng.chance(share))
  handles = roots.map(id => model.arrays[id].handle)
  used_before = heap.used_bytes()
  report = heap.collect(handles, policy)
  expect report == model.collect(roots, policy)
  expect heap.used_bytes() <= used_before
  expect_agreement(heap, model)

  // With no new garbage, there's nothing more to do.
  expect heap.collect(handles, policy)
    == Report { padding_bytes: report.padding_bytes, arrays_unmoved: model.live.size }

  report
}

type ExtraCall = resize | free

// A series of random steps. They allocate, store, load, link and collect, and make any
// `extra_calls`.
type Trial {
  seed: u32,
  page_size: PageSize,
  steps: Int,
  extra_calls: List<ExtraCall> = [],
  pages_per_unit: Int = 1,
  // The model isn't told the id, since that should make no difference.
  heap_id: Size = 0,
}

type Outcome {
  heap: SampleHeap,
  model: Model,
  reports: List<Report>,
  resizes: List<Report?>,
  frees: List<Report>,
}

fn Trial.run(self) -> Outcome {
  frames = List.filled_by(units_in_heap * @pages_per_unit, frame => frame)
  var heap = SampleHeap(frames.size, @page_size, @heap_id)
  var model = Model { page_size: @page_size, unit: @pages_per_unit * @page_size, frames }
  var rng = random.new(@seed), reports = List<Report>(), resizes = List<Report?>()
  var frees = List<Report>()
  for _ in 0..@steps {
    if @extra_calls.has(:free) and rng.chance(0.3) {
      frees.append(free(edit heap, edit model, edit rng))
    }

    match rng.below(if @extra_calls.has(:resize) { 80 } else { 56 }) {
      0..=1 => reports.push(collect(edit heap, edit model, edit rng))
      2..=17 => relink(edit heap, edit model, edit rng)
      18..=24 => store_and_load(edit heap, edit model, edit rng)
      25 => allocate_records(edit heap, edit model, edit rng)
      26..=55 => allocate(edit heap, edit model, edit rng)
      else => resizes.push(resize(edit heap, edit model, edit rng))
    }
  }

  reports.push(collect(edit heap, edit model, edit rng))
  Outcome { heap, model, reports, resizes, frees }
}

// Passes another heap's handle to every call, beside handles that may be freed and places that may
// be outside the array.
fn expect_refusals(edit heap: SampleHeap, model: Model, edit rng: random.Rng, foreign: Handle) {
  place = rng.between(-1, 3)
  var buffer = [u8(7); 2]
  expect not heap.has(foreign)
  expect heap.size_of(foreign) fails :wrong_heap
  expect heap.link_count(foreign) fails :wrong_heap
  expect heap.address_of(foreign) fails :wrong_heap
  expect heap.store(foreign, place, buffer) fails :wrong_heap
  expect heap.load(foreign, place, edit buffer) fails :wrong_heap
  expect buffer == [7, 7]
  expect heap.link(foreign, place) fails :wrong_heap
  expect heap.resize(foreign, 1 << rng.below(57)) fails :wrong_heap
  expect heap.free(foreign) fails :wrong_heap

  var handles = List.filled_by(rng.below(4), _ => model.arrays[rng.below(model.arrays.size)].handle)
  for own in handles {
    expect heap.set_link(foreign, place, own) fails :wrong_heap
    expect heap.set_link(own, place, foreign) fails :wrong_heap
  }

  handles.insert(rng.below(handles.size + 1), foreign)
  expect heap.collect(handles) fails :wrong_heap
}

type PageShift = Int where 3 <= it <= 7

test "the heap agrees with a plain model" (seed: u32, shift: PageShift) {
  expect not Trial { seed, page_size: 1 << shift, steps: 150 }.run().reports.is_empty()
}

test "heaps that differ only in id agree with it, and refuse each other's handles" (
  seed: u32,
  id: Size,
) {
  other_id = if id == 0 { 1 << 56 } else { id - 1 }
  trial = Trial { seed, page_size: 64, steps: 100, heap_id: id }
  var ours = trial.run(), rng = random.new(seed)
  theirs = Trial { ..trial, heap_id: other_id }.run()
  expect ours.reports == theirs.reports

  for i, array in theirs.model.arrays {
    expect array.handle != ours.model.arrays[i].handle
    expect_refusals(edit ours.heap, ours.model, edit rng, array.handle)
  }

  expect_agreement(ours.heap, ours.model)
  expect ours.heap.id() == id and theirs.heap.id() == other_id
}

test "it agrees on pages of a real size" (seed: u32) {
  expect not Trial { seed, page_size: 4096, steps: 60 }.run().reports.is_empty()
}

test "a long run agrees too, and has every kind of move" {
  reports = Trial { seed: 1, page_size: 64, steps: 3000 }.run().reports
  expect reports.sum(report => report.arrays_remapped) > 100
  expect reports.sum(report => report.arrays_copied) > 100
  expect reports.sum(report => report.arrays_unmoved) > 100
  expect reports.count(report => report.padding_bytes > 0) > 50
}

// These are large enough for the cores to share copies, page faults and, on the smallest pages,
// exchanges in the page table.
test "it agrees on arrays of several MiB" {
  set_time_limit(120s)
  page_size = each(256, 4096, 1 << 19)
  pages_per_unit = (1 << 19) / page_size
  reports = Trial { seed: u32(page_size), page_size, steps: 400, pages_per_unit }.run().reports
  expect reports.any(report => report.bytes_copied > 4 << 20)
  expect reports.any(report => report.pages_remapped * page_size > 4 << 20)
}

test "it agrees when arrays are resized too, whatever its id" (
  seed: u32,
  shift: PageShift,
  id: Size,
) {
  trial = Trial { seed, page_size: 1 << shift, steps: 200, extra_calls: [:resize], heap_id: id }
  expect not trial.run().reports.is_empty()
}

test "it agrees on resizes with pages of a real size" (seed: u32) {
  trial = Trial { seed, page_size: 4096, steps: 100, extra_calls: [:resize] }
  expect not trial.run().reports.is_empty()
}

test "a long run with resizes agrees too, and has every kind of them" {
  trial = Trial { seed: 1, page_size: each(64, 4096), steps: 8000, extra_calls: [:resize] }
  resizes = trial.run().resizes
  reports = resizes.filter_map(report => report)
  expect resizes.size - reports.size > 50
  expect reports.count(report => report.arrays_remapped > 0 and report.padding_bytes > 0) > 50
  expect reports.count(report => report.arrays_copied > 64) > 5
  expect reports.count(report => report.pages_freed > 0) > 5
  expect reports.count(report => report == Report {}) > 50
}

test "it agrees on resizes of several MiB" {
  set_time_limit(120s)
  page_size = each(256, 1 << 19)
  pages_per_unit = (1 << 19) / page_size
  outcome = Trial { seed: 1, page_size, steps: 300, extra_calls: [:resize], pages_per_unit }.run()
  reports = outcome.resizes.filter_map(report => report)
  expect reports.any(report => report.bytes_copied > 4 << 20)
  expect reports.any(report => report.pages_remapped * page_size > 4 << 20)
}

test "it agrees when arrays are freed too, whatever its id" (
  seed: u32,
  shift: PageShift,
  id: Size,
) {
  page_size = 1 << shift
  trial = Trial { seed, page_size, steps: 150, extra_calls: [:resize, :free], heap_id: id }
  expect not trial.run().reports.is_empty()
}

test "a long run with frees agrees too, and has every kind of them" {
  extra_calls: List<ExtraCall> = each([:free], [:resize, :free])
  outcome = Trial { seed: 1, page_size: each(64, 4096), steps: 4000, extra_calls }.run()
  expect outcome.frees.count(report => report.pages_freed > 0) > 100
  expect outcome.frees.count(report => report.pages_freed == 0) > 100
  expect outcome.reports.sum(report => report.arrays_freed) > 100
  expect outcome.reports.sum(report => report.arrays_remapped) > 20
}
