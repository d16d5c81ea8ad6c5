// Times a night of observing, as a whole and in its collections alone, and checks what it reads
// back. The argument is the heap's size in MiB, and four times as much passes through it.
import random
import remapheap { Handle, SampleHeap }
import ./helpers { Wrong, heap_mib, page_size }

const block_size = 8192
const header_size = 64

// An array that a scan is about to record.
data Planned { size: Size, is_linked: Bool }

type Night {
  heap: SampleHeap,
  rng: random.Rng,
  // The header of each scan that's being kept.
  scans: List<Handle> = [],
  outgoing: List<u8>,
  incoming: List<u8>,
  recording: Duration = 0s,
  reading: Duration = 0s,
  collecting: Duration = 0s,
}

// A size from `least` to 256 times that, with as many at each doubling.
fn spread_size(edit rng: random.Rng, least: Int) -> Size {
  low = least << rng.below(8)
  low + rng.below(low)
}

// One large array, and then spectra scattered among records.
fn plan_scan(edit rng: random.Rng, edit plan: List<Planned>) {
  plan.clear()
  plan.push(Planned { size: spread_size(edit rng, 1 << 20), is_linked: true })
  for _ in 0..rng.between(9_050, 11_050) {
    size = if rng.below(201) == 0 { spread_size(edit rng, 1 << 10) } else { rng.between(16, 256) }
    plan.push(Planned { size, is_linked: rng.below(10) >= 3 })
  }
}

// Each block starts with a word that says where it belongs.
fn stamp(size: Int, offset: Int) -> u64 { (u64(size) << 32) + u64(offset) }

fn Night.record(edit self, size: Size, links: Size) -> Handle {
  array = @heap.allocate(size, links)
  for offset in 0..size by block_size {
    @outgoing.store_le64(0, stamp(size, offset))
    @heap.store(array, offset, @outgoing[..min(block_size, size - offset)])
  }

  array
}

fn Night.read_back(edit self, array: Handle) {
  size = @heap.size_of(array)
  for offset in 0..size by block_size {
    length = min(block_size, size - offset)
    @heap.load(array, offset, edit @incoming[..length])
    if length > 8
        and (@incoming.load_le64(0) != stamp(size, offset)
          or @incoming[length - 1] != @outgoing[length - 1]) {
      fail Wrong { what: "an array of {size} bytes changed at {offset}" }
    }
  }
}

fn Night.record_scan(edit self, plan: [Planned], links: Size) {
  start = Clock.monotonic()
  header = @record(header_size, links)
  var linked = 0, unlinked = List<Handle>()
  for planned in plan {
    array = @record(planned.size, 0)
    if planned.is_linked {
      @heap.set_link(header, linked, array)
      linked += 1
    } else {
      unlinked.push(array)
    }
  }

  @scans.push(header)
  recorded = Clock.monotonic()
  for array in unlinked { @read_back(array) }
  @recording += recorded - start
  @reading += Clock.monotonic() - recorded
}

// Reads a scan back for the last time, and lets go of it.
fn Night.drop_scan(edit self, header: Handle) {
  start = Clock.monotonic()
  @read_back(header)
  for index in 0..@heap.link_count(header) {
    @read_back(@heap.link(header, index) else fail Wrong { what: "a link was lost" })
  }

  @reading += Clock.monotonic() - start
}

fn Night.make_room(edit self) {
  @rng.shuffle(edit @scans)
  for header in @scans.split_off(@scans.size * 6 / 10) { @drop_scan(header) }

  start = Clock.monotonic()
  report = @heap.collect(@scans)
  @collecting += Clock.monotonic() - start
  Console.print("{report}")
}

fn main() {
  mib = heap_mib(usual: 1024, least: 512)
  start = Clock.monotonic()
  var rng = random.new(1), plan = List<Planned>(), passed = 0
  var night = Night {
    heap: SampleHeap((mib << 20) / page_size, page_size),
    outgoing: rng.bytes(block_size),
    incoming: List.filled(block_size, u8(0)),
    rng,
  }

  while passed < 4 * (mib << 20) {
    plan_scan(edit night.rng, edit plan)
    links = plan.count(planned => planned.is_linked)
    needed = header_size + 8 * links + plan.sum(planned => planned.size.round_up(8))
    while night.heap.free_bytes() < needed { night.make_room() }
    night.record_scan(plan, links)
    passed += needed
  }

  for header in night.scans.take() { night.drop_scan(header) }

  // The times go to standard error, so that two builds' reports can be compared.
  Log.line("whole run: {(Clock.monotonic() - start).ms()} ms")
  Log.line("recording: {night.recording.ms()} ms, reading: {night.reading.ms()} ms")
  Log.line("collecting: {night.collecting.micros()} us")
}
