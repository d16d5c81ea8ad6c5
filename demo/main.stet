// Records four scans of the sky, drops two of them, and compacts the heap.
import remapheap { Handle, SampleHeap }

// Each scan is a small label, which links to a large array of 16-bit samples.
fn record_scan(edit heap: SampleHeap, name: Str, sample_count: Size) -> Handle {
  var bytes = List<u8>()
  for i in 0..sample_count { bytes.put_le16(u16(i % 1021)) }

  label = heap.allocate(name.size, links: 1)
  samples = heap.allocate(bytes.size)
  heap.store(label, 0, name)
  heap.store(samples, 0, bytes)
  heap.set_link(label, 0, samples)
  label
}

fn print_scan(heap: SampleHeap, label: Handle) {
  var name = List.filled(heap.size_of(label), u8(0)), last = [u8(0); 2]
  samples = heap.link(label, 0) else panic("every scan has samples")
  heap.load(label, 0, edit name)
  heap.load(samples, heap.size_of(samples) - 2, edit last)

  address = heap.address_of(samples).with_commas()
  Console.print("  {name.utf8_lossy()} is at {address}, and its last sample is {last.load_le16(0)}")
}

fn main() {
  var heap = SampleHeap(page_count: 4096)
  _ = record_scan(edit heap, "Calibration", 750_001)
  crab = record_scan(edit heap, "Crab", 3_000_000)
  _ = record_scan(edit heap, "Interference", 1_234_567)
  vela = record_scan(edit heap, "Vela", 2_500_000)

  Console.print("Before: {heap.used_bytes().with_commas()} bytes in use")
  for scan in [crab, vela] { print_scan(heap, scan) }

  report = heap.collect(roots: [crab, vela])

  Console.print("After: {heap.used_bytes().with_commas()} bytes in use")
  for scan in [crab, vela] { print_scan(heap, scan) }
  Console.print("Bytes copied: {report.bytes_copied.with_commas()}")
  Console.print("Pages remapped: {report.pages_remapped.with_commas()}")
  Console.print("Bytes of padding: {report.padding_bytes.with_commas()}")
}
