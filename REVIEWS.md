# Reviews

## 2027-01-08, at 6b5af9f (after `free`)
I found no wrong answer, lost sample or panic. I found four bugs in time and memory, all of which
need `free`. The figures are from built code on four cores, with 4 KiB pages and the default policy.

### What I tried
- A model of my own beside the built code, for 15 million random calls on 3,290 heaps, comparing
  samples, links, addresses, reports and physical pages. Pages were 8 bytes to 8 MiB. It favored
  sizes around 4,088 bytes and around whole pages, tied and extreme costs, full heaps, repeated
  roots, and long runs of linking and freeing with no collection. Some ran on one core.
- From another package: README.md's examples, heaps of no page and of one, the largest sizes and
  offsets, the order of failures, an array that links to itself, and moving an array of 5 GiB.
- A chain of 16 million links, a table of 10 million, and the same jobs in different orders and with
  and without buffers, comparing times and peak memory.

### Bugs, worst first
1. **Freeing arrays oldest first takes minutes.**
   - Input: allocate 1,000,000 arrays of 4,096 bytes (3.8 GiB), and free them in the same order.
   - Right: about a second at most. Nothing moves, and freeing them newest first takes 22 ms.
   - Seen: 130 s. A quarter as many take 6 s, and half as many 30 s. README.md warns of this, but
     oldest first is the usual order in which to finish with recorded data.
2. **A work buffer that has been freed makes later growth about 20 times slower.**
   - Input: in a heap of 2^18 pages, allocate a scan of 0 bytes. Then 128,000 times: grow it by
     8,192 bytes, allocate a record of 16 bytes and keep it, allocate a buffer of 65,536 bytes, and
     free the buffer. That's the ticket's case 8, with one record for each block.
   - Right: about 5 s, as it takes without the buffers. No buffer is ever in the scan's way, and
     both runs end with the same bytes in use and report the same 131,070,976,000 bytes copied.
   - Seen: 105 s. At the ticket's 256 MiB it's 8 to 16 s against 0.6 s, which is about the 13 s that
     the ticket set out to cure. With buffers of 64 bytes, that size takes 24 s.
3. **Freed small arrays keep their memory while one neighbor lives.**
   - Input: in a heap of 2^18 pages, with no collection, 1,000,000 times: allocate a record of 16
     bytes and keep it, allocate 63 arrays of 8 bytes, and free those 63, in either order.
   - Right: about 130 MiB. README.md says that a small array that outlives its neighbors takes up to
     about 100 bytes, and that the 32 more for each neighbor last "until they're freed".
   - Seen: a peak of 2,083 MiB, or 2.2 KB for each record, and 437 MiB with 10 in place of 63. Only
     16,000,000 bytes are in use, so `:out_of_memory` never prompts a collection, and at that rate a
     machine of 24 GiB runs out with the heap under a fifth full. Collecting often avoids it.
4. **Freed buffers pile up after a large table of links is gone.**
   - Input: allocate a header with 1 link and a table with 50,000,000. Then 30,000,000 times:
     allocate a buffer of 65,536 bytes, link the header to it, and free it. Free the table after the
     first 100 rounds.
   - Right: the peak stays at the table's 385 MiB. README.md says that freed arrays keep about 20
     bytes for each array or link in the heap, and only the header and one buffer are left.
   - Seen: a peak of 1,150 MiB, with 8 bytes in use. Without the table, it's 13 MiB.

### Known gaps, for the owner to decide
Each is as README.md or NOTES.md says, and could hurt a user.
- **`allocate` never uses a gap.** A program that allocates its next buffer before it frees the last
  one has to collect after all. With buffers of 64 KiB, a heap of 4 MiB refuses the 65th, though it
  holds just one.
- **Two scans that grow in turn take quadratic time,** since each block of the lower one remaps all
  of the upper. Growing both to 2 GiB by 8 KiB takes 76 s. The rule on pushing requires those moves.
- **A link to a freed array reads as empty,** so freeing an array that's still needed looks just
  like a link that was never set. This is the open question in NOTES.md.
- **Heaps with the same id aren't told apart.** An earlier ticket accepted that, but it now covers
  `free` too: of two heaps made with no id, one freed its own array when given the other's handle.
- **A tight `max_total_padding`** of 4,096 had an array of 1 GiB copied whole. The same ticket
  accepted that.
- **A heap that the machine can't hold** stops the program, and can't be caught. I tried 655 GB.

## 2027-01-08, at b7b962e (a second look at the same code)
I found no wrong answer, lost sample or panic either. I found three more bugs in time and memory,
and two of them don't involve `free`. The figures are from built code on four cores, with 4 KiB
pages and the default policy unless I say otherwise.

### What I tried
- Eight random runs of mixed calls, checking every sample and physical page, and sometimes going
  back to a copy of the heap. They gave the same addresses and counts one at a time, in a parallel
  loop, in `cores.compute`, in a canceled task, in `tasks.isolated` and from four Python threads.
  So did the two that I also ran as JavaScript and as WebAssembly.
- Stopping a collection halfway with `tasks.isolated`'s limit on CPU time, and then reading the
  heap. The compiler refuses that program.
- test/night.stet and test/large.stet, beside builds from before ids, `resize` and `free`. As each
  ticket requires, the reports are the same, and the times and memory are about the same.
- The demo, a development build, eight nights at once on four cores, and `STET_CORES=64`.
- The same work on heaps that hold the same arrays but have different pasts. That found the bugs.

### Bugs, worst first
1. **Records that have been trimmed make later growth about 50 times slower.** This is like bug 2
   above, but it never calls `free`.
   - Input: in a heap of 2^19 pages, allocate a scan of 0 bytes. Then 128,000 times: grow it by
     8,192 bytes, allocate a record of 64 bytes, and trim the record to 16.
   - Right: about 5 s, as it takes if each record is allocated with 16 bytes. Both runs end with
     1,050,624,000 bytes in use, and report the same 131,070,976,000 bytes copied.
   - Seen: 285 s. With 32,000 rounds it's 22 s against 0.5 s, and even resizing each record of 16
     bytes to 16, which should change nothing, makes that 19 s. Collecting doesn't help: after one,
     pushing a million trimmed records still takes 30 times as long as untrimmed ones.
2. **Collecting a nearly empty heap stays slow once it has held many arrays.**
   - Input: in a heap of 2^20 pages, allocate a header with 1 link and 1,000,000 arrays of 4,096
     bytes, and collect with the header as the only root. Then 32,000 times: allocate a buffer of
     65,536 bytes, link the header to it, free it, and collect with the same root.
   - Right: about 5 ms for those rounds, as in a heap that never had the million. They're all gone,
     and each collection finds one array of 8 bytes.
   - Seen: 216 s. It's 14 s if the link is emptied in place of the free. A program that collects
     only when it's out of room meets it too. Double buffering 4,000 linked buffers of 1 MiB, in
     the last 4 MiB above one large scan, takes 13 s after the million and 23 ms without them.
3. **Resized records take over twice the bookkeeping that README.md gives.**
   - Input: in a heap of 2^20 pages, 100,000,000 times: allocate a record of 64 bytes, trim it to
     16, and store its samples.
   - Right: about 5,500 MiB. Besides its 16 bytes, README.md gives each record about 10, and 32 more
     for a resize. These are allocated in a row, with no larger array between them and none freed.
   - Seen: a peak of 10,722 MiB, or 96 extra bytes for each, against 2,397 MiB with no resizes.
     Growing a record from 0 bytes to 16, or resizing it from 16 to 16, takes just as much.

### Known gaps, for the owner to decide
Each follows the rules as they're written, and could hurt a user.
- **Going back to a copy of the heap lets a stale handle overwrite another array.** Copy a heap,
  allocate b, put the copy back, and allocate c. Storing 9 through b succeeds, and c then reads 9.
  README.md warns of it, but giving the heap an id doesn't help, since a copy can't have another.
- **A copy takes the heap's whole size in real memory.** Copying a heap of 4 GiB with 8 bytes in use
  takes 4 s and 4,113 MiB, where the heap itself took 9 MiB. README.md doesn't say so.
- **With large pages, the default allowance has big arrays copied on every push.** With pages of
  2 MiB, growing a scan to 256 MiB by 8 KiB below one array of 32 MiB copies 1 TiB, and takes 57 s.
  With a `padding_percent` of 7 it takes 0.05 s.
- **A store that skips ahead clears all that it skips,** as README.md says. Writing just the last
  byte of a new buffer of 256 MiB takes 25 ms, and does so again for each such buffer.
