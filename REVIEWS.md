# Reviews

## 2027-01-08, at 6b5af9f (after `free`)
I found no wrong answer, lost sample or panic. I found four bugs in time and memory, all of which
need `free`. The figures are from built code on four cores, with 4 KiB pages and the default policy.

### What I tried
- A model of my own beside the built code, for 15 million random calls on 3,290 heaps, comparing
  samples, links, addresses, reports and physical pages. Pages were 8 bytes to 8 MiB. It favored
  sizes around 4,088 bytes and around whole pages, tied and extreme costs, full heaps, repeated
  roots, and long runs of linking and freeing with no collection. Some ran on one core.
- From another package: README.md's examples, heaps of no page and of one, the largest sizes and
  offsets, the order of failures, an array that links to itself, and moving an array of 5 GiB.
- A chain of 16 million links, a table of 10 million, and the same jobs in different orders and with
  and without buffers, comparing times and peak memory.

### Bugs, worst first
1. **Freeing arrays oldest first takes minutes.**
   - Input: allocate 1,000,000 arrays of 4,096 bytes (3.8 GiB), and free them in the same order.
   - Right: about a second at most. Nothing moves, and freeing them newest first takes 22 ms.
   - Seen: 130 s. A quarter as many take 6 s, and half as many 30 s. README.md warns of this, but
     oldest first is the usual order in which to finish with recorded data.
2. **A work buffer that has been freed makes later growth about 20 times slower.**
   - Input: in a heap of 2^18 pages, allocate a scan of 0 bytes. Then 128,000 times: grow it by
     8,192 bytes, allocate a record of 16 bytes and keep it, allocate a buffer of 65,536 bytes, and
     free the buffer. That's the ticket's case 8, with one record for each block.
   - Right: about 5 s, as it takes without the buffers. No buffer is ever in the scan's way, and
     both runs end with the same bytes in use and report the same 131,070,976,000 bytes copied.
   - Seen: 105 s. At the ticket's 256 MiB it's 8 to 16 s against 0.6 s, which is about the 13 s that
     the ticket set out to cure. With buffers of 64 bytes, that size takes 24 s.
3. **Freed small arrays keep their memory while one neighbor lives.**
   - Input: in a heap of 2^18 pages, with no collection, 1,000,000 times: allocate a record of 16
     bytes and keep it, allocate 63 arrays of 8 bytes, and free those 63, in either order.
   - Right: about 130 MiB. README.md says that a small array that outlives its neighbors takes up to
     about 100 bytes, and that the 32 more for each neighbor last "until they're freed".
   - Seen: a peak of 2,083 MiB, or 2.2 KB for each record, and 437 MiB with 10 in place of 63. Only
     16,000,000 bytes are in use, so `:out_of_memory` never prompts a collection, and at that rate a
     machine of 24 GiB runs out with the heap under a fifth full. Collecting often avoids it.
4. **Freed buffers pile up after a large table of links is gone.**
   - Input: allocate a header with 1 link and a table with 50,000,000. Then 30,000,000 times:
     allocate a buffer of 65,536 bytes, link the header to it, and free it. Free the table after the
     first 100 rounds.
   - Right: the peak stays at the table's 385 MiB. README.md says that freed arrays keep about 20
     bytes for each array or link in the heap, and only the header and one buffer are left.
   - Seen: a peak of 1,150 MiB, with 8 bytes in use. Without the table, it's 13 MiB.

### Known gaps, for the owner to decide
Each is as README.md or NOTES.md says, and could hurt a user.
- **`allocate` never uses a gap.** A program that allocates its next buffer before it frees the last
  one has to collect after all. With buffers of 64 KiB, a heap of 4 MiB refuses the 65th, though it
  holds just one.
- **Two scans that grow in turn take quadratic time,** since each block of the lower one remaps all
  of the upper. Growing both to 2 GiB by 8 KiB takes 76 s. The rule on pushing requires those moves.
- **A link to a freed array reads as empty,** so freeing an array that's still needed looks just
  like a link that was never set. This is the open question in NOTES.md.
- **Heaps with the same id aren't told apart.** An earlier ticket accepted that, but it now covers
  `free` too: of two heaps made with no id, one freed its own array when given the other's handle.
- **A tight `max_total_padding`** of 4,096 had an array of 1 GiB copied whole. The same ticket
  accepted that.
- **A heap that the machine can't hold** stops the program, and can't be caught. I tried 655 GB.
