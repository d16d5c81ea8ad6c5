# Notes

## Open questions about the spec
- **Should a handle from another heap be refused?** It isn't. Every heap gives out the same series
  of handles, so a program with two heaps that mixes them up reads or overwrites the wrong array, or
  keeps the wrong one in a collection, with no warning. To refuse it, each heap would need an id.
  Either the caller passes one, or the package draws one from `Random`, and then a heap can no
  longer be made in pure code, such as a parallel loop. Neither tells a heap from its copy.
- **Should the largest arrays get `max_total_padding` first?** It's handed out in order of address,
  so a tight one can run out before it gets to them. With a total of 4,096, an array of 100 KB can
  take 4,000, and then one of 1 GiB that needs 200 is copied whole. Putting the largest first would
  need a pass to plan the whole heap before anything moves.
- **Is the padding allowance for each array, or for a whole collection?** A caller can set both: a
  percentage of each array's own size, and a total in bytes. The total has no limit by default.
- **What do remapping and copying cost?** The spec gives no figures, so the caller sets them. The
  unit is the time that it takes to copy one byte.
- **What is a sample?** Instruments differ, so an array holds plain bytes, and the caller chooses
  how many make a sample.

## Rules that must always hold
1. Every sample that survives a collection reads the same afterward, even on a page that two
   objects share.
2. An array survives exactly when a root leads to it, and a freed array's handle never reads
   another array's samples. A new array reads as zeros, whatever its place held before.
3. An array is remapped only when that costs less than copying it, and its padding fits the
   allowance.
4. No physical page is ever lost or mapped twice.
5. A collection never makes the heap bigger, and works even when the heap is full.
6. The report says what really happened: the bytes copied, the pages remapped and the padding.

## Other rules that a user would notice
- Arrays keep their order in memory. Each starts on a multiple of 8, and takes at least 8 bytes.
- The size that the costs, the allowance and `bytes_copied` go by includes an array's links, and is
  rounded up to a multiple of 8.
- If remapping and copying cost the same, the array is copied.
- Both ragged edges of a remapped array are copied, whether or not a neighbor shares their pages.
- An array that's worth remapping stays where it is if the gap below it is under a page and fits
  the allowance. That gap counts as padding.
- `padding_bytes` is all the padding in the heap after the collection, and not just what it added.
- Collecting again with the same roots and policy moves nothing.
- A heap can't be larger than 2^48 bytes, which is the most that Stet's List holds.
