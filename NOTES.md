# Notes

## Open questions about the spec
None.

## Rules that must always hold
1. A collection, a resize or a free changes no sample of an array that's left, even on a page that
   two arrays share, apart from those that a resize cuts off.
2. A new array, and every sample that a resize adds, reads as zero, whatever its place held before.
3. An array survives a collection exactly when a root leads to it. A free frees only its own array.
4. A freed array is gone for good, whether `free` or a collection freed it. Its handle never reads
   another array's samples, and it isn't counted again.
5. A link changes only when it's set or its target is freed. A link to a freed array reads as empty
   until it's set again, so it never leads to a later array, and keeps nothing alive.
6. An array is remapped only when that costs less than copying it, and its padding fits the
   allowance, whether a collection or a resize moves it.
7. A resize never moves or copies its own array, and a free changes no other's size or address.
8. No arrays overlap, and no physical page is ever lost or mapped twice.
9. A collection never makes the heap bigger, and works even when the heap is full.
10. Every report says what really happened: the bytes copied, the pages remapped and the padding.
11. A call that's refused changes nothing, in the heap or in the caller's buffer.
12. A handle never reads, changes, links to or keeps alive an array in a heap with a different id.
    The id makes no difference to a heap's own samples, addresses or reports.

## Other rules that a user would notice
- If a call has several things wrong, and none is `:wrong_heap`, a freed array is reported first.
  Then comes a place outside the array, and then a link's freed target.
- Arrays keep their order in memory. Each starts on a multiple of 8, and takes at least 8 bytes.
- Both ragged edges of a remapped array are copied, whether or not a neighbor shares their pages.
- In a collection, an array that's worth remapping stays where it is if the gap below it is under a
  page and fits the allowance. That gap counts as padding, even if a trim or a free left it.
- A growing array uses up old padding as it does any other gap.
- The pages of a gap that a trim or a free leaves stay mapped until a collection, or until all the
  arrays above it are freed.
- A heap can't be larger than 2^48 bytes, which is the most that Stet's List holds.
