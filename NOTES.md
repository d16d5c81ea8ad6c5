# Notes

## Open questions about the spec
None.

## Rules that must always hold
1. Every sample that survives a collection reads the same afterward, even on a page that two
   objects share.
2. An array survives a collection exactly when a root leads to it, and a freed array's handle never
   reads another array's samples. A new array reads as zeros, whatever its place held before.
3. An array is remapped only when that costs less than copying it, and its padding fits the
   allowance.
4. No physical page is ever lost or mapped twice.
5. A collection never makes the heap bigger, and works even when the heap is full.
6. The report says what really happened: the bytes copied, the pages remapped and the padding.
7. A handle never reads, changes, links to or keeps alive an array in a heap with a different id.
8. A call that's refused for such a handle changes nothing, in the heap or in the caller's buffer.
9. A heap's id makes no difference to its own samples, addresses or reports.
10. A resize changes no link, and no sample but those that it cuts off, even on a shared page. Every
    sample that it adds reads as zero, and a refused resize changes nothing.
11. The resized array is never moved or copied. Rules 3 and 6 cover the arrays that it pushes.
12. After any mix of resizes, frees and other calls, no arrays overlap, and all these rules hold.
13. Freeing an array changes no other array's samples, size or address, even on a shared page, and
    a refused free changes nothing.
14. An array that `free` has freed is just like one that a collection freed, and isn't counted
    again.
15. A link to a freed array reads as empty until it's set again. It never leads to a later array,
    and keeps nothing alive. A free changes no other link, and frees nothing that it linked to.

## Other rules that a user would notice
- The caller chooses a heap's id, which is 0 by default and never changes, so a heap can be made in
  pure code. Heaps with the same id aren't told apart, and a copy of a heap keeps its id.
- Handles of different ids are never equal, whether they came from `allocate` or from `link`.
- If a call has several things wrong, `:wrong_heap` wins, so that catching `:freed` can't hide a
  mix-up. Then comes a freed array, then a place outside it, and then a link's freed target. A
  resize's lack of room comes last.
- An array holds plain bytes, and the caller chooses how many make a sample.
- The caller sets the costs of remapping, in units of the time that it takes to copy one byte.
- The padding allowance is both for each array and in total. The total is handed out in order of
  address, whatever the arrays' sizes.
- Arrays keep their order in memory. Each starts on a multiple of 8, and takes at least 8 bytes.
- The size that the costs, the allowance and `bytes_copied` go by includes an array's links, and is
  rounded up to a multiple of 8.
- If remapping and copying cost the same, the array is copied.
- Both ragged edges of a remapped array are copied, whether or not a neighbor shares their pages.
- In a collection, an array that's worth remapping stays where it is if the gap below it is under a
  page and fits the allowance. That gap counts as padding, even if a trim or a free left it.
- A collection's `padding_bytes` is all the padding in the heap afterward. A resize's is only the
  padding in front of the arrays that it moved, and its `max_total_padding` limits just that.
- A growing array pushes up those in its way, including garbage, as far as the first that starts at
  or after the new end of the one before it. So it uses up old padding as it does any other gap.
- A resize never collects, and doesn't give up padding to make things fit.
- The bytes in use end where the last array ends, even if that's garbage, or at 0. Trimming or
  freeing any other array leaves a gap. Its pages stay mapped until a collection, or until all the
  arrays above it are freed. Growth can use a gap, but `allocate` never does.
- Collecting again with the same roots and policy moves nothing.
- A heap can't be larger than 2^48 bytes, which is the most that Stet's List holds.
