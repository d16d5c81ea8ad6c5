# Notes

## Open questions about the spec
- **Is the padding allowance for each array, or for a whole collection?** A caller can set both: a
  percentage of each array's own size, and a total in bytes. The total has no limit by default.
- **What do remapping and copying cost?** The spec gives no figures, so the caller sets them. The
  unit is the time that it takes to copy one byte.
- **What is a sample?** Instruments differ, so an array holds plain bytes, and the caller chooses
  how many make a sample.

## Rules that must always hold
1. Every sample that survives a collection reads the same afterward, even on a page that two
   objects share.
2. An array survives exactly when a root leads to it, and a freed array's handle never reads
   another array's samples.
3. An array is remapped only when that costs less than copying it, and its padding fits the
   allowance.
4. No physical page is ever lost or mapped twice.
5. A collection never makes the heap bigger, and works even when the heap is full.
6. The report says what really happened: the bytes copied, the pages remapped and the padding.
