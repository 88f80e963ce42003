# Notes

## Open questions about the spec
- **How do positions arrive?** The spec says "streams" and "uploads". We take them as files in an
  inbox folder, so a live machine sends a small file every few seconds.
- **What is "the limit" on a reporting gap?** It's a setting, 10 seconds by default.
- **What if a resent position differs from the first copy?** Nothing says which is right, and "the
  first" or "the last" would depend on the order of uploads. We keep the one that sorts first.
- **What if a position jumps, as when a receiver loses its fix?** A strip to it would show unsown
  ground as sown, so we draw none for a step above a top speed. That's a setting too.

## Rules that must always hold
1. No strip is drawn across a reporting gap that's longer than the limit.
2. A position that's sent again never counts as a second pass.
3. The final cell counts are the same whatever order the uploads arrived in.
4. One pass counts once in each cell: tile edges and the joints between strips never show as gaps
   or overlaps.
5. A live machine doesn't wait behind a backlog, and the backlog still gets drawn.
6. No upload is lost, and no map is left half written, whenever the worker is stopped.
