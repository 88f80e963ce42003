# Notes

## Open questions about the spec
- **How do positions arrive?** The spec says "streams" and "uploads". We take them as files in an
  inbox folder, so a live machine sends a small file every few seconds.
- **What is "the limit" on a reporting gap?** It's a setting, 10 seconds by default.
- **What if a resent position differs from the first copy?** Nothing says which is right, and "the
  first" or "the last" would depend on the order of uploads. We keep the one that sorts first. So a
  pass that's sent again with its sections lifted comes off the map, and nothing is logged.
- **What if a position jumps, as when a receiver loses its fix?** A strip to it would show unsown
  ground as sown, so we draw none for a step above a top speed. That's a setting too. A smaller
  jump is drawn: one position 19 m off, at a report a second with a 6 m drill, adds 115 m² of cover
  and 83 m² of overlap. A low top speed does harm too: at 13 km/h, a pass at 12 km/h with ten
  reports a second and 5 cm of wobble loses 80% of its ground. Should dropped steps be reported?
- **How far can a receiver wobble?** We're told 5 cm, and take going back 30 cm or more as real. A
  poorer receiver makes overlaps for as long as it stands with the sections down. A larger limit
  would hide those, but also a short second pass. A parked machine whose receiver wobbles by 50 cm
  also takes 330 MB for each day that it reports every second, where a good one takes under 15 MB.
- **Is it all right that a tight bend can show false overlaps?** Under 25 m of radius, the implement
  may follow each change of heading at once, wobble included. Smoothing that too would make it lag
  in real turns, and change the headlands of maps that have been made. We've left it.
- **Should a run of under 2 m between two gaps be drawn?** It has no heading that we can trust, so
  we leave it bare, and it may be listed as a missed strip though it was sown.
- **Should a missed strip be measured straight across?** It's measured along the grid, so with the
  default of 5 m, a whole missed pass of a 4 m drill is a missed strip if it runs north, and nearly
  all just unsown if it runs northeast. Measuring along the diagonals too would narrow that.
- **Do machines back up with only some sections down?** Then we draw the wrong side, since positions
  don't say which way a machine faces. A heading in each position would settle it.
- **Should a folder or a link in the inbox be reported?** We pass over it, with no message and exit
  code 0, so a day's uploads that are copied in as a folder never reach the maps.

## Rules that must always hold
1. No strip is drawn across a reporting gap that's longer than the limit. A machine that
   goes on from within 30 cm of where it was may have its next strip start from there.
2. A position that's sent again never counts as a second pass.
3. The final cell counts are the same whatever order the uploads arrived in.
4. One pass counts once in each cell, also where the machine stopped or crept: wobble, tile edges
   and the joints between strips never show as gaps or overlaps. That holds on a straight line and
   in a bend of 25 m radius or more, within the limits under Wobble in README.md. A tighter bend
   can show false overlaps, and a run of under 2 m between two gaps isn't drawn.
5. A live machine doesn't wait behind a backlog, and the backlog still gets drawn.
6. No upload is lost, and no map is left half written, whenever the worker is stopped.

## Other rules
- A position is known by its machine's exact name and its time, to the millisecond. Of two that
  differ, the southernmost is kept, then the westernmost, the narrowest and the lowest `sections`.
- A position's width and sections hold until the machine's next position.
- A cell counts as covered if its center is. Ground in two fields counts in both.
- The heading comes from the last 2 m of travel, however long that took. At the start, and after a
  gap, nothing is drawn until the machine is 2 m from where it began. Those 2 m are then drawn too.
- The implement advances a centimeter or more at a time. It turns no faster than lets both its ends
  advance, unless the heading has changed by over 11.5° in 2 m.
- After a turn of over 30° in one step, a strip starts square to its own direction, so a sharp
  corner shows a wedge of gap and one of overlap. Within 30° of straight back, it's backing up.
- Positions don't say which way a machine faces, so left and right go by its direction of travel,
  also while it backs up.
- A machine that goes on the same way after a gap, from within 30 cm of where it was, doesn't sweep
  again what it had reached. Ground that it gained in the gap stays bare.
- A missed strip's width is measured east to west or north to south, whichever is less. A scrap in
  the corner of wide unsown ground isn't one.
- Patches under 1 m² count in the totals, but aren't listed.
- An upload over 1 MiB is a backlog, however recent. So is one that's dated too far in the future.
- A live upload may wait while new arrivals are sorted into live and backlog, which takes about 3 s
  for 100,000 of them.
- A line that isn't a position is skipped and logged, up to five for each upload and then a total.
  It's logged again at each start, but doesn't affect that run's exit code.
- An upload stays in the inbox while it can't be read or moved, or while it's open for writing,
  where the system can tell. So does one that changes while it waits its turn. It's logged once,
  holds up no other, and is tried again at each look. Folders and links stay there too, unlogged.
- After a start, nothing is taken in or saved until accepted/ has been drawn again, so a map never
  loses what it showed.
- A regular save that fails is logged and tried again. Each file is replaced whole, but a field's
  three files are replaced one after another.
- Latitudes run from -85 to 85, and widths from 0.01 to 200 m. Cells are 0.1 to 100 m, the gap limit
  is at most 600 s, and the top speed at most 300 km/h. A field can't cross longitude 180.
- Only one worker can use a folder at a time.
