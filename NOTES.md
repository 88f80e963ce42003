# Notes

## Open questions about the spec
- **Should a ring be refused if it passes through itself exactly at a corner?** A figure of eight
  whose middle is one of its corners has no two edges that cross: each only ends there. The ticket
  accepts a ring that touches itself or repeats a point, so this one is accepted too, and both its
  loops are inside.

## Rules that must always hold
1. No strip is drawn across a reporting gap that's longer than the limit. A machine that
   goes on from within 30 cm of where it was may have its next strip start from there.
2. A position that's sent again never counts as a second pass.
3. The final cell counts are the same whatever order the uploads arrived in.
4. One pass counts once in each cell, also where the machine stopped or crept: wobble, tile edges
   and the joints between strips never show as gaps or overlaps. That holds on a straight line and
   in a bend of 25 m radius or more, within the limits under Wobble in README.md. A tighter bend
   can show false overlaps, and a run of under 2 m between two gaps isn't drawn.
5. A live machine never waits for a backlog to be drawn, and the backlog still gets drawn.
6. No upload is lost, and no map is left half written, whenever the worker is stopped.
7. `--once` never exits with 0 after passing over something unhidden in the inbox.
8. The final counts of undrawn steps are the same whatever order the uploads came in, and however
   often they were resent.
9. A bare strip well within the limit is reported whichever way it runs, and one well over it never
   is. "Well" is by a cell and a tenth of the limit. README.md says where coarse cells limit this.
10. A statement credits every covered cell as sown exactly once. Over the whole job, rounding apart,
    a field's `sown_m2` add up to its covered area, and the three columns to all its passes.
11. A day's row is the same for any period that includes it, whatever order the uploads came in, and
    however often they were resent.
12. A statement changes nothing in the folder, and never silently misses an upload that was there
    when it began, even one that a worker is moving.
13. A position that a correction replaces leaves no trace. The maps, the statement and the counts of
    undrawn steps are what they'd be if the corrected values had been sent in the first place.
14. The final counts of conflicts are the same whatever order the uploads came in, and however often
    they were resent.
15. A worker whose folder is replaced takes no upload and saves no map in the new one, within the
    limits under The folder in README.md.

## Other rules
- Uploads are files in the inbox, so a live machine sends a small file every few seconds.
- The limit on a reporting gap is a setting, and so is the top speed. A jump that's under the top
  speed is drawn like any other step.
- Going back less than 30 cm is wobble, whatever the receiver.
- A position is known by its machine's exact name and its time, to the millisecond. A correction is
  kept over an ordinary line, even one that comes later. Of two corrections, or two ordinary lines,
  the one that sorts first is kept: the southernmost, then the westernmost, the narrowest and the
  lowest `sections`.
- Lines conflict if they differ as they're kept: to a billionth of a degree, and a millimeter of
  width. `sections` of "1" and "11" differ.
- An upload of corrections is live or a backlog by its positions' times, like any other.
- A position's width and sections hold until the machine's next position.
- A cell counts as covered if its center is. Ground in two fields counts in both.
- The heading comes from the last 2 m of travel, however long that took. At the start, and after a
  gap, nothing is drawn until the machine is 2 m from where it began. Those 2 m are then drawn too.
- The implement advances a centimeter or more at a time. It turns no faster than lets both its ends
  advance, unless the heading has changed by over 11.5° in 2 m.
- After a turn of over 30° in one step, a strip starts square to its own direction, so a sharp
  corner shows a wedge of gap and one of overlap. Within 30° of straight back, it's backing up.
- Positions don't say which way a machine faces, so left and right go by its direction of travel,
  also while it backs up.
- A machine that goes on the same way after a gap, from within 30 cm of where it was, doesn't sweep
  again what it had reached. Ground that it gained in the gap stays bare.
- Bare ground is measured along the grid's rows and columns, and where both its sides run aslant,
  along the diagonals too. The measure needs sown ground at one end, so a scrap stays unsown where a
  strip along the boundary runs into the field's corner. So does the square where two strips that
  run north and east cross or meet.
- Narrow ground that touches wide unsown ground is a missed strip only if it's longer than the limit
  and keeps its width, for six cells or all the way. A corner that adjoins such a strip counts too.
- A tip of wide unsown ground that opens at between 7° and 25° may be a corner or a missed strip.
  The owner has settled that either will do.
- Patches under 1 m² count in the totals, but aren't listed.
- An upload over 1 MiB is a backlog, however recent. So is one that's dated too far in the future.
- A live upload may wait while new arrivals are sorted into live and backlog, which takes about 3 s
  for 100,000 of them.
- Uploads that wait together are drawn together, about 50,000 positions at a time. One that has been
  read waits at most 5 s for the others to be read, or 1 s if it's live.
- A running worker that's told to stop draws what it has read, but gives up on a batch of backlog
  that has taken 3 s. The next start draws it. At a start or with `--once`, a batch is finished.
- A line that isn't a position is skipped and logged, up to five for each upload and then a total.
  It's logged again at each start, but doesn't affect that run's exit code.
- An upload stays in the inbox while it can't be read or moved, or while it's open for writing,
  where the system can tell. So does one that changes while it waits its turn. It's logged once,
  holds up no other, and is tried again at each look. The same goes for a folder, a link or anything
  else that isn't a plain file. A name that starts with a dot is never logged.
- After a start, nothing is taken in or saved until accepted/ has been drawn again, so a map never
  loses what it showed.
- The undrawn steps and conflicts are logged just before each save, so also when that fails or has
  nothing to write. Every machine's undrawn steps come before the first's conflicts. Machines go in
  the byte order of their names, which have only control characters escaped.
- A regular save that fails is logged and tried again. Each file is replaced whole, but a field's
  three files are replaced one after another.
- Latitudes run from -85 to 85, and widths from 0.01 to 200 m. Cells are 0.1 to 100 m, the gap limit
  is at most 600 s, and the top speed at most 300 km/h. A field can't cross longitude 180.
- A corner that's off an edge by no more than rounding to a billionth of a degree, about 0.1 mm,
  touches it. Only the first crossing in farm.json is named, and corners are numbered from 1.
- A field's name has 1 to 200 bytes, and doesn't start with a dot. It has no slash or backslash, no
  character that's unsafe to print, and neither U+FFFE nor U+FFFF, which SVG can't hold.
- Only one worker can use a folder at a time. Any number of statements can run beside it.
- `utc_offset` may be -00:00. A wrong one stops the worker too, although only a statement uses it.
- A step that covers no cell of a field is no pass there, so it makes no row and moves neither
  `first` nor `last`. A step that runs over midnight belongs wholly to the date on which it began.
- A statement orders machines by their names as they were sent, before any escaping.
- A date outside the years 0 to 9999, from a wrong clock, is written with a sign and six digits.
- A statement counts nothing of an upload in the inbox that it can't read to the end, or that
  changes meanwhile. It passes over that, as it does one that leaves the inbox for anywhere but
  accepted/ before it's read.
- An upload that a worker accepts during a statement may be read in both places, so its skipped
  lines may be logged twice. If it's only read in accepted/, they don't affect the exit code.
- A statement exits with 1 if inbox/ or accepted/ is there but can't be listed, or if its output
  can't be written. It ignores `--save-every` and `--live-within`.
