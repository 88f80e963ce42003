# Notes

## Rules that must always hold
1. No strip is drawn across a reporting gap that's longer than the limit. A machine that goes on
   from within 30 cm of where it was may have its next strip start from there.
2. The order of uploads changes no final count, and nor does sending a position again. That goes for
   the cells' passes, the undrawn steps, the conflicts and a statement's rows.
3. One pass counts once in each cell, also where the machine stopped or crept. Wobble, tile edges
   and the joints between strips never show as gaps or overlaps, within the limits under Wobble in
   README.md.
4. A position that a correction replaces leaves no trace. The maps, the statement and the counts of
   undrawn steps are what they'd be if the corrected values had been sent in the first place.
5. A bare strip well within the limit is reported whichever way it runs, and one well over it never
   is. "Well" is by a cell and a tenth of the limit. README.md says where coarse cells limit this.
6. A live machine never waits for a backlog to be drawn, and the backlog still gets drawn.
7. No upload is lost, and no map is left half written, whenever the worker is stopped.
8. No unhidden upload is passed over in silence. `--once` never exits with 0 after passing over
   something in the inbox, and a statement counts or reports each upload that was there when it
   began, even one that a worker is moving.
9. A worker whose folder is replaced takes no upload and saves no map in the new one, within the
   limits under Replacing the folder in README.md.
10. A statement credits every covered cell as sown exactly once. Over the whole job, rounding apart,
    a field's `sown_m2` add up to its covered area, and the three columns to all its passes.
11. A day's row is the same for any period that includes it.
12. A statement changes nothing in the folder.

## Other rules
### Settings
- Latitudes run from -85 to 85, and a field can't cross longitude 180. Cells are 0.1 to 100 m, the
  gap limit is at most 600 s, and the top speed at most 300 km/h.
- `utc_offset` may be -00:00. A wrong one stops the worker too, although only a statement uses it.
- A field's name has 1 to 200 bytes, and doesn't start with a dot. It has no slash or backslash, no
  character that's unsafe to print, and neither U+FFFE nor U+FFFF, which SVG can't hold.
- A corner that's off an edge by no more than rounding to a billionth of a degree, about 0.1 mm,
  touches it. Only the first crossing in farm.json is named, and corners are numbered from 1.
- A ring may pass through itself exactly at a corner. Both loops of such a figure of eight are
  inside it.

### Positions and strips
- A position is known by its machine's exact name and its time, to the millisecond. Its latitude is
  from -85 to 85, and its width from 0.01 to 200 m.
- Lines conflict if they differ as they're kept: to a billionth of a degree, and a millimeter of
  width. `sections` of "1" and "11" differ.
- A position's width and sections hold until the machine's next position.
- The heading comes from the last 2 m of travel, however long that took. At the start, and after a
  gap, nothing is drawn until the machine is 2 m from where it began. Those 2 m are then drawn too.
- The implement advances a centimeter or more at a time. It turns no faster than lets both its ends
  advance, unless the heading has changed by over 11.5° in 2 m.
- After a turn of over 30° in one step, a strip starts square to its own direction, so a sharp
  corner shows a wedge of gap and one of overlap. Within 30° of straight back, it's backing up.
- A machine that goes on the same way after a gap, from within 30 cm of where it was, doesn't sweep
  again what it had reached. Ground that it gained in the gap stays bare.

### Missed strips
- Bare ground is measured along the grid's rows and columns, and where both its sides run aslant,
  along the diagonals too. The measure needs sown ground at one end, so a scrap stays unsown where a
  strip along the boundary runs into the field's corner.
- Narrow ground that touches wide unsown ground is a missed strip only if it's longer than the limit
  and keeps its width, for six cells or all the way. A corner that adjoins such a strip counts too.
- Patches under 1 m² count in the totals, but aren't listed.

### The worker
- An upload over 1 MiB is a backlog, however recent. So is one that's dated too far in the future.
  An upload of corrections is live or a backlog by its positions' times.
- An upload that has been read waits at most 5 s for others to be drawn with, or 1 s if it's live.
- An upload stays in the inbox while it can't be read or moved, or while it's open for writing,
  where the system can tell. So does one that changes while it waits its turn. Whatever is left is
  tried again at each look.
- A line that isn't a position is skipped and logged, up to five for each upload and then a total.
  It's logged again at each start, but doesn't affect that run's exit code.
- After a start, nothing is taken in or saved until accepted/ has been drawn again, so a map never
  loses what it showed.
- The undrawn steps and conflicts are logged just before each save, so also when that fails or has
  nothing to write. Every machine's undrawn steps come before the first's conflicts. Machines go in
  the byte order of their names, which have only control characters escaped.
- A regular save that fails is logged and tried again. Each file is replaced whole, but a field's
  three files are replaced one after another.
- A running worker that's told to stop draws what it has read, but gives up on a batch of backlog
  that has taken 3 s. The next start draws it. At a start or with `--once`, a batch is finished.

### Statements
- A step that covers no cell of a field is no pass there, so it makes no row and moves neither
  `first` nor `last`. A step that runs over midnight belongs wholly to the date on which it began.
- A statement orders machines by their names as they were sent, before any escaping.
- A date outside the years 0 to 9999, from a wrong clock, is written with a sign and six digits.
- A statement counts nothing of an upload in the inbox that it can't read to the end, or that
  changes meanwhile. It passes over that, as it does one that leaves the inbox for anywhere but
  accepted/ before it's read.
- An upload that a worker accepts during a statement may be read in both places, so its skipped
  lines may be logged twice. If it's only read in accepted/, they don't affect the exit code.
- A statement exits with 1 if inbox/ or accepted/ is there but can't be listed, or if its output
  can't be written. It ignores `--save-every` and `--live-within`.
