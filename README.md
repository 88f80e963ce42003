# Shared field coverage

Neighbors who share machinery want to know what has been sown, whichever tractor did it. This
program turns their machines' positions into one map for each field, which shows what's sown, what's
sown twice and what was missed. Uploads may come late, twice or in any order. It also prints a
statement of who sowed what, and when, so that the neighbors can settle up.

## An example
These commands build the program as tmp/main, and make a folder that has one field and a morning's
uploads from Ann and Bo:

    stet build
    demo/setup.sh tmp/farm

An upload is a file that has a position on each line:

    $ head -n 2 tmp/farm/inbox/ann-1.jsonl
    {"machine":"ann","time":"2026-10-05T07:10:17Z","lat":52.49980327,"lon":5.60069108,"width":6,"sections":"0000"}
    {"machine":"ann","time":"2026-10-05T07:10:18Z","lat":52.49982931,"lon":5.60070251,"width":6,"sections":"0000"}

This draws the uploads, and saves a picture of the field as "tmp/farm/maps/Long Acre.svg":

    $ tmp/main tmp/farm --once
    bo: steps not drawn: 1 over max_gap_seconds, 0 over max_speed_kmh
    Long Acre: 3.46 ha of 3.54 ha covered, 894 m² of it twice or more, 276 m² in missed strips

The first line is from the log, on standard error. Bo lost his signal once, and the ground that he
passed meanwhile is left bare. The statement says who sowed the rest:

    $ tmp/main tmp/farm --statement
    bo: steps not drawn: 1 over max_gap_seconds, 0 over max_speed_kmh
    field,machine,date,first,last,sown_m2,over_own_m2,over_others_m2
    Long Acre,ann,2026-10-05,07:00:04,07:25:16,17722.63,172.81,0.13
    Long Acre,bo,2026-10-05,07:00:04,08:23:40,16882.75,121.00,599.88

## Running the worker
Without `--once` or `--statement`, the program keeps running as a worker. It looks for uploads every
second, saves the maps that have changed every 30 s (`--save-every`), and saves once more at Ctrl-C
or SIGTERM. An upload is *live* if it has a position from within 2 minutes of now (`--live-within`).
It goes ahead of the others, which are *backlogs*, and never waits for one to be drawn.

The worker exits with 1 if the work failed, 2 for a wrong option or setting, and 3 if `--once`
finished but had to leave something in the inbox, or skip some lines of a new upload.

## The folder
Use one folder for each job, such as this autumn's sowing. Every pass in it counts as the same work.
Only one worker can use a folder at a time, but any number of statements can run beside it.

**inbox/** takes uploads. Write each under a name that starts with a dot, which the program ignores.
When it's complete, rename it to a name that isn't in the inbox already. Only plain files are read,
and a folder or a link is left there and logged. A file that's hard-linked into the inbox again at
once, under the same name, can stay there unlogged until the next start.

A line's `lat` and `lon` give the implement's center, and `width` is in meters. `sections` has a
digit for each of its equal sections, from the driver's left to right, and 1 means down.

**farm.json** lists the fields, and is read at the start. The other settings are shown here at their
defaults.

    {
      "cell_meters": 0.5,
      "max_gap_seconds": 10,
      "max_speed_kmh": 100,
      "missed_strip_meters": 5,
      "utc_offset": "+00:00",
      "fields": [{"name": "Home", "boundary": [
        {"lat": 52.5, "lon": 5.6}, {"lat": 52.501, "lon": 5.6}, {"lat": 52.501, "lon": 5.602}]}]
    }

- A field is divided into square cells of `cell_meters`, and a cell is covered if its center is.
  Ground in two fields counts in both.
- Two positions aren't joined if they're more than `max_gap_seconds` apart, or if getting from one
  to the other would take more than `max_speed_kmh`.
- Bare ground beside sown ground is a missed strip if it's at most `missed_strip_meters` across, and
  is otherwise just unsown. That's measured straight across, whichever way it runs. The corners and
  ends of wide unsown ground aren't strips.
- A field may also have `obstacles`, a list of rings like its boundary, for ponds and woods. The
  settings are refused if two edges of one ring cross. A ring may touch itself, go back along an
  edge or repeat a corner, and obstacles may cross each other and the boundary.

**accepted/** keeps every upload, untouched. The maps are drawn again from these at each start, so
changed settings apply to the whole job, and removing a file while the worker is stopped takes it
off the maps.

**maps/** has three files for each field:
- NAME.svg is the picture.
- NAME.json has the covered area, the double coverage and the gaps, and lists the missed strips,
  overlaps and unsown patches, largest first, each with a point to drive to.
- NAME.asc has the number of passes over each cell, as an ASCII grid in degrees.

### Replacing the folder
**Stop the worker before you replace its folder.** If the folder is moved, or another is put in its
place by renaming or by changing a link, the worker says so and exits with 1, without a last save.
It checks at each look, and before each upload that it takes and each file that it saves. Those
checks have limits:
- A swap just as it saves can leave that one file of the old job's map in the new folder, until a
  worker is next started there.
- It doesn't notice a folder that's swapped back between two checks, or one whose contents are
  replaced, such as farm.json or accepted/. It then goes on with the old job's passes.
- The new folder's own worker can start before the old one has exited.

## Statements
`--statement` prints CSV on standard output and exits. It reads accepted/ and the inbox, and changes
nothing.

It counts the passes that the maps count. A *step* is two consecutive positions of one machine, and
a pass over a cell has the machine and time of its step's first position. The earliest is credited
with the cell as `sown_m2`, whenever its upload came, and a tie goes to the name that's first in
byte order. Each other pass is `over_own_m2` if its machine is the one credited, and otherwise
`over_others_m2`.

There's a row for each field, machine and date that has a pass, in the order of farm.json, then of
the names' bytes, then of the dates. `first` and `last` are the times of its earliest and latest
pass. Names are escaped as in the log, and quoted if they have a comma or a quote.

Dates and times are local, by `utc_offset` in farm.json, which is written as "+02:00" and runs from
-14:00 to +14:00. **It doesn't follow summer time:** one offset holds for the whole job.

`--from 2026-10-05` and `--to 2026-10-09` keep only the passes of those dates and between. Credit
still comes from the whole job, so ground that was sown before isn't sown again. `--totals` gives
one row for each field and machine, without `date`, `first` and `last`, and rounds after adding up.

A statement exits with 3, after printing, if it passed over something unhidden in the inbox or
skipped lines there. If an accepted upload can't be read, it prints nothing and exits with 1, and
for a wrong option or setting, with 2.

Read the log before you settle up, since what it reports can leave a bill short. Bear these in mind
too:
- **A late upload can change a day that's been billed,** if it has earlier passes over that ground.
- **So can a correction,** and not only for its own machine. Ground that it takes from one machine
  is credited to the next pass over it, and ground that it adds is taken from any later one.
- **A machine whose clock is behind can take another's credit,** since only the times decide.
- **A damaged file in accepted/ leaves a bill short, with exit code 0.**
- **A spreadsheet may run a name that starts with =, +, - or @ as a formula.** Names come from the
  uploads, so import that column as text.

## Corrections and conflicts
To put a position right, send it again with `"correction": true`, for the same machine and exactly
the same time:

    {"machine":"ann","time":"2026-10-05T07:00:00Z","lat":52.5,"lon":5.6,"width":6,"sections":"1","correction":true}

That replaces its place, its width and its sections, and the machine's other positions stay as they
are. So to correct a pass, send each of its positions. An upload may mix corrections with ordinary
lines. `false` and `null` are the same as no `correction`, and a line with any other value is
skipped and logged.

The maps, the statement and the counts of undrawn steps are then as if the corrected values had been
sent in the first place, even if the wrong ones come later or are sent again. A running worker shows
the change at its next save.

**A correction can't mend a wrong time or name.** If it has nothing to replace, it's drawn as a new
position, and the wrong one still stands. For the same reason, a correction whose times have lost
their fractions of a second spoils the bill.

Two ordinary lines for one machine and time *conflict* if they differ in place, width or sections,
and so do two corrections. Uploads come in any order, so **the line that sorts first is kept:** the
southernmost, then the westernmost, the narrowest and the lowest `sections`. Only the log shows that
this has happened, and it can surprise you:
- A change may not take unless it's marked as a correction, but a pass that's resent with its
  sections lifted comes off the map.
- Two machines that share a name spoil each other's tracks.
- A second correction of a position may not take. To be rid of a wrong correction, stop the worker
  and remove its lines from accepted/.

## The log
The worker and a statement both log the lines that they skip, and whatever they pass over in the
inbox. They also log these counts for each machine, which don't affect the exit code:

    ann: steps not drawn: 3 over max_gap_seconds, 0 over max_speed_kmh
    ann: times with conflicting positions: 11

A step counts as undrawn, in a field or not, if its first position has a section down and it's over
either limit. It counts as a gap if it's over both, but a gap between positions under 30 cm apart
doesn't count. A time counts, once, if its corrections conflict, or if it has no correction and its
ordinary lines conflict.

A statement logs the whole job's counts, unless they're zero. At each time for saving, the worker
logs those that have changed since their last line in this run, or from zero. A late upload that
fills a gap can take a count down, and so can a correction.

## Wobble
A straight pass counts once whether the machine drives, creeps or stands, for however long. That
holds for a drill up to 12 m wide, one to ten reports a second, and positions within 5 cm of the
truth. Cells within 7 cm of the pass's sides or 40 cm of its ends may or may not count. Lifting the
sections is an end, and so is a gap in the reports. Keep `max_speed_kmh` at least 4 km/h above the
real speed, or wobble can look like a jump, and leave sown ground bare.

**A bend of 25 m radius or more counts once too,** with 20 cm at its sides that may go either way.
Where the sections are lifted in a bend, the end is askew, since the heading lags. Reports 5 s
apart, or a silence, can show false overlaps even in a 25 m bend.

**A tighter bend can show overlaps that aren't there,** the more so the wider and slower the drill.
A 6 m drill that creeps round a bend of 8 m radius at 0.3 m/s, with ten reports a second and 2 cm of
noise, got 9 m², with up to 5 passes in a cell. A 12 m drill with 5 cm of noise got over 50 m² in a
quarter turn.

**A run of under 2 m between two gaps isn't drawn at all,** since it's too short to give a heading.
It isn't counted among the undrawn steps, and shows as bare: 1.9 m with a 6 m drill is a missed
strip of about 12 m². The same goes for a machine's first and last run, and a jump above
`max_speed_kmh` ends a run as a gap does. A run is measured from its first position to the farthest,
so with wobble one of 1.9 to 2.1 m may go either way.

The rule is that **going back less than 30 cm is wobble.** The implement stays at the farthest point
that it reached, until the machine passes it. So backing up by less than that isn't seen as a second
pass, and a receiver that wobbles by more than that makes overlaps for as long as it stands with the
sections down.

## Where else a map can mislead
- **A jump under the top speed is drawn as sown.** One position that's 19 m off, at a report a
  second with a 6 m drill, adds 115 m² of cover and 83 m² of overlap.
- **A low top speed leaves sown ground bare.** At 13 km/h, a pass at 12 km/h with ten reports a
  second and 5 cm of wobble loses 80% of its ground. Only the log of undrawn steps says why.
- **A strip near the limit may go either way,** wholly or in part, unless it runs north or east.
  Near is within a cell plus a tenth of `missed_strip_meters`, so 4 to 6 m with the defaults.
- **A tip of wide unsown ground is a corner if it opens at 25° or more,** and a missed strip at 7°
  or less, as far as it's narrow. In between, it may be either. A cell or two at its very point can
  be cut off from the rest, and count as missed.
- **A missed strip that's narrower than a cell may not be listed, or even counted.**
- **The square where two missed strips cross or meet is listed as unsown,** whichever way they run.
- **Coarse cells blur shapes.** Keep `missed_strip_meters` at ten cells or more, as it is by
  default. Below that, a slanted bare spot that's about as long as it's wide may be only partly
  reported. Below four cells, a sharp corner can pass for a strip, and below two, a slanted strip
  can be lost.
- **Left and right go by the direction of travel.** A machine that backs up with only some sections
  down is drawn on the wrong side.

## Time and memory
A season here is 1.2 million positions over 720 ha, and the largest field has 20,000 cells each way.
The stops have ten reports a second. The figures are rough, and a worker's apply at each start too.

| Job | Time | Memory |
|-|-|-|
| Drawing a season | 2 s | 270 MB |
| The same, if it's corrected throughout | 4 s | 320 MB |
| The same, if every line is shuffled | 9 s | 350 MB |
| Drawing the largest field while it's bare | 5 s | 1.6 GB |
| The same, once it's sown | 7 s | 3.4 GB |
| The same, with a missed strip beside each of 400 passes | 30 s | 4.3 GB |
| Moving an eight-hour stop by corrections, even as 5,760 uploads | 2 s | |
| Moving a whole weekend's stop | 12 s | |
| A season's statement, even if every line is shuffled | 3 s | 280 MB |
| The same, if it's corrected throughout | 3 s | 390 MB |
| The same, if it waits in the inbox as 120,000 uploads | 5 s | |
| The largest field's statement | 5 s | 1.6 GB |

Uploads that wait together are drawn together, oldest first, in batches of about 50,000 positions.
So they're quick however they're cut up and named. Each batch that comes before a long stop, or in
one, sweeps the rest of that stop again, which takes half a second for a weekend.

A running worker draws backlogs on another thread, on a copy of the maps and of their machines'
tracks. That can double its memory meanwhile, and a burst of millions of one machine's positions
takes half as long again as with `--once`.

A live upload is on the maps at the next save, however slow the backlog is. It does wait for a start
to redraw accepted/, for other live uploads, and for the other fields that have changed to be saved.
It may also wait while new arrivals are sorted into live and backlog, which takes about 3 s for
100,000 of them.

A receiver that wobbles by 50 cm takes 330 MB for each day that it's parked and reports every
second, where a good one takes under 15 MB.

## What's proved and what's tested
The rules below are proved for all positions and settings, in a run that doesn't panic. The proofs
begin once farm.json and the uploads' lines have been read, and end at the counts of cells. Reading
that input, turning cells into square meters, and what's written in the maps, the CSV and the log
are only tested.

A *track* is a machine's positions in order of time. A *strip* is the ground that's drawn between
two consecutive ones.

### What's proved of the maps
- **The order of uploads never changes a count, and nor does a resend.** That goes for each cell's
  passes, and for each machine's undrawn steps and conflicts. Which steps count as undrawn is only
  tested.
- **A machine's count of conflicts is the number of its times that have differing lines,** leaving
  out ordinary lines that a correction replaces.
- **A track has one position for each time that its machine reported, and no others.** Of lines that
  conflict, it keeps the one that sorts first. The order in which they sort is only tested.
- **A correction always replaces an ordinary line** for its machine and time. The cells' counts and
  the undrawn steps are then as if that line had never been sent. It doesn't always replace another
  correction. That it's drawn just like an ordinary line with its values is only tested.
- **Each cell has one pass for each strip that covers its center,** also along the tiles' edges, and
  after late positions have changed a track. Where a strip lies on a field's grid is only tested.
- **No strip crosses a reporting gap that's over the limit.** Each runs between positions that have
  no such gap between them, though it may start up to 30 cm from one, so that a machine that stood
  through a gap goes on where it stopped. A strip's width and direction, measuring those 30 cm, and
  that a strip is drawn at all, are only tested.

### What's proved of the worker
- **It never removes or overwrites an upload.** It only makes its folders, moves an upload from
  inbox/ to a free name in accepted/, and replaces files in maps/ whole.
- **It saves no map until it has read accepted/ without a failure.** That it finds every upload
  there is only tested.
- **It moves an upload or saves a file only after a check of its folder has passed.** That the check
  notices a replaced folder, and that the worker then exits, are only tested.
- **Live positions never stand in line behind a backlog,** and neither line loses any. Nor are any
  lost when the latest copy of the maps, with a backlog drawn on it, takes their place. Telling live
  from backlog, and that both get drawn with no wait for the live ones, are only tested.

### What's proved of a statement
- **Each covered cell is credited as sown exactly once,** to the earliest pass over it. Every other
  pass counts once, as over its own ground or another's. A cell gets as many passes as on the map,
  and a field's days add up to all its passes. These are separate proofs, and that they fit together
  is only tested. **So is that the credit lands in the right machine's row, on the right date,** as
  well as which cells are in a field, and which name wins a tie.
- **A period keeps just its own days, unchanged,** and each machine's totals are their sums.
- **It only reads files.** It doesn't take the worker's lock or start a worker, and prints nothing
  if reading an accepted upload has failed. That it finds every upload is only tested.

### What's only tested
- Wobble adds no pass and leaves no crack, and a real second pass counts, within the limits under
  Wobble. Generated drives are sent in shuffled uploads, and compared with what the drill really
  sowed. They have stops, crawls and bends, and on a straight line also backing up, silences and
  short runs. In bends of 10 to 18 m radius, the test allows false overlaps, but no cracks.
- Steps over the top speed aren't drawn, strips have the right shapes and meet at their joints, the
  areas are right, and overlaps are found.
- Missed strips are found. Generated ones lie at any angle, with limits of 2 to 16 cells, and end at
  the boundary, at sown ground or in wide unsown ground. Ground that lies square to the grid is
  compared with a plain model.
- The built worker saves the same files for a whole season in two orders, and for a long stop.
- A corrected job has the maps, the statement and the log of one that was right from the start.
  Generated jobs have wrong places, widths and sections, and are sent shuffled and with resends. A
  whole season's width is corrected too.
- Uploads that wait together are drawn together, oldest first, and take seconds beside a long stop.
  A live upload reaches the built worker's map beside three kinds of slow backlog.
- Anything unhidden that has to be left in the inbox is logged once, holds up no other, and makes
  `--once` exit with 3.
- A ring is refused just if two of its edges cross. Generated rings are compared with a plain model.
- A worker stops when its folder is replaced before any one of its file operations.
- No upload is lost and no file is half written after a kill, a power cut or a failing disk, which
  are simulated.
- A statement's days are those of a plain model that settles one cell at a time, in any order of
  uploads and with resends, and they add up to the map's figures.
- A statement misses no upload when a worker empties the inbox before any one of its file
  operations, or runs beside it. One that's renamed or added to meanwhile is counted or reported.

The program checks as it runs that no cell's count goes below zero.

To check all of this, run `stet prove --thorough` and `stet test --thorough --scripts`. The tests in
src/main.tests and src/scenes/ run the whole program on a simulated machine, and the scripts in
test/ run the built one.
