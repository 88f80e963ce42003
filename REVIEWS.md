# Reviews

## 2027-01-07, at 61dbe6c
One bug, which is about time. No wrong count, lost upload or panic was found.

### Bug: a late backlog takes minutes if its machine has since been parked
**Input.** Ann sows for eight hours with no signal, and queues her usual upload every 5 s. Ten
minutes later she's parked in the yard with the drill up, and reports every second for twelve hours.
Those reports are accepted first, as live ones are. Then the 5,760 queued uploads arrive, in order
of time. There are 72,000 positions in all, and no corrections or resends. This makes the folder:

    import json, os, time
    def send(path, seconds, place, sections):
        with open(path, "w") as out:
            for s in seconds:
                x, y = place(s)
                print(json.dumps({"machine": "ann", "width": 6, "sections": sections,
                    "time": time.strftime("%FT%TZ", time.gmtime(1791183600 + s)),
                    "lat": 52.5 + y / 111277, "lon": 5.6 + x / 67911}), file=out)
    def drive(s): return s // 200 * 6, 2 * (199 - s % 200 if s // 200 % 2 else s % 200)
    os.makedirs("farm/inbox"); os.makedirs("farm/accepted")
    ring = [(52.5, 5.5999), (52.504, 5.5999), (52.504, 5.613), (52.5, 5.613)]
    json.dump({"fields": [{"name": "Home", "boundary": [{"lat": a, "lon": b} for a, b in ring]}]},
        open("farm/farm.json", "w"))
    send("farm/accepted/parked", range(29400, 72600), lambda s: (-50, -50), "0")
    for s in range(0, 28800, 5): send(f"farm/inbox/{s:05}", range(s, s + 5), drive, "1")

**Right answer.** `tmp/main farm --once` should take seconds. SPEC.md expects large delayed bursts,
with live positions drawn ahead of them. README.md gives 2 s for a season of 1.2 million positions,
and warns of slow stops only where one is moved or is sent newest first.

**What it did.** It took 134 s, with 117 s of CPU. With `parked` in the inbox too, or left out, it
takes 11 s, with 1.2 s of CPU. The next start redraws it all in 0.4 s. The maps are right.

A running worker is as slow. It took 116 s over such a backlog, against 7 s if the machine had kept
moving for those twelve hours. At ten reports a second, four hours' work before eight hours parked
took 281 s, where `--once` with everything in the inbox takes 3 s. Meanwhile the map shows sown
ground as bare. Another machine's live uploads still reached the map within 4 s.

### For the owner to decide
README.md or NOTES.md gives each of these limits. Each was tried, and could hurt a user. Areas are
for a straight 100 m pass with a 6 m drill, which is 600 m², unless another drive is given.
1. **A second correction may be ignored in silence.** Sent as 4 m, corrected to 5 m and then to 6 m,
   the pass stays at 500 m² on the map and the bill, with exit code 0. This is NOTES.md's open
   question. The ticket says that a correction replaces what was sent before.
2. **An ordinary resend can take a pass away in silence.** Resent with its sections lifted, it goes
   from 600 m² to 0.
3. **A wrong clock takes a neighbor's credit, and can't be corrected.** A machine that's an hour
   behind gets all 600 m². A correction with the right times leaves the wrong ones standing, so the
   pass counts twice. One with the right machine's name leaves the credit with the wrong one.
4. **Moving a long stop can take over five minutes.** Eight hours at ten reports a second, moved by
   4 m, took 327 s as an upload for every 5 s, which is how a live machine sent them. As one upload
   it took 8 s. README.md's worst figure is 30 s, for an upload a minute.
5. **A poor receiver inflates the statement.** An hour's stop with the drill down, a report a second
   and up to 50 cm of wobble, gave 4,610 m² of `over_own_m2`. The map shows only 6 m² of overlap.
6. **One bad position is billed as sown.** At 19 m off, the pass is 715 m², with nothing logged.
7. **A tight bend shows overlap that isn't there.** A 12 m drill that creeps round a quarter turn of
   8 m radius, with 5 cm of wobble, got 57 m² of `over_own_m2` on 150 m² sown.
8. **Backing up with half the drill down bills the wrong side.** 50 m forward and 20 m back gave
   210 m² sown, where it's 150 m², with 60 m² of that gone over twice.
9. **Sown ground can be left off the bill, with exit code 0.** A crawl at 0.3 m/s whose reports are
   6 s and 12 s apart by turns gets no row at all. A pass at 12 km/h, with wobble and
   `max_speed_kmh` at 13, got 248 m². Both do log undrawn steps.
10. **A machine named `=1+1` goes into the CSV as it is,** where a spreadsheet may run it.

### Also tried, with nothing wrong
- 250 random jobs of three machines, with stops, reversing, gaps, widths of 0.01 to 200 m and
  overlapping obstacles. Each was sent right, and again shuffled with wrong lines, corrections and
  resends. The maps, statements and logs matched, and the statements added up to the maps.
- 39 kills and signals while a worker took in 4,000 uploads, each after a statement beside it.
- 500 straight passes with circling, drifting or extreme wobble within 5 cm. Fields with U-turns,
  at widths of 3 to 36 m. Ring-shaped bare strips on both sides of the limit.
- Uploads with a byte-order mark, CR LF, UTF-16, a cut last line or a 50 MB line. Names that are
  long, aren't UTF-8, or hold quotes and line breaks. The years 0 and 9999, and odd offsets.
- The folder and its subfolders as links, the largest field with 57,600 uploads (17 s), and 500
  fields (14 s).
