# Reviews

## 2027-01-07, at 61dbe6c
One bug, which is about time. No wrong count, lost upload or panic was found.

### Bug: a late backlog takes minutes if its machine has since been parked
**Input.** Ann sows for eight hours with no signal, and queues her usual upload every 5 s. Ten
minutes later she's parked in the yard with the drill up, and reports every second for twelve hours.
Those reports are accepted first, as live ones are. Then the 5,760 queued uploads arrive, in order
of time. There are 72,000 positions in all, and no corrections or resends. This makes the folder:

    import json, os, time
    def send(path, seconds, place, sections):
        with open(path, "w") as out:
            for s in seconds:
                x, y = place(s)
                print(json.dumps({"machine": "ann", "width": 6, "sections": sections,
                    "time": time.strftime("%FT%TZ", time.gmtime(1791183600 + s)),
                    "lat": 52.5 + y / 111277, "lon": 5.6 + x / 67911}), file=out)
    def drive(s): return s // 200 * 6, 2 * (199 - s % 200 if s // 200 % 2 else s % 200)
    os.makedirs("farm/inbox"); os.makedirs("farm/accepted")
    ring = [(52.5, 5.5999), (52.504, 5.5999), (52.504, 5.613), (52.5, 5.613)]
    json.dump({"fields": [{"name": "Home", "boundary": [{"lat": a, "lon": b} for a, b in ring]}]},
        open("farm/farm.json", "w"))
    send("farm/accepted/parked", range(29400, 72600), lambda s: (-50, -50), "0")
    for s in range(0, 28800, 5): send(f"farm/inbox/{s:05}", range(s, s + 5), drive, "1")

**Right answer.** `tmp/main farm --once` should take seconds. SPEC.md expects large delayed bursts,
with live positions drawn ahead of them. README.md gives 2 s for a season of 1.2 million positions,
and warns of slow stops only where one is moved or is sent newest first.

**What it did.** It took 134 s, with 117 s of CPU. With `parked` in the inbox too, or left out, it
takes 11 s, with 1.2 s of CPU. The next start redraws it all in 0.4 s. The maps are right.

A running worker is as slow. It took 116 s over such a backlog, against 7 s if the machine had kept
moving for those twelve hours. At ten reports a second, four hours' work before eight hours parked
took 281 s, where `--once` with everything in the inbox takes 3 s. Meanwhile the map shows sown
ground as bare. Another machine's live uploads still reached the map within 4 s.

### For the owner to decide
README.md or NOTES.md gives each of these limits. Each was tried, and could hurt a user. Areas are
for a straight 100 m pass with a 6 m drill, which is 600 m², unless another drive is given.
1. **A second correction may be ignored in silence.** Sent as 4 m, corrected to 5 m and then to 6 m,
   the pass stays at 500 m² on the map and the bill, with exit code 0. This is NOTES.md's open
   question. The ticket says that a correction replaces what was sent before.
2. **An ordinary resend can take a pass away in silence.** Resent with its sections lifted, it goes
   from 600 m² to 0.
3. **A wrong clock takes a neighbor's credit, and can't be corrected.** A machine that's an hour
   behind gets all 600 m². A correction with the right times leaves the wrong ones standing, so the
   pass counts twice. One with the right machine's name leaves the credit with the wrong one.
4. **Moving a long stop can take over five minutes.** Eight hours at ten reports a second, moved by
   4 m, took 327 s as an upload for every 5 s, which is how a live machine sent them. As one upload
   it took 8 s. README.md's worst figure is 30 s, for an upload a minute.
5. **A poor receiver inflates the statement.** An hour's stop with the drill down, a report a second
   and up to 50 cm of wobble, gave 4,610 m² of `over_own_m2`. The map shows only 6 m² of overlap.
6. **One bad position is billed as sown.** At 19 m off, the pass is 715 m², with nothing logged.
7. **A tight bend shows overlap that isn't there.** A 12 m drill that creeps round a quarter turn of
   8 m radius, with 5 cm of wobble, got 57 m² of `over_own_m2` on 150 m² sown.
8. **Backing up with half the drill down bills the wrong side.** 50 m forward and 20 m back gave
   210 m² sown, where it's 150 m², with 60 m² of that gone over twice.
9. **Sown ground can be left off the bill, with exit code 0.** A crawl at 0.3 m/s whose reports are
   6 s and 12 s apart by turns gets no row at all. A pass at 12 km/h, with wobble and
   `max_speed_kmh` at 13, got 248 m². Both do log undrawn steps.
10. **A machine named `=1+1` goes into the CSV as it is,** where a spreadsheet may run it.

### Also tried, with nothing wrong
- 250 random jobs of three machines, with stops, reversing, gaps, widths of 0.01 to 200 m and
  overlapping obstacles. Each was sent right, and again shuffled with wrong lines, corrections and
  resends. The maps, statements and logs matched, and the statements added up to the maps.
- 39 kills and signals while a worker took in 4,000 uploads, each after a statement beside it.
- 500 straight passes with circling, drifting or extreme wobble within 5 cm. Fields with U-turns,
  at widths of 3 to 36 m. Ring-shaped bare strips on both sides of the limit.
- Uploads with a byte-order mark, CR LF, UTF-16, a cut last line or a 50 MB line. Names that are
  long, aren't UTF-8, or hold quotes and line breaks. The years 0 and 9999, and odd offsets.
- The folder and its subfolders as links, the largest field with 57,600 uploads (17 s), and 500
  fields (14 s).

## 2027-01-07, at bd8eb22
A second look, where the first didn't go. One bug that matters, and two small ones. No lost upload,
panic or wrong statement was found. The bug above is still there.

### Bug 1: a live machine can wait behind a backlog for over 15 minutes
**Input.** Ann's eight hours of 5-second uploads arrive after she has been parked for a weekend, at
ten reports a second. Three seconds later, a week of Bo's arrive, which is 40,320 uploads. Then Zoe
sends her last five seconds, from another field. From the project's top, this does all that:

    import json, os, subprocess, time
    def send(path, machine, seconds, place, sections="1", start=1791183600):
        with open("farm/.part", "w") as out:
            for s in seconds:
                x, y = place(s)
                when = time.strftime("%FT%T", time.gmtime(start + s // 1)) + f".{round(s % 1 * 10)}Z"
                print(json.dumps({"machine": machine, "time": when, "width": 6, "sections": sections,
                    "lat": 52.5 + y / 111277, "lon": 5.6 + x / 67911}), file=out)
        os.rename("farm/.part", f"farm/{path}")
    def tenths(first, end): return (t / 10 for t in range(first * 10, end * 10))
    def drive(s): return s // 200 * 6, 2 * (200 - s % 200 if s // 200 % 2 else s % 200)
    def field(name, west, east): return {"name": name, "boundary": [{"lat": a, "lon": b}
        for a, b in [(52.5, west), (52.504, west), (52.504, east), (52.5, east)]]}
    def arrive(part):
        for name in sorted(os.listdir(f"farm/{part}")):
            os.rename(f"farm/{part}/{name}", f"farm/inbox/{name}")
    def covered(): return json.load(open("farm/maps/Far.json"))["covered_m2"]
    for part in ["inbox", "accepted", "first", "second"]: os.makedirs(f"farm/{part}")
    json.dump({"fields": [field("Home", 5.6, 5.613), field("Far", 5.597, 5.598)]},
        open("farm/farm.json", "w"))
    send("accepted/parked", "ann", tenths(29400, 245400), lambda s: (-50, -50), "0")
    for s in range(0, 28800, 5):
        send(f"first/ann-{s:05}", "ann", tenths(s, s + 5), drive)
        for day in range(1, 8):
            send(f"second/bo-{day}-{s:05}", "bo", range(s, s + 5), drive, "1", 1791183600 + day * 86400)
    worker = subprocess.Popen(["tmp/main", "farm", "--save-every", "1s"])
    while not os.path.exists("farm/maps/Far.json"): time.sleep(1)
    arrive("first"); time.sleep(3); arrive("second"); sent = time.time()
    send("inbox/zoe", "zoe", range(5), lambda s: (-180, 2 * s), "1", int(sent) - 5)
    while covered() == 0 and time.time() - sent < 900: time.sleep(0.2)
    print("waited", time.time() - sent, "covered", covered()); worker.terminate(); worker.wait()

**Right answer.** Zoe's 48 m² should be on the map in seconds, however slow the backlog is. SPEC.md
says that live machines go ahead of backlogs, and so does rule 5 in NOTES.md. The only wait that
NOTES.md allows is about 3 s, for sorting 100,000 new arrivals.

**What it did.** After 900 s, when I stopped it, Zoe's upload was still in the inbox, her field was
bare, and nothing had been logged about it. 1,634 of Ann's uploads had gone ahead of hers, and
44,446 others still waited. With `--live-within 2h` she's drawn after 126 s, so it seems that an
upload that's kept waiting for two minutes also loses its place as a live one.

Without Bo's uploads she waits 14 s, and without Ann's parked reports 2 s. With three days of Bo's,
she waited 79 s. It isn't only the first review's bug that sets this off. While an eight-hour stop
was being moved by corrections, 98,000 new uploads held her up for 53 s, against 3 s on their own.

### Bug 2: a folder that's replaced under a worker gets the old job's passes
**Input.** A worker runs on `farm`, where Ann has sown 600 m². Next season's folder has the same
field, and has been run once, so it has its subfolders. It's put in place by `mv farm old; mv next
farm`, or by pointing a link at it. Then Bo sows the same 600 m².

**Right answer.** No overlap, since that folder has only Bo's pass, or else the worker should stop
and say why. A second worker should be refused, as NOTES.md says.

**What it did.** The worker went on, and saved a map with 600 m² of overlap in the new folder, with
no warning. A second worker with `--once` was let in beside it, and exited with 0. The statement is
right, and a new start puts the map right.

### Bug 3: an upload that's resent as a hard link can stay in the inbox, in silence
**Input.** With a worker running, `ln spool/a farm/inbox/a`, and the same again as soon as the name
is free, as a sender might if it uses `ln` so as never to overwrite an upload.

**Right answer.** It's accepted as a resend. NOTES.md says that what's left in the inbox is logged.

**What it did.** It was still there after 30 s, with nothing logged, and only the next start took
it. No count is wrong, but a sender that waits for that name to be free is held up.

### For the owner to decide
These are further limits that README.md or NOTES.md gives. Areas are for a 600 m² pass, as above.
1. **A correction whose times have lost their fractions spoils the bill, in silence.** Sent at half
   past each second and moved 4 m at whole seconds, the pass got 644.5 m² sown and 1,479.5 m² of
   `over_own_m2`. A width that was corrected from 4 m to 6 m in that way stayed at 400 m².
2. **Two machines with one name can lose a whole pass, in silence.** Side by side, 30 m apart and
   reporting at the same seconds, they got 600 m² in all, with exit code 0.
3. **A damaged file in accepted/ leaves a bill short, with exit code 0.** Cut in half, it gave
   285 m². One skipped line is logged.
4. **A missed strip that's narrower than a cell may not be listed, or even counted.** One of 40 cm
   by 500 m that runs north is 0 or 250 m², by where the grid falls. One of 20 cm at 30° counts as
   100 m², but `missed_strips` is empty, since each piece is under 1 m².
5. **Reports 5 s apart, as in README.md's example, show false overlaps in a 25 m bend.** With exact
   positions at 11 km/h, 630 m² came out as 604 m², with 17 m² of overlap.
6. **A silence in a bend can show a small overlap.** A 12 m drill that stopped dead from 20 km/h in
   a 25 m bend, and was silent for a minute, got 3.75 m². README.md warns of an askew end only where
   the sections are lifted.
7. **Where two missed strips meet, up to 16 m² is listed as unsown,** also when they run aslant.
   NOTES.md gives this only for strips that run north and east.

### Also tried
- 800 drives through bends and S-bends of 25 to 60 m radius, with crawls, stops and five kinds of
  wobble. Where the drill stayed down and kept reporting, the worst was one cell counted twice. With
  silences, lifting or backing up, it was 7 m² in a drive. Whole fields with U-turns, at a report
  every 1 to 10 s, had at most 5 m² wrongly bare.
- 6,000 fields of 15 shapes at any angle, for false and lost missed strips: skipped and unfinished
  passes, holes, ponds, wavy and tapering strips, and a dead section. No strip was lost.
- Live uploads beside other backlogs were drawn within 6 s: 46,000 small uploads, a shuffled season
  in one, and cells of 0.1 m.
- Odd names for uploads and fields, leap seconds, years beyond 9999, repeated keys, JSON nested
  200,000 deep, and odd options. Fields in each hemisphere, at 0°, 0°, and near 85° and 180°.
- Statements and maps fed into the inbox, one folder inside another, a full standard output, an
  ignored SIGHUP, and 5,500 statements beside a sender that kept opening its upload for writing.
