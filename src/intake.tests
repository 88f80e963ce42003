import file_details
import system { FakeDisk }
import ./lanes { Lanes }
import ./samples { drive, make_folder, upload_text }

with Fs, Disk, FileInfo, FileControl = FakeDisk.new(), Batches = Lanes.new()

fn lane_at(now_seconds: Int, size: Int = 500) -> Lane {
  head = "cut off\"}\n" + upload_text(drive("ann", 1000, (0.0, 0.0), (0.0, 3.0), 1))
  lane_of(size, head, Moment.from_seconds(now_seconds), 2m)
}

test "an upload is live if it's small and has a position from about now" {
  expect lane_at(each(880, 1000, 1121)) == :live
  expect lane_at(each(879, 1122)) == :backlog
  expect lane_at(1000, max_live_bytes + 1) == :backlog
  expect lane_of(0, "", Moment.epoch(), 2m) == :backlog
}

// A position for each second of ten minutes, which end this long ago.
fn ten_minutes(machine: Str, ago: Duration) -> Text {
  start = (Clock.now() - ago - 10m).seconds()
  upload_text(drive(machine, start, (0.0, 0.0), (0.0, 600.0), 600))
}

// Takes in these uploads while nothing is drawn, and returns whether they were whole.
fn take_in_all(texts: [Text]) -> Bool {
  folder = make_folder()
  for at, text in texts { io.save(folder.in_inbox("{at}"), text) }
  run(folder, Options { once: true, live_within: 2m })
}

// The machine of each upload that comes through a lane, where each has this many positions.
fn machines_in(lane: Lane, upload_size: Size) -> List<Text> {
  var machines = List<Text>()
  lanes.take_each(
    lane,
    batch => machines.append(batch.chunks(upload_size).map(it => it[0].machine)),
  )
  machines
}

test "an upload that runs up to now goes in the live lane, and an older one doesn't" {
  expect take_in_all([ten_minutes("bo", 1h), ten_minutes("cy", 3m), ten_minutes("ann", 0s)])
  expect machines_in(:live, 601) == ["ann"] and machines_in(:backlog, 601) == ["bo", "cy"]
}

test "an upload that's written newest first is live too" {
  expect take_in_all([ten_minutes("ann", 0s).lines().reversed().join("\n")])
  expect Batches.waiting(:live) == 601
}

test "one recent position makes an upload live, wherever it is and however long the lines are" (
  before: u8,
  after: u8,
  is_recent: Bool,
  has_long_lines: Bool,
) {
  start = (Clock.now() - if is_recent { 1m } else { 3m }).seconds()
  text = upload_text(
    drive("bo", 0, (0.0, 0.0), (0.0, 9.0), 256)[..before]
      + drive("ann", start, (0.0, 0.0), (0.0, 3.0), 1)[..1]
      + drive("cy", 0, (0.0, 0.0), (0.0, 9.0), 256)[..after]
  )

  padding = " ".repeat(if has_long_lines { 900_000 / text.count("\n") } else { 0 })
  expect take_in_all([text.replace("}", padding + "}")])
  lines = text.count("\n")
  expect (Batches.waiting(:live), Batches.waiting(:backlog))
    == if is_recent { (lines, 0) } else { (0, lines) }
}

test "a skipped line is reported, in either lane" {
  (ago, lane) = each((0s, Lane.live), (1h, Lane.backlog))
  expect not take_in_all(["junk\n" + ten_minutes("ann", ago)])
  expect Batches.waiting(lane) == 601
}

// For the next 100 ms, this upload can be read, but its place in accepted/ is denied. That goes
// for a move that's under way too.
fn pin(name: Str) {
  now = Clock.now().ms()
  for stamp in now - 50..now + 100 {
    path = "farm/accepted/{stamp}-{name}"
    if not Fs.files.has(path) { Fs.denied.push(path) }
  }
}

test "an upload that can't be moved doesn't hold up the next one" {
  (ago, lane) = each((0s, Lane.live), (1h, Lane.backlog))
  pin("0")
  expect not take_in_all([ten_minutes("ann", ago), ten_minutes("bo", ago)])
  expect Batches.waiting(lane) == 601 and Folder.at("farm").inbox() == ["0"]
}

type Trouble = unreadable | unmovable
data Sent { is_live: Bool, trouble: Trouble? }

// Each upload is named for its place in the list, and so is its machine. Returns the names of those
// that have trouble.
fn send_all(sent: [Sent]) -> List<Text> {
  var troubled = List<Text>()
  for at, upload in sent {
    start = if upload.is_live { Clock.now().seconds() } else { 0 }
    text = upload_text(drive("{at}", start, (0.0, 0.0), (0.0, 3.0), 1))
    Fs.write_file("farm/inbox/{at}", text)
    if upload.trouble is not none { troubled.push("{at}") }
  }

  troubled
}

// Keeps up the trouble for 2.5 s. It's renewed often, since a long list of denied paths is slow.
fn make_trouble(sent: [Sent]) {
  for _ in 0..50 {
    Fs.denied = []
    for at, upload in sent {
      match (upload.trouble else continue) {
        :unreadable => Fs.denied.push("farm/inbox/{at}")
        :unmovable => pin("{at}")
      }
    }

    _ = tasks.sleep(50ms)
  }
}

fn machines_drawn() -> List<Text> {
  tasks.map(Lane.all, lane => machines_in(lane, 2)).flatten().sorted()
}

fn times_logged(name: Str) -> Int {
  Log.line.calls.count(call => "{call.args.s}".contains("farm/inbox/{name}"))
}

// Each round uses the same names, either as soon as they're free or after the next look.
test "an upload's trouble holds up no other, is logged once, and ends when it's mended" (
  rounds: [([Sent; 4], Bool); 3],
) {
  folder = make_folder()
  end = Clock.now() + 30s
  var all_troubled = List<Text>()
  (_, _, drawn) = tasks.all(
    () => {
      for (sent, does_pause) in rounds {
        troubled = send_all(sent)
        make_trouble(sent)
        expect folder.inbox() == troubled
        all_troubled.append(troubled)

        Fs.denied = []
        while not folder.inbox().is_empty() and Clock.now() < end { _ = tasks.sleep(100ms) }
        if does_pause { _ = tasks.sleep(2s) }
      }
    },
    () => tasks.limit_waits(30s, () => run(folder, Options { once: false, live_within: 2m })),
    () => machines_drawn(),
  )

  for name in ["0", "1", "2", "3"] {
    expect drawn.count(it => it == name) == rounds.size
    expect times_logged(name) == all_troubled.count(it => it == name)
  }
}

// What a sender may do with an upload during a run.
type Meddling = keeps_it_open | adds_to_it | cuts_it_short | takes_it_back

fn meddle(name: Str, meddling: Meddling, after: Duration) {
  _ = tasks.sleep(after)
  path = "farm/inbox/{name}"
  bytes = copy (Fs.files.get(path) else return)
  match meddling {
    :keeps_it_open => {}
    :adds_to_it => Fs.write_file(path, concat([bytes, "\n"]))
    :cuts_it_short => Fs.write_file(path, "")
    :takes_it_back => _ = Fs.files.swap_remove(path)
  }
}

test "a single run logs each upload that it leaves, and is whole only if it leaves none" (
  sent: [Sent; 3],
  meddlings: [Meddling?; 3],
  moment: u8,
) {
  folder = make_folder()
  troubled = send_all(sent)
  var open_files = List<io.File>()
  for at, meddling in meddlings {
    if meddling is some(:keeps_it_open) { open_files.push(io.open_to_write("farm/inbox/{at}")) }
  }

  (is_whole, _, _) = tasks.all(
    () => run(folder, Options { once: true, live_within: 2m }),
    () => make_trouble(sent),
    () => tasks.each_index(
      3,
      at => meddle("{at}", meddlings[at] else return, 1ms * Int(moment % 64)),
    ),
  )

  expect folder.inbox().size >= open_files.size
  for name in folder.inbox() { expect times_logged(name) == 1 and not is_whole }
  if troubled.is_empty() and meddlings.all(it => it is none | some(:takes_it_back)) {
    expect is_whole
  }
}

type Thing = upload | folder | full_folder | link_to_upload | link_to_folder | broken_link | pipe

fn put_in_inbox(name: Str, thing: Thing) {
  text = upload_text(drive(name, 0, (0.0, 0.0), (0.0, 3.0), 1))
  path: Path = "farm/inbox/{name}"
  Fs.write_file("farm/inbox/.elsewhere/upload", text)
  match thing {
    :upload => io.save(path, text)
    :folder => io.make_folders(path)
    :full_folder => Fs.write_file("farm/inbox/{name}/upload", text)
    :link_to_upload => file_details.make_symlink(".elsewhere/upload", path)
    :link_to_folder => file_details.make_symlink(".elsewhere", path)
    :broken_link => file_details.make_symlink("nowhere", path)
    :pipe => file_details.make_pipe(path, 0x180)
  }
}

test "whatever is in the inbox is drawn, or else left and logged once, unless it's hidden" (
  things: [(Thing, Bool); 4],
  once: Bool,
) {
  folder = make_folder()
  var uploads = List<Text>(), others = List<Text>()
  for at, (thing, is_hidden) in things {
    name = if is_hidden { ".{at}" } else { "{at}" }
    put_in_inbox(name, thing)
    if is_hidden { continue }
    if thing is :upload { uploads.push(name) } else { others.push(name) }
  }

  (is_whole, drawn) = tasks.all(
    () => tasks.limit_waits(5s, () => run(folder, Options { once, live_within: 2m })),
    () => machines_drawn(),
  )

  expect drawn == uploads and folder.inbox() == others
  expect others.all(name => times_logged(name) == 1) and Log.line.calls.size == others.size
  expect is_whole == others.is_empty()
}
