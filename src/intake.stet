// Takes uploads from the inbox. One task looks for new ones and reads those that are live, while
// another works through the rest, so that a burst never holds up a live machine.
import io
import queue
import system
import tasks
import ./folders { Folder }
import ./lanes { Batches, Lane }
import ./positions
import ./uploads

const look_every = 1s

// A larger upload is a burst, even if it runs up to the present.
const max_live_bytes = 1 << 20

pub data Options { once: Bool, live_within: Duration }

// What both tasks know of the uploads that are in the inbox.
shared port Ledger = Notes {
  forget_all_but,
  is_in_line,
  line_up,
  leave,
  note_taken,
  skip_lines,
  is_whole,
}

type Notes {
  in_line: Map<Text, io.Stat> = Map(),  // The uploads that have been given a lane.
  logged: Set<Text> = Set(),            // Those that had to be left.
  has_skipped: Bool = false,
}

fn Notes.forget_all_but(edit self, names: Set<Text>) {
  @in_line.retain((name, _) => names.has(name))
  @logged.retain(name => names.has(name))
}

fn Notes.is_in_line(self, upload: io.Entry) -> Bool { @in_line.get(upload.name) == upload.stat }
fn Notes.line_up(edit self, upload: io.Entry) { @in_line[upload.name] = upload.stat }

// The next look tries the upload again. Returns false if it has been logged already.
fn Notes.leave(edit self, name: Str) -> Bool {
  _ = @in_line.swap_remove(name)
  @has_skipped = true
  @logged.add(name)
}

// The name may be used again before the next look.
fn Notes.note_taken(edit self, name: Str) { _ = @logged.swap_remove(name) }

fn Notes.skip_lines(edit self) { @has_skipped = true }
fn Notes.is_whole(self) -> Bool { not @has_skipped }

// Feeds the lanes until it's canceled, or with `once`, until it has read what's in the inbox now.
// Returns false if an upload, or a part of one, had to be skipped.
pub fn run(folder: Folder, options: Options) -> Bool {
  with Ledger = Notes {} {
    _ = queue.Queue<io.Entry>.new(system.no_limit).with_handle(backlog => {
      tasks.all(
        () => {
          loop {
            for upload in look(folder, options.live_within) { _ = queue.put(backlog, upload) }
            Batches.release(:live)
            if options.once or tasks.sleep(look_every) is not :woke { break }
          }

          queue.close(backlog)
        },
        () => {
          while queue.pop_many(backlog, system.no_limit) is :ok(together) {
            for upload in together {
              if tasks.is_canceled() { return }
              take_in(folder, upload, :backlog)
            }

            Batches.release(:backlog)
          }
        },
      )
    })

    Batches.close()
    Ledger.is_whole()
  }
}

fn leave(name: Str, why: io.Error) {
  if Ledger.leave(name) { log_left(why) }
}

pub fn log_left(why: io.Error) { Log.line("left in the inbox: {why}") }

fn take_in(folder: Folder, upload: io.Entry, lane: Lane) {
  accepted = folder.accept(upload) catch io.Error(e) {
    // After a failure of the disk, the upload may have moved, and it takes a new start to draw it.
    if e.reason is not :denied | :busy | :changed { fail e }
    return leave(upload.name, e)
  }

  name = accepted else return
  Ledger.note_taken(upload.name)
  if not uploads.read(folder, name, piece => lanes.put(lane, piece)) { Ledger.skip_lines() }
}

// Takes in the new uploads that are live, and returns the other new ones, oldest first.
fn look(folder: Folder, live_within: Duration) -> List<io.Entry> {
  folder.check_in_place()
  names = Set.of(folder.inbox())
  Ledger.forget_all_but(names)
  var backlog = List<Arrival>()
  for name in names {
    if not tasks.yield_now() { return [] }
    found = arrival(folder, name, live_within) catch e {
      if e.reason is not :missing | :canceled { leave(name, e) }
      continue
    }

    new = found else continue
    Ledger.line_up(new.upload)
    match new.lane {
      :live => take_in(folder, new.upload, :live)
      :backlog => backlog.push(new)
    }
  }

  backlog.sorted_by(it => it.start_ms).map(it => it.upload)
}

data Arrival { upload: io.Entry, lane: Lane, start_ms: Int }

// Returns none if it's gone or already in line, and fails unless it's a plain file that can be
// read.
fn arrival(folder: Folder, name: Str, live_within: Duration) -> Arrival? {
  path = folder.in_inbox(name)
  stat = try io.stat_no_follow(path)
  upload = io.Entry { name, stat }
  if Ledger.is_in_line(upload) { return none }
  check_ready(path, stat)

  head =
    io.open(path).read_exact(0, min(stat.size, max_live_bytes)) else fail io.error(path, :changed)
  lane = lane_of(stat.size, head, Clock.now(), live_within)
  Arrival { upload, lane, start_ms: uploads.start_ms(head) }
}

// Fails unless it's a plain file that nobody is writing.
pub fn check_ready(path: Path, stat: io.Stat) {
  if stat.kind is not :file { fail io.error(path, why_not_read(stat.kind)) }
  if io.is_open_for_writing(path) == true { fail io.error(path, :busy) }
}

table why_not_read(kind: system.FileKind) -> system.FsError {
  :folder => :is_folder
  :link   => :link
  else    => :not_file
}

// A time far in the future comes from a wrong clock, and is no more live than an old one.
fn lane_of(size: Int, head: [u8], now: Moment, live_within: Duration) -> Lane {
  is_live = size <= max_live_bytes and head.split('\n').any(line => {
    report = positions.parse(line) catch _ { return false }  // It's logged when the upload is read.
    (report.position.time_ms - now.ms()).abs() <= live_within.ms()
  })

  if is_live { :live } else { :backlog }
}
