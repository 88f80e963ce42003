// Takes uploads from the inbox. One task looks for new ones and reads those that are live, while
// another works through the rest, so that a burst never holds up a live machine.
import io
import queue
import system
import tasks
import ./folders { Folder }
import ./lanes { Batches, Lane }
import ./positions
import ./uploads

const look_every = 1s

// A larger upload is a burst, even if it runs up to the present.
const max_live_bytes = 1 << 20

// How much of an upload's end is searched for a recent position.
const tail_bytes = 4096

pub data Options { once: Bool, live_within: Duration }

type Watcher {
  folder: Folder,
  live_within: Duration,
  seen: Map<Text, io.Stat> = Map(),  // The uploads that have been given a lane.
  unreadable: Set<Text> = Set(),
  is_whole: Bool = true,
}

// Feeds the lanes until it's canceled, or with `once`, until it has read what's in the inbox now.
// Returns false if an upload, or a part of one, had to be skipped.
pub fn run(folder: Folder, options: Options) -> Bool {
  var watcher = Watcher { folder, live_within: options.live_within }
  (_, is_backlog_whole) = queue.Queue<io.Entry>.new(system.no_limit).with_handle(backlog => {
    tasks.all(
      () => {
        loop {
          watcher.look(upload => { _ = queue.put(backlog, upload) })
          if options.once or tasks.sleep(look_every) is not :woke { break }
        }

        queue.close(backlog)
      },
      () => {
        var is_whole = true
        while queue.pop(backlog) is :ok(upload) {
          if not take_in(folder, upload, :backlog) { is_whole = false }
        }

        is_whole
      },
    )
  })

  Batches.close()
  watcher.is_whole and is_backlog_whole
}

fn take_in(folder: Folder, upload: io.Entry, lane: Lane) -> Bool {
  name = folder.accept(upload) else return true
  uploads.read(folder, name, batch => lanes.put(lane, batch))
}

fn Watcher.look(edit self, defer: fn(io.Entry)) {
  names = Set.of(@folder.inbox())
  @seen.retain((name, _) => names.has(name))
  for name in names {
    if not tasks.yield_now() { return }
    arrival = @arrival(name) catch e {
      if e.reason is :missing | :canceled { continue }
      if @unreadable.add(name) { Log.line("left in the inbox: {e}") }
      @is_whole = false
      continue
    }

    (upload, lane) = arrival else continue
    @seen[name] = upload.stat
    match lane {
      :live => if not take_in(@folder, upload, :live) { @is_whole = false }
      :backlog => defer(upload)
    }
  }
}

// Returns none unless this is a new upload that's ready to be read.
fn Watcher.arrival(self, name: Str) -> (io.Entry, Lane)? {
  path = @folder.in_inbox(name)
  stat = try io.stat_no_follow(path)
  if stat.kind is not :file or @seen.get(name) == stat { return none }
  if io.is_open_for_writing(path) == true { return none }

  size = min(stat.size, tail_bytes)
  tail = try io.open(path).read_exact(stat.size - size, size)
  (io.Entry { name, stat }, lane_of(stat.size, tail, Clock.now(), @live_within))
}

// A time far in the future comes from a wrong clock, and is no more live than an old one.
fn lane_of(size: Int, tail: [u8], now: Moment, live_within: Duration) -> Lane {
  is_live = size <= max_live_bytes and tail.split('\n').any(line => {
    report = positions.parse(line) catch _ { return false }  // It's logged when the upload is read.
    (report.position.time_ms - now.ms()).abs() <= live_within.ms()
  })

  if is_live { :live } else { :backlog }
}
