// Reads the positions in an upload, which has one on each line.
import io
import tasks
import ./folders { Folder }
import ./positions { Report }

// An upload may be of any size, so it's passed on in pieces.
pub type Piece = List<Report>

const max_piece_size = 2000

// A file of the wrong kind shouldn't flood the log.
const max_logged_lines = 5

// How much of an accepted upload is searched for its first position.
const head_bytes = 64 << 10

type Cutter { reports: List<Report> = [] }

// Returns the piece if this fills it.
fn Cutter.add(edit self, take report: Report) -> Piece? {
  claim (result else []) + @reports == old @reports + [report]

  @reports.push(report)
  if @reports.size < max_piece_size { return none }
  replace(edit @reports, [])
}

// The time of an upload's first position. Uploads that wait together are drawn in this order,
// since a position from before a stop redraws all of that stop.
pub fn start_ms(head: [u8]) -> Int {
  for line in head.split('\n') {
    report = positions.parse(line) catch _ { continue }  // It's logged when the upload is read.
    return report.position.time_ms
  }

  Int.min_value()
}

pub fn accepted_oldest_first(folder: Folder) -> List<Text> {
  starts = folder.accepted().map(name => {
    path = folder.in_accepted(name)
    if not tasks.yield_now() { fail io.error(path, :canceled) }
    file = io.open(path)
    head = file.read_exact(0, min(file.size(), head_bytes)) else fail file.error(:changed)
    (start_ms(head), name)
  })

  starts.sorted().map(it => it.1)
}

// Passes on an accepted upload's positions in pieces. Logs the lines that aren't positions, and
// returns false if there were any.
pub fn read<E>(folder: Folder, name: Str, deliver: fn(take Piece) fails E) -> Bool {
  path = folder.in_accepted(name)
  read_lines(io.reader(path), path, "accepted/{name}", deliver)
}

// The same for an upload that's left in the inbox. It may be moved meanwhile, but not changed.
pub fn read_in_inbox(folder: Folder, name: Str, deliver: fn(take Piece)) -> Bool {
  path = folder.in_inbox(name)
  file = io.open(path)
  stat = file.stat()
  is_whole = read_lines(file.reader(), path, "inbox/{name}", deliver)
  if file.stat() != stat { fail file.error(:changed) }
  is_whole
}

fn read_lines<E>(
  take reader: io.Reader,
  path: Path,
  label: LogLine,
  deliver: fn(take Piece) fails E,
) -> Bool {
  var cutter = Cutter {}, line_number = 0, skipped = 0
  reader.each_line(line => {
    line_number += 1
    if not tasks.yield_now() { fail io.error(path, :canceled) }
    if line.trim().is_empty() { return }

    report = positions.parse(line) catch e {
      skipped += 1
      if skipped <= max_logged_lines { Log.line("{label}: skipped line {line_number}: {e}") }
      return
    }

    if cutter.add(report) is some(piece) { deliver(piece) }
  })

  if not cutter.reports.is_empty() { deliver(cutter.reports) }
  if skipped > max_logged_lines { Log.line("{label}: skipped {skipped} lines in all") }
  skipped == 0
}
