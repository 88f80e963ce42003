// Reads the positions in an upload, which has one on each line.
import io
import tasks
import ./folders { Folder }
import ./positions { Report }

// A batch takes some milliseconds to draw, which is how long a live position may wait for it.
const batch_size = 2000

// A file of the wrong kind shouldn't flood the log.
const max_logged_lines = 5

// Passes on an accepted upload's positions in batches. Logs the lines that aren't positions, and
// returns false if there were any.
pub fn read<E>(folder: Folder, name: Str, deliver: fn(take List<Report>) fails E) -> Bool {
  var batch = List<Report>(), line_number = 0, skipped = 0
  io.reader(folder.in_accepted(name)).each_line(line => {
    line_number += 1
    if not tasks.yield_now() { fail io.error(folder.in_accepted(name), :canceled) }
    if line.trim().is_empty() { return }

    batch.push(positions.parse(line) catch e {
      skipped += 1
      if skipped <= max_logged_lines {
        Log.line("accepted/{name}: skipped line {line_number}: {e}")
      }

      return
    })

    if batch.size == batch_size { deliver(replace(edit batch, [])) }
  })

  if not batch.is_empty() { deliver(batch) }
  if skipped > max_logged_lines { Log.line("accepted/{name}: skipped {skipped} lines in all") }
  skipped == 0
}
