// Reads a whole job from its folder, and leaves that as it is. A worker may be using it.
import io
import ./batches
import ./folders { Folder }
import ./intake
import ./positions { Report }
import ./strips { Limits }
import ./tracks { Tracks }
import ./uploads

// `is_whole` is false if something in the inbox, or a part of it, had to be skipped.
pub data Job { tracks: Tracks, is_whole: Bool }

// A worker only moves uploads from inbox/ to accepted/. So accepted/ is listed after the inbox has
// been read, and by then it has each upload that got away.
pub fn read(folder: Folder, limits: Limits) -> Job {
  claim if succeeds { uploads.read never failed }

  earlier = Set.of(empty_if_missing(() => folder.accepted()))
  var reports = List<Report>(), gone = List<Text>(), is_whole = true
  for name in empty_if_missing(() => folder.inbox()) {
    upload = waiting(folder, name) catch e {
      if e.reason is :missing {
        gone.push(name)
      } else {
        intake.log_left(e)
        is_whole = false
      }

      continue
    }

    if not upload.is_whole { is_whole = false }
    reports.append(upload.reports)
  }

  accepted = empty_if_missing(() => folder.accepted())
  for name in folders.not_among(gone, accepted.filter(it => not earlier.has(it))) {
    Log.line("gone from the inbox, and not accepted: {name}")
    is_whole = false
  }

  for name in accepted {
    _ = uploads.read(folder, name, piece => reports.append(piece))
  }

  Job { tracks: tracks_of(reports, limits), is_whole }
}

fn empty_if_missing(list: fn() -> List<Text> fails io.Error) -> List<Text> {
  list() catch io.Error { reason: :missing, .. } { [] }
}

data Upload { reports: List<Report>, is_whole: Bool }

fn waiting(folder: Folder, name: Str) -> Upload {
  path = folder.in_inbox(name)
  intake.check_ready(path, io.stat_no_follow(path) else fail io.error(path, :missing))

  var reports = List<Report>()
  is_whole = uploads.read_in_inbox(folder, name, piece => reports.append(piece))
  Upload { reports, is_whole }
}

// In order of time, hardly anything is redrawn, however the uploads were shuffled.
fn tracks_of(take reports: List<Report>, limits: Limits) -> Tracks {
  var tracks = Tracks.new(limits)
  reports.sort_by_int(report => report.position.time_ms)
  for batch in reports.chunks(batches.full_size) { _ = tracks.add(batch) }
  tracks
}
