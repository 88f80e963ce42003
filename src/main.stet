// coverage FOLDER
//
// Turns the positions that are uploaded to FOLDER/inbox into a map of each field, in FOLDER/maps.
import cli
import io
import ./coverage { Coverage }
import ./farm { Farm }
import ./folders { Folder }
import ./saving
import ./uploads

// Turns farm machines' positions into a coverage map of each field.
data Options {
  folder: cli.File,  // has farm.json, and gets inbox/, accepted/ and maps/
}

Options is cli.Cli { folder as "FOLDER" }

// Returns false if part of a new upload had to be skipped.
fn work(folder: Folder, settings: Farm) -> Bool {
  var all = Coverage.new(settings), is_whole = true
  for upload in folder.accepted() {
    _ = uploads.read(folder, upload.name, batch => all.add(batch))
  }

  for upload in folder.inbox() {
    name = folder.accept(upload) else continue
    if not uploads.read(folder, name, batch => all.add(batch)) { is_whole = false }
  }

  for map in all.maps { saving.save(folder, map, settings.missed_strip_meters) }
  is_whole
}

fn main() -> u8 {
  options = cli.read<Options>("coverage") catch e { return cli.report(e) }
  folder = Folder.at(options.folder.path())
  text = io.read(folder.settings()) catch e { return io.report(2, "coverage: {e}") }
  settings = farm.parse(text) catch e { return io.report(2, "coverage: farm.json: {e}") }
  _lock = folder.open() catch e {
    if e.reason is :busy {
      return io.report(1, "coverage: another worker is using this folder")
    }

    return io.report(1, "coverage: {e}")
  }

  is_whole = work(folder, settings) catch e { return io.report(1, "coverage: {e}") }
  if is_whole { 0 } else { 3 }
}
