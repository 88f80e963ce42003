// coverage FOLDER [--once] [--save-every DURATION] [--live-within DURATION]
// coverage FOLDER --statement [--from DATE] [--to DATE] [--totals]
//
// Turns the positions that are uploaded to FOLDER/inbox into a map of each field, in FOLDER/maps,
// or prints a statement of who sowed what.
import cli
import io
import sockets
import time { Date }
import ./days
import ./farm { Farm }
import ./folders { Folder }
import ./intake
import ./jobs
import ./saving
import ./statements { Period }
import ./warnings
import ./worker

// Turns farm machines' positions into a coverage map of each field.
data Options {
  folder: cli.File,            // has farm.json, and gets inbox/, accepted/ and maps/
  once: Bool,                  // draw what's in the inbox now, save the maps and exit
  save_every: Interval = 30s,  // how often to save the maps that have changed
  live_within: Interval = 2m,  // how recent an upload has to be to go ahead of backlogs
  statement: Bool,             // print who sowed what and when as CSV, change nothing and exit
  from: Date?,                 // the statement's first local date, as 2026-10-05
  to: Date?,                   // the statement's last local date
  totals: Bool,                // add up the statement's days for each field and machine
}
  where not (statement and once), "--statement can't be used with --once",
    statement or (from is none and to is none and not totals),
    "--from, --to and --totals need --statement",
    not (from is some(first) and to is some(last) and first > last), "--from is after --to"

Options is cli.Cli {
  folder as "FOLDER"
  save_every as "--save-every DURATION"
  live_within as "--live-within DURATION"
  from as "--from DATE"
  to as "--to DATE"
}

type Interval = Duration where it > 0s, "must be more than 0s"

// An upload is only ever renamed to a free name, and a map is only ever replaced whole. Nothing is
// removed, or written in place.
claim never uses files except [files.read, Folder.open, Folder.accept, saving.Saver.save_changed]

// Each time, it first makes sure that the folder is still the one that it started in.
claim before io.Folder.rename_new(_, _, _, _, _) inside Folder.accept {
  Folder.check_in_place returned _
}

claim before io.save(_, _, _) inside Folder.save_map { Folder.check_in_place returned _ }

// How long the last save may take, after a signal.
const grace = 2m

fn main() -> u8 {
  // A statement takes no lock, makes no folder and starts no worker.
  claim if print_statement called { Folder.open never called and worker.run never called }

  options = cli.read<Options>("coverage") catch e { return cli.report(e) }
  folder = Folder.at(options.folder.path()) catch e { return io.report(2, "coverage: {e}") }
  text = io.read(folder.settings()) catch e { return io.report(2, "coverage: {e}") }
  settings = farm.parse(text) catch e { return io.report(2, "coverage: farm.json: {e}") }
  if options.statement { return print_statement(folder, settings, options) }

  _lock = folder.open() catch e { return io.report(1, "coverage: {e}") }
  worker_options = worker.Options {
    intake: intake.Options { once: options.once, live_within: options.live_within },
    save_every: options.save_every,
  }

  (exit_code, received) = sockets.until_signal([:int, :term, :hup], grace, () => {
    report(worker.run(folder, settings, worker_options))
  })

  if received is some(signal) { Signals.exit_with_signal(signal) }
  exit_code
}

fn print_statement(folder: Folder, settings: Farm, options: Options) -> u8 {
  claim never uses files except [files.read]
  claim before io.write_stdout(_) { jobs.read returned _ }

  job = jobs.read(folder, settings.limits) catch e { return io.report(1, "coverage: {e}") }
  var logger = warnings.Logger.new()
  logger.log_changed(job.tracks.warnings())

  work = days.in_each_field(settings, job.tracks)
  period = Period { from: options.from, to: options.to }
  text = if options.totals {
    statements.totals(work, period)
  } else {
    statements.by_day(work, period)
  }

  io.write_stdout(text) catch e { return io.report(1, "coverage: {e}") }
  if job.is_whole { 0 } else { 3 }
}

fn report(ending: worker.Ending) -> u8 {
  match ending {
    :done | :stopped => 0
    :skipped_some => 3
    :failed(e) => io.report(1, "coverage: {e}")
  }
}
