// coverage FOLDER [--once] [--save-every DURATION] [--live-within DURATION]
//
// Turns the positions that are uploaded to FOLDER/inbox into a map of each field, in FOLDER/maps.
import cli
import io
import sockets
import ./farm
import ./folders { Folder }
import ./intake
import ./saving
import ./worker

// Turns farm machines' positions into a coverage map of each field.
data Options {
  folder: cli.File,            // has farm.json, and gets inbox/, accepted/ and maps/
  once: Bool,                  // draw what's in the inbox now, save the maps and exit
  save_every: Interval = 30s,  // how often to save the maps that have changed
  live_within: Interval = 2m,  // how recent an upload has to be to go ahead of backlogs
}

Options is cli.Cli {
  folder as "FOLDER"
  save_every as "--save-every DURATION"
  live_within as "--live-within DURATION"
}

type Interval = Duration where it > 0s, "must be more than 0s"

// An upload is only ever renamed to a free name, and a map is only ever replaced whole. Nothing is
// removed, or written in place.
claim never uses files except [files.read, Folder.open, Folder.accept, saving.Saver.save_changed]

// How long the last save may take, after a signal.
const grace = 2m

fn main() -> u8 {
  options = cli.read<Options>("coverage") catch e { return cli.report(e) }
  folder = Folder.at(options.folder.path())
  text = io.read(folder.settings()) catch e { return io.report(2, "coverage: {e}") }
  settings = farm.parse(text) catch e { return io.report(2, "coverage: farm.json: {e}") }
  _lock = folder.open() catch e {
    if e.reason is :busy {
      return io.report(1, "coverage: another worker is using this folder")
    }

    return io.report(1, "coverage: {e}")
  }

  worker_options = worker.Options {
    intake: intake.Options { once: options.once, live_within: options.live_within },
    save_every: options.save_every,
  }

  (exit_code, received) = sockets.until_signal([:int, :term, :hup], grace, () => {
    report(worker.run(folder, settings, worker_options))
  })

  if received is some(signal) { Signals.exit_with_signal(signal) }
  exit_code
}

fn report(ending: worker.Ending) -> u8 {
  match ending {
    :done | :stopped => 0
    :skipped_some => 3
    :failed(e) => io.report(1, "coverage: {e}")
  }
}
