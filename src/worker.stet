// Runs the intake, the drawing and the saving side by side.
import tasks
import ./batches { Batch }
import ./drawing { Board, Maps }
import ./farm { Farm }
import ./folders { Failure, Folder }
import ./intake
import ./lanes { Batches, Lanes }
import ./saving { Saver }
import ./uploads
import ./warnings

pub data Options { intake: intake.Options, save_every: Duration }

pub type Ending = done | skipped_some | stopped | failed(Failure)

// Works until it's canceled, or with `once`, until the inbox is done, and then saves the maps.
pub fn run(folder: Folder, settings: Farm, options: Options) -> Ending {
  // Or else a map would lose what it showed in the last run.
  claim before Saver.save_changed(_, _) { redraw_accepted returned _ }

  with Maps = Board.new(settings), Batches = Lanes.new() {
    folder.attempt(() => redraw_accepted(folder)) catch e { return ending_after(e) }

    (ending, (last_saver, last_logger)) = tasks.race(
      () => draw_uploads(folder, options.intake),
      () => save_regularly(folder, settings, options.save_every),
    )

    var saver = last_saver, logger = last_logger
    logger.log_changed(Maps.warnings())
    tasks.uncanceled(forever, () => saver.save_changed(Maps.snapshot())) catch e {
      return :failed(e)
    }

    ending
  }
}

// Returns what the last save needs, once it's canceled.
fn save_regularly(folder: Folder, settings: Farm, interval: Duration) -> (Saver, warnings.Logger) {
  var saver = Saver.new(folder, settings.missed_strip_meters), logger = warnings.Logger.new()
  while tasks.sleep(interval) is :woke {
    logger.log_changed(Maps.warnings())

    // The disk may have room by the next time, and meanwhile the work goes on.
    saver.save_changed(Maps.snapshot()) catch e {
      is_ending = tasks.is_canceled() or e is :replaced  // The next look finds that too.
      if not is_ending { Log.line("couldn't save the maps, and will try again: {e}") }
    }
  }

  (saver, logger)
}

// Nothing else goes on meanwhile, so this draws each batch itself, with no lane to wait in.
fn redraw_accepted(folder: Folder) {
  claim if succeeds { uploads.read never failed }

  var batch = Batch.new()
  for name in uploads.accepted_oldest_first(folder) {
    _ = uploads.read(folder, name, piece => {
      batch.add(piece)
      if batch.is_full() { Maps.add(batch.hand_over()) }
    })
  }

  if not batch.reports.is_empty() { Maps.add(batch.reports) }
}

fn draw_uploads(folder: Folder, options: intake.Options) -> Ending {
  (_, is_whole) = tasks.all(
    () => drawing.run(options.once),
    () => folder.attempt(() => intake.run(folder, options)),
  ) catch e {
    return ending_after(e)
  }

  if tasks.is_canceled() { :stopped } else if is_whole { :done } else { :skipped_some }
}

// A cancel makes file calls fail. What was being read is read again in the next run.
fn ending_after(failure: Failure) -> Ending {
  if tasks.is_canceled() { :stopped } else { :failed(failure) }
}
