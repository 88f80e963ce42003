// Runs the intake, the drawing and the saving side by side.
import io
import tasks
import ./coverage { Coverage }
import ./farm { Farm }
import ./folders { Folder }
import ./intake
import ./lanes { Batches, Lanes }
import ./saving { Saver }
import ./undrawn
import ./uploads

pub data Options { intake: intake.Options, save_every: Duration }

pub type Ending = done | skipped_some | stopped | failed(io.Error)

shared port Maps = Coverage { add, snapshot, undrawn }

// Works until it's canceled, or with `once`, until the inbox is done, and then saves the maps.
pub fn run(folder: Folder, settings: Farm, options: Options) -> Ending {
  // Or else a map would lose what it showed in the last run.
  claim before Saver.save_changed(_, _) { redraw_accepted returned _ }

  with Maps = Coverage.new(settings), Batches = Lanes.new() {
    redraw_accepted(folder) catch e { return ending_after(e) }

    var saver = Saver.new(folder, settings.missed_strip_meters), logger = undrawn.Logger.new()
    (_, ending) = tasks.race(
      () => {
        while tasks.sleep(options.save_every) is :woke {
          logger.log_changed(Maps.undrawn())

          // The disk may have room by the next time, and meanwhile the work goes on.
          saver.save_changed(Maps.snapshot()) catch e {
            if not tasks.is_canceled() {
              Log.line("couldn't save the maps, and will try again: {e}")
            }
          }
        }
      },
      () => draw_uploads(folder, options.intake),
    )

    logger.log_changed(Maps.undrawn())
    tasks.uncanceled(forever, () => saver.save_changed(Maps.snapshot())) catch e {
      return :failed(e)
    }

    ending
  }
}

fn redraw_accepted(folder: Folder) {
  claim if succeeds { uploads.read never failed }

  for name in uploads.accepted_oldest_first(folder) {
    _ = uploads.read(folder, name, batch => Maps.add(batch))
  }
}

fn draw_uploads(folder: Folder, options: intake.Options) -> Ending {
  (is_whole, _) = tasks.all(
    () => intake.run(folder, options),
    () => lanes.take_each(batch => Maps.add(batch)),
  ) catch e {
    return ending_after(e)
  }

  if tasks.is_canceled() { :stopped } else if is_whole { :done } else { :skipped_some }
}

// A cancel makes file calls fail. What was being read is read again in the next run.
fn ending_after(failure: io.Error) -> Ending {
  if tasks.is_canceled() { :stopped } else { :failed(failure) }
}
