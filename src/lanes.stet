// The positions that are waiting to be drawn. Live ones have a lane of their own. Each lane gathers
// the uploads that wait together into one batch, which goes on growing while the last is drawn.
import tasks
import ./batches { Batch }
import ./positions { Report }
import ./uploads { Piece }

pub table Lane | max_gathering: Duration {
  live         | 1s
  backlog      | 5s
}

// Readers wait when their lane is full, so that a burst stays on the disk until its turn.
const max_waiting = 10 * batches.full_size

const changed = tasks.Notify.new()

pub shared port Batches = Lanes { add, release, next, waiting, is_gathering, close, is_closed }

pub type Lanes { live: Line = Line {}, backlog: Line = Line {}, has_closed: Bool = false }

type Line { batch: Batch = Batch.new(), expects_more: Bool = false }

fn Lanes.line(self, lane: Lane) -> edit Line {
  if lane is :live { @live } else { @backlog }
}

spec fn Lanes.in_line(self, lane: Lane) -> [Report] {
  if lane is :live { @live.batch.reports } else { @backlog.batch.reports }
}

pub fn Lanes.new() -> Lanes { Lanes {} }

fn Lanes.add(edit self, lane: Lane, take piece: Piece) {
  claim every it: Lane {
    @in_line(it) == (old self).in_line(it) + if it == lane { old piece } else { [] }
  }

  edit line = @line(lane)
  line.batch.add(piece)
  line.expects_more = true
  changed.wake_all()
}

// Says that the uploads that waited together have all been added.
fn Lanes.release(edit self, lane: Lane) {
  claim every it: Lane { @in_line(it) == (old self).in_line(it) }

  @line(lane).expects_more = false
  changed.wake_all()
}

fn Lanes.next(edit self, lane: Lane) -> List<Report> {
  // It hands out all that's in one lane, whatever is in the other, and loses nothing.
  claim result == (old self).in_line(lane)
  claim every it: Lane {
    @in_line(it) == if it == lane { [] } else { (old self).in_line(it) }
  }

  changed.wake_all()
  @line(lane).batch.hand_over()
}

fn Lanes.waiting(self, lane: Lane) -> Size { @line(lane).batch.reports.size }

fn Lanes.is_gathering(self, lane: Lane) -> Bool {
  @line(lane).expects_more and not @line(lane).batch.is_full() and not @has_closed
}

// Says that nothing more will be added.
fn Lanes.close(edit self) {
  @has_closed = true
  changed.wake_all()
}

fn Lanes.is_closed(self) -> Bool { @has_closed }

// Adds a piece, and waits until there's room for another, or the task is canceled.
pub fn put(lane: Lane, take piece: Piece) {
  Batches.add(lane, piece)
  _ = changed.wait_until(() => Batches.waiting(lane) < max_waiting)
}

// Handles a lane's positions until it's empty, and either it's closed or the task is canceled.
pub fn take_each(lane: Lane, handle: fn([Report])) {
  loop {
    _ = changed.wait_until(() => Batches.waiting(lane) > 0 or Batches.is_closed())
    _ = changed.wait_until(lane.max_gathering, () => not Batches.is_gathering(lane))
    batch = Batches.next(lane)
    if batch.is_empty() { return }
    handle(batch)
  }
}
