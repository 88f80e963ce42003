// The positions that are waiting to be drawn. Live ones have a lane of their own.
import tasks
import ./positions { Report }

pub type Lane = live | backlog
pub type Batch = List<Report>

// Readers wait when their lane is full, so that a burst stays on the disk until its turn.
const max_waiting = 200_000

const changed = tasks.Notify.new()

pub shared port Batches = Lanes { add, next, waiting, close, is_closed }

pub type Lanes { live: Batch = [], backlog: Batch = [], has_closed: Bool = false }

spec fn Lanes.in_line(self, lane: Lane) -> [Report] {
  if lane is :live { @live } else { @backlog }
}

pub fn Lanes.new() -> Lanes { Lanes {} }

fn Lanes.add(edit self, lane: Lane, take batch: Batch) {
  claim every it: Lane {
    @in_line(it) == (old self).in_line(it) + if it == lane { old batch } else { [] }
  }

  edit line = if lane is :live { @live } else { @backlog }
  line.append(batch)
  changed.wake_all()
}

fn Lanes.next(edit self, lane: Lane) -> Batch {
  // It hands out all that's in one lane, whatever is in the other, and loses nothing.
  claim result == (old self).in_line(lane)
  claim every it: Lane {
    @in_line(it) == if it == lane { [] } else { (old self).in_line(it) }
  }

  edit line = if lane is :live { @live } else { @backlog }
  changed.wake_all()
  replace(edit line, [])
}

fn Lanes.waiting(self, lane: Lane) -> Size {
  match lane {
    :live => @live.size
    :backlog => @backlog.size
  }
}

// Says that nothing more will be added.
fn Lanes.close(edit self) {
  @has_closed = true
  changed.wake_all()
}

fn Lanes.is_closed(self) -> Bool { @has_closed }

// Adds a batch, and waits until there's room for another, or the task is canceled.
pub fn put(lane: Lane, take batch: Batch) {
  Batches.add(lane, batch)
  _ = changed.wait_until(() => Batches.waiting(lane) < max_waiting)
}

// Handles a lane's positions until it's empty, and either it's closed or the task is canceled.
pub fn take_each(lane: Lane, handle: fn(Batch)) {
  loop {
    _ = changed.wait_until(() => Batches.waiting(lane) > 0 or Batches.is_closed())
    batch = Batches.next(lane)
    if batch.is_empty() { return }
    handle(batch)
  }
}
