// The positions that are waiting to be drawn. Live ones go ahead of backlogs.
import tasks
import ./positions { Report }

pub type Lane = live | backlog
pub type Batch = List<Report>

// Readers wait when their lane is full, so that a burst stays on the disk until its turn.
const max_waiting = 4

const changed = tasks.Notify.new()

pub shared port Batches = Lanes { add, next, waiting, close, is_ready }

pub type Lanes {
  live: Deque<Batch> = Deque(),
  backlog: Deque<Batch> = Deque(),
  is_closed: Bool = false,
}

spec fn Lanes.in_line(self) -> [Batch] { @live.items() + @backlog.items() }

pub fn Lanes.new() -> Lanes { Lanes {} }

fn Lanes.add(edit self, lane: Lane, take batch: Batch) {
  claim @live.items() == (old @live).items() + if lane is :live { [old batch] } else { [] }
  claim @backlog.items() == (old @backlog).items() + if lane is :backlog { [old batch] } else { [] }

  match lane {
    :live => @live.push_back(batch)
    :backlog => @backlog.push_back(batch)
  }

  changed.wake_all()
}

fn Lanes.next(edit self) -> Batch? {
  // It hands out the first in line, where the live batches stand ahead, and loses no other.
  claim result == (old self).in_line().first()
  claim if result is some(first) { [first] + @in_line() == (old self).in_line() }

  batch = try (@live.pop_front() else @backlog.pop_front())
  changed.wake_all()
  batch
}

fn Lanes.waiting(self, lane: Lane) -> Size {
  match lane {
    :live => @live.size
    :backlog => @backlog.size
  }
}

// Says that nothing more will be added.
fn Lanes.close(edit self) {
  @is_closed = true
  changed.wake_all()
}

// Whether there's a batch to take, or else no point in waiting for one.
fn Lanes.is_ready(self) -> Bool { @is_closed or not (@live.is_empty() and @backlog.is_empty()) }

// Adds a batch, and waits until there's room for another, or the task is canceled.
pub fn put(lane: Lane, take batch: Batch) {
  Batches.add(lane, batch)
  _ = changed.wait_until(() => Batches.waiting(lane) < max_waiting)
}

// Handles batches until the lanes are closed and empty, or the task is canceled.
pub fn take_each(handle: fn(Batch)) {
  while tasks.yield_now() and changed.wait_until(() => Batches.is_ready()) {
    handle(Batches.next() else return)
  }
}
