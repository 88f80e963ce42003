import ./samples { drive, upload_text }

fn lane_at(now_seconds: Int, size: Int = 500) -> Lane {
  tail = "cut off\"}\n" + upload_text(drive("ann", 1000, (0.0, 0.0), (0.0, 3.0), 1))
  lane_of(size, tail, Moment.from_seconds(now_seconds), 2m)
}

test "an upload is live if it's small and has a position from about now" {
  expect lane_at(each(880, 1000, 1121)) == :live
  expect lane_at(each(879, 1122)) == :backlog
  expect lane_at(1000, max_live_bytes + 1) == :backlog
  expect lane_of(0, "", Moment.epoch(), 2m) == :backlog
}
