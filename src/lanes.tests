import sim
import ./samples { position }

with Batches = Lanes.new()

fn piece_from(machine: Str) -> Piece { [Report { machine, position: position(0, 0.0, 0.0) }] }

// Takes a second over each batch, and returns the machines in order.
fn draw_slowly(lane: Lane) -> Text {
  var order = List<Text>()
  take_each(lane, batch => {
    order.append(batch.map(it => it.machine))
    _ = tasks.sleep(1s)
  })

  order.join(" ")
}

test "a full lane holds up its own reader, and not the other lane" {
  put(:backlog, List.filled(max_waiting - 1, piece_from("bo")[0]))
  expect tasks.within(1h, () => put(:backlog, piece_from("bo"))) is :cut_short(_)
  expect tasks.within(1h, () => put(:live, piece_from("ann"))) is :whole(_)
  Batches.close()
  expect draw_slowly(:live) == "ann" and Batches.waiting(:backlog) == max_waiting
}

test "a lane gathers until it's released or has a full batch, but only for a few seconds" {
  sim.set_max_delay(0ms)
  (lane, size, is_released, expected) = each(
    (Lane.live, 1, false, 1s),
    (Lane.backlog, batches.full_size - 1, false, 5s),
    (Lane.backlog, batches.full_size, false, 0s),
    (Lane.backlog, 1, true, 0s),
  )

  put(lane, List.filled(size, piece_from("bo")[0]))
  if is_released { Batches.release(lane) }
  start = Clock.now()
  var waits = List<Duration>()
  tasks.limit_waits(1m, () => take_each(lane, _ => waits.push(Clock.now() - start)))
  expect waits == [expected]
}

test "what's in a lane at a cancel is still handed out" {
  put(:backlog, piece_from("bo"))
  expect tasks.limit_waits(0s, () => draw_slowly(:backlog)) == "bo"
}

test "however the tasks take turns, each position is drawn once, in its lane's order" {
  simulate(only: [], () => {
    (orders, _) = tasks.all(
      () => tasks.map(Lane.all, draw_slowly),
      () => {
        _ = tasks.map(Lane.all, lane => {
          for n in 0..4 {
            put(lane, piece_from("{lane.name}{n}"))
            _ = tasks.sleep(400ms)
          }
        })

        Batches.close()
      },
    )

    expect orders == ["live0 live1 live2 live3", "backlog0 backlog1 backlog2 backlog3"]
  })
}
