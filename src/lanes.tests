import sim
import ./samples { position }

with Batches = Lanes.new()

fn batch_from(machine: Str) -> Batch { [Report { machine, position: position(0, 0.0, 0.0) }] }

// Takes a second over each batch, and returns their machines in order.
fn draw_slowly() -> List<Text> {
  var order = List<Text>()
  take_each(batch => {
    order.push(batch[0].machine)
    _ = tasks.sleep(1s)
  })

  order
}

fn send_both(live_after: Duration) {
  _ = tasks.all(
    () => {
      for n in 0..7 {
        put(:backlog, batch_from("{n}"))
        expect Batches.waiting(:backlog) <= max_waiting
      }
    },
    () => {
      _ = tasks.sleep(live_after)
      for machine in ["ann", "bo"] { put(:live, batch_from(machine)) }
    },
  )

  Batches.close()
}

test "live batches wait only for the batch that's being drawn" {
  sim.set_max_delay(0ms)
  (order, _) = tasks.all(draw_slowly, () => send_both(1500ms))
  expect order.join(" ") == "0 1 ann bo 2 3 4 5 6"
}

test "however the tasks take turns, each batch is drawn once, in its lane's order" {
  simulate(only: [], () => {
    (order, _) = tasks.all(draw_slowly, () => send_both(2s))
    expect order.filter(name => name.size == 1).join(" ") == "0 1 2 3 4 5 6"
    expect order.filter(name => name.size > 1).join(" ") == "ann bo"
  })
}
