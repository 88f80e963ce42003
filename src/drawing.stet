// Draws what comes out of the lanes.
//
// There's no telling how long a backlog will take, so another thread draws it on a draft of the
// maps. Live positions go straight on the maps meanwhile, and are added to the draft before that
// takes their place. The order makes no difference to the counts.
import cores
import tasks
import ./coverage { Coverage, FieldMap }
import ./farm { Farm }
import ./lanes
import ./positions { Report }
import ./warnings { Warnings }

// A worker that's stopping gives up a draft that has taken this long. The next start draws it.
const patience = 3s

pub shared port Maps = Board { add, start_draft, adopt, snapshot, warnings }

pub type Board {
  shown: Coverage,
  since_draft: List<Report>? = none,
  in_draft: ProofOnly<List<Report>> = proof_only([]),  // What the latest draft started with.
}
  claim if @since_draft is some(missed) { @shown.received() == @in_draft + missed }

pub fn Board.new(settings: Farm) -> Board { Board { shown: Coverage.new(settings) } }

fn Board.snapshot(self) -> List<FieldMap> { @shown.snapshot() }
fn Board.warnings(self) -> Map<Text, Warnings> { @shown.warnings() }

fn Board.add(edit self, reports: [Report]) {
  claim @shown.received() == (old @shown).received() + reports

  @shown.add(reports)
  if edit @since_draft is some(missed) { missed.extend(reports) }
}

fn Board.start_draft(edit self) -> Coverage {
  claim identical(result, old @shown) and identical(@shown, old @shown)
  claim @in_draft == result.received()

  @in_draft = proof_only(@shown.received())
  @since_draft = List<Report>()
  @shown
}

fn Board.adopt(edit self, take draft: Coverage) {
  // Neither the draft's positions nor the live ones are lost, if it's the latest draft.
  claim every report in (old draft).received() { @shown.received().has(report) }
  claim if every report in old @in_draft { (old draft).received().has(report) } {
    every report in (old @shown).received() { @shown.received().has(report) }
  }

  draft.add(@since_draft.take() else panic("only a draft that was started is adopted"))
  @shown.adopt(draft)
}

// Draws both lanes until they end. A single run saves nothing meanwhile, so it needs no drafts.
// Only main's own task can call this, since it starts threads.
pub fn run(once: Bool) {
  _ = tasks.all(
    () => lanes.take_each(:backlog, batch => {
      if once { Maps.add(batch) } else { draw_aside(batch, give_up_if_stopping) }
    }),
    () => lanes.take_each(:live, batch => Maps.add(batch)),
  )
}

fn give_up_if_stopping(start: MonotonicTime) {
  if not tasks.yield_now() and Clock.monotonic() - start > patience { fail NoAnswer {} }
}

locked port Threads = cores.Crew<Coverage>

// A thread's work can't return a value, and only this core may use Maps. So the thread leaves its
// draft on a tray, which stays empty if it gave up.
locked port Finished = Tray { put, remove }

type Tray { draft: Coverage? = none }

fn Tray.put(edit self, take draft: Coverage) { @draft = draft }
fn Tray.remove(edit self) -> Coverage? { @draft.take() }

// `cores.compute` would be shorter, but it would mark the tiles on one core.
fn draw_aside(batch: [Report], go_on: concurrent fn(MonotonicTime) fails NoAnswer) {
  start = Clock.monotonic()
  with Threads = cores.Crew<Coverage>.new(), Finished = Tray {} {
    has_thread = cores.with_threads(
      Threads,
      () => Threads.start(Maps.start_draft()),
      draft => {
        Finished.put(draft.after_adding(batch, () => go_on(start)) catch _ { return })
      },
    )

    if Finished.remove() is some(draft) { Maps.adopt(draft) }

    // The system may refuse a thread. The batch still has to be drawn, so live positions then wait.
    if not has_thread { Maps.add(batch) }
  }
}
