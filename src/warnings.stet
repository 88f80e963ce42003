// Logs what leaves a map or a bill in doubt: steps that aren't drawn, and positions that conflict.
import system { unquoted_line }
import ./undrawn { Undrawn }

// What each machine's last lines in this run said.
pub type Logger { undrawn: Map<Text, Undrawn> = Map(), conflicts: Map<Text, Int> = Map() }

pub fn Logger.new() -> Logger { Logger {} }

pub fn Logger.log_changed(edit self, steps: Map<Text, Undrawn>, conflicts: Map<Text, Int>) {
  for machine in steps.keys().sorted() {
    now = steps[machine]
    if now == (@undrawn.get(machine) else Undrawn {}) { continue }
    Log.line(
      "{unquoted_line(machine)}: steps not drawn: {now.gaps} over max_gap_seconds, {now.jumps} over max_speed_kmh"
    )
    @undrawn[machine] = now
  }

  for machine in conflicts.keys().sorted() {
    now = conflicts[machine]
    if now == (@conflicts.get(machine) else 0) { continue }
    Log.line("{unquoted_line(machine)}: times with conflicting positions: {now}")
    @conflicts[machine] = now
  }
}
