// What leaves a map or a bill in doubt: steps that aren't drawn, and positions that conflict.
import system { unquoted_line }
import ./undrawn { Undrawn }

// One machine's counts. `conflicts` is the number of its times that have conflicting positions.
pub data Warnings { undrawn: Undrawn = Undrawn {}, conflicts: Int = 0 }

// The log has every machine's line on one topic before it goes on to the next.
type Topic = undrawn | conflicts

fn Warnings.line(self, topic: Topic) -> Text {
  match topic {
    :undrawn =>
      "steps not drawn: {@undrawn.gaps} over max_gap_seconds, {@undrawn.jumps} over max_speed_kmh"
    :conflicts => "times with conflicting positions: {@conflicts}"
  }
}

// What each machine's last lines in this run said.
pub type Logger { logged: Map<Text, Warnings> = Map() }

pub fn Logger.new() -> Logger { Logger {} }

fn Logger.last_for(self, machine: Str) -> Warnings { @logged.get(machine) else Warnings {} }

pub fn Logger.log_changed(edit self, take now: Map<Text, Warnings>) {
  changed = now.keys().filter(machine => now[machine] != @last_for(machine)).sorted()
  for topic in Topic.all {
    for machine in changed {
      line = now[machine].line(topic)
      if line == @last_for(machine).line(topic) { continue }
      Log.line("{unquoted_line(machine)}: {unquoted_line(line)}")
    }
  }

  @logged = now
}
