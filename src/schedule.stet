// The piston's moves as a table, for a real piston to follow.
import io
import ./lookout
import ./outcome { Outcome }
import ./pressure { Pressure, in_kpa }
import ./report
import ./seconds
import ./show { Show }
import ./tank { Tank }

const header = "start_s,end_s,from_kpa,to_kpa,cue\n"

// The table is all that's printed, so the summary's lines about cues go to standard error.
pub fn tabulate(show: Show, add: fn([u8]) fails io.Error) -> List<Outcome> {
  add(header)
  var current_cue: Size = 0
  (outcomes, warnings) = lookout.oversee(show, (event, tank) => {
    if event is :begins(cue, _, _) { current_cue = cue }
    if event is :moves(stop) { add(row(tank, stop, current_cue)) }
  })

  lines = report.concerns(show, outcomes, warnings)
  if not lines.is_empty() and Stderr.write(lines) is :failed(reason) {
    fail io.error("standard error", reason)
  }

  outcomes
}

// The move that the piston of this tank is about to make, for the cue at this position.
fn row(tank: Tank, stop: Pressure, cue: Size) -> Text {
  (start, end) = (seconds.exact(tank.ticks), seconds.exact(tank.ticks + tank.travel_time(stop)))
  "{start},{end},{in_kpa(tank.pressure)},{in_kpa(stop)},{cue + 1}\n"
}
