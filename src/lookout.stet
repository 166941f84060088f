// Watches the piston's moves for stops that would be risky in a real tank.
import ./dance
import ./event { Event }
import ./outcome { Outcome }
import ./pressure { Pressure, Step }
import ./show { Show }
import ./tank { Tank }
import ./thresholds { tipping_point }

pub type Risk = unrounded | no_margin

// `cue` is a position among the show's cues.
pub data Warning { risk: Risk, stop: Pressure, cue: Size }

// Performs the show, and returns each cue's outcome and the warnings. `watch` sees each event too.
pub fn oversee<E>(show: Show, watch: fn(Event, Tank) fails E) -> (List<Outcome>, List<Warning>) {
  var lookout = Lookout { step: show.step }
  outcomes = dance.perform(show, (event, tank) => {
    lookout.follow(event, tank)
    watch(event, tank)
  })

  (outcomes, lookout.warnings)
}

type Lookout { step: Step, cue: Size = 0, warnings: List<Warning> = [] }

fn Lookout.follow(edit self, event: Event, tank: Tank) {
  claim @step == old @step and @cue == if event is :begins(cue, _, _) { cue } else { old @cue }
  claim @warnings
    == old @warnings + if event is :moves(stop) { @warnings_for(stop, tank) } else { [] }

  if event is :begins(cue, _, _) { @cue = cue }
  :moves(stop) = event else return
  if stop % @step != 0 {
    @warnings.push(Warning { risk: :unrounded, stop, cue: @cue })
  }

  if tank.lanes.any(
    lane => stop == if lane.is_sunk() { lane.diver.rises_at } else { lane.diver.sinks_at }
  ) {
    @warnings.push(Warning { risk: :no_margin, stop, cue: @cue })
  }
}

// The warnings that a stop calls for, as the piston of this tank sets off for it.
spec fn Lookout.warnings_for(self, stop: Pressure, tank: Tank) -> [Warning] {
  is_rounded = stop / @step * @step == stop
  has_margin = every lane in tank.lanes { stop != tipping_point(lane.diver, lane.is_sunk()) }
  (if is_rounded { [] } else { [Warning { risk: :unrounded, stop, cue: @cue }] })
    + if has_margin { [] } else { [Warning { risk: :no_margin, stop, cue: @cue }] }
}
