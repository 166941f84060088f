// Watches the piston's moves for stops that would be risky in a real tank.
import ./dance { Event }
import ./pressure { Pressure, Step }
import ./tank { Tank }

pub type Risk = unrounded

// `cue` is a position among the show's cues.
pub data Warning { risk: Risk, stop: Pressure, cue: Size }

pub type Lookout {
  step: Step,
  pub readonly cue: Size = 0,
  pub readonly warnings: List<Warning> = [],
}

pub fn Lookout.new(step: Step) -> Lookout { Lookout { step } }

pub fn Lookout.follow(edit self, event: Event, tank: Tank) {
  claim @step == old @step and @cue == if event is :begins(cue, _, _) { cue } else { old @cue }
  claim @warnings == old @warnings + if event is :moves(stop) { @due_for(stop, tank) } else { [] }

  if event is :begins(cue, _, _) { @cue = cue }
  if event is :moves(stop) {
    if stop % @step != 0 {
      @warnings.push(Warning { risk: :unrounded, stop, cue: @cue })
    }
  }
}

spec fn Lookout.due_for(self, stop: Pressure, _tank: Tank) -> [Warning] {
  if stop % @step != 0 { [Warning { risk: :unrounded, stop, cue: @cue }] } else { [] }
}
