// Tells the show in words, with any pictures between each cue's plan and its outcome.
import io
import ./event { Event }
import ./film { Film }
import ./live { Animation }
import ./lookout
import ./outcome { Outcome }
import ./report
import ./show { Show }
import ./tank { Tank }

pub type View = hidden | stills(Film) | animated(Animation)

pub fn narrate(show: Show, take view: View, add: fn([u8]) fails io.Error) -> List<Outcome> {
  add(report.cast_list(show))
  (outcomes, warnings) = lookout.oversee(show, (event, tank) => {
    if event is not :tick { add(report.commentary(show, event, tank)) }
    view.follow(event, tank, add)
  })

  add(report.summary(show, outcomes, warnings))
  outcomes
}

fn View.follow(edit self, event: Event, tank: Tank, add: fn([u8]) fails io.Error) {
  match edit self {
    :hidden => {}
    :stills(film) => film.follow(event, tank, add)
    :animated(animation) => animation.follow(event, tank, add)
  }
}
