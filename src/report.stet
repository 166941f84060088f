// The words that are printed around the dance.
import unicode
import ./event { Event }
import ./lookout { Warning }
import ./obstacle { Obstacle }
import ./outcome { Outcome }
import ./pressure { Pressure, in_kpa }
import ./seconds { in_seconds }
import ./show { Cue, Show, marks }
import ./tank { Tank }

pub fn cast_list(show: Show) -> Text {
  var rows: List<List<Text>> = [["lane", "diver", "sinks at", "rises at"]]
  for lane, diver in show.divers {
    rows.push(["{lane + 1}", diver.name, in_kpa(diver.sinks_at), in_kpa(diver.rises_at)])
  }

  listing = unicode.format_table(rows, [:right, :left, :right, :right])
  "Pressures are in kPa. The tank's limit is {in_kpa(show.limit)}.\n\n{listing}"
}

// Returns the lines that announce the start or the end of a cue, or the end of its hold.
pub fn commentary(show: Show, event: Event, tank: Tank) -> Text {
  match event {
    :begins(cue, plan, start) => {
      starts = if show.cues[cue].due is none { "" } else { "  Starts at {in_seconds(start)}.\n" }
      "{heading(show, cue)}  {plan_in_words(tank.pressure, plan)}\n{starts}"
    }
    :waits(_) | :moves(_) | :tick | :settles => ""
    :ends(cue, :reached) => {
      verdict = if show.cues[cue].due is none { "" } else { ", on time" }
      "  Reached at {in_seconds(tank.ticks)}{verdict}.\n"
    }
    :ends(_, :late(ticks)) =>
      "  Reached at {in_seconds(tank.ticks)}, {seconds.exact(ticks)} s late.\n"
    :ends(_, :missed) => "  Missed: the tank shows {marks(show.divers, tank.sunk())}.\n"
    :ends(cue, :no_plan(reason)) => "{heading(show, cue)}  No plan: {explanation(show, reason)}.\n"
    :held => "  Held until {in_seconds(tank.ticks)}.\n"
  }
}

// Counts the cues that were reached, and names those that were late, all the others and the risky
// stops.
pub fn summary(show: Show, outcomes: [Outcome], warnings: [Warning]) -> Text {
  require outcomes.size == show.cues.size, warnings.all(warning => warning.cue < show.cues.size)
  claim result.bytes
    == tally(outcomes)
      + roll_call(show.cues, outcomes, outcomes.size)
      + warning_lines(show.cues, warnings, warnings.size)

  reached = outcomes.count(outcome => outcome.counts_as_reached())
  noun = if outcomes.size == 1 { "cue" } else { "cues" }
  "\nReached {reached} of {outcomes.size} {noun}.\n{concerns(show, outcomes, warnings)}"
}

// The summary's lines for the cues that were late or weren't reached, and then for the risky stops.
pub fn concerns(show: Show, outcomes: [Outcome], warnings: [Warning]) -> Text {
  require outcomes.size == show.cues.size, warnings.all(warning => warning.cue < show.cues.size)
  claim result.bytes
    == roll_call(show.cues, outcomes, outcomes.size)
      + warning_lines(show.cues, warnings, warnings.size)

  var text = ""
  for cue, outcome in outcomes {
    invariant text.bytes == roll_call(show.cues, outcomes, cue)

    match outcome {
      :reached => {}
      :late(_) => text.add("Late for cue {title(show, cue)}\n")
      :missed => text.add("Missed cue {title(show, cue)}\n")
      :no_plan(_) => text.add("No plan for cue {title(show, cue)}\n")
    }
  }

  for done, warning in warnings {
    invariant text.bytes
      == roll_call(show.cues, outcomes, outcomes.size) + warning_lines(show.cues, warnings, done)

    place = "at {in_kpa(warning.stop)} in cue {title(show, warning.cue)}"
    match warning.risk {
      :unrounded => text.add("Unrounded stop {place}\n")
      :no_margin => text.add("No margin {place}\n")
    }
  }

  text
}

spec fn tally(outcomes: [Outcome]) -> [u8] {
  reached = outcomes.count(outcome => outcome is :reached | :late(_))
  plural = if outcomes.size == 1 { "" } else { "s" }
  "\nReached {reached} of {outcomes.size} cue{plural}.\n".bytes
}

// A line for each of the first `count` cues that was late or wasn't reached, with its number and
// its name.
spec fn roll_call(cues: [Cue], outcomes: [Outcome], count: Int) -> [u8] {
  require 0 <= count <= cues.size, cues.size == outcomes.size

  if count == 0 { return [] }
  roll_call(cues, outcomes, count - 1) + match outcomes[count - 1] {
    :reached => "".bytes
    :late(_) => "Late for cue {count}: {cues[count - 1].name}\n".bytes
    :missed => "Missed cue {count}: {cues[count - 1].name}\n".bytes
    :no_plan(_) => "No plan for cue {count}: {cues[count - 1].name}\n".bytes
  }
}

// A line for each of the first `count` warnings, with its stop, and its cue's number and name.
spec fn warning_lines(cues: [Cue], warnings: [Warning], count: Int) -> [u8] {
  require 0 <= count <= warnings.size, every warning in warnings { warning.cue < cues.size }

  if count == 0 { return [] }
  Warning { risk, stop, cue } = warnings[count - 1]
  warning_lines(cues, warnings, count - 1) + match risk {
    :unrounded => "Unrounded stop at {in_kpa(stop)} in cue {cue + 1}: {cues[cue].name}\n".bytes
    :no_margin => "No margin at {in_kpa(stop)} in cue {cue + 1}: {cues[cue].name}\n".bytes
  }
}

fn title(show: Show, cue: Size) -> Text { "{cue + 1}: {show.cues[cue].name}" }

fn heading(show: Show, cue: Size) -> Text {
  "\nCue {title(show, cue)}  {marks(show.divers, show.cues[cue].sunk)}\n"
}

fn plan_in_words(start: Pressure, plan: [Pressure]) -> Text {
  if plan.is_empty() { return "Plan: hold still." }

  var changes = List<Text>(), from = start
  for stop in plan {
    changes.push("{if stop > from { "press" } else { "ease" }} to {in_kpa(stop)}")
    from = stop
  }

  "Plan: {changes.join(", ")}."
}

fn explanation(show: Show, reason: Obstacle) -> Text {
  match reason {
    :too_stiff(stiff) => "{show.divers[stiff].name} sinks only above the tank's limit"
    :dragged(leader, follower) => {
      (down, up) = (show.divers[leader].name, show.divers[follower].name)
      "{down} can't sink without {up}, and {up} can't rise without {down}"
    }
  }
}
