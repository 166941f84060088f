// divers [SHOW] [--quiet | --live | --schedule]
//
// Reads a show from the named file or standard input, and performs it.
import cli
import io
import system
import ./dance
import ./film { Film }
import ./lane
import ./live { Animation }
import ./narration { View }
import ./outcome { Outcome, are_right_outcomes }
import ./playback
import ./report
import ./schedule
import ./show { Show }
import ./tank { Tank }
import ./thresholds { can_reach }

// Nothing moves a diver but a tick of the tank, and nothing moves the piston but a cue's plan.
claim never uses lane.Lane.swim except [tank.Tank.step]
claim never uses tank.Tank.press_to except [playback.play_plan]

// The schedule has no moves but the piston's, and the piston makes no others.
claim never uses playback.begin_move except [playback.play_change]
claim never uses tank.Tank.step except [tank.Tank.press_to]

// Choreographs a tank of bottle divers with one piston, and prints the dance.
data Options {
  file: cli.File?,  // the limit, the divers and the cues (default: standard input)
  quiet: Bool,      // print the plans and outcomes, with no pictures
  live: Bool,       // animate the tank in real time, in place of printing stills
  schedule: Bool,   // print only a table of the piston's moves, with their times
}
  where not (quiet and live), "choose either --quiet or --live",
    not (schedule and (quiet or live)), "--schedule can't be used with --quiet or --live"

Options is cli.Cli { file as "SHOW", quiet as "-q --quiet" }

type Output = schedule | narration(View)

fn Options.output(self, tonight: Show) -> Output {
  if @schedule { return :schedule }
  if @quiet { return :narration(:hidden) }
  if @live { return :narration(:animated(Animation())) }
  :narration(:stills(Film(Tank(tonight.divers, tonight.limit))))
}

const cue_fell_short: u8 = 1
const bad_input: u8 = 2
const lost_output: u8 = 3

fn read_source(file: cli.File?) -> List<u8> { io.reader_or_stdin(file?.path()).read_all() }

// Returns true if every cue was reached, and none was late.
fn present(tonight: Show, options: Options, add: fn([u8]) fails io.Error) -> Bool {
  claim if succeeds { result == (is_possible(tonight) and not was_any_cue_late()) }
  claim before report.summary(shown, outcomes, _) { are_the_outcomes(tonight, shown, outcomes) }
  claim before report.concerns(shown, outcomes, _) { are_the_outcomes(tonight, shown, outcomes) }
  claim if succeeds { report.concerns returned _ }
  claim if succeeds and not options.schedule { report.summary returned _ }
  claim if succeeds and options.schedule {
    after report.concerns(_) returned lines {
      lines.is_empty() or any Stderr.write(written) returned :done { written == lines.bytes }
    }
  }

  outcomes = match take options.output(tonight) {
    :schedule => schedule.tabulate(tonight, add)
    :narration(view) => narration.narrate(tonight, view, add)
  }

  outcomes.all(outcome => outcome is :reached)
}

spec fn is_possible(tonight: Show) -> Bool {
  every cue in tonight.cues { can_reach(tonight.divers, tonight.limit, 0, cue.sunk) }
}

spec fn was_any_cue_late() -> Bool {
  any dance.perform(_) returned outcomes {
    any outcome in outcomes { outcome is :late(_) }
  }
}

spec fn are_the_outcomes(tonight: Show, shown: Show, outcomes: [Outcome]) -> Bool {
  shown == tonight
    and are_right_outcomes(tonight, outcomes)
    and any dance.perform(_) returned found { found == outcomes }
}

fn complain(exit_code: u8, message: Str) -> u8 {
  io.report(exit_code, "divers: {system.unquoted_line(message)}")
}

fn main() -> u8 {
  claim every show.parse(_) returned tonight {
    result
      == if io.with_stdout failed _ {
        3
      } else if is_possible(tonight) and not was_any_cue_late() {
        0
      } else {
        1
      }
  }

  claim every show.parse(_) failed _ { result == 2 }

  // Exit code 0 or 1 means that nothing was lost, on standard error either.
  claim if result <= 1 and show.parse returned _ {
    every Stderr.write(_) returned answer { answer is :done }
  }

  options = cli.read<Options>("divers") catch e { return cli.report(e) }
  source = read_source(options.file) catch e { return complain(bad_input, "{e}") }
  tonight = show.parse(source) catch e {
    place = if e.line is some(number) { "line {number}: " } else { "" }
    return complain(bad_input, "{place}{e.mistake.message}")
  }

  var is_complete = false
  io.with_stdout(add => { is_complete = present(tonight, options, add) }) catch e {
    return complain(lost_output, "the output is incomplete: {e}")
  }

  if is_complete { 0 } else { cue_fell_short }
}
