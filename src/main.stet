// divers [SHOW] [--quiet]
//
// Reads a show from the named file or standard input, and performs it.
import cli
import io
import system
import ./dance
import ./film { Film }
import ./report
import ./show { Show }
import ./tank { Tank }

// Choreographs a tank of bottle divers with one piston, and prints the dance.
data Options {
  file: cli.File?,  // the limit, the divers and the cues (default: standard input)
  quiet: Bool,      // print the plans and outcomes, with no pictures
}

Options is cli.Cli { file as "SHOW", quiet as "-q --quiet" }

const cue_not_reached: u8 = 1
const bad_input: u8 = 2
const lost_output: u8 = 3

fn read_source(file: cli.File?) -> List<u8> { io.reader_or_stdin(file?.path()).read_all() }

// Returns true if every cue was reached.
fn present(tonight: Show, is_quiet: Bool, add: fn([u8]) fails io.Error) -> Bool {
  add(report.cast_list(tonight))
  var film = Film(Tank(tonight.divers, tonight.limit))
  outcomes = dance.perform(tonight, (event, tank) => match event {
    :begins(_, _) | :ends(_, _) => add(report.commentary(tonight, event, tank))
    :tick => if not is_quiet { film.record(tank) }
    :settles => if not is_quiet { add(film.develop(tank)) }
  })

  add(report.summary(tonight, outcomes))
  outcomes.all(outcome => outcome is :reached)
}

fn complain(exit_code: u8, message: Str) -> u8 {
  io.report(exit_code, "divers: {system.unquoted_line(message)}")
}

fn main() -> u8 {
  options = cli.read<Options>("divers") catch e { return cli.report(e) }
  source = read_source(options.file) catch e { return complain(bad_input, "{e}") }
  tonight = show.parse(source) catch e {
    place = if e.line is some(number) { "line {number}: " } else { "" }
    return complain(bad_input, "{place}{e.mistake.message}")
  }

  var is_complete = false
  io.with_stdout(add => { is_complete = present(tonight, options.quiet, add) }) catch e {
    return complain(lost_output, "the output is incomplete: {e}")
  }

  if is_complete { 0 } else { cue_not_reached }
}
