// divers [SHOW]
//
// Reads a show from the named file or standard input, and lists its divers.
import cli
import io
import system
import ./report
import ./show

// Choreographs a tank of bottle divers with one piston, and prints the dance.
data Options {
  file: cli.File?,  // the limit, the divers and the cues (default: standard input)
}

Options is cli.Cli { file as "SHOW" }

const bad_input: u8 = 2
const lost_output: u8 = 3

fn read_source(file: cli.File?) -> List<u8> { io.reader_or_stdin(file?.path()).read_all() }

fn complain(exit_code: u8, message: Str) -> u8 {
  io.report(exit_code, "divers: {system.unquoted_line(message)}")
}

fn main() -> u8 {
  options = cli.read<Options>("divers") catch e { return cli.report(e) }
  source = read_source(options.file) catch e { return complain(bad_input, "{e}") }
  tonight = show.parse(source) catch e {
    place = if e.line is some(number) { "line {number}: " } else { "" }
    return complain(bad_input, "{place}{e.mistake.message}")
  }

  io.with_stdout(add => add(report.cast_list(tonight))) catch e {
    return complain(lost_output, "the output is incomplete: {e}")
  }

  0
}
