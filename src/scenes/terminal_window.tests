// Runs --live in a simulated terminal, and reads back what a person would see there.
import extra/tui { Dimension, Pane }
import server/scenarios { HostProcess, start_command }

pub type Window {
  pub readonly process: HostProcess,
  pane: Pane,
  bytes_shown: Size = 0,
  widest: Dimension,
}

// Starts the show in a terminal of this size.
pub fn Window.new(source: Str, columns: Dimension, rows: Dimension) -> Window {
  process = start_command("--live", piped_input: source.bytes, has_terminal: true)
  process.resize(columns, rows)
  Window { process, pane: Pane.new(columns, rows, 1000), widest: columns }
}

pub fn Window.resize(edit self, columns: Dimension, rows: Dimension) {
  @catch_up()
  @pane.resize(columns, rows)
  @process.resize(columns, rows)
  @widest = max(@widest, columns)
}

// Returns all that's on the screen or has scrolled off it. It's laid out as wide as the window has
// ever been, which joins the lines that shrinking it has wrapped.
pub fn Window.text(edit self) -> Text {
  @catch_up()
  var unrolled = copy @pane
  unrolled.resize(@widest, 500)
  unrolled.frame(0).text()
}

fn Window.catch_up(edit self) {
  output = @process.terminal_output()
  _ = @pane.push(output.bytes[@bytes_shown..])
  @bytes_shown = output.size
}
