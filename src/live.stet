// Animates the dance in real time, by drawing each frame in a terminal over the one before.
import io
import tasks
import ./event { Event }
import ./picture
import ./seconds
import ./tank { Tank }

const least_water_rows = 3
const most_water_rows = 12
const other_rows = 5  // the lamps, the floor, the lanes' numbers, the caption and the cursor
const margin = "  "

const ticks_per_frame = 4

// A wrapped line would throw off the count of lines to go back over, so wrapping is off while a
// frame is drawn. It's turned on again in the same write, in case the show is interrupted.
const wrap_off = "\u{1b}[?7l"
const wrap_on = "\u{1b}[?7h"
const clear_line = "\u{1b}[2K"

pub type Animation { began: MonotonicTime, screen: Screen }

// The show's clock starts now.
pub fn Animation.new() -> Animation { Animation { began: Clock.monotonic(), screen: Screen() } }

pub fn Animation.follow(edit self, event: Event, tank: Tank, add: fn([u8]) fails io.Error) {
  match event {
    // Each cue has its own picture, and so does its hold, so that the last frame stays in view.
    :begins(_, _, _) | :ends(_, _) => @screen = Screen()
    :waits(until) => @draw_wait(tank, until, add)
    :tick => if is_on_a_frame(tank) { @draw_on_time(tank, add) }
    :settles => @draw_on_time(tank, add)
    :moves(_) | :held => {}
  }
}

// The dance skips the ticks of a wait, so this counts them on a copy to keep the clock running.
fn Animation.draw_wait(edit self, tank: Tank, until: Int, add: fn([u8]) fails io.Error) {
  var still = copy tank
  while still.ticks < until {
    still.wait_until(still.ticks + 1)
    if is_on_a_frame(still) or still.ticks == until { @draw_on_time(still, add) }
  }
}

// Draws the tank when its time comes. That's counted from the show's start and not from the frame
// before, or else small delays would add up, and the show would fall behind its music.
fn Animation.draw_on_time(edit self, tank: Tank, add: fn([u8]) fails io.Error) {
  time_left = @began + seconds.tick_time * tank.ticks - Clock.monotonic()
  if time_left > 0s { _ = tasks.sleep(time_left) }
  add(@screen.frame(tank, Terminal.size(:output)))
}

fn is_on_a_frame(tank: Tank) -> Bool { tank.ticks % ticks_per_frame == 0 }

// The picture that the next frame is drawn over, and the size of the terminal that it was drawn in.
type Screen { terminal: Terminal.size = :unknown, lines_drawn: Size = 0 }

fn Screen.new() -> Screen { Screen {} }

// `terminal` is the size that the terminal has now.
fn Screen.frame(edit self, tank: Tank, terminal: Terminal.size) -> Text {
  // A terminal that's resized may scroll or rewrap its lines, so the old picture is left behind.
  if terminal != @terminal { self = Screen { terminal } }

  lines = match terminal {
    :ok(columns, rows) => draw_to_fit(tank, columns, rows)
    :unknown => picture.draw(tank, most_water_rows)
  }

  if lines.is_empty() { return "" }
  var text = if @lines_drawn == 0 { "\n" } else { "\u{1b}[{@lines_drawn}A" }
  text.add(wrap_off)
  for line in lines { text.add("{clear_line}{margin}{line}\n") }
  text.add(wrap_on)
  @lines_drawn = lines.size
  text
}

// The cursor can't go back over lines that have scrolled away, so a frame has to fit the terminal,
// with a row to spare for the cursor.
fn draw_to_fit(tank: Tank, columns: Int, rows: Int) -> List<Text> {
  if rows <= 1 { return [] }
  var lines = picture.draw(tank, (rows - other_rows).clamp(least_water_rows, most_water_rows))
  var needs = List<Text>()

  // With wrapping off, a line's last character still lands in the last column. So a tank that's cut
  // off keeps its right wall, and would pass for a smaller one.
  width = margin.size + picture.widest_line(lines)
  if width > columns { needs.push("{width} columns") }
  if lines.size >= rows {
    needs.push("{lines.size + 1} rows")
    lines.remove_range(rows - 2, lines.size - 1)  // The caption stays.
  }

  if not needs.is_empty() {
    lines[lines.size - 1].insert(0, "Cut off: the tank needs {needs.join(" and ")}.  ")
  }

  lines
}
