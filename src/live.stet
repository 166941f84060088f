// Animates the tank in a terminal, by drawing each frame over the one before.
import ./picture
import ./tank { Tank }

const least_water_rows = 3
const most_water_rows = 12
const other_rows = 5  // the lamps, the floor, the lanes' numbers, the caption and the cursor
const margin = "  "

const ticks_per_frame = 4

// A wrapped line would throw off the count of lines to go back over, so wrapping is off while a
// frame is drawn. It's turned on again in the same write, in case the show is interrupted.
const wrap_off = "\u{1b}[?7l"
const wrap_on = "\u{1b}[?7h"
const clear_line = "\u{1b}[2K"

// Each cue has its own Screen, and so does its hold, so that the last frame stays in view.
pub type Screen { terminal: Terminal.size = :unknown, lines_drawn: Size = 0 }

pub fn Screen.new() -> Screen { Screen {} }

pub fn is_frame_due(tank: Tank) -> Bool { tank.ticks % ticks_per_frame == 0 }

// `terminal` is the size that the terminal has now.
pub fn Screen.frame(edit self, tank: Tank, terminal: Terminal.size) -> Text {
  // A terminal that's resized may scroll or rewrap its lines, so the old picture is left behind.
  if terminal != @terminal { self = Screen { terminal } }

  lines = match terminal {
    :ok(columns, rows) => draw_to_fit(tank, columns, rows)
    :unknown => picture.draw(tank, most_water_rows)
  }

  if lines.is_empty() { return "" }
  var text = if @lines_drawn == 0 { "\n" } else { "\u{1b}[{@lines_drawn}A" }
  text.add(wrap_off)
  for line in lines { text.add("{clear_line}{margin}{line}\n") }
  text.add(wrap_on)
  @lines_drawn = lines.size
  text
}

// The cursor can't go back over lines that have scrolled away, so a frame has to fit the terminal,
// with a row to spare for the cursor.
fn draw_to_fit(tank: Tank, columns: Int, rows: Int) -> List<Text> {
  if rows <= 1 { return [] }
  var lines = picture.draw(tank, (rows - other_rows).clamp(least_water_rows, most_water_rows))
  var needs = List<Text>()

  // With wrapping off, a line's last character still lands in the last column. So a tank that's cut
  // off keeps its right wall, and would pass for a smaller one.
  width = margin.size + picture.widest_line(lines)
  if width > columns { needs.push("{width} columns") }
  if lines.size >= rows {
    needs.push("{lines.size + 1} rows")
    lines.remove_range(rows - 2, lines.size - 1)  // The caption stays.
  }

  if not needs.is_empty() {
    lines[lines.size - 1].insert(0, "Cut off: the tank needs {needs.join(" and ")}.  ")
  }

  lines
}
