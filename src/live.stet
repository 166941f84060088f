// Animates the tank in a terminal, by drawing each frame over the one before.
import ./picture
import ./tank { Tank }

const least_water_rows = 3
const most_water_rows = 12
const other_rows = 5  // the lamps, the floor, the lanes' numbers, the caption and the cursor
const margin = "  "

const ticks_per_frame = 4

// A wrapped line would throw off the count of lines to go back over, so wrapping is off while a
// frame is drawn. It's turned on again in the same write, in case the show is interrupted.
const wrap_off = "\u{1b}[?7l"
const wrap_on = "\u{1b}[?7h"
const clear_line = "\u{1b}[2K"

// Each cue has its own Screen, and so does its hold, so that the last frame stays in view.
pub type Screen { columns: Int?, water_rows: picture.Rows, lines_drawn: Size = 0 }

// The cursor can't go back over lines that have scrolled away, so a frame has to fit the terminal.
pub fn Screen.new(terminal: Terminal.size) -> Screen {
  match terminal {
    :ok(columns, rows) => Screen {
      columns,
      water_rows: (rows - other_rows).clamp(least_water_rows, most_water_rows),
    }
    :unknown => Screen { columns: none, water_rows: most_water_rows }
  }
}

pub fn is_frame_due(tank: Tank) -> Bool { tank.ticks % ticks_per_frame == 0 }

pub fn Screen.frame(edit self, tank: Tank) -> Text {
  var text = if @lines_drawn == 0 { "\n" } else { "\u{1b}[{@lines_drawn}A" }
  var lines = picture.draw(tank, @water_rows)

  // With wrapping off, a line's last character still lands in the last column. So a tank that's cut
  // off keeps its right wall, and would pass for a smaller one.
  width = margin.size + picture.widest_line(lines)
  if @columns is some(columns) and width > columns {
    lines[lines.size - 1].insert(0, "Cut off: the tank needs {width} columns.  ")
  }

  text.add(wrap_off)
  for line in lines { text.add("{clear_line}{margin}{line}\n") }
  text.add(wrap_on)
  @lines_drawn = lines.size
  text
}
