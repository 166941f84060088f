// Animates the tank in a terminal, by drawing each frame over the one before.
import ./lane
import ./picture
import ./tank { Tank }

const water_rows = 12
const ticks_per_frame = 4
pub const frame_time = 1s * ticks_per_frame / lane.ticks_per_second

// A wrapped line would throw off the count of lines to go back over, so wrapping is off while a
// frame is drawn. It's turned on again in the same write, in case the show is interrupted.
const wrap_off = "\u{1b}[?7l"
const wrap_on = "\u{1b}[?7h"
const clear_line = "\u{1b}[2K"

// Each cue has its own Screen, so that its last frame stays in view.
pub type Screen { lines_drawn: Size }

pub fn Screen.new() -> Screen { Screen { lines_drawn: 0 } }

pub fn is_frame_due(tank: Tank) -> Bool { tank.ticks % ticks_per_frame == 0 }

pub fn Screen.frame(edit self, tank: Tank) -> Text {
  var text = if @lines_drawn == 0 { "\n" } else { "\u{1b}[{@lines_drawn}A" }
  lines = picture.draw(tank, water_rows)
  text.add(wrap_off)
  for line in lines { text.add("{clear_line}  {line}\n") }
  text.add(wrap_on)
  @lines_drawn = lines.size
  text
}
