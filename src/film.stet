// Prints the dance as a strip of stills for each pressure change.
import io
import ./event { Event }
import ./picture
import ./tank { Tank }

const water_rows = 6
const page_width = 80
const margin = "  "

// Frames are at least this wide, so that a small tank's line up from one strip to the next.
const least_width = 18

pub type Film {
  stills: List<Tank>,  // the tank each time that a diver changed rows, since the last strip
  rows: List<Int>,     // each diver's latest row
}

pub fn Film.new(tank: Tank) -> Film {
  Film { stills: [], rows: tank.lanes.map(lane => picture.row_of(lane, water_rows)) }
}

pub fn Film.follow(edit self, event: Event, tank: Tank, add: fn([u8]) fails io.Error) {
  match event {
    :tick => @record(tank)
    :settles => add(@develop(tank))
    :begins(_, _, _) | :waits(_) | :moves(_) | :ends(_, _) | :held => {}
  }
}

fn Film.record(edit self, tank: Tank) {
  var has_changed = false
  for i, lane in tank.lanes {
    row = picture.row_of(lane, water_rows)
    if row != @rows[i] {
      @rows[i] = row
      has_changed = true
    }
  }

  if has_changed { @stills.push(tank) }
}

// Returns a few evenly spread stills that lead up to the settled tank, and starts a new strip.
fn Film.develop(edit self, settled: Tank) -> Text {
  // The last still has the divers where they settled, but its lamps are only starting to change.
  _ = @stills.pop()
  last = picture.draw(settled, water_rows)

  // The frames are all as wide as the last, except for their captions.
  captions = @stills.map(still => picture.caption(still))
  width = max(picture.widest_line(last + captions), least_width) + margin.size

  // A tank that fills the page gets two frames, one above the other.
  across = (page_width / width).clamp(1, 4)
  lead_in = min(@stills.size, max(across, 2) - 1)
  var frames = List.filled_by(lead_in, i => {
    picture.draw(@stills[(i + 1) * @stills.size / (lead_in + 1)], water_rows)
  })

  frames.push(last)
  @stills.clear()

  var text = ""
  for strip in frames.chunks(across) { text.add(side_by_side(strip, width)) }
  text
}

fn side_by_side(frames: [List<Text>], width: Int) -> Text {
  var text = "\n"
  for row in 0..frames[0].size {
    var line = ""
    for frame in frames { line.add("{margin}{frame[row]}".pad_end(width)) }
    text.add("{line.trim_end()}\n")
  }

  text
}
