// Draws the tank as text: the lamps on top, the lanes below them and the piston on the right.
import ./lane { Lane }
import ./pressure { in_kpa }
import ./seconds { in_seconds }
import ./tank { Tank }

// How many rows of water to draw. There has to be one between the surface and the floor.
pub type Rows = Int where it >= 3

pub fn draw(tank: Tank, rows: Rows) -> List<Text> {
  var lamps = " ", numbers = " "
  for i, each_lane in tank.lanes {
    lamps.add(" {lamp(each_lane)}")
    numbers.add(" {(i + 1) % 10}")
  }

  // The head stops a row short of the bottom, where the cylinder opens into the tank.
  head_row = if tank.limit == 0 { 0 } else { tank.pressure * (rows - 2) / tank.limit }
  var lines: List<Text> = ["{lamps}   ━┳━"]
  for row in 0..rows {
    water = if row == 0 { "~" } else { " " }
    var line = "│{water}"
    for each_lane in tank.lanes {
      line.add(figure(each_lane, tank.pressure, row, rows) else water)
      line.add(water)
    }

    wall = if row == rows - 1 { " " } else { "│" }
    cylinder = if row < head_row { " ┃ " } else if row == head_row { "━┻━" } else { "   " }
    line.add("{wall}{cylinder}│")
    lines.push(line)
  }

  lines.push("╰{"─".repeat(2 * tank.lanes.size + 5)}╯")
  lines.push(numbers)
  lines.push(caption(tank))
  lines
}

pub fn caption(tank: Tank) -> Text { "{in_seconds(tank.ticks)}  {in_kpa(tank.pressure)} kPa" }

pub fn widest_line(lines: [Text]) -> Int { lines.map(line => line.char_count()).max() else 0 }

// Each lane is drawn to its own scale. Only a diver that's at the surface gets the top row, and
// only one that's on the floor gets the bottom row.
pub fn row_of(of: Lane, rows: Rows) -> Int {
  claim 0 <= result < rows
  claim (result == 0) == of.is_afloat() and (result == rows - 1) == of.is_sunk()

  if of.is_afloat() { 0 } else { 1 + of.depth * (rows - 2) / lane.floor_depth(of.diver) }
}

// Returns the diver, with its bubble full or squeezed, or the wake that it leaves behind it.
fn figure(of: Lane, piston: Int, row: Int, rows: Rows) -> Str? {
  diver_row = row_of(of, rows)
  if row == diver_row {
    return if of.is_heavy(piston) { "o" } else { "O" }
  }

  if row > 0 and row == diver_row - of.speed.sign() { ":" } else { none }
}

fn lamp(of: Lane) -> Str {
  if of.glow == 0 { "·" } else if of.glow < lane.full_glow { "+" } else { "*" }
}
