// Writes the text of a generated show. It uses none of the program's own ways to spell things.
import ../mask { Mask }
import ../show { Cast, Cue }

// A step of none leaves out the round line.
pub data Script { limit: Int, divers: Cast, cues: List<Cue>, step: Int? }

// With so few steps, they often meet the crowded thresholds of a generated cast.
pub type FineStep = Int where 1 <= it <= 13

// The divers are named by their lanes, since generated ones may share a name.
pub fn Script.source(self) -> Text {
  var text = "limit {thousandths(@limit)}\n"
  for lane, diver in @divers {
    (sinks, rises) = (thousandths(diver.sinks_at), thousandths(diver.rises_at))
    text.add("diver D{lane} sinks {sinks} rises {rises}\n")
  }

  for cue in @cues {
    text.add("cue {marks(@divers.size, cue.sunk)} {cue.name}\n")
    if cue.due is some(time) { text.add("due {in_tenths(time)}\n") }
    if cue.hold is some(length) { text.add("hold {in_tenths(length)}\n") }
  }

  if @step is some(step) { text.add("round {thousandths(step)}\n") }
  text
}

// Makes a cue for each arrangement, leaving out any bits past the last diver's.
pub fn cues_for(divers: Cast, arrangements: [u8]) -> List<Cue> {
  List.filled_by(arrangements.size, i => {
    Cue { name: "Take {i}", sunk: u64(Int(arrangements[i]) % (1 << divers.size)) }
  })
}

pub fn in_tenths(ticks: Int) -> Text { (F64(ticks / 5) / 10.0).to_fixed(1) }

fn thousandths(pascals: Int) -> Text { "{pascals / 1000}.{(pascals % 1000).zero_pad(3)}" }

fn marks(diver_count: Size, sunk: Mask) -> Text {
  List.filled_by(diver_count, lane => if (sunk >> lane) % 2 == 1 { "v" } else { "^" }).join("")
}
