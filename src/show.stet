// A show is the tank's limit, the divers and the cues. This module reads one from its text.
import unicode
import ./mask { Mask }
import ./pressure { Pressure, Step }
import ./seconds { Ticks }

pub data Diver { name: Text, sinks_at: Pressure, rises_at: Pressure } where rises_at < sinks_at

// The divers, from the left lane to the right.
pub type Cast = List<Diver> where it.size <= mask.capacity

// The divers in `sunk` are to lie on the bottom, and all the others are to float.
pub data Cue {
  name: Text,
  sunk: Mask,
  due: Ticks? = none,   // when it should be reached, from the show's start
  hold: Ticks? = none,  // how long everything stays still once it's reached
}

pub data Show {
  limit: Pressure,
  divers: Cast,
  cues: List<Cue>,
  step: Step = 1,  // The stops are rounded to multiples of this. A pascal changes none of them.
}

pub table Mistake | message: Str {
  not_utf8        | "the line isn't UTF-8"
  stray_break     | "a line has to end with LF or CR LF, and this one has another kind of break"
  control_char    | "the line has a control character"
  unknown_line    | "a line begins with limit, round, diver, cue, due, hold or #"
  bad_limit       | "expected: limit KPA"
  bad_round       | "expected: round KPA"
  bad_diver       | "expected: diver NAME sinks KPA rises KPA"
  bad_cue         | "expected: cue MARKS NAME, where each mark is ^ or v"
  bad_due         | "expected: due SECONDS"
  bad_hold        | "expected: hold SECONDS"
  bad_seconds     | "a time is a number of seconds from 0 to 86400, with up to one decimal place"
  bad_pressure    | "a pressure is a number of kPa from 0 to 1000, with up to three decimal places"
  bad_step        | "a step is a number of kPa from 0.001 to 1000, with up to three decimal places"
  second_limit    | "the tank already has a limit"
  second_round    | "the show already has a round line"
  rises_too_high  | "a diver has to rise at a lower pressure than it sinks at"
  same_name       | "another diver has that name"
  too_many_divers | "the tank holds at most 64 divers"
  late_diver      | "the divers have to come before the cues"
  wrong_width     | "a cue needs one mark for each diver above it"
  no_cue_above    | "this line needs a cue above it"
  second_due      | "the cue already has a due time"
  due_too_soon    | "a due time has to be later than every earlier one"
  second_hold     | "the cue already has a hold"
  no_limit        | "the show needs a limit line"
  no_divers       | "the show needs a diver"
}

// The line is none if the mistake is something that's missing.
pub data BadShow { line: Int?, mistake: Mistake }

pub fn parse(source: [u8]) -> Show {
  var draft = Draft {}, number = 0
  for line in (source.strip_prefix("\u{feff}") else source).split('\n') {
    number += 1
    draft.add_line(line) catch mistake { fail BadShow { line: number, mistake } }
  }

  Draft { limit, step, divers, cues, .. } = take draft
  known_limit = limit else fail BadShow { line: none, mistake: :no_limit }
  if divers.is_empty() { fail BadShow { line: none, mistake: :no_divers } }
  Show { limit: known_limit, divers, cues, step: step else 1 }
}

type Draft {
  limit: Pressure? = none,
  step: Step? = none,
  divers: Cast = [],
  cues: List<Cue> = [],
  last_due: Ticks? = none,
}

fn Draft.add_line(edit self, line: [u8]) {
  text = line.utf8() else fail Mistake.not_utf8

  // An editor may show what follows as a line of its own, so it mustn't vanish into a name or a
  // comment.
  if text.trim().char_list().any(is_line_break) { fail Mistake.stray_break }

  words = text.words().list()
  if words.is_empty() or words[0].starts_with("#") { return }

  // Names are printed, so they mustn't be able to drive the terminal.
  if words.any(word => word.char_list().any(c => c.is_unsafe_to_print())) {
    fail Mistake.control_char
  }

  match words {
    ["limit", limit] => @set_limit(parse_pressure(limit))
    ["limit", ..] => fail Mistake.bad_limit
    ["round", step] => @set_step(parse_step(step))
    ["round", ..] => fail Mistake.bad_round
    ["diver", name, "sinks", sinks, "rises", rises] =>
      @add_diver(name, parse_pressure(sinks), parse_pressure(rises))
    ["diver", ..] => fail Mistake.bad_diver
    ["cue", marks, _, ..] => @add_cue(marks, words[2..].join(" "))
    ["cue", ..] => fail Mistake.bad_cue
    ["due", time] => @set_due(parse_seconds(time))
    ["due", ..] => fail Mistake.bad_due
    ["hold", length] => @set_hold(parse_seconds(length))
    ["hold", ..] => fail Mistake.bad_hold
    else => fail Mistake.unknown_line
  }
}

fn is_line_break(c: Char) -> Bool { c is '\n'..='\r' | '\u{85}' | '\u{2028}' | '\u{2029}' }

fn parse_pressure(text: Str) -> Pressure { pressure.parse(text) else fail Mistake.bad_pressure }

fn parse_step(text: Str) -> Step {
  pascals = pressure.parse(text) else fail Mistake.bad_step
  Step.of(pascals) else fail Mistake.bad_step
}

fn parse_seconds(text: Str) -> Ticks { seconds.parse(text) else fail Mistake.bad_seconds }

fn Draft.set_limit(edit self, limit: Pressure) {
  if @limit is not none { fail Mistake.second_limit }
  @limit = limit
}

fn Draft.set_step(edit self, step: Step) {
  if @step is not none { fail Mistake.second_round }
  @step = step
}

fn Draft.add_diver(edit self, name: Str, sinks_at: Pressure, rises_at: Pressure) {
  if not @cues.is_empty() { fail Mistake.late_diver }
  if @divers.size == mask.capacity { fail Mistake.too_many_divers }
  if rises_at >= sinks_at { fail Mistake.rises_too_high }
  key = unicode.name_key(name)
  if @divers.any(diver => unicode.name_key(diver.name) == key) { fail Mistake.same_name }
  @divers.push(Diver { name, sinks_at, rises_at })
}

fn Draft.add_cue(edit self, marks: Str, take name: Text) {
  claim succeeds
    == (marks.size == old @divers.size and every mark in marks.bytes { mark is '^' | 'v' })
  claim if succeeds {
    @cues.size == old @cues.size + 1
      and @cues[..@cues.size - 1] == old @cues
      and @cues[@cues.size - 1].name == name
      and spells(marks.bytes, @cues[@cues.size - 1].sunk)
  }

  if marks.bytes.any(mark => mark != '^' and mark != 'v') { fail Mistake.bad_cue }
  if marks.size != @divers.size { fail Mistake.wrong_width }
  @cues.push(Cue { name, sunk: mask.of(marks.bytes, mark => mark == 'v') })
}

fn Draft.set_due(edit self, due: Ticks) {
  edit cue = @cues.last() else fail Mistake.no_cue_above
  if cue.due is not none { fail Mistake.second_due }
  if @last_due is some(earlier) and due <= earlier { fail Mistake.due_too_soon }
  cue.due = due
  @last_due = due
}

fn Draft.set_hold(edit self, hold: Ticks) {
  edit cue = @cues.last() else fail Mistake.no_cue_above
  if cue.hold is not none { fail Mistake.second_hold }
  cue.hold = hold
}

// Writes an arrangement as a cue line does.
pub fn marks(divers: Cast, sunk: Mask) -> Text {
  claim result.size == divers.size and spells(result.bytes, sunk)

  var text = ""
  for lane in 0..divers.size {
    text.push(if mask.has(sunk, lane) { 'v' } else { '^' })
  }

  text
}

// The marks, from left to right, stand for the mask's bits from the lowest up.
spec fn spells(text: [u8], sunk: Mask) -> Bool {
  every lane, mark in text {
    mark == if has_bit(sunk, lane) { 'v' } else { '^' }
  }
}
