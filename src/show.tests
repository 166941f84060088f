const duet = "limit 10\ndiver Ann sinks 4 rises 3\ndiver Bo sinks 5.5 rises 0\n"

pub fn many_divers(count: Size) -> Text {
  "limit 10\n" + List.filled_by(count, i => "diver d{i} sinks 2 rises 1\n").join("")
}

test "a show is read, past comments, blank lines and Windows habits" {
  expect parse("\u{feff}# Hello\r\n\r\n{duet}  cue ^v \t Bo's  solo #1\r\ncue v^ Ann's") == Show {
    limit: 10_000,
    divers: [
      Diver { name: "Ann", sinks_at: 4000, rises_at: 3000 },
      Diver { name: "Bo", sinks_at: 5500, rises_at: 0 },
    ],
    cues: [Cue { name: "Bo's solo #1", sunk: 0b10 }, Cue { name: "Ann's", sunk: 0b01 }],
  }
}

test "each mistake is reported with its line" {
  cases: List<(Text, Mistake)> = [
    ("dive", :unknown_line),
    ("cue ^v \u{1b}[2J", :control_char),
    ("# A note\rcue ^v One", :stray_break),
    ("limit", :bad_limit),
    ("limit 9", :second_limit),
    ("round", :bad_round),
    ("round 0.5 kPa", :bad_round),
    ("round 0", :bad_step),
    ("round -0.5", :bad_step),
    ("round 0.0005", :bad_step),
    ("round 1000.001", :bad_step),
    ("round half", :bad_step),
    ("diver Cy rises 1 sinks 2", :bad_diver),
    ("diver Cy sinks 2 rises -1", :bad_pressure),
    ("diver Cy sinks 2 rises 2", :rises_too_high),
    ("diver ANN sinks 2 rises 1", :same_name),
    ("cue ^v", :bad_cue),
    ("cue ^x Odd", :bad_cue),
    ("cue ^ Short", :wrong_width),
    ("cue ^^^ Long", :wrong_width),
    ("due 1", :no_cue_above),
    ("hold 1", :no_cue_above),
  ]
  (line, mistake) = each(cases)
  expect parse(duet + line) fails BadShow { line: 4, mistake }
}

test "a round line may be anywhere, and changes nothing else in the show" {
  lines = "{duet}cue ^v A\ndue 20\nhold 1".lines()
  at = each(0..=6)
  (kpa, step) = each(("0.001", 1), ("0.50", 500), ("1000", 1_000_000))
  source = "{lines[..at].join("\n")}\nround {kpa}\n{lines[at..].join("\n")}"
  expect parse(source) == Show { ..parse(lines.join("\n")), step }
}

test "a second round line is a mistake, even if the first changes nothing" {
  source = "round {each("0.001", "0.5")}\n{duet}round 0.5"
  expect parse(source) fails BadShow { line: 5, mistake: :second_round }
}

test "a cue's timing goes with the nearest cue above it" {
  cues = "cue ^v A\nhold 0\ndue 0\ncue ^v B\ncue ^v C\ndue 0.1\n\n# A rest.\nhold 4.5"
  expect parse(duet + cues).cues == [
    Cue { name: "A", sunk: 0b10, due: 0, hold: 0 },
    Cue { name: "B", sunk: 0b10 },
    Cue { name: "C", sunk: 0b10, due: 5, hold: 225 },
  ]
}

test "each mistake in a cue's timing is reported with its line" {
  cases: List<(Text, Mistake)> = [
    ("hold", :bad_hold),
    ("hold 2 s", :bad_hold),
    ("hold 1.25", :bad_seconds),
    ("hold 86400.1", :bad_seconds),
    ("hold 0", :second_hold),
    ("due", :bad_due),
    ("due -1", :bad_seconds),
    ("due 30", :second_due),
  ]
  (line, mistake) = each(cases)
  expect parse("{duet}cue ^v A\nhold 0\ndue 20\n{line}") fails BadShow { line: 7, mistake }
}

test "a due time has to be later than the last one, however far above that is" {
  cues = "cue ^v A\ndue 5\ncue ^v B\ndue 20\ncue ^v C\ncue ^v D\n"
  expect parse("{duet}{cues}due {each("0", "19.9", "20")}") fails BadShow {
    line: 10,
    mistake: :due_too_soon,
  }

  expect parse("{duet}{cues}due 20.1").cues[3].due == 1005
}

test "mistakes in the show as a whole" {
  expect parse([0xff]) fails BadShow { line: 1, mistake: :not_utf8 }
  expect parse("") fails BadShow { line: none, mistake: :no_limit }
  expect parse("limit 1") fails BadShow { line: none, mistake: :no_divers }
  expect parse("{duet}cue ^v A\ndiver Cy sinks 2 rises 1") fails BadShow {
    line: 5,
    mistake: :late_diver,
  }

  expect parse(many_divers(65)) fails BadShow { line: 66, mistake: :too_many_divers }
}

test "a cue for 64 divers is written as it was read" (sunk: Mask) {
  cast = many_divers(64)
  expect parse("{cast}cue {marks(parse(cast).divers, sunk)} All").cues[0].sunk == sunk
}

test "a cue after a lone carriage return isn't taken for part of a name" {
  expect parse("{duet}cue ^v One\rcue v^ Two\r") fails BadShow { line: 4, .. }
}

// These are all the line breaks in Unicode, any of which an editor may show as one.
test "whatever ends the line before it, a cue is read or the show is refused there" {
  before = each("cue ^v One", "# A note", "diver Cy sinks 2 rises 1", "")
  ending = each("\n", "\r\n", "\r", "\u{b}", "\u{c}", "\u{85}", "\u{2028}", "\u{2029}")
  wanted = if before.starts_with("diver") { "v^^" } else { "v^" }
  source = "{duet}{before}{ending}cue {wanted} Two\n"
  if ending.ends_with("\n") or (before == "" and ending is "\r" | "\u{c}") {
    expect parse(source).cues.last() == Cue { name: "Two", sunk: 1 }
  } else {
    expect parse(source) fails BadShow { line: 4, .. }
  }
}
