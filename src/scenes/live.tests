// How --live keeps time, and fits its terminal.
import tasks
import server/scenarios { run_command, start_command }
import ./samples { duet }
import ./terminal_window { Window }
import ./tool { with_tool }

type DiverCount = Int where 1 <= it <= 64
type Columns = Int where 20 <= it <= 160
type Rows = Int where 1 <= it <= 30
type Pause = Int where 0 <= it <= 1400  // in milliseconds

const rows_for_a_tank = 8  // the smallest whole picture, and the cursor

// The terminal takes this size at this time from the start of the show.
data Resize { time: Duration, columns: Columns, rows: Rows }

// Returns what a short dive leaves in a terminal of this size.
fn watch_dive(diver_count: Size, columns: Columns, rows: Rows) -> Text {
  cast = List.filled_by(diver_count, i => "diver D{i} sinks 0.2 rises 0.1\n").join("")
  var window = Window("limit 1\n{cast}cue {"v".repeat(diver_count)} Dive", columns, rows)
  expect window.process.wait_for_exit(1m) == 0
  window.text()
}

// Returns what a show leaves in a terminal that starts at 80 by 24. The show waits until 2.8 s,
// dives until 4 s and holds until 6 s.
fn watch_resized(resizes: [Resize]) -> Text {
  start = Clock.monotonic()
  var window = Window("limit 1\ndiver Ann sinks 0.2 rises 0.1\ncue v Dive\ndue 4\nhold 2", 80, 24)
  for resize in resizes {
    _ = tasks.sleep(start + resize.time - Clock.monotonic())
    window.resize(resize.columns, resize.rows)
  }

  expect window.process.wait_for_exit(1m) == 0
  window.text()
}

test "a live show takes as long as the dance" with scenarios {
  with_tool(() => {
    start = Clock.monotonic()
    run = run_command("duet --live")
    expect 8.2s <= Clock.monotonic() - start <= 8.6s
    expect run.exit_code == 0 and run.stdout.contains("8.3 s  2 kPa\n\u{1b}[?7h  Reached at 8.3 s.")
  })
}

test "a live show plays its waits and holds in real time, with the clock running" with scenarios {
  source = "{duet}\ndue 20\nhold 5\ncue ^v Again\nhold 0"
  with_tool(() => {
    var window = Window(source, 80, 24)
    _ = tasks.sleep(6.05s)
    waiting = window.text()
    expect waiting.contains("Starts at 11.6 s.\n\n    · ·   ━┳━\n  │~O~O~│")
    expect waiting.trim_end().ends_with("  6.0 s  0 kPa")

    _ = tasks.sleep(16s)
    holding = window.text()
    expect holding.contains(
      "20.0 s  2 kPa\n  Reached at 20.0 s, on time.\n\n    * *   ━┳━\n  │~O~~~│"
    )
    expect holding.trim_end().ends_with("  22.0 s  2 kPa")

    _ = tasks.sleep(2.8s)
    expect not window.text().contains("Held until")
    expect window.process.wait_for_exit(0.3s) == 0
    shown = window.text()
    expect shown.contains("25.0 s  2 kPa\n  Held until 25.0 s.\n")
    expect shown.contains("25.0 s  2 kPa\n  Reached at 25.0 s.\n  Held until 25.0 s.\n")
    expect shown.count("╰") == 3
  })
}

test "a live show that has been held up still lands on its due time" with scenarios {
  with_tool(() => {
    start = Clock.monotonic()
    process = start_command("--live", piped_input: "{duet}\ndue 20".bytes)
    _ = tasks.sleep(2s)
    process.signal(:stop)
    _ = tasks.sleep(3s)
    process.signal(:cont)
    expect process.wait_for_exit(1m) == 0
    expect 20s <= Clock.monotonic() - start <= 20.1s
  })
}

test "a live tank that's wider than the terminal says that it's cut off" with scenarios {
  with_tool(() => { expect watch_dive(50, 80, 24).contains("Cut off") })
}

test "a live tank in a short terminal leaves just its last frame behind" with scenarios {
  with_tool(() => { expect watch_dive(2, 80, 12).count("━┳━") == 1 })
}

test "in any terminal, a live tank is drawn once, and is whole or says that it isn't" (
  diver_count: DiverCount,
  columns: Columns,
  rows: Rows,
) with scenarios {
  with_tool(() => {
    shown = watch_dive(diver_count, columns, rows)
    if rows >= rows_for_a_tank {
      is_whole = shown.contains("│{" o".repeat(diver_count)}     │")
      expect shown.contains("Cut off") != is_whole
      expect shown.count("│~") == 1 and shown.count("╰") == 1 and shown.count("    *") == 1
    } else {
      expect shown.count("Cut off") == if rows == 1 { 0 } else { 1 }
    }
  })
}

test "shrinking the terminal in a wait, a cue or a hold leaves one old picture" with scenarios {
  with_tool(() => {
    shown = watch_resized([Resize { time: each(0.5s, 3s, 5s), columns: 80, rows: 12 }])
    expect shown.count("━┳━") == 3 and shown.count("╰") == 3  // The cue and its hold have one each.
    expect shown.contains("6.0 s  0.6 kPa\n  Held until 6.0 s.")
  })
}

test "however the terminal is resized, each change leaves at most one old picture" (
  changes: List<(Pause, Columns, Rows)>,
) with scenarios {
  var resizes = List<Resize>()
  for (pause, columns, rows) in changes.first_items(4) {
    time = (resizes.last()?.time else 0.1s) + Duration.from_ms(pause)
    resizes.push(Resize { time, columns, rows })
  }

  with_tool(() => {
    shown = watch_resized(resizes)
    for part in ["━┳━", "│~", "╰", " s  ", "Cut off"] {
      expect shown.count(part) <= 2 + resizes.size
    }

    // No words were drawn over, and the last picture is whole, or says that it isn't.
    expect ["Starts at", "Reached at", "Held until"].all(words => shown.count(words) == 1)
    (before, _) = shown.cut_text("\n  Held until")
    lines = before.lines()
    rows = resizes.last()?.rows else 24
    if rows >= rows_for_a_tank {
      picture = lines.last_items(min(rows - 1, 16))
      expect picture[0] == "    *   ━┳━" and picture.last() == "  6.0 s  0.6 kPa"
    } else if rows > 1 {
      expect lines[lines.size - 1].starts_with("  Cut off")
    }
  })
}
