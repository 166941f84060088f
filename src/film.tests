import random
import ./model { cast_of, nested_cast }

// Films all the divers sinking, or standing still if the stop is 0.
fn film_of(diver_count: Int, stop: Int) -> Text {
  var tank = Tank(nested_cast(diver_count), 20_000)
  var film = Film(tank)
  tank.press_to(stop, u64.max_value(), now => film.record(now))
  film.develop(tank)
}

test "a strip shows the dive, and ends with the settled tank" {
  expect film_of(1, 10_500) == """

        ·   ━┳━             ·   ━┳━             ·   ━┳━             *   ━┳━
      │~~~│ ┃ │           │~~~│ ┃ │           │~~~│ ┃ │           │~~~│ ┃ │
      │ : │ ┃ │           │   │ ┃ │           │   │ ┃ │           │   │ ┃ │
      │ o │━┻━│           │ : │━┻━│           │   │━┻━│           │   │━┻━│
      │   │   │           │ o │   │           │ : │   │           │   │   │
      │   │   │           │   │   │           │ o │   │           │   │   │
      │       │           │       │           │       │           │ o     │
      ╰───────╯           ╰───────╯           ╰───────╯           ╰───────╯
        1                   1                   1                   1
      3.2 s  10.5 kPa     3.7 s  10.5 kPa     4.1 s  10.5 kPa     4.7 s  10.5 kPa

    """
}

test "a change that moves nobody gets one frame" { expect film_of(3, 0).count("╰") == 1 }

test "frames stay on the page unless the tank itself is wider" {
  (diver_count, frame_count) = each((5, 4), (6, 3), (15, 2), (16, 2), (35, 2), (64, 2))
  text = film_of(diver_count, 20_000)
  expect text.count("╰") == frame_count
  expect text.lines().all(line => line.char_count() <= max(80, 2 * diver_count + 9))
}

test "a caption that's longer than the last one still fits the page" {
  var tank = Tank(cast_of([(880_000, 360_000)]), 960_000)
  for stop in [880_500, 180_000, 880_500, 180_000, 880_500, 180_000, 880_500] {
    tank.press_to(stop, 0, _ => {})
  }

  var film = Film(tank)
  tank.press_to(180_000, 0, now => film.record(now))
  expect film.develop(tank).lines().map(line => line.char_count()).filter(width => width > 80) == []
}

test "every strip fits the page, with each caption under its own frame" (seed: u64) {
  var rng = random.new(seed)
  diver_count = 1 + rng.below(if rng.below(4) == 0 { 35 } else { 6 })
  limit = 2 + rng.below(200_000)
  divers = cast_of(List.filled_by(diver_count, _ => {
    sinks_at = 1 + rng.below(limit)
    (sinks_at, rng.below(sinks_at))
  }))

  var tank = Tank(divers, limit)
  var film = Film(tank)
  for _ in 0..6 {
    tank.press_to(rng.below(limit + 1), 0, now => film.record(now))
    text = film.develop(tank)
    lines = text.lines()
    for row, line in lines {
      expect line.char_count() <= 80
      for column, c in line.char_list() {
        // The lanes' numbers come between a frame's corner and its caption.
        if c == '╰' { expect begins_with_a_time(lines[row + 2][column - 2..]) }
      }
    }
  }
}

fn begins_with_a_time(text: Str) -> Bool {
  (seconds, _) = (text.strip_prefix("  ") else return false).cut_text(" s  ")
  seconds.to_float() is not none
}
