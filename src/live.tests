import ./model { nested_cast }

test "a frame goes back over exactly the lines of the one before" {
  tank = Tank(nested_cast(3), 20_000)
  var screen = Screen()
  first = screen.frame(tank, :unknown).strip_prefix("\n") else panic("a gap comes first")
  expect first.count("\n") == 16 and first.ends_with(wrap_on)
  expect screen.frame(tank, :unknown) == "\u{1b}[16A{first}"
}

test "any change of size starts a new picture, and the next frame is drawn over that" {
  tank = Tank(nested_cast(3), 20_000)
  (columns, rows, line_count) = each((80, 12, 11), (79, 24, 16), (80, 25, 16), (80, 2, 1))
  var screen = Screen()
  _ = screen.frame(tank, :ok(80, 24))
  first = screen.frame(tank, :ok(columns, rows)).strip_prefix("\n") else panic("a gap comes first")
  expect first.count("\n") == line_count
  expect screen.frame(tank, :ok(columns, rows)) == "\u{1b}[{line_count}A{first}"
}

test "a terminal that's too short gets the top of the tank, and a caption that says so" {
  tank = Tank(nested_cast(3), 20_000)
  expect draw_to_fit(tank, 80, 4)
    == ["  · · ·   ━┳━", "│~O~O~O~│━┻━│", "Cut off: the tank needs 8 rows.  0.0 s  0 kPa"]
  expect draw_to_fit(tank, 14, 2)
    == ["Cut off: the tank needs 15 columns and 8 rows.  0.0 s  0 kPa"]
  expect draw_to_fit(tank, 80, 1) == []
}
