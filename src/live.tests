import ./model { nested_cast }

test "a frame goes back over exactly the lines of the one before" {
  tank = Tank(nested_cast(3), 20_000)
  var screen = Screen(:unknown)
  first = screen.frame(tank).strip_prefix("\n") else panic("a gap comes first")
  expect first.count("\n") == 16 and first.ends_with(wrap_on)
  expect screen.frame(tank) == "\u{1b}[16A{first}"
}
