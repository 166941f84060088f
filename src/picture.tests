import ./model { cast_of }

test "the divers, their wakes, the lamps and the piston are drawn" {
  var tank = Tank(cast_of([(2000, 1500), (3000, 500), (5000, 4000)]), 5000), midway = ""
  tank.press_to(4000, 0b011, now => {
    if now.ticks == 140 { midway = draw(now, 6).join("\n") }
  })

  expect midway == """
      * · *   ━┳━
    │~~~~~O~│ ┃ │
    │       │ ┃ │
    │   :   │ ┃ │
    │   o   │━┻━│
    │       │   │
    │ o         │
    ╰───────────╯
      1 2 3
    2.8 s  4 kPa
    """
}

test "a tank whose piston can't move is drawn too" {
  expect draw(Tank(cast_of([(2, 1)]), 0), 3)[1] == "│~O~│━┻━│"
}
