import ./model { cast_of }
import ./outcome { judge }

test "a wrong plan is found out by the tank" {
  divers = cast_of([(4000, 3000), (5000, 1000)])
  plans: List<List<Pressure>> = [[], [5500], [4999, 2000], [5500, 3001], [5500, 1000]]
  var tank = Tank(divers, 6000), another = Tank(divers, 6000)
  solo = Cue { name: "Solo", sunk: 0b10 }
  play_plan(edit tank, each(plans), solo.sunk, (_, _) => {})
  play_plan(edit another, [5000, 3000], solo.sunk, (_, _) => {})
  expect judge(tank, solo) == :missed and judge(another, solo) == :reached
}
