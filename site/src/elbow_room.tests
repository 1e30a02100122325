fn oval(x: F64, width: F64 = 50.0) -> Oval { Oval { center: (x, 0.0), width, height: 26.0 } }

const room = Bounds { low: vec2(-300, -100), high: vec2(300, 100) }

fn spread_freely(ovals: [Oval]) -> List<(F64, F64)> { spread(ovals, room, []) }

expect spread_freely([oval(0.0), oval(25.0), oval(200.0)])
  == [(-12.5, 0.0), (37.5, 0.0), (200.0, 0.0)]

expect spread_freely([oval(5.0), oval(5.0)]) == [(5.0, -13.0), (5.0, 13.0)]
expect spread_freely([oval(0.0), oval(50.0, width: 150.0)]) == [(-25.0, 0.0), (75.0, 0.0)]

test "a sign keeps in the room, and steps off a fixture by the shortest way that stays there" {
  expect spread_freely([oval(290.0)]) == [(275.0, 0.0)]
  post = Bounds { low: vec2(240, -90), high: vec2(280, 60) }
  expect spread([oval(270.0)], room, [post]) == [(214.0, 0.0)]
}
