fn oval(x: F64, width: F64 = 50.0) -> Oval { Oval { center: (x, 0.0), width, height: 26.0 } }

expect spread([oval(0.0), oval(25.0), oval(200.0)]) == [(-12.5, 0.0), (37.5, 0.0), (200.0, 0.0)]
expect spread([oval(5.0), oval(5.0)]) == [(5.0, -13.0), (5.0, 13.0)]
expect spread([oval(0.0), oval(50.0, width: 150.0)]) == [(-25.0, 0.0), (75.0, 0.0)]
