fn run_out(edit traffic: Traffic) {
  var pulled_out = List<Car>()
  while not traffic.is_over() { traffic.step(edit pulled_out) }
}

test "cars leave in the order of their rank, one at each tick" {
  var traffic = Traffic(5, 10, car => (car - 2).abs())
  run_out(edit traffic)
  expect traffic.gone == [2, 3, 1, 4, 0]
  expect traffic.now == 15
}

expect Traffic(0, 10, car => car).is_over()
