test "only the latest laps are kept, and planning one again replaces it" {
  var past = History()
  for number in 0..200 { past.plan(number, Yard([5])) }
  first_serial = past.current().serial
  past.replan_and_douse(Yard([5, 5]))
  expect past.laps.map(lap => lap.number) == List.filled_by(depth, k => 200 - depth + k)
  expect past.current().courses.size == 2 and past.current().serial > first_serial
}
