import ./scenes { Scene }

test "a switch is thrown until it's thrown back" {
  var yard = Yard([72, 56])
  switch = Scene.eight.layout().switches[0]
  expect not is_thrown(yard, switch)
  throw(edit yard, switch)
  expect is_thrown(yard, switch) and yard.rings.size == 1
  throw(edit yard, switch)
  expect not is_thrown(yard, switch) and yard.rings.size == 2
}
