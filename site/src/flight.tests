import shading { direction }

test "a flight reaches its goal, whichever way it sets off" (x: i8, y: i8, angle: u8) {
  var flight = Flight.new(Vec2.zero(), direction(F32(angle)), vec2(F32(x), F32(y)))
  for _ in 0..20 * 60 { flight.step() }
  expect flight.has_arrived()
  expect flight.station(7, vec2(3, 4)).altitude == 0
  expect (flight.station(7, vec2(3, 4)).at - flight.goal - vec2(3, 4)).length() < 1.01
}
