fn flown(take flight: Flight, steer: Vector, ms: Int) -> Flight {
  for _ in 0..ms / 10 { flight.advance(steer, 0.01) }
  flight
}

const start = at(0, -450)

test "a hop, a launch and a swoop can each be steered to either side" {
  swooping = Flight { position: start, velocity: at(0, 200), is_launched: true }
  cases = [(hop_from(start, at(0, 0)), 0.0), (launch_from(start, :shrug), 0.0), (swooping, 0.7)]
  for (flight, down) in cases {
    expect flown(flight, at(0.0, down), 500).position.x == 0.0
    expect flown(flight, at(0.7, down), 500).position.x > 60.0
    expect flown(flight, at(-0.7, down), 500).position.x < -60.0
  }
}

test "a flap lifts a falling bird, and a launched one has all three" {
  var flight = flown(launch_from(start, :shrug), at(0, 0), 1200)
  expect flight.velocity.y > 0.0
  for _ in 0..3 {
    height = flight.position.y
    expect flight.flap()
    flight = flown(flight, at(0, 0), 350)
    expect flight.position.y < height - 60.0
  }

  expect not flight.flap()
}
