type Small = Int where 0 <= it <= 300

// Returns a motor that has been calibrated, and has had time to put its ring back.
fn calibrated(gear: Gear) -> Motor {
  var motor = Motor(gear)
  motor.calibrate()
  for _ in 0..=3 * (gear.travel + gear.slack + 1) / steps_per_ms { motor.tick() }
  motor
}

test "calibration measures the gear, touches each stop once, and puts the ring back" (
  below: Small,
  above: Small,
  slack: Small,
) {
  travel = below + above + 1
  motor = calibrated(Gear(travel, slack, below))
  :calibrated(known, _) = motor.state else panic("it's still {motor.state}")
  expect known.travel == travel and known.slack == slack
  expect motor.gear.stalls == 2 and motor.gear.position == below
}

test "a motor that isn't calibrated stays still" {
  gear = Gear(100, 10, 50)
  var motor = Motor(gear)
  motor.tick()
  expect motor.gear == gear
}
