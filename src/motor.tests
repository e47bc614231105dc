type Small = Int where 0 <= it <= 300

// Returns a motor that has been calibrated, and has had time to put its ring back.
fn calibrated(gear: Gear) -> Motor {
  var motor = Motor(gear)
  motor.calibrate()
  crossing = (gear.travel + gear.slack + 1).ceil_div(steps_per_ms)
  motor.pass(3 * crossing)
  motor
}

test "calibration measures the gear, touches each stop once, and puts the ring back" (
  below: Small,
  above: Small,
  slack: Small,
) {
  travel = below + above + 1
  motor = calibrated(Gear(travel, slack, below))
  :calibrated(known, _) = motor.state else panic("it's still {motor.state}")
  expect known.travel == travel and known.slack == slack
  expect motor.gear.stalls == 2 and motor.gear.position == below
}

test "a motor that isn't calibrated stays still" {
  gear = Gear(100, 10, 50)
  var motor = Motor(gear)
  motor.tick()
  expect motor.gear == gear
}

fn Motor.pass(edit self, ms: Int) {
  for _ in 0..ms { @tick() }
}

test "a slow pull takes up the slack at once, and then moves evenly" {
  var motor = calibrated(Gear(1000, 30, 500))  // Its last move was down.
  motor.move_to(600, 1000)
  motor.pass(10)
  expect motor.gear.position == 501
  motor.pass(490)
  expect motor.gear.position == 550
  motor.pass(499)
  expect motor.gear.position == 599
  motor.pass(1)
  expect motor.gear.position == 600 and not motor.is_moving()
}

data Interrupted { goal: Small, duration: Small, runs_for: Small }

test "after any moves, a goal is hit exactly and on time, and no stop is touched" (
  slack: Small,
  moves: List<Interrupted>,
  goal: Small,
  spare_time: Small,
) {
  var motor = calibrated(Gear(300, slack, 150))
  for move in moves {
    motor.move_to(move.goal, move.duration)
    motor.pass(move.runs_for)
  }

  duration = 30 + slack / 10 + 1 + spare_time
  motor.move_to(goal, duration)
  motor.pass(duration)
  expect motor.gear.position == goal and motor.gear.stalls == 2
}

// How many steps of its way an eased ring has covered, worked out just as README.md gives it.
fn covered(way: Int, ms: Int, time: Int) -> Int {
  if 2 * ms <= time { return Int(2 * i128(way) * ms * ms / (time * time)) }
  Int((i128(way) * time * time - 2 * i128(way) * (time - ms) * (time - ms)) / (time * time))
}

type Spare = Int where 0 <= it <= 40

test "after any moves, an eased ring is on its curve as soon as the slack lets it be" (
  slack: Small,
  moves: List<(Interrupted, Curve)>,
  goal: Small,
  spare_time: Spare,
) {
  var motor = calibrated(Gear(300, slack, 150))
  for (move, curve) in moves {
    motor.move_to(move.goal, move.duration, curve)
    motor.pass(move.runs_for)
  }

  start = motor.gear
  way = (goal - start.position).abs()
  slack_in_the_way = if goal > start.position { slack - start.play } else { start.play }
  time = max(2 * way, way + slack).ceil_div(10) + spare_time
  motor.move_to(goal, time, :eased)
  for ms in 1..=time {
    expect motor.is_moving()
    motor.tick()
    steps = min(covered(way, ms, time), max(10 * ms - slack_in_the_way, 0))
    expect motor.gear.position == start.position + steps * (goal - start.position).sign()
  }

  expect motor.gear.position == goal and not motor.is_moving() and motor.gear.stalls == 2
}

test "an eased move that's given too little time takes what its curve needs" {
  var motor = calibrated(Gear(1000, 30, 0))
  motor.move_to(1000, each(0, 199), :eased)
  motor.pass(100)
  expect motor.gear.position == 500
  motor.pass(99)
  expect motor.gear.position == 999
  motor.pass(1)
  expect motor.gear.position == 1000 and not motor.is_moving()
}
