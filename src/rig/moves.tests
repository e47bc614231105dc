import ../helpers { calibrated_rig, fields, outcome, pass, preset_rig, status, tell }

// Timed moves

test "a move needs a motor, a whole position and a time of up to a day" {
  var rig = calibrated_rig()
  expect outcome(edit rig, "move shutter 100") == "bad_motor"
  expect outcome(edit rig, "move focus {each("1.5", "far", "99999999999999999999")}")
    == "bad_position"
  expect outcome(edit rig, "move focus 100 {each("-1", "86400001")}") == "bad_time"
  expect fields(edit rig, "move focus 100 86400000", "eta") == "86400000"
}

test "a move that the motor couldn't finish in time is refused" {
  var rig = calibrated_rig()
  expect outcome(edit rig, "move focus 4000 103") == "too_fast"
  tell(edit rig, ["move focus 4000 104"])
  pass(edit rig, 104)
  expect status(edit rig, "focus.position focus.state") == "4000 ready"
}

test "a timed move takes its time on the iris and the zoom" {
  var rig = preset_rig()
  tell(edit rig, ["move iris 3000 1000", "move zoom 3000 1000"])
  fields = "iris.state iris.position zoom.state zoom.position"
  pass(edit rig, 999)
  expect status(edit rig, fields) == "moving 2997 moving 2997"
  pass(edit rig, 1)
  expect status(edit rig, fields) == "ready 3000 ready 3000"
}

test "with a lot of slack, a pull waits for it and then hurries back to its schedule" {
  var rig = calibrated_rig("slack=1000", wait: 3000)
  tell(edit rig, ["move focus 4000 1000"])
  pass(edit rig, 100)
  expect status(edit rig, "focus.position") == "3000"
  pass(edit rig, 12)
  expect status(edit rig, "focus.position") == "3112"
}

// Stopping

test "stop halts a move, and abandons a calibration" {
  var rig = calibrated_rig()
  tell(edit rig, ["move focus 4000 1000", "calibrate zoom"])
  pass(edit rig, 500)
  tell(edit rig, ["stop"])
  pass(edit rig, 2000)
  expect status(edit rig, "focus.position focus.state zoom.state") == "3500 ready uncalibrated"
}

test "stop halts all three motors at once, and they stay there" {
  var rig = preset_rig()
  tell(edit rig, ["move iris 3000 1000", "move zoom 3000 1000", "pull cup 1000"])
  pass(edit rig, 500)
  tell(edit rig, ["stop"])
  pass(edit rig, each(0, 2000))
  expect status(edit rig, "focus.state iris.state zoom.state") == "ready ready ready"
  expect status(edit rig, "focus.position iris.position zoom.position") == "3000 1500 1500"
}

test "whatever a session has set going, no ring turns after stop" (orders: List<(Order, Few)>) {
  var rig = session_rig()
  for (order, pause) in orders {
    _ = outcome(edit rig, order.line())
    pass(edit rig, pause)
  }

  gears = Ring.all.map(ring => rig.motor(ring).gear)
  tell(edit rig, ["stop", "actor 600", "actor 900 200"])
  for _ in 0..200 {
    rig.tick()
    expect Ring.all.map(ring => rig.motor(ring).gear) == gears
  }
}
