import ../helpers { calibrated_rig, outcome, pass, preset_rig, status, tell }

// Calibrating

test "each motor is calibrated by itself, and it takes time" {
  var rig = Rig()
  tell(edit rig, ["calibrate iris"])
  pass(edit rig, 100)
  expect status(edit rig, "focus.state iris.state") == "uncalibrated calibrating"
  pass(edit rig, 2000)
  expect status(edit rig, "focus.state iris.state") == "uncalibrated ready"
  expect status(edit rig, "iris.travel iris.slack iris.position iris.stalls") == "6000 40 0 2"
}

// The ring is on its way down, on its way up, and being put back.
test "a calibration that's ordered again before it ends still puts the ring back" {
  var rig = Rig()
  tell(edit rig, ["calibrate focus"])
  pass(edit rig, each(200, 500, 1000))
  tell(edit rig, ["calibrate"])
  pass(edit rig, 2000)
  expect status(edit rig, "focus.state focus.position") == "ready 3000"
}

type Pause = Int where 0 <= it <= 50

test "however often and whenever a ring is calibrated, it ends up where it was" (
  ring: Ring,
  position: Small,
  slack: Small,
  pauses: List<Pause>,
) {
  var rig = calibrated_rig("travel=200 slack={slack}", wait: 130)
  tell(edit rig, ["move {ring.name} {position}"])
  pass(edit rig, 40)
  for pause in pauses {
    tell(edit rig, ["calibrate"])
    pass(edit rig, pause)
  }

  pass(edit rig, 130)
  expect status(edit rig, "{ring.name}.state {ring.name}.position") == "ready {position}"
}

test "stop leaves a motor calibrated if it's only putting its ring back" {
  var rig = preset_rig()
  tell(edit rig, ["calibrate focus"])
  pass(edit rig, 1100)
  expect status(edit rig, "focus.state focus.position") == "moving 5630"
  tell(edit rig, ["stop"])
  pass(edit rig, 900)
  expect status(edit rig, "focus.state focus.position") == "ready 5630"
  tell(edit rig, ["pull door"])
  pass(edit rig, 200)
  expect status(edit rig, "focus.position focus.stalls") == "4500 4"
}

// End stops

test "a motor goes right up to each stop, and no farther" {
  var rig = calibrated_rig()
  ring = each("focus", "iris", "zoom")
  expect outcome(edit rig, "move {ring} {each(-1, 6001, 1 << 62)}") == "past_stop"
  for stop in ["6000", "0"] {
    tell(edit rig, ["move {ring} {stop}"])
    pass(edit rig, 700)
    expect status(edit rig, "{ring}.position {ring}.stalls {ring}.state") == "{stop} 2 ready"
  }
}

test "in any session, a calibrated motor never stalls" (orders: List<(Order, Small)>) {
  var rig = session_rig()
  for (order, pause) in orders {
    _ = outcome(edit rig, order.line())
    ordered = copy rig
    pass(edit rig, pause)
    for ring in Ring.all {
      if ordered.motor(ring).reckoning() is none { continue }
      expect rig.motor(ring).gear.stalls == ordered.motor(ring).gear.stalls
    }
  }
}

// Changing the lens

test "changing the lens cancels every calibration, finished or not" {
  var rig = calibrated_rig()
  tell(edit rig, ["calibrate zoom", each("mount", "mount focal=35 travel=900")])
  pass(edit rig, 3000)
  expect status(edit rig, "focus.state iris.state zoom.state")
    == "uncalibrated uncalibrated uncalibrated"
}

test "a motor won't move before it's calibrated, while it is, or after a lens change" {
  var rig = Rig()
  expect outcome(edit rig, "move focus 100") == "uncalibrated"
  tell(edit rig, ["calibrate"])
  pass(edit rig, 100)
  expect outcome(edit rig, "move focus 100") == "uncalibrated"
  pass(edit rig, 2000)
  tell(edit rig, ["move focus 100", "mount"])
  expect outcome(edit rig, "move focus 100") == "uncalibrated"
}

test "a new lens has its own optics and gears" {
  var rig = calibrated_rig()
  tell(edit rig, ["mount focal=24-70 aperture=1.4-16 close=300 travel=900 slack=7", "calibrate"])
  pass(edit rig, 2000)
  expect status(edit rig, "focal aperture focus focus.travel focus.slack") == "24 1.4 685 900 7"
}

test "a lens that's refused leaves the old one calibrated" {
  var rig = calibrated_rig()
  before = copy rig
  setting = each(
    "focal=70-24",
    "aperture=22-2",
    "aperture=2.85",
    "aperture=0.95-16",
    "close=100",
    "close=1000000",
    "travel=0",
    "slack=-1",
    "slack",
    "weight=2",
    "travel=99999999999999999999",
  )
  expect outcome(edit rig, "mount {setting}") == "bad_lens"
  expect rig == before
}

test "changing the lens leaves the people and the soft moments to carry on" {
  var rig = preset_rig()
  tell(edit rig, ["actor 4000", "actor 2000 1000", "cross 800 600"])
  pass(edit rig, 500)
  tell(edit rig, ["mount"])
  expect status(edit rig, "actor range focus.state") == "3000 800 uncalibrated"
  pass(edit rig, 100)
  expect status(edit rig, "range") == "800"
  pass(edit rig, 1)
  expect status(edit rig, "range") == "2798"
  pass(edit rig, 399)
  expect status(edit rig, "actor soft_moments soft_ms") == "2000 1 1000"
}
