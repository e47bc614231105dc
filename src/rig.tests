import ./helpers { calibrated_rig, outcome, pass, status, tell }

test "each motor is calibrated by itself, and it takes time" {
  var rig = Rig()
  tell(edit rig, ["calibrate iris"])
  pass(edit rig, 100)
  expect status(edit rig, "focus.state iris.state") == "uncalibrated calibrating"
  pass(edit rig, 2000)
  expect status(edit rig, "focus.state iris.state") == "uncalibrated ready"
  expect status(edit rig, "iris.travel iris.slack iris.position iris.stalls") == "6000 40 0 2"
}

test "changing the lens cancels every calibration, finished or not" {
  var rig = calibrated_rig()
  tell(edit rig, ["calibrate zoom", each("mount", "mount focal=35 travel=900")])
  pass(edit rig, 3000)
  expect status(edit rig, "focus.state iris.state zoom.state")
    == "uncalibrated uncalibrated uncalibrated"
}

test "a new lens has its own optics and gears" {
  var rig = calibrated_rig()
  tell(edit rig, ["mount focal=24-70 aperture=1.4-16 close=300 travel=900 slack=7", "calibrate"])
  pass(edit rig, 2000)
  expect status(edit rig, "focal aperture focus focus.travel focus.slack") == "24 1.4 685 900 7"
}

test "a lens that's refused leaves the old one calibrated" {
  var rig = calibrated_rig()
  before = copy rig
  setting = each(
    "focal=70-24",
    "aperture=22-2",
    "aperture=2.85",
    "close=100",
    "close=1000000",
    "travel=0",
    "slack=-1",
    "slack",
    "weight=2",
    "travel=99999999999999999999",
  )
  expect outcome(edit rig, "mount {setting}") == "bad_lens"
  expect rig == before
}
