import ./helpers { ask, calibrated_rig, field, outcome, pass, set_marks, status, tell }

test "each motor is calibrated by itself, and it takes time" {
  var rig = Rig()
  tell(edit rig, ["calibrate iris"])
  pass(edit rig, 100)
  expect status(edit rig, "focus.state iris.state") == "uncalibrated calibrating"
  pass(edit rig, 2000)
  expect status(edit rig, "focus.state iris.state") == "uncalibrated ready"
  expect status(edit rig, "iris.travel iris.slack iris.position iris.stalls") == "6000 40 0 2"
}

test "changing the lens cancels every calibration, finished or not" {
  var rig = calibrated_rig()
  tell(edit rig, ["calibrate zoom", each("mount", "mount focal=35 travel=900")])
  pass(edit rig, 3000)
  expect status(edit rig, "focus.state iris.state zoom.state")
    == "uncalibrated uncalibrated uncalibrated"
}

test "a new lens has its own optics and gears" {
  var rig = calibrated_rig()
  tell(edit rig, ["mount focal=24-70 aperture=1.4-16 close=300 travel=900 slack=7", "calibrate"])
  pass(edit rig, 2000)
  expect status(edit rig, "focal aperture focus focus.travel focus.slack") == "24 1.4 685 900 7"
}

test "a lens that's refused leaves the old one calibrated" {
  var rig = calibrated_rig()
  before = copy rig
  setting = each(
    "focal=70-24",
    "aperture=22-2",
    "aperture=2.85",
    "close=100",
    "close=1000000",
    "travel=0",
    "slack=-1",
    "slack",
    "weight=2",
    "travel=99999999999999999999",
  )
  expect outcome(edit rig, "mount {setting}") == "bad_lens"
  expect rig == before
}

test "a motor won't move before it's calibrated, while it is, or after a lens change" {
  var rig = Rig()
  expect outcome(edit rig, "move focus 100") == "uncalibrated"
  tell(edit rig, ["calibrate"])
  pass(edit rig, 100)
  expect outcome(edit rig, "move focus 100") == "uncalibrated"
  pass(edit rig, 2000)
  tell(edit rig, ["move focus 100", "mount"])
  expect outcome(edit rig, "move focus 100") == "uncalibrated"
}

test "a motor goes right up to each stop, and no farther" {
  var rig = calibrated_rig()
  ring = each("focus", "iris", "zoom")
  expect outcome(edit rig, "move {ring} {each(-1, 6001, 1 << 62)}") == "past_stop"
  for stop in ["6000", "0"] {
    tell(edit rig, ["move {ring} {stop}"])
    pass(edit rig, 700)
    expect status(edit rig, "{ring}.position {ring}.stalls {ring}.state") == "{stop} 2 ready"
  }
}

test "closing the iris deepens the focus, and zooming in makes it shallower" {
  var rig = calibrated_rig()
  tell(edit rig, ["move iris 6000"])
  pass(edit rig, 700)
  expect status(edit rig, "focal aperture near far") == "50 22.0 921 1503"
  tell(edit rig, ["move zoom 6000"])
  pass(edit rig, 700)
  expect status(edit rig, "focal aperture near far") == "100 22.0 1081 1211"
}

test "a move that the motor couldn't finish in time is refused" {
  var rig = calibrated_rig()
  expect outcome(edit rig, "move focus 4000 103") == "too_fast"
  tell(edit rig, ["move focus 4000 104"])
  pass(edit rig, 104)
  expect status(edit rig, "focus.position focus.state") == "4000 ready"
}

test "stop halts a move, and abandons a calibration" {
  var rig = calibrated_rig()
  tell(edit rig, ["move focus 4000 1000", "calibrate zoom"])
  pass(edit rig, 500)
  tell(edit rig, ["stop"])
  pass(edit rig, 2000)
  expect status(edit rig, "focus.position focus.state zoom.state") == "3500 ready uncalibrated"
}

fn listed_marks(edit rig: Rig) -> Text { field(ask(edit rig, "marks"), "marks") }

test "a mark takes its distance from the tape or the barrel, and corrects the estimate" {
  var rig = calibrated_rig()
  expect status(edit rig, "focus estimate") == "1142 1000"
  tell(edit rig, ["mark door 1150"])
  expect status(edit rig, "focus estimate") == "1142 1150"
  set_marks(edit rig, [("hills", 6000), ("cup", 1500)])
  expect listed_marks(edit rig) == "cup:1500:711,door:3000:1150,hills:6000:inf"
  tell(edit rig, ["unmark door"])
  expect listed_marks(edit rig) == "cup:1500:711,hills:6000:inf"
  expect outcome(edit rig, "unmark door") == "no_such_mark"
}

test "a mark needs a calibrated motor that's still, a name and a possible distance" {
  var rig = calibrated_rig()
  expect outcome(edit rig, "mark {each("inf", "2m", "a,b", "thirteenchars")}") == "bad_name"
  expect outcome(edit rig, "mark a 0") == "bad_distance"
  expect outcome(edit rig, "mark a 499") == "too_close"
  tell(edit rig, ["move focus 0"])
  expect outcome(edit rig, "mark a") == "moving"
  tell(edit rig, ["calibrate"])
  expect outcome(edit rig, "mark a") == "uncalibrated"
}

test "marks outlast a calibration, but not a lens change" {
  var rig = calibrated_rig()
  tell(edit rig, ["mark a", "calibrate"])
  pass(edit rig, 2000)
  expect listed_marks(edit rig) == "a:3000:1142"
  tell(edit rig, ["mount"])
  expect listed_marks(edit rig) == "none"
}

fn marked_rig() -> Rig {
  var rig = calibrated_rig()
  set_marks(edit rig, [("cup", 1500), ("door", 3000), ("gate", 4500)])
  rig
}

test "a mark lands on the same lens position from either direction" {
  var rig = marked_rig()
  tell(edit rig, ["pull {each("cup", "gate", "inf", "500", "1143", "1141")}"])
  pass(edit rig, 700)
  tell(edit rig, [each("pull door", "pull door 1000", "pull 1142 1000")])
  pass(edit rig, 1000)
  expect status(edit rig, "focus.position focus focus.stalls") == "3000 1142 2"
}

test "a pull between marks hurries to the first, and takes the set time to the second" {
  var rig = marked_rig()
  expect field(ask(edit rig, "pull cup gate 2000"), "eta") == "2304"
  pass(edit rig, 304)
  expect status(edit rig, "focus.position eta") == "1500 2000"
  pass(edit rig, 1000)
  expect status(edit rig, "focus.position eta") == "3000 1000"
  pass(edit rig, 999)
  expect status(edit rig, "focus.position focus.state") == "4498 moving"
  pass(edit rig, 1)
  expect status(edit rig, "focus.position focus.state eta") == "4500 ready 0"
}

test "a pull that's refused leaves the one under way alone" {
  var rig = marked_rig()
  tell(edit rig, ["pull cup gate 2000"])
  before = copy rig
  expect outcome(edit rig, "pull cup gate 303") == "too_fast"
  expect outcome(edit rig, "pull door 0") == "too_fast"
  expect outcome(edit rig, "pull cup window 1000") == "no_such_mark"
  expect outcome(edit rig, "pull 499") == "too_close"
  expect outcome(edit rig, "pull cup gate") == "bad_time"
  expect rig == before
}

test "a new order for focus cancels a pull that hasn't started, but one for the iris doesn't" {
  var rig = marked_rig()
  (order, position) = each(
    ("stop", "4500"),
    ("pull door", "3000"),
    ("calibrate focus", "4500"),
    ("mount", "3000"),
    ("move iris 100", "6000"),
    ("calibrate iris", "6000"),
  )
  tell(edit rig, ["pull cup inf 1000", order])
  pass(edit rig, 3000)
  expect status(edit rig, "focus.position") == position
}
