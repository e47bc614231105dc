import ../helpers { calibrated_rig, fields, marked_rig, outcome, pass, set_marks, status, tell }

test "a mark takes its distance from the tape or the barrel, and corrects the estimate" {
  var rig = calibrated_rig()
  expect status(edit rig, "focus estimate") == "1142 1000"
  tell(edit rig, ["mark door 1150"])
  expect status(edit rig, "focus estimate") == "1142 1150"
  set_marks(edit rig, [("hills", 6000), ("cup", 1500)])
  expect fields(edit rig, "marks", "marks") == "cup:1500:711,door:3000:1150,hills:6000:inf"
  tell(edit rig, ["unmark door"])
  expect fields(edit rig, "marks", "marks") == "cup:1500:711,hills:6000:inf"
  expect outcome(edit rig, "unmark door") == "no_such_mark"
}

test "a mark needs a calibrated motor that's still, a name and a possible distance" {
  var rig = calibrated_rig()
  expect outcome(edit rig, "mark {each("inf", "2m", "a,b", "thirteenchars")}") == "bad_name"
  expect outcome(edit rig, "mark a 0") == "bad_distance"
  expect outcome(edit rig, "mark a 499") == "too_close"
  tell(edit rig, ["move focus 0"])
  expect outcome(edit rig, "mark a") == "moving"
  tell(edit rig, ["calibrate"])
  expect outcome(edit rig, "mark a") == "uncalibrated"
}

test "marks outlast a calibration, but not a lens change" {
  var rig = calibrated_rig()
  tell(edit rig, ["mark a", "calibrate"])
  pass(edit rig, 2000)
  expect fields(edit rig, "marks", "marks") == "a:3000:1142"
  tell(edit rig, ["mount"])
  expect fields(edit rig, "marks", "marks") == "none"
}

test "a mark lands on the same lens position from either direction" {
  var rig = marked_rig()
  tell(edit rig, ["pull {each("cup", "gate", "inf", "500", "1143", "1141")}"])
  pass(edit rig, 700)
  tell(edit rig, [each("pull door", "pull door 1000", "pull 1142 1000")])
  pass(edit rig, 1000)
  expect status(edit rig, "focus.position focus focus.stalls") == "3000 1142 2"
}
