import ../helpers {
  ask, field, fields, marked_rig, outcome, pass, preset_rig, set_marks, status, tell,
}

test "a pull between marks hurries to the first, and takes the set time to the second" {
  var rig = marked_rig()
  expect fields(edit rig, "pull cup gate 2000", "eta") == "2304"
  pass(edit rig, 304)
  expect status(edit rig, "focus.position eta") == "1500 2000"
  pass(edit rig, 1000)
  expect status(edit rig, "focus.position eta") == "3000 1000"
  pass(edit rig, 999)
  expect status(edit rig, "focus.position focus.state") == "4498 moving"
  pass(edit rig, 1)
  expect status(edit rig, "focus.position focus.state eta") == "4500 ready 0"
}

test "focus is still moving between the two legs of a pull" {
  var rig = marked_rig()
  (pull, first_leg) = each(("pull cup gate 2000", 304), ("pull gate cup 2000", 0))
  tell(edit rig, [pull])
  pass(edit rig, first_leg)
  expect status(edit rig, "focus.state eta") == "moving 2000"
  expect outcome(edit rig, "mark here") == "moving"
}

test "a pull to where focus is already still takes its time" {
  var rig = preset_rig()
  tell(edit rig, ["pull door 1000 ease"])
  expect status(edit rig, "eta focus.state") == "1000 moving"
  pass(edit rig, 999)
  expect status(edit rig, "focus.position") == "4500"
  expect outcome(edit rig, "mark here") == "moving"
  pass(edit rig, 1)
  expect status(edit rig, "eta focus.state") == "0 ready"
  tell(edit rig, ["mark here"])
}

// Returns a rig with the marks `from` and `to`, whose focus is partway through a move to `start`.
fn rehearsed_rig(slack: Small, from: Small, to: Small, start: Small) -> Rig {
  var rig = Rig()
  tell(edit rig, ["mount travel=200 slack={slack}", "calibrate focus"])
  pass(edit rig, 130)
  set_marks(edit rig, [("from", from), ("to", to)])
  tell(edit rig, ["move focus {start}"])
  pass(edit rig, 10)
  rig
}

test "any pull that the motor can make is at FROM with its set time left, and then at TO" (
  slack: Small,
  from: Small,
  to: Small,
  start: Small,
  time: Small,
  is_eased: Bool,
) {
  var rig = rehearsed_rig(slack, from, to, start)
  reply = ask(edit rig, "pull from to {time} {if is_eased { "ease" } else { "" }}")
  way = (to - from).abs()
  if (from != to and 10 * time < way + slack) or (is_eased and 10 * time < 2 * way) {
    expect reply.starts_with("error too_fast ")
    return
  }

  eta = field(reply, "eta").to_int() else panic("it's a number")
  expect time <= eta <= time + 40
  pass(edit rig, eta - time)
  expect status(edit rig, "focus.position eta") == "{from} {time}"
  for _ in 0..time {
    expect (rig.motor(:focus).gear.position == to) == (from == to) and rig.is_moving(:focus)
    before = rig.motor(:focus).gear.position
    rig.tick()
    expect min(before, to) <= rig.motor(:focus).gear.position <= max(before, to)
  }

  expect status(edit rig, "focus.position focus.state eta") == "{to} ready 0"
}

test "a pull that's refused leaves the one under way alone" {
  var rig = marked_rig()
  tell(edit rig, ["pull cup gate 2000"])
  before = copy rig
  expect outcome(edit rig, "pull cup gate 303") == "too_fast"
  expect outcome(edit rig, "pull door 0") == "too_fast"
  expect outcome(edit rig, "pull cup window 1000") == "no_such_mark"
  expect outcome(edit rig, "pull 499") == "too_close"
  expect outcome(edit rig, "pull cup gate") == "bad_time"
  expect rig == before
}

test "a new order for focus cancels a pull that hasn't started, but one for the iris doesn't" {
  var rig = marked_rig()
  (order, position) = each(
    ("stop", "4500"),
    ("pull door", "3000"),
    ("calibrate focus", "4500"),
    ("mount", "3000"),
    ("move iris 100", "6000"),
    ("calibrate iris", "6000"),
  )
  tell(edit rig, ["pull cup inf 1000", order])
  pass(edit rig, 3000)
  expect status(edit rig, "focus.position") == position
}
