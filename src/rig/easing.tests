import ../helpers { fields, outcome, pass, preset_rig, status, tell }
import ../rig { Rig }

// Expects the focus ring at each position, when that many milliseconds have passed from now.
fn expect_path(edit rig: Rig, path: [(Int, Int)]) {
  start = rig.time
  for (ms, position) in path {
    pass(edit rig, start + ms - rig.time)
    expect status(edit rig, "focus.position") == "{position}"
  }
}

test "an eased pull gathers speed for half of its time, and then loses it" {
  var rig = preset_rig()
  expect fields(edit rig, "pull {each("cup", "711")} 2000 ease", "eta") == "2000"
  expect_path(edit rig, [
    (10, 4500),
    (200, 4440),
    (500, 4125),
    (1000, 3000),
    (1500, 1875),
    (1999, 1501),
    (2000, 1500),
  ])
}

test "a pull between marks hurries to the first as ever, and only its timed part is eased" {
  var rig = preset_rig()
  expect fields(edit rig, "pull cup door 2000 ease", "eta") == "2304"
  expect_path(edit rig, [
    (100, 3540),
    (304, 1500),
    (804, 1875),
    (1304, 3000),
    (1804, 4125),
    (2304, 4500),
  ])
}

test "one ring can be eased while another is even, over an odd time" {
  var rig = preset_rig()
  tell(edit rig, ["move zoom 1000 601 ease", "move iris 1000 601"])
  for (wait, positions) in [(100, "55 166"), (200, "498 499"), (1, "501 500"), (300, "1000 1000")] {
    pass(edit rig, wait)
    expect status(edit rig, "zoom.position iris.position") == positions
  }
}

test "an eased pull that replaces another starts its curve afresh" {
  var rig = preset_rig()
  tell(edit rig, ["pull cup 2000 ease"])
  pass(edit rig, 1000)
  tell(edit rig, ["pull door 1000 ease"])
  expect_path(edit rig, [(100, 3030), (500, 3750), (1000, 4500)])
}

test "a mark may be called ease" {
  var rig = preset_rig()
  tell(edit rig, ["unmark door", "mark ease", "pull cup ease 1000"])
  expect_path(edit rig, [(554, 2250), (1304, 4500)])
  tell(edit rig, ["pull ease cup 2000 ease"])
  expect_path(edit rig, [(500, 4125), (2000, 1500)])
  tell(edit rig, ["pull ease 1000"])
  expect_path(edit rig, [(250, 2250), (1000, 4500)])
  expect fields(edit rig, "pull ease", "eta") == "0"
}

test "an order that interrupts an eased pull isn't eased" {
  var eased = preset_rig(), even = preset_rig()
  pull = each("pull cup 2000", "pull door cup 2000")
  tell(edit eased, ["actor 900", "{pull} ease"])
  tell(edit even, ["actor 900", pull])
  pass(edit eased, 1000)
  pass(edit even, 1000)
  order = each("pull cup", "pull door 500", "pull cup door 400", "follow 0", "calibrate", "stop")
  tell(edit eased, [order])
  tell(edit even, [order])
  for _ in 0..1300 {
    eased.tick()
    even.tick()
    expect eased.motor(:focus) == even.motor(:focus)
  }
}

// What a rig with its focus on `door`, 3,000 steps from `cup`, says to a line.
fn preset_outcome(line: Str) -> Text {
  var rig = preset_rig()
  outcome(edit rig, line)
}

test preset_outcome {
  "pull cup ease"                => "bad_time"
  "pull cup door ease"           => "bad_time"
  "move iris 100 ease"           => "bad_time"
  "pull cup 2000 smooth"         => "bad_time"
  "cue a 0 pull cup ease"        => "bad_time"
  "pull cup 1.5 ease"            => "bad_time"
  "pull cup 86400001 ease"       => "bad_time"
  "pull cup 86400000 ease"       => "ok"
  "pull cup door 2000 smooth"    => "bad_command"
  "pull cup door 2000 ease ease" => "bad_command"
  "move iris 100 500 smooth"     => "bad_command"
  "actor 1000 500 ease"          => "bad_command"
  "cross 1000 500 ease"          => "bad_command"
  "follow 500 ease"              => "bad_command"
  "pull nowhere 2000 ease"       => "no_such_mark"
  "move iris 6001 5000 ease"     => "past_stop"
  "pull cup 599 ease"            => "too_fast"
  "pull cup 600 ease"            => "ok"
  "pull cup door 599 ease"       => "too_fast"
  "pull cup door 600 ease"       => "ok"
  "move iris 10 4 ease"          => "too_fast"
  "move iris 10 5 ease"          => "ok"
  "pull door 0 ease"             => "ok"
}
