import ./helpers { ask, field, fields, marked_rig, outcome, pass, preset_rig, status, tell }

fn shoot_with_rack() -> Shoot {
  var shoot = Shoot(preset_rig())
  tell(edit shoot, [
    "cue rack 1000 pull door 2000",
    "cue one 0 pull cup",
    "cue dim 1000 move iris 3000 500",
  ])
  shoot
}

// Lets time pass until the latest action was this many milliseconds ago.
fn run_to(edit shoot: Shoot, ms: Int) {
  started = shoot.cue_list.started else panic("there has been no action")
  pass(edit shoot, started + ms - shoot.rig.time)
}

test "cues are listed in playing order, after the usual reply, and storing them moves nothing" {
  var shoot = Shoot(preset_rig())
  usual = ask(edit shoot, "take")
  expect ask(edit shoot, "cues") == "{usual} running=no started=none cues=none"
  expect ask(edit shoot, "cue cup 5 actor 900") == usual
  expect ask(edit shoot, "uncue cup") == usual

  shoot = shoot_with_rack()
  expect ask(edit shoot, "cues")
    == "{usual} running=no started=none cues=one:0:unplayed,rack:1000:unplayed,dim:1000:unplayed"
  expect shoot.rig == preset_rig()
}

test "a replaced cue keeps its turn, even at another time, and an erased one loses it" {
  var shoot = Shoot(Rig())
  tell(edit shoot, ["cue a 9 take", "cue b 5 take", "cue c 5 take", "cue d 5 take", "cue a 5 take"])
  expect fields(edit shoot, "cues", "cues") == "a:5:unplayed,b:5:unplayed,c:5:unplayed,d:5:unplayed"
  tell(edit shoot, ["uncue a", "cue a 5 take"])
  expect fields(edit shoot, "cues", "cues") == "b:5:unplayed,c:5:unplayed,d:5:unplayed,a:5:unplayed"
}

test "changing the lens keeps the list, and uncue * erases it, even if it's empty" {
  var shoot = shoot_with_rack()
  tell(edit shoot, ["mount"])
  expect fields(edit shoot, "cues", "cues") == "one:0:unplayed,rack:1000:unplayed,dim:1000:unplayed"
  tell(edit shoot, ["uncue *", "uncue *"])
  expect fields(edit shoot, "cues", "cues") == "none"
}

// What a new server, which has no calibration, marks or actor, says to a line.
fn first_outcome(line: Str) -> Text {
  var shoot = Shoot(Rig())
  outcome(edit shoot, line)
}

test first_outcome {
  "cue a 0 stop"             => "bad_cue"
  "cue a 0 cue b 0 take"     => "bad_cue"
  "cue a 0 mount focal=wide" => "bad_cue"
  "cue a 0 dance"            => "bad_cue"
  "cue a 0 7 take"           => "bad_cue"
  "cue a 0 pull cup soon"    => "bad_time"
  "cue a 0 move shutter 5"   => "bad_motor"
  "cue a 0 move iris far"    => "bad_position"
  "cue a 0 cross 0 5"        => "bad_distance"
  "cue a 0 cross none 5"     => "bad_distance"
  "cue a 0 take two"         => "bad_command"
  "cue a 0 follow"           => "bad_command"
  "cue a 0"                  => "bad_command"
  "cue 9 0 take"             => "bad_name"
  "cue inf 0 take"           => "bad_name"
  "cue * 0 take"             => "bad_name"
  "cue 9 soon stop"          => "bad_name"
  "cue a -1 stop"            => "bad_time"
  "cue a 86400001 take"      => "bad_time"
  "cue a 86400000 take"      => "ok"
  "cue a 0 move zoom -1 0"   => "ok"
  "cue a 0 pull nowhere 1 0" => "ok"
  "cue a 0 follow 500"       => "ok"
  "cue a 0 actor 900 100"    => "ok"
  "cue a 0 cross 900 100"    => "ok"
  "uncue a"                  => "no_such_cue"
  "uncue 9"                  => "bad_name"
  "uncue"                    => "bad_command"
}

test "there's room for 32 cues, and one can still be replaced then" {
  var shoot = Shoot(preset_rig())
  for i in 1..=32 { tell(edit shoot, ["cue c{i} 1000 take"]) }
  expect outcome(edit shoot, "cue c33 1000 take") == "too_many_cues"
  tell(edit shoot, ["cue c1 500 take", "uncue c2", "cue c33 1000 take"])
  expect fields(edit shoot, "cues", "cues").starts_with("c1:500:unplayed,c3:1000:unplayed,")
}

test "each cue is played at its millisecond, and those at 0 before the reply to action" {
  var shoot = shoot_with_rack()
  reply = ask(edit shoot, "action")
  expect field(reply, "eta") == "304"
    and fields(edit shoot, "cues", "started") == field(reply, "time")

  run_to(edit shoot, 999)
  expect status(edit shoot, "focus.position") == "1500"
  expect fields(edit shoot, "cues", "running cues")
    == "yes one:0:done,rack:1000:waiting,dim:1000:waiting"
  run_to(edit shoot, 1000)
  expect fields(edit shoot, "cues", "eta running cues")
    == "2000 no one:0:done,rack:1000:done,dim:1000:done"
  run_to(edit shoot, 1500)
  expect status(edit shoot, "focus.position iris.position") == "2250 3000"
  run_to(edit shoot, 3000)
  expect status(edit shoot, "focus.position") == "4500"
}

test "a scene that's played again has the same soft moment" {
  var shoot = Shoot(preset_rig())
  tell(edit shoot, [
    "cue place 0 actor 2450",
    "cue preset 0 pull door",
    "cue roll 1000 take",
    "cue track 1000 follow 500",
    "cue walk 2000 actor 2350 1000",
    "cue extra 2300 cross 800 400",
    "cue exit 4000 actor none",
  ])
  for pause in [0, each(0, 1, 777)] {
    pass(edit shoot, pause)
    started = fields(edit shoot, "action", "time").to_int() else panic("it's a time")
    run_to(edit shoot, 5000)
    expect status(edit shoot, "focus.position soft_moments soft_ms") == "4444 1 171"
    expect fields(edit shoot, "moments", "moments") == "{started + 2540}-{started + 2710}"
    expect fields(edit shoot, "cues", "started") == "{started}"
  }
}

test "ties are played in the order that they were added" {
  var shoot = Shoot(preset_rig())
  tell(edit shoot, [
    "cue place 0 actor 3000",
    "cue walk 0 actor 1000 1000",
    "cue place 0 actor 2000",
    "action",
  ])
  run_to(edit shoot, 500)
  expect fields(edit shoot, "cues", "actor cues") == "1500 place:0:done,walk:0:done"

  tell(edit shoot, ["uncue place", "cue place 0 actor 2000", "actor none", "action"])
  run_to(edit shoot, 500)
  expect fields(edit shoot, "cues", "actor cues") == "2000 walk:0:no_actor,place:0:done"
}

test "a cue that's refused gives its code, and the run goes on" {
  var shoot = Shoot(preset_rig())
  tell(edit shoot, [
    "cue snap 100 pull cup 303",
    "cue walk 200 actor 1000 500",
    "cue rack 300 pull cup 1000",
    "action",
  ])
  run_to(edit shoot, 1300)
  expect status(edit shoot, "focus.position") == "1500"
  expect fields(edit shoot, "cues", "cues") == "snap:100:too_fast,walk:200:no_actor,rack:300:done"
}

test "marks are looked up when the cue is played" {
  var shoot = Shoot(preset_rig())
  tell(edit shoot, ["cue a 500 pull cup", "cue b 900 pull door", "move focus 3000", "action"])
  run_to(edit shoot, 400)
  tell(edit shoot, ["unmark cup", "mark door"])
  run_to(edit shoot, 2000)
  expect fields(edit shoot, "cues", "cues") == "a:500:no_such_mark,b:900:done"
  expect status(edit shoot, "focus.position") == "3000"
}

test "action itself moves nothing and clears no soft moments" {
  var shoot = Shoot(preset_rig())
  tell(edit shoot, ["actor 900", "cue roll 1 take"])
  pass(edit shoot, 50)
  before = shoot.rig
  expect fields(edit shoot, "action", "soft_ms") == "50" and shoot.rig == before
}

test "during a run, a well-worded cue, uncue or action is refused as running" {
  var shoot = Shoot(Rig())
  expect outcome(edit shoot, "action") == "no_cues"
  for i in 1..=32 { tell(edit shoot, ["cue c{i} 1000 take"]) }
  tell(edit shoot, ["action"])
  run_to(edit shoot, each(0, 999))
  before = copy shoot
  for line in ["cue c33 5 take", "cue c1 5 take", "uncue c1", "uncue c33", "uncue *", "action"] {
    expect outcome(edit shoot, line) == "running"
  }

  expect outcome(edit shoot, "cue c1 5 stop") == "bad_cue"
  expect outcome(edit shoot, "uncue 9") == "bad_name"
  expect outcome(edit shoot, "action now") == "bad_command"
  expect shoot == before
}

test "outcomes and the start stay until the next action that's accepted" {
  var shoot = Shoot(Rig())
  pass(edit shoot, 7)
  tell(edit shoot, ["cue a 0 take", "cue b 0 actor 900 5", "cue c 0 take", "cue d 9 take"])
  tell(edit shoot, ["action", "cut", "cue c 0 take", "cue e 1 take", "cut", "mount"])
  pass(edit shoot, 20)
  expect fields(edit shoot, "cues", "running started cues")
    == "no 7 a:0:done,b:0:no_actor,c:0:unplayed,e:1:unplayed,d:9:skipped"

  tell(edit shoot, ["uncue *"])
  expect outcome(edit shoot, "action") == "no_cues"
  expect fields(edit shoot, "cues", "running started cues") == "no 7 none"
}

test "cut leaves whatever is following, walking or crossing to carry on" {
  var shoot = Shoot(preset_rig())
  tell(edit shoot, [
    "cue place 0 actor 2450",
    "cue track 0 follow 500",
    "cue walk 0 actor 2000 1000",
    "cue extra 0 cross 800 400",
    "cue exit 600 actor none",
    "action",
  ])
  run_to(edit shoot, 100)
  before = shoot.rig
  tell(edit shoot, ["cut"])
  expect shoot.rig == before
  run_to(edit shoot, 1000)
  expect status(edit shoot, "actor subject") == "2000 2000"
}

test "a passer-by's place is still occupied in their last millisecond" {
  var shoot = Shoot(preset_rig())
  tell(edit shoot, [
    "cue a 0 cross 800 400",
    "cue b 400 cross 800 400",
    "cue c 401 cross 800 400",
    "action",
  ])
  run_to(edit shoot, 401)
  expect fields(edit shoot, "cues", "cues") == "a:0:done,b:400:occupied,c:401:done"
}

test "a cued cross none makes way for a quick retake's passer-by" {
  var shoot = Shoot(preset_rig())
  tell(edit shoot, ["cue clear 0 cross none", "cue x 1200 cross 800 3000", "action"])
  run_to(edit shoot, 1500)
  tell(edit shoot, ["cut", "action"])
  expect status(edit shoot, "range") == "none"
  run_to(edit shoot, 1201)
  expect status(edit shoot, "range") == "800"
  expect fields(edit shoot, "cues", "cues") == "clear:0:done,x:1200:done"
}

test "action is refused for a cue that needs a calibration or a mark, and says which" {
  var shoot = shoot_with_rack()
  tell(edit shoot, ["mount focal=100"])
  expect ask(edit shoot, "action")
    == "error uncalibrated one: that motor has to be calibrated first"
  tell(edit shoot, ["calibrate"])
  pass(edit shoot, 2000)
  expect ask(edit shoot, "action") == "error no_such_mark one: this lens has no mark with that name"
  expect fields(edit shoot, "cues", "running started cues")
    == "no none one:0:unplayed,rack:1000:unplayed,dim:1000:unplayed"

  tell(edit shoot, ["uncue *"])
  expect outcome(edit shoot, "action") == "no_cues"
  for (command, code) in [
    ("move zoom 6001", "past_stop"),
    ("pull 499", "too_close"),
    ("pull 500 inf 603", "too_fast"),
    ("pull 500 inf 1199 ease", "too_fast"),
    ("pull nowhere inf 900", "no_such_mark"),
    ("pull inf 499 900", "too_close"),
  ] {
    tell(edit shoot, ["cue z 0 {command}"])
    expect ask(edit shoot, "action").starts_with("error {code} z: ")
  }

  tell(edit shoot, ["cue z 0 pull 500 inf 604"])
  expect fields(edit shoot, "action", "eta") == "904"
}

test "the first such cue in playing order gives the code, and nothing is played" {
  var shoot = Shoot(preset_rig())
  tell(edit shoot, [
    "cue late 900 pull nowhere",
    "cue near 500 pull 499",
    "cue beyond 500 move iris 6001",
    "cue walk 0 actor 900 100",
    "cue one 0 pull cup",
  ])
  before = copy shoot
  expect ask(edit shoot, "action").starts_with("error too_close near: ") and shoot == before
}

test "action asks only for the motors that the cues need" {
  var shoot = Shoot(Rig())
  tell(edit shoot, ["calibrate iris"])
  pass(edit shoot, 2000)
  tell(edit shoot, [
    "cue dim 0 move iris 100",
    "action",
    "cue z 5 {each("follow 9", "move zoom 1")}",
  ])
  expect ask(edit shoot, "action").starts_with("error uncalibrated z: ")
  expect fields(edit shoot, "cues", "cues") == "dim:0:done,z:5:unplayed"
}

test "other refusals wait for the cue's moment, by when they may have gone" {
  var shoot = Shoot(preset_rig())
  tell(edit shoot, [
    "actor 900",
    "cue away 0 actor 3000",
    "cue extra 1 cross 900 100",
    "cue crowd 2 cross 950 100",
    "cue one 0 pull cup",
    "cue nudge 400 move focus 1510 5",
    "cue snap 400 move zoom 1000 5",
    "action",
  ])
  run_to(edit shoot, 400)
  expect fields(edit shoot, "cues", "cues")
    == "away:0:done,one:0:done,extra:1:done,crowd:2:occupied,nudge:400:done,snap:400:too_fast"
}

test "an order that's accepted skips the waiting cues for its ring, and a refused one doesn't" {
  var shoot = shoot_with_rack()
  tell(edit shoot, ["cue enter 1500 actor 2450", "action"])
  run_to(edit shoot, 500)
  expect outcome(edit shoot, "pull nowhere") == "no_such_mark"
  expect fields(edit shoot, "cues", "cues")
    == "one:0:done,rack:1000:waiting,dim:1000:waiting,enter:1500:waiting"

  tell(edit shoot, ["move focus 2000 1000"])
  expect fields(edit shoot, "cues", "cues")
    == "one:0:done,rack:1000:skipped,dim:1000:waiting,enter:1500:waiting"
  run_to(edit shoot, 3500)
  expect status(edit shoot, "focus.position iris.position actor") == "2000 3000 2450"
}

test "stop skips the cues for the rings but not the scene, and cut skips the rest" {
  var shoot = shoot_with_rack()
  tell(edit shoot, ["cue enter 1500 actor 2450", "action"])
  run_to(edit shoot, 100)
  tell(edit shoot, ["stop"])
  expect fields(edit shoot, "cues", "running cues")
    == "yes one:0:done,rack:1000:skipped,dim:1000:skipped,enter:1500:waiting"
  run_to(edit shoot, 3100)
  expect status(edit shoot, "focus.position iris.position actor") == "3540 0 2450"

  tell(edit shoot, ["actor none", "action"])
  run_to(edit shoot, 1200)
  tell(edit shoot, ["cut"])
  expect fields(edit shoot, "cues", "running cues")
    == "no one:0:done,rack:1000:done,dim:1000:done,enter:1500:skipped"
  run_to(edit shoot, 3000)
  expect status(edit shoot, "focus.position iris.position actor") == "4500 3000 none"
}

// Sends a line while a cue of every kind is waiting, and names those that it skips.
fn skipped_by(line: Str) -> Text {
  var shoot = Shoot(preset_rig())
  tell(edit shoot, [
    "actor 2000",
    "cue move 9 move focus 100",
    "cue pull 9 pull cup",
    "cue rack 9 pull cup door 900",
    "cue follow 9 follow 500",
    "cue iris 9 move iris 100",
    "cue zoom 9 move zoom 100",
    "cue place 9 actor 900",
    "cue walk 9 actor 800 100",
    "cue cross 9 cross 600 100",
    "cue clear 9 cross none",
    "cue take 9 take",
    "action",
  ])
  _ = ask(edit shoot, line)
  shoot.cue_list.cues.filter(cue => cue.outcome is :skipped).map(cue => cue.name).join(" ")
}

test skipped_by {
  "move focus 4500"   => "move pull rack follow"
  "pull cup"          => "move pull rack follow"
  "pull cup door 900" => "move pull rack follow"
  "follow 0"          => "move pull rack follow"
  "calibrate focus"   => "move pull rack follow"
  "move iris 5"       => "iris"
  "calibrate iris"    => "iris"
  "move zoom 5 100"   => "zoom"
  "calibrate zoom"    => "zoom"
  "calibrate"         => "move pull rack follow iris zoom"
  "stop"              => "move pull rack follow iris zoom"
  "mount"             => "move pull rack follow iris zoom"
  "cut"               => "move pull rack follow iris zoom place walk cross clear take"
  "mount travel=0"    => ""
  "move iris 6000 1"  => ""
  "actor none"        => ""
  "actor 900 100"     => ""
  "cross 600 100"     => ""
  "cross none"        => ""
  "take"              => ""
  "mark door"         => ""
  "unmark cup"        => ""
  "status"            => ""
}

test "a cue comes before an order in its own millisecond, and a run ends with its last skip" {
  var shoot = Shoot(preset_rig())
  tell(edit shoot, ["cue a 5 move iris 100", "cue b 6 move iris 200", "action"])
  run_to(edit shoot, 5)
  tell(edit shoot, ["move iris 300"])
  expect fields(edit shoot, "cues", "running cues") == "no a:5:done,b:6:skipped"
  run_to(edit shoot, 100)
  expect status(edit shoot, "iris.position") == "300"
}

test "an eased pull can be cued, stop halts it at once, and the next pull is even" {
  var shoot = Shoot(preset_rig())
  tell(edit shoot, ["cue rack 1000 pull cup 2000 ease", "action"])
  run_to(edit shoot, 1500)
  expect status(edit shoot, "focus.position") == "4125"
  run_to(edit shoot, 2000)
  tell(edit shoot, ["stop"])
  run_to(edit shoot, 3000)
  expect status(edit shoot, "focus.position") == "3000"
  tell(edit shoot, ["pull door 1000"])
  run_to(edit shoot, 3250)
  expect status(edit shoot, "focus.position") == "3375"
}

test "an eased move and an eased pull between marks can be cued" {
  var shoot = Shoot(preset_rig())
  tell(edit shoot, [
    "cue rack 0 pull cup door 2000 ease",
    "cue push 704 move zoom 1000 601 ease",
    "action",
  ])
  run_to(edit shoot, 804)
  expect status(edit shoot, "focus.position zoom.position") == "1875 55"
}

// Plays README.md's scene, and returns what the camera sees in each millisecond of its take.
fn readme_take(beforehand: [Str]) -> List<Text> {
  var rig = marked_rig()
  tell(edit rig, beforehand)
  pass(edit rig, 700)
  var shoot = Shoot(rig), seen = List<Text>()
  tell(edit shoot, [
    "cue clear 0 cross none",
    "cue place 0 actor 2450",
    "cue open 0 move iris 0",
    "cue wide 0 move zoom 0",
    "cue preset 0 pull door gate 200",
    "cue roll 1000 take",
    "cue track 1000 follow 500",
    "cue walk 2000 actor 1500 2000",
    "cue extra 2500 cross 800 400",
    "action",
  ])
  for ms in 1000..=4500 {
    run_to(edit shoot, ms)
    seen.push(ask(edit shoot, "moments").words().list()[2..10].join(" "))
  }

  expect fields(edit shoot, "cues", "cues").count(":done") == 9
  seen
}

test "README.md's scene gives the same take, wherever the lens and the people were left" {
  first = readme_take([])
  expect readme_take(["move focus 6000", "move iris 6000", "move zoom 6000"]) == first
  expect readme_take(["actor 500", "follow 0", "actor 900 5000", "cross 700 1000"]) == first
  expect readme_take(["cross 800 400000", "follow 0"]) == first
}
