import ./helpers { ask, field, outcome, pass, set_marks, tell }

// A prime lens with cup at 711 mm and door at 2,457 mm, where focus is.
fn marked_shoot() -> Shoot {
  var rig = Rig()
  tell(edit rig, ["mount focal=100", "calibrate"])
  pass(edit rig, 2000)
  set_marks(edit rig, [("cup", 1500), ("door", 4500)])
  Shoot(rig)
}

fn shoot_with_rack() -> Shoot {
  var shoot = marked_shoot()
  tell(edit shoot, [
    "cue rack 1000 pull door 2000",
    "cue one 0 pull cup",
    "cue dim 1000 move iris 3000 500",
  ])
  shoot
}

// Returns the values of these fields of the reply to `cues`, with spaces between them.
fn report(edit shoot: Shoot, names: Str) -> Text {
  reply = ask(edit shoot, "cues")
  names.words().map(name => field(reply, name)).join(" ")
}

test "cues are listed in playing order, after the usual reply, and storing them moves nothing" {
  var shoot = marked_shoot()
  usual = ask(edit shoot, "take")
  expect ask(edit shoot, "cues") == "{usual} running=no started=none cues=none"
  expect ask(edit shoot, "cue cup 5 actor 900") == usual
  expect ask(edit shoot, "uncue cup") == usual

  shoot = shoot_with_rack()
  expect ask(edit shoot, "cues")
    == "{usual} running=no started=none cues=one:0:unplayed,rack:1000:unplayed,dim:1000:unplayed"
  expect shoot.rig == marked_shoot().rig
}

test "a replaced cue keeps its turn, even at another time, and an erased one loses it" {
  var shoot = Shoot(Rig())
  tell(edit shoot, ["cue a 9 take", "cue b 5 take", "cue c 5 take", "cue d 5 take", "cue a 5 take"])
  expect report(edit shoot, "cues") == "a:5:unplayed,b:5:unplayed,c:5:unplayed,d:5:unplayed"
  tell(edit shoot, ["uncue a", "cue a 5 take"])
  expect report(edit shoot, "cues") == "b:5:unplayed,c:5:unplayed,d:5:unplayed,a:5:unplayed"
}

test "changing the lens keeps the list, and uncue * erases it, even if it's empty" {
  var shoot = shoot_with_rack()
  tell(edit shoot, ["mount"])
  expect report(edit shoot, "cues") == "one:0:unplayed,rack:1000:unplayed,dim:1000:unplayed"
  tell(edit shoot, ["uncue *", "uncue *"])
  expect report(edit shoot, "cues") == "none"
}

// What a new server, which has no calibration, marks or actor, says to a line.
fn first_outcome(line: Str) -> Text {
  var shoot = Shoot(Rig())
  outcome(edit shoot, line)
}

test first_outcome {
  "cue a 0 stop"             => "bad_cue"
  "cue a 0 cue b 0 take"     => "bad_cue"
  "cue a 0 mount focal=wide" => "bad_cue"
  "cue a 0 dance"            => "bad_cue"
  "cue a 0 7 take"           => "bad_cue"
  "cue a 0 pull cup soon"    => "bad_time"
  "cue a 0 move shutter 5"   => "bad_motor"
  "cue a 0 move iris far"    => "bad_position"
  "cue a 0 cross 0 5"        => "bad_distance"
  "cue a 0 take two"         => "bad_command"
  "cue a 0 follow"           => "bad_command"
  "cue a 0"                  => "bad_command"
  "cue 9 0 take"             => "bad_name"
  "cue inf 0 take"           => "bad_name"
  "cue * 0 take"             => "bad_name"
  "cue 9 soon stop"          => "bad_name"
  "cue a -1 stop"            => "bad_time"
  "cue a 86400001 take"      => "bad_time"
  "cue a 86400000 take"      => "ok"
  "cue a 0 move zoom -1 0"   => "ok"
  "cue a 0 pull nowhere 1 0" => "ok"
  "cue a 0 follow 500"       => "ok"
  "cue a 0 actor 900 100"    => "ok"
  "cue a 0 cross 900 100"    => "ok"
  "uncue a"                  => "no_such_cue"
  "uncue 9"                  => "bad_name"
  "uncue"                    => "bad_command"
}

test "there's room for 32 cues, and one can still be replaced then" {
  var shoot = marked_shoot()
  for i in 1..=32 { tell(edit shoot, ["cue c{i} 1000 take"]) }
  expect outcome(edit shoot, "cue c33 1000 take") == "too_many_cues"
  tell(edit shoot, ["cue c1 500 take", "uncue c2", "cue c33 1000 take"])
  expect report(edit shoot, "cues").starts_with("c1:500:unplayed,c3:1000:unplayed,")
}
