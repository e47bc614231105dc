import ./helpers {
  ask, calibrated_rig, field, fields, marked_rig, outcome, pass, preset_rig, set_marks, status,
  tell,
}

test "each motor is calibrated by itself, and it takes time" {
  var rig = Rig()
  tell(edit rig, ["calibrate iris"])
  pass(edit rig, 100)
  expect status(edit rig, "focus.state iris.state") == "uncalibrated calibrating"
  pass(edit rig, 2000)
  expect status(edit rig, "focus.state iris.state") == "uncalibrated ready"
  expect status(edit rig, "iris.travel iris.slack iris.position iris.stalls") == "6000 40 0 2"
}

// The ring is on its way down, on its way up, and being put back.
test "a calibration that's ordered again before it ends still puts the ring back" {
  var rig = Rig()
  tell(edit rig, ["calibrate focus"])
  pass(edit rig, each(200, 500, 1000))
  tell(edit rig, ["calibrate"])
  pass(edit rig, 2000)
  expect status(edit rig, "focus.state focus.position") == "ready 3000"
}

type Pause = Int where 0 <= it <= 50

test "however often and whenever a ring is calibrated, it ends up where it was" (
  ring: Ring,
  position: Small,
  slack: Small,
  pauses: List<Pause>,
) {
  var rig = calibrated_rig("travel=200 slack={slack}", wait: 130)
  tell(edit rig, ["move {ring.name} {position}"])
  pass(edit rig, 40)
  for pause in pauses {
    tell(edit rig, ["calibrate"])
    pass(edit rig, pause)
  }

  pass(edit rig, 130)
  expect status(edit rig, "{ring.name}.state {ring.name}.position") == "ready {position}"
}

test "changing the lens cancels every calibration, finished or not" {
  var rig = calibrated_rig()
  tell(edit rig, ["calibrate zoom", each("mount", "mount focal=35 travel=900")])
  pass(edit rig, 3000)
  expect status(edit rig, "focus.state iris.state zoom.state")
    == "uncalibrated uncalibrated uncalibrated"
}

test "a new lens has its own optics and gears" {
  var rig = calibrated_rig()
  tell(edit rig, ["mount focal=24-70 aperture=1.4-16 close=300 travel=900 slack=7", "calibrate"])
  pass(edit rig, 2000)
  expect status(edit rig, "focal aperture focus focus.travel focus.slack") == "24 1.4 685 900 7"
}

test "a lens that's refused leaves the old one calibrated" {
  var rig = calibrated_rig()
  before = copy rig
  setting = each(
    "focal=70-24",
    "aperture=22-2",
    "aperture=2.85",
    "aperture=0.95-16",
    "close=100",
    "close=1000000",
    "travel=0",
    "slack=-1",
    "slack",
    "weight=2",
    "travel=99999999999999999999",
  )
  expect outcome(edit rig, "mount {setting}") == "bad_lens"
  expect rig == before
}

test "a motor won't move before it's calibrated, while it is, or after a lens change" {
  var rig = Rig()
  expect outcome(edit rig, "move focus 100") == "uncalibrated"
  tell(edit rig, ["calibrate"])
  pass(edit rig, 100)
  expect outcome(edit rig, "move focus 100") == "uncalibrated"
  pass(edit rig, 2000)
  tell(edit rig, ["move focus 100", "mount"])
  expect outcome(edit rig, "move focus 100") == "uncalibrated"
}

test "a motor goes right up to each stop, and no farther" {
  var rig = calibrated_rig()
  ring = each("focus", "iris", "zoom")
  expect outcome(edit rig, "move {ring} {each(-1, 6001, 1 << 62)}") == "past_stop"
  for stop in ["6000", "0"] {
    tell(edit rig, ["move {ring} {stop}"])
    pass(edit rig, 700)
    expect status(edit rig, "{ring}.position {ring}.stalls {ring}.state") == "{stop} 2 ready"
  }
}

test "a move needs a motor, a whole position and a time of up to a day" {
  var rig = calibrated_rig()
  expect outcome(edit rig, "move shutter 100") == "bad_motor"
  expect outcome(edit rig, "move focus {each("1.5", "far", "99999999999999999999")}")
    == "bad_position"
  expect outcome(edit rig, "move focus 100 {each("-1", "86400001")}") == "bad_time"
  expect fields(edit rig, "move focus 100 86400000", "eta") == "86400000"
}

test "closing the iris deepens the focus, and zooming in makes it shallower" {
  var rig = calibrated_rig()
  tell(edit rig, ["move iris 6000"])
  pass(edit rig, 700)
  expect status(edit rig, "focal aperture near far") == "50 22.0 921 1503"
  tell(edit rig, ["move zoom 6000"])
  pass(edit rig, 700)
  expect status(edit rig, "focal aperture near far") == "100 22.0 1081 1211"
}

test "a move that the motor couldn't finish in time is refused" {
  var rig = calibrated_rig()
  expect outcome(edit rig, "move focus 4000 103") == "too_fast"
  tell(edit rig, ["move focus 4000 104"])
  pass(edit rig, 104)
  expect status(edit rig, "focus.position focus.state") == "4000 ready"
}

test "stop halts a move, and abandons a calibration" {
  var rig = calibrated_rig()
  tell(edit rig, ["move focus 4000 1000", "calibrate zoom"])
  pass(edit rig, 500)
  tell(edit rig, ["stop"])
  pass(edit rig, 2000)
  expect status(edit rig, "focus.position focus.state zoom.state") == "3500 ready uncalibrated"
}

test "a mark takes its distance from the tape or the barrel, and corrects the estimate" {
  var rig = calibrated_rig()
  expect status(edit rig, "focus estimate") == "1142 1000"
  tell(edit rig, ["mark door 1150"])
  expect status(edit rig, "focus estimate") == "1142 1150"
  set_marks(edit rig, [("hills", 6000), ("cup", 1500)])
  expect fields(edit rig, "marks", "marks") == "cup:1500:711,door:3000:1150,hills:6000:inf"
  tell(edit rig, ["unmark door"])
  expect fields(edit rig, "marks", "marks") == "cup:1500:711,hills:6000:inf"
  expect outcome(edit rig, "unmark door") == "no_such_mark"
}

test "a mark needs a calibrated motor that's still, a name and a possible distance" {
  var rig = calibrated_rig()
  expect outcome(edit rig, "mark {each("inf", "2m", "a,b", "thirteenchars")}") == "bad_name"
  expect outcome(edit rig, "mark a 0") == "bad_distance"
  expect outcome(edit rig, "mark a 499") == "too_close"
  tell(edit rig, ["move focus 0"])
  expect outcome(edit rig, "mark a") == "moving"
  tell(edit rig, ["calibrate"])
  expect outcome(edit rig, "mark a") == "uncalibrated"
}

test "marks outlast a calibration, but not a lens change" {
  var rig = calibrated_rig()
  tell(edit rig, ["mark a", "calibrate"])
  pass(edit rig, 2000)
  expect fields(edit rig, "marks", "marks") == "a:3000:1142"
  tell(edit rig, ["mount"])
  expect fields(edit rig, "marks", "marks") == "none"
}

test "a mark lands on the same lens position from either direction" {
  var rig = marked_rig()
  tell(edit rig, ["pull {each("cup", "gate", "inf", "500", "1143", "1141")}"])
  pass(edit rig, 700)
  tell(edit rig, [each("pull door", "pull door 1000", "pull 1142 1000")])
  pass(edit rig, 1000)
  expect status(edit rig, "focus.position focus focus.stalls") == "3000 1142 2"
}

test "a pull between marks hurries to the first, and takes the set time to the second" {
  var rig = marked_rig()
  expect fields(edit rig, "pull cup gate 2000", "eta") == "2304"
  pass(edit rig, 304)
  expect status(edit rig, "focus.position eta") == "1500 2000"
  pass(edit rig, 1000)
  expect status(edit rig, "focus.position eta") == "3000 1000"
  pass(edit rig, 999)
  expect status(edit rig, "focus.position focus.state") == "4498 moving"
  pass(edit rig, 1)
  expect status(edit rig, "focus.position focus.state eta") == "4500 ready 0"
}

test "focus is still moving between the two legs of a pull" {
  var rig = marked_rig()
  (pull, first_leg) = each(("pull cup gate 2000", 304), ("pull gate cup 2000", 0))
  tell(edit rig, [pull])
  pass(edit rig, first_leg)
  expect status(edit rig, "focus.state eta") == "moving 2000"
  expect outcome(edit rig, "mark here") == "moving"
}

type Small = Int where 0 <= it <= 200

// Returns a rig with the marks `from` and `to`, whose focus is partway through a move to `start`.
fn rehearsed_rig(slack: Small, from: Small, to: Small, start: Small) -> Rig {
  var rig = Rig()
  tell(edit rig, ["mount travel=200 slack={slack}", "calibrate focus"])
  pass(edit rig, 130)
  set_marks(edit rig, [("from", from), ("to", to)])
  tell(edit rig, ["move focus {start}"])
  pass(edit rig, 10)
  rig
}

test "any pull that the motor can make is at FROM with its set time left, and then at TO" (
  slack: Small,
  from: Small,
  to: Small,
  start: Small,
  time: Small,
  is_eased: Bool,
) {
  var rig = rehearsed_rig(slack, from, to, start)
  reply = ask(edit rig, "pull from to {time} {if is_eased { "ease" } else { "" }}")
  way = (to - from).abs()
  if (from != to and 10 * time < way + slack) or (is_eased and 10 * time < 2 * way) {
    expect reply.starts_with("error too_fast ")
    return
  }

  eta = field(reply, "eta").to_int() else panic("it's a number")
  expect time <= eta <= time + 40
  pass(edit rig, eta - time)
  expect status(edit rig, "focus.position eta") == "{from} {time}"
  for _ in 0..time {
    expect (rig.motor(:focus).gear.position == to) == (from == to) and rig.is_moving(:focus)
    before = rig.motor(:focus).gear.position
    rig.tick()
    expect min(before, to) <= rig.motor(:focus).gear.position <= max(before, to)
  }

  expect status(edit rig, "focus.position focus.state eta") == "{to} ready 0"
}

test "a pull that's refused leaves the one under way alone" {
  var rig = marked_rig()
  tell(edit rig, ["pull cup gate 2000"])
  before = copy rig
  expect outcome(edit rig, "pull cup gate 303") == "too_fast"
  expect outcome(edit rig, "pull door 0") == "too_fast"
  expect outcome(edit rig, "pull cup window 1000") == "no_such_mark"
  expect outcome(edit rig, "pull 499") == "too_close"
  expect outcome(edit rig, "pull cup gate") == "bad_time"
  expect rig == before
}

test "a new order for focus cancels a pull that hasn't started, but one for the iris doesn't" {
  var rig = marked_rig()
  (order, position) = each(
    ("stop", "4500"),
    ("pull door", "3000"),
    ("calibrate focus", "4500"),
    ("mount", "3000"),
    ("move iris 100", "6000"),
    ("calibrate iris", "6000"),
  )
  tell(edit rig, ["pull cup inf 1000", order])
  pass(edit rig, 3000)
  expect status(edit rig, "focus.position") == position
}

// Returns a rig that's following an actor at 3 m, with a delay of 500 ms, as a take begins.
fn following_rig() -> Rig {
  var rig = marked_rig()
  tell(edit rig, ["actor 3000", "follow 500"])
  pass(edit rig, 1000)
  tell(edit rig, ["take"])
  rig
}

test "an actor who walks to and fro stays sharp, despite the slack" {
  var rig = following_rig()
  for walk in ["actor 1000 2000", "actor 8000 3000", "actor 900 4000", "actor 1500 1000"] {
    tell(edit rig, [walk])
    pass(edit rig, 4000)
  }

  expect status(edit rig, "subject soft_ms focus.stalls") == "1500 0 2"
}

test "focus is moving while it follows a walking actor, and takes a mark once they've stopped" {
  var rig = following_rig()
  tell(edit rig, ["actor 1500 1000"])
  pass(edit rig, 800)
  expect status(edit rig, "focus.state") == "moving"
  expect outcome(edit rig, "mark spot 1500") == "moving"
  pass(edit rig, 400)
  expect status(edit rig, "focus.state") == "ready"
  tell(edit rig, ["mark spot 1500"])
}

test "following counts as moving until the ring has been still for 100 ms, or it's stopped" {
  var rig = following_rig()
  position = rig.motor(:focus).gear.position
  tell(edit rig, ["actor 3005"])
  pass(edit rig, 1)
  expect rig.motor(:focus).gear.position != position
  for _ in 0..100 {
    expect status(edit rig, "focus.state iris.state eta") == "moving ready 0"
    rig.tick()
  }

  expect status(edit rig, "focus.state") == "ready"
  tell(edit rig, ["actor 9000 6000"])
  pass(edit rig, 10)
  for _ in 0..5000 {
    rig.tick()
    expect rig.is_moving(:focus)
  }

  tell(edit rig, ["stop", "mark here"])
}

test "an obstruction 1 ms short of the delay doesn't move the ring, and one that lasts it does" {
  var rig = following_rig()
  position = rig.motor(:focus).gear.position
  tell(edit rig, ["cross 1000 499"])
  for _ in 0..1000 {
    rig.tick()
    expect rig.motor(:focus).gear.position == position
  }

  tell(edit rig, ["cross 1000 500"])
  pass(edit rig, 500)
  expect rig.subject() == 1000
  pass(edit rig, 100)
  expect rig.subject() == 3000 and rig.motor(:focus).gear.position == position
}

// The actor has to make way for each, and be put back. The first of them then can't be told from
// the actor taking a step.
test "a crowd can't draw focus toward the camera 10 mm at a time" {
  var rig = following_rig()
  for i in 1..=100 {
    tell(edit rig, ["actor 9000", "cross {3000 - 10 * i} 2", "actor 3000"])
    pass(edit rig, 1)
    tell(edit rig, ["cross 600 2"])
    pass(edit rig, 2)
    expect rig.subject() == 2990
  }

  pass(edit rig, 1)
  expect status(edit rig, "subject soft_ms") == "3000 0"
}

test "starting to follow, or changing the delay, while someone crosses doesn't focus on them" {
  var rig = following_rig()
  tell(edit rig, [each("stop", "status"), "cross 1000 700"])
  pass(edit rig, 300)
  tell(edit rig, ["follow 800"])
  pass(edit rig, 1000)
  expect status(edit rig, "subject soft_ms") == "3000 0"
}

test "starting to follow on an empty stage doesn't turn the ring, and nor does a mark" {
  var rig = calibrated_rig()
  tell(edit rig, ["move focus 5900"])
  pass(edit rig, 700)
  position = each(102, 3000, 6000)
  tell(edit rig, ["mark hills inf", "move focus {position}"])
  pass(edit rig, 700)
  for order in ["follow 500", "unmark hills", "mark here"] {
    tell(edit rig, [order])
    pass(edit rig, 700)
    expect status(edit rig, "focus.position") == "{position}"
  }
}

test "starting to follow halts a pull, and the ring waits there for someone to follow" {
  var rig = marked_rig()
  tell(edit rig, ["pull door 1000"])
  pass(edit rig, 500)
  tell(edit rig, ["follow 500"])
  pass(edit rig, 1000)
  expect status(edit rig, "focus.position focus.state") == "3750 ready"
}

test "a sharp actor stays sharp if following starts while they're hidden" {
  var rig = calibrated_rig("focal=100 close=300")
  tell(edit rig, ["move focus 105"])
  pass(edit rig, 700)
  tell(edit rig, ["actor 307", "cross 200 400", "follow 500"])
  pass(edit rig, 400)
  expect status(edit rig, "focus soft_ms") == "307 0"
}

test "an actor who has been in view for the delay is picked up as soon as following starts" {
  var rig = marked_rig()
  tell(edit rig, ["actor 900"])
  pass(edit rig, 500)
  tell(edit rig, ["follow 500"])
  pass(edit rig, 1)
  expect rig.subject() == 900
}

test "an actor who walks on behind a passer-by is sharp again just after" {
  var rig = following_rig()
  tell(edit rig, ["actor {each(1500, 4500)} 1500", "cross 1000 400"])
  pass(edit rig, 430)
  expect status(edit rig, "soft soft_moments") == "no 1"
}

test "an actor who walks out in front of a passer-by is followed at once" {
  var rig = following_rig()
  tell(edit rig, ["actor 1500 1500"])
  pass(edit rig, 300)
  tell(edit rig, ["cross 2600 450"])
  pass(edit rig, 99)
  tell(edit rig, [each("status", "follow 600")])
  pass(edit rig, 1)
  expect status(edit rig, "actor range subject") == "2600 2600 2700"
  for _ in 0..500 {
    rig.tick()
    expect rig.subject() == rig.stage.actor()
  }
}

test "an actor who comes too close goes soft, and the motor rests at its stop" {
  var rig = following_rig()
  tell(edit rig, ["actor 200 3000"])
  pass(edit rig, 4000)
  expect status(edit rig, "soft focus focus.position focus.stalls") == "yes 500 0 2"
}

test "focus holds on an empty stage, and any other order for focus ends following" {
  var rig = following_rig()
  tell(edit rig, ["actor none"])
  pass(edit rig, 1000)
  expect rig.subject() == 3000
  tell(edit rig, [
    each("stop", "pull cup", "pull cup door 900", "move focus 5", "calibrate", "mount"),
  ])
  expect rig.subject() is none
}

type Brief = Int where 0 <= it < 500
type Lane = Int where 1 <= it <= 9
type Upstage = Int where 1000 <= it <= 4000
type Event = walks(to: Upstage, time: Brief) | crosses(Lane, time: Brief) | passes(Brief)

// The subject may lag behind the actor, but nothing here gives it a reason to be anywhere else.
test "however the actor moves, brief passers-by never become the subject" (events: List<Event>) {
  var rig = following_rig()
  for event in events {
    match event {
      :walks(to, time) => tell(edit rig, ["actor {to} {time}"])
      :crosses(lane, time) =>
        expect outcome(edit rig, "cross {100 * lane} {time}") is "ok" | "occupied"
      :passes(time) => for _ in 0..time {
        before = rig.subject()
        rig.tick()
        expect rig.subject() == before or rig.subject() == rig.stage.actor()
      }
    }
  }
}

type Pace = Int where 1 <= it <= 10  // millimeters in a millisecond
type Stretch = Int where -400 <= it <= 400

// Each is measured from where the actor is, so that they often walk into or out from behind
// someone.
data Beat { walks: Stretch, pace: Pace, crosses: Stretch, crosses_for: Brief, lasts: Brief }
type Scene = List<Beat> where it.size <= 12

test "when their paths meet, passers-by don't take focus, and a walking actor does" (scene: Scene) {
  var rig = marked_rig(), actor = 6000, last_seen = 6000, was_in_view = true
  tell(edit rig, ["actor {actor}", "follow 500"])
  pass(edit rig, 600)
  for beat in scene {
    tell(edit rig, ["actor {actor + beat.walks} {beat.walks.abs().ceil_div(beat.pace)}"])
    crossing = "cross {actor + beat.crosses} {beat.crosses_for}"
    expect outcome(edit rig, crossing) is "ok" | "occupied"
    for _ in 0..beat.lasts {
      before = rig.subject() else panic("it's following")
      ring = rig.motor(:focus).gear.position
      rig.tick()
      subject = rig.subject() else panic("it's following")
      actor = rig.stage.actor() else panic("they're on stage")
      is_in_view = rig.stage.range() == actor
      if was_in_view and is_in_view and actor != last_seen { expect subject == actor }
      if is_in_view { last_seen = actor }
      was_in_view = is_in_view

      expect (subject - actor).abs() <= (before - actor).abs() or (subject - last_seen).abs() <= 10
      if ring == rig.scale.position_for(subject) { expect rig.motor(:focus).gear.position == ring }
    }
  }
}

test "when the actor walks behind a passer-by, focus waits where the two met" {
  var rig = following_rig()
  tell(edit rig, ["actor 4000 1000", "cross 3200 499"])
  pass(edit rig, 499)
  expect status(edit rig, "actor range subject") == "3499 3200 3200"
  pass(edit rig, 1)
  expect rig.subject() == 3500
}

test "someone in the background doesn't take a preset focus, so the actor enters sharp" {
  var rig = preset_rig()
  tell(edit rig, ["follow 500", "cross 8000 300"])
  pass(edit rig, 1000)
  expect status(edit rig, "subject focus.position") == "2457 4500"
  tell(edit rig, ["actor 2450"])
  pass(edit rig, 1000)
  expect status(edit rig, "subject focus.position soft_ms") == "2450 4497 0"
}

test "someone in the background of an empty shot is picked up only after the whole delay" {
  var rig = preset_rig()
  tell(edit rig, ["follow 500", "cross 8000 499"])
  pass(edit rig, 1000)
  expect status(edit rig, "subject focus.position") == "2457 4500"
  tell(edit rig, ["cross 8000 500"])
  pass(edit rig, 499)
  expect status(edit rig, "subject") == "2457"
  pass(edit rig, 1)
  expect status(edit rig, "subject") == "8000"
}

test "someone who's crossing as following starts doesn't take focus, even once they're uncovered" {
  var rig = preset_rig()
  tell(edit rig, ["cross 8000 400"])
  pass(edit rig, 100)
  tell(edit rig, ["follow 500", "cross 800 100"])
  pass(edit rig, 1000)
  expect status(edit rig, "subject focus.position") == "2457 4500"
}

test "an actor who stands farther off waits too, and their time in view before follow counts" {
  var rig = preset_rig()
  tell(edit rig, ["actor 5000"])
  pass(edit rig, 200)
  tell(edit rig, ["follow 500"])
  pass(edit rig, 299)
  expect status(edit rig, "subject focus.position") == "2457 4500"
  pass(edit rig, 1)
  expect status(edit rig, "subject") == "5000"
}

test "starting to follow doesn't take focus to a brief passer-by whom the actor walked past" {
  var rig = preset_rig()
  tell(edit rig, ["actor 700"])
  pass(edit rig, 3000)
  tell(edit rig, ["cross 800 2500", "actor 2450 1500"])
  pass(edit rig, 1600)
  tell(edit rig, ["take", "follow 3000"])
  pass(edit rig, 400)
  expect status(edit rig, "range subject focus.position") == "800 2457 4500"
  pass(edit rig, 3499)
  expect status(edit rig, "subject") == "2457"
  pass(edit rig, 1)
  expect status(edit rig, "subject") == "2450"
  pass(edit rig, 500)
  expect status(edit rig, "focus.position soft_ms") == "4497 0"
}

test "an actor who stopped just before follow waits out the rest of the delay" {
  var rig = preset_rig()
  tell(edit rig, ["actor 4000", "actor 5000 1000"])
  pass(edit rig, 1200)
  tell(edit rig, ["follow 500"])
  pass(edit rig, 298)
  expect status(edit rig, "subject focus.position") == "2457 4500"
  pass(edit rig, 1)
  expect status(edit rig, "subject") == "5000"
}

test "an actor who enters walking is picked up as soon as they're seen to move" {
  var rig = preset_rig()
  tell(edit rig, ["follow 500"])
  pass(edit rig, 1000)
  tell(edit rig, ["actor 900", "actor 1900 1000"])
  pass(edit rig, 1)
  expect status(edit rig, "subject") == "2457"
  pass(edit rig, 1)
  expect status(edit rig, "subject") == "902"
}

test "once the actor has left, a passer-by doesn't take focus, even in the same millisecond" {
  var rig = following_rig()
  position = rig.motor(:focus).gear.position
  tell(edit rig, ["actor none"])
  pass(edit rig, each(0, 1, 1000))
  tell(edit rig, ["cross {each(8000, 3005, 3000, 2995)} 499"])
  pass(edit rig, 1000)
  expect status(edit rig, "subject focus.position") == "3000 {position}"
}

type Nudge = Int where -12 <= it <= 12
type FocusPosition = Int where 0 <= it <= 5900

// Someone who's at or just beside the subject is the likeliest to be taken for it.
type Spot = by_subject(Nudge) | at(Distance)

fn Spot.distance(self, rig: Rig) -> Int {
  match self {
    :by_subject(nudge) => (rig.subject() else panic("it's following")) + nudge
    :at(distance) => distance
  }
}

type Cue = extra(Spot, time: Brief) | follow_again | follow_afresh | quiet(Brief)
type Cues = List<Cue> where it.size <= 12

test "once the stage has been empty, brief passers-by move neither the subject nor the ring" (
  preset: FocusPosition,
  has_actor_left: Bool,
  cues: Cues,
) {
  var rig = preset_rig()
  tell(edit rig, ["move focus {preset}"])
  pass(edit rig, 500)
  tell(edit rig, ["follow 500"])
  if has_actor_left {
    tell(edit rig, ["actor {rig.setting().focus}"])
    pass(edit rig, 600)
    tell(edit rig, ["actor none"])
  }

  position = rig.motor(:focus).gear.position
  for cue in cues + [:quiet(499)] {
    match cue {
      :extra(spot, time) =>
        expect outcome(edit rig, "cross {spot.distance(rig)} {time}") is "ok" | "occupied"
      :follow_again => tell(edit rig, ["follow 500"])
      :follow_afresh => tell(edit rig, ["stop", "follow 500"])
      :quiet(time) => for _ in 0..time {
        before = rig.subject()
        rig.tick()
        expect rig.subject() == before and rig.motor(:focus).gear.position == position
      }
    }
  }
}

type Delay = Int where 0 <= it <= 40
type Stride = Int where -10 <= it <= 10  // millimeters in a millisecond
type Entrance = Int where 500 <= it <= 20_000

test "wherever the actor enters, they're picked up just when they move or the delay is up" (
  entrance: Entrance,
  delay: Delay,
  stands_for: Delay,
  stride: Stride,
) {
  var rig = preset_rig()
  tell(edit rig, ["follow {delay}", "actor {entrance}"])
  for ms in 1..=45 {
    rig.tick()
    has_moved = stride != 0 and ms > stands_for + 1
    if has_moved or ms >= delay {
      expect rig.subject() == rig.stage.actor()
    } else {
      expect rig.subject() == 2457 and rig.motor(:focus).gear.position == 4500
    }

    if ms == stands_for + 1 { tell(edit rig, ["actor {entrance + 44 * stride} 44"]) }
  }
}

type Within = Int where 100 <= it <= 130

// The actor walks toward someone who starts to cross in their way, and may get past them.
data Meeting { is_farther: Bool, gap: Within, pace: Pace, time: Brief, lasts: Brief }
type Meetings = List<Meeting> where 1 <= it.size <= 4

// Plays the meetings with focus waiting on `door`, and returns the rig and each reading so far.
fn after_meetings(meetings: Meetings) -> (Rig, List<Int>) {
  var rig = preset_rig(), readings = List.filled(600, 6000)
  tell(edit rig, ["actor 6000"])
  pass(edit rig, 600)
  for Meeting { is_farther, gap, pace, time, lasts } in meetings {
    actor = rig.stage.actor() else panic("they're on stage")
    way = if is_farther { 1 } else { -1 }
    tell(edit rig, ["actor {actor + way * 200} {200.ceil_div(pace)}"])
    expect outcome(edit rig, "cross {actor + way * gap} {time}") is "ok" | "occupied"
    for _ in 0..lasts {
      rig.tick()
      readings.push(rig.stage.range() else panic("the actor is on stage"))
    }
  }

  (rig, readings)
}

test "wherever the actor has walked, starting to follow takes focus only to them" (all: Meetings) {
  var rig = after_meetings(all).0
  actor = rig.stage.actor() else panic("they're on stage")
  tell(edit rig, ["actor {actor}", "follow 500"])
  for _ in 0..1000 {
    rig.tick()
    is_waiting = rig.subject() == 2457 and rig.motor(:focus).gear.position == 4500
    expect is_waiting or rig.subject() == actor
  }

  expect rig.subject() == actor
}

test "time in view before follow counts from when the reading last changed" (
  all: Meetings,
  delay: Brief,
) {
  (rehearsed, earlier) = after_meetings(all)
  var rig = rehearsed, readings = earlier
  tell(edit rig, ["follow {delay}"])
  loop {
    rig.tick()
    reading = rig.stage.range() else panic("the actor is on stage")
    has_moved = 1 <= (reading - readings[readings.size - 1]).abs() <= 10
    readings.push(reading)
    if has_moved or readings.last_items(delay).all(each => each == reading) {
      expect rig.subject() == reading
      return
    }

    expect rig.subject() == 2457
  }
}

test "nobody can cross right beside the actor, and those who just clear them don't take focus" {
  var rig = preset_rig()
  tell(edit rig, ["pull cup"])
  pass(edit rig, 700)
  tell(edit rig, ["actor 711", "follow 500"])
  pass(edit rig, 1000)
  for distance in [702, 612, 810] {
    expect outcome(edit rig, "cross {distance} 400") == "occupied"
  }

  tell(edit rig, ["cross 611 400", "cross 811 400"])
  for _ in 0..1000 {
    rig.tick()
    expect status(edit rig, "focus.position soft_ms") == "1500 0"
  }
}

type Near = Int where -120 <= it <= 120
data Crossing { from_actor: Near?, time: Brief, then_waits: Brief }
type Crossings = List<Crossing> where it.size <= 12

// A passer-by who isn't near the actor is well in front, and hides them.
test "while a followed actor stands still, brief passers-by don't turn the ring, however near" (
  actor: Entrance,
  crossings: Crossings,
) {
  var rig = preset_rig()
  tell(edit rig, ["actor {actor}", "follow 500"])
  pass(edit rig, 1000)
  position = rig.motor(:focus).gear.position
  for Crossing { from_actor, time, then_waits } in crossings {
    distance = actor + (from_actor else -400)
    expect outcome(edit rig, "cross {distance} {time}") is "ok" | "occupied"
    for _ in 0..=then_waits {
      rig.tick()
      expect rig.subject() == actor and rig.motor(:focus).gear.position == position
    }
  }
}

test "cross none takes every passer-by off, and focus goes back to the actor" {
  var rig = following_at_door()
  tell(edit rig, ["cross 800 400000", "cross 5000 400000"])
  pass(edit rig, 1000)
  expect status(edit rig, "subject") == "800"
  tell(edit rig, ["cross none"])
  expect status(edit rig, "range soft_ms") == "2450 500"
  pass(edit rig, 1)
  expect status(edit rig, "subject") == "2450"
  pass(edit rig, 999)
  expect status(edit rig, "focus.position soft_ms") == "4497 755"
  tell(edit rig, ["cross 5000 10", "cross none", "cross none"])
  expect outcome(edit rig, "cross none 400") == "bad_distance"
}

test "whoever crosses just after cross none is new, and an emptied stage has nobody to follow" {
  var rig = following_at_door()
  tell(edit rig, ["cross 800 400"])
  pass(edit rig, 300)
  tell(edit rig, ["cross none", "cross 800 400"])
  pass(edit rig, 300)
  expect status(edit rig, "range subject") == "800 2450"
  pass(edit rig, 900)
  expect status(edit rig, "focus.position soft_ms") == "4497 0"

  tell(edit rig, ["actor none", "cross 800 5000"])
  pass(edit rig, 1000)
  expect status(edit rig, "subject") == "800"
  tell(edit rig, ["cross none", "cross 8000 300"])
  pass(edit rig, 1000)
  expect status(edit rig, "subject focus.position") == "800 1970"
}

test "stop halts all three motors at once, and they stay there" {
  var rig = preset_rig()
  tell(edit rig, ["move iris 3000 1000", "move zoom 3000 1000", "pull cup 1000"])
  pass(edit rig, 500)
  tell(edit rig, ["stop"])
  pass(edit rig, each(0, 2000))
  expect status(edit rig, "focus.state iris.state zoom.state") == "ready ready ready"
  expect status(edit rig, "focus.position iris.position zoom.position") == "3000 1500 1500"
}

test "a timed move takes its time on the iris and the zoom" {
  var rig = preset_rig()
  tell(edit rig, ["move iris 3000 1000", "move zoom 3000 1000"])
  fields = "iris.state iris.position zoom.state zoom.position"
  pass(edit rig, 999)
  expect status(edit rig, fields) == "moving 2997 moving 2997"
  pass(edit rig, 1)
  expect status(edit rig, fields) == "ready 3000 ready 3000"
}

test "each passer-by restarts the wait for an actor who's standing and hasn't been picked up" {
  var rig = preset_rig()
  tell(edit rig, ["follow 500", "actor {each(1500, 5000)}"])
  for _ in 0..3 {
    pass(edit rig, 499)
    tell(edit rig, ["cross 800 1"])
    pass(edit rig, 1)
  }

  pass(edit rig, 499)
  expect rig.subject() == 2457
  pass(edit rig, 1)
  expect rig.subject() == rig.stage.actor()
}

test "a passer-by who's behind the actor when the actor leaves is taken at once" {
  var rig = following_rig()
  tell(edit rig, ["cross 8000 300", "actor none"])
  pass(edit rig, 1)
  expect rig.subject() == 8000
}

test "something that comes at 11 m/s is picked up only once it has stood for the delay" {
  var rig = following_rig()
  tell(edit rig, ["actor 800 200"])
  pass(edit rig, 200 + 498)
  expect rig.subject() == 3000
  pass(edit rig, 1)
  expect rig.subject() == 800
}

test "with too few marks, follow turns focus off a sharp actor, and a mark there cures it" {
  var rig = preset_rig()
  tell(edit rig, ["move focus 3000", "actor 1142"])
  pass(edit rig, 700)
  expect status(edit rig, "focus soft") == "1142 no"
  var marked = copy rig
  tell(edit rig, ["follow 500"])
  tell(edit marked, ["mark here", "follow 500"])
  pass(edit rig, 700)
  pass(edit marked, 700)
  expect status(edit rig, "focus soft") == "1184 yes"
  expect status(edit marked, "focus soft") == "1142 no"
}

test "with a lot of slack, a pull waits for it and then hurries back to its schedule" {
  var rig = calibrated_rig("slack=1000", wait: 3000)
  tell(edit rig, ["move focus 4000 1000"])
  pass(edit rig, 100)
  expect status(edit rig, "focus.position") == "3000"
  pass(edit rig, 12)
  expect status(edit rig, "focus.position") == "3112"
}

// Expects the focus ring at each position, when that many milliseconds have passed from now.
fn expect_path(edit rig: Rig, path: [(Int, Int)]) {
  start = rig.time
  for (ms, position) in path {
    pass(edit rig, start + ms - rig.time)
    expect status(edit rig, "focus.position") == "{position}"
  }
}

test "an eased pull gathers speed for half of its time, and then loses it" {
  var rig = preset_rig()
  expect fields(edit rig, "pull {each("cup", "711")} 2000 ease", "eta") == "2000"
  expect_path(edit rig, [
    (10, 4500),
    (200, 4440),
    (500, 4125),
    (1000, 3000),
    (1500, 1875),
    (1999, 1501),
    (2000, 1500),
  ])
}

test "a pull between marks hurries to the first as ever, and only its timed part is eased" {
  var rig = preset_rig()
  expect fields(edit rig, "pull cup door 2000 ease", "eta") == "2304"
  expect_path(edit rig, [
    (100, 3540),
    (304, 1500),
    (804, 1875),
    (1304, 3000),
    (1804, 4125),
    (2304, 4500),
  ])
}

test "one ring can be eased while another is even, over an odd time" {
  var rig = preset_rig()
  tell(edit rig, ["move zoom 1000 601 ease", "move iris 1000 601"])
  for (wait, positions) in [(100, "55 166"), (200, "498 499"), (1, "501 500"), (300, "1000 1000")] {
    pass(edit rig, wait)
    expect status(edit rig, "zoom.position iris.position") == positions
  }
}

test "an eased pull that replaces another starts its curve afresh" {
  var rig = preset_rig()
  tell(edit rig, ["pull cup 2000 ease"])
  pass(edit rig, 1000)
  tell(edit rig, ["pull door 1000 ease"])
  expect_path(edit rig, [(100, 3030), (500, 3750), (1000, 4500)])
}

test "a mark may be called ease" {
  var rig = preset_rig()
  tell(edit rig, ["unmark door", "mark ease", "pull cup ease 1000"])
  expect_path(edit rig, [(554, 2250), (1304, 4500)])
  tell(edit rig, ["pull ease cup 2000 ease"])
  expect_path(edit rig, [(500, 4125), (2000, 1500)])
  tell(edit rig, ["pull ease 1000"])
  expect_path(edit rig, [(250, 2250), (1000, 4500)])
  expect fields(edit rig, "pull ease", "eta") == "0"
}

test "an order that interrupts an eased pull isn't eased" {
  var eased = preset_rig(), even = preset_rig()
  pull = each("pull cup 2000", "pull door cup 2000")
  tell(edit eased, ["actor 900", "{pull} ease"])
  tell(edit even, ["actor 900", pull])
  pass(edit eased, 1000)
  pass(edit even, 1000)
  order = each("pull cup", "pull door 500", "pull cup door 400", "follow 0", "calibrate", "stop")
  tell(edit eased, [order])
  tell(edit even, [order])
  for _ in 0..1300 {
    eased.tick()
    even.tick()
    expect eased.motor(:focus) == even.motor(:focus)
  }
}

// What a rig with its focus on `door`, 3,000 steps from `cup`, says to a line.
fn preset_outcome(line: Str) -> Text {
  var rig = preset_rig()
  outcome(edit rig, line)
}

test preset_outcome {
  "pull cup ease"                => "bad_time"
  "pull cup door ease"           => "bad_time"
  "move iris 100 ease"           => "bad_time"
  "pull cup 2000 smooth"         => "bad_time"
  "cue a 0 pull cup ease"        => "bad_time"
  "pull cup 1.5 ease"            => "bad_time"
  "pull cup 86400001 ease"       => "bad_time"
  "pull cup 86400000 ease"       => "ok"
  "pull cup door 2000 smooth"    => "bad_command"
  "pull cup door 2000 ease ease" => "bad_command"
  "move iris 100 500 smooth"     => "bad_command"
  "actor 1000 500 ease"          => "bad_command"
  "cross 1000 500 ease"          => "bad_command"
  "follow 500 ease"              => "bad_command"
  "pull nowhere 2000 ease"       => "no_such_mark"
  "move iris 6001 5000 ease"     => "past_stop"
  "pull cup 599 ease"            => "too_fast"
  "pull cup 600 ease"            => "ok"
  "pull cup door 599 ease"       => "too_fast"
  "pull cup door 600 ease"       => "ok"
  "move iris 10 4 ease"          => "too_fast"
  "move iris 10 5 ease"          => "ok"
  "pull door 0 ease"             => "ok"
}

test "stop leaves a motor calibrated if it's only putting its ring back" {
  var rig = preset_rig()
  tell(edit rig, ["calibrate focus"])
  pass(edit rig, 1100)
  expect status(edit rig, "focus.state focus.position") == "moving 5630"
  tell(edit rig, ["stop"])
  pass(edit rig, 900)
  expect status(edit rig, "focus.state focus.position") == "ready 5630"
  tell(edit rig, ["pull door"])
  pass(edit rig, 200)
  expect status(edit rig, "focus.position focus.stalls") == "4500 4"
}

test "a pull to where focus is already still takes its time" {
  var rig = preset_rig()
  tell(edit rig, ["pull door 1000 ease"])
  expect status(edit rig, "eta focus.state") == "1000 moving"
  pass(edit rig, 999)
  expect status(edit rig, "focus.position") == "4500"
  expect outcome(edit rig, "mark here") == "moving"
  pass(edit rig, 1)
  expect status(edit rig, "eta focus.state") == "0 ready"
  tell(edit rig, ["mark here"])
}

test "a prime's zoom ring turns, but does nothing" {
  var rig = preset_rig()
  expect status(edit rig, "focal near far") == "100 2429 2486"
  tell(edit rig, ["move zoom 6000"])
  pass(edit rig, 700)
  expect status(edit rig, "zoom.position focal near far") == "6000 100 2429 2486"
}

// Returns the preset rig a second after it began to follow an actor at 2,450 mm.
fn following_at_door() -> Rig {
  var rig = preset_rig()
  tell(edit rig, ["actor 2450", "follow 500"])
  pass(edit rig, 1000)
  rig
}

test "a change to the marks turns the ring only once the actor is back in view" {
  var rig = following_at_door()
  tell(edit rig, ["cross 800 400"])
  pass(edit rig, 100)
  tell(edit rig, ["unmark door"])
  pass(edit rig, 300)
  expect status(edit rig, "range focus.position") == "800 4497"
  pass(edit rig, 600)
  expect status(edit rig, "focus.position subject soft") == "4696 2450 yes"
}

test "a shorter delay counts the time that a passer-by has already been there" {
  var rig = following_at_door()
  tell(edit rig, ["cross 800 400"])
  pass(edit rig, 300)
  tell(edit rig, ["follow 200"])
  for (wait, subject) in [(0, "2450"), (1, "800"), (99, "800"), (1, "2450")] {
    pass(edit rig, wait)
    expect status(edit rig, "subject") == subject
  }
}

test "someone who crosses for no time is gone before the follower's next reading" {
  var rig = preset_rig()
  tell(edit rig, ["actor 2450", "follow 0"])
  pass(edit rig, 100)
  tell(edit rig, ["cross 800 0"])
  expect status(edit rig, "range") == "800"
  expect outcome(edit rig, "cross 850 10") == "occupied"
  pass(edit rig, 1)
  expect status(edit rig, "range subject") == "2450 2450"
  tell(edit rig, ["cross 850 10"])
}

test "changing the lens leaves the people and the soft moments to carry on" {
  var rig = preset_rig()
  tell(edit rig, ["actor 4000", "actor 2000 1000", "cross 800 600"])
  pass(edit rig, 500)
  tell(edit rig, ["mount"])
  expect status(edit rig, "actor range focus.state") == "3000 800 uncalibrated"
  pass(edit rig, 100)
  expect status(edit rig, "range") == "800"
  pass(edit rig, 1)
  expect status(edit rig, "range") == "2798"
  pass(edit rig, 399)
  expect status(edit rig, "actor soft_moments soft_ms") == "2000 1 1000"
}
