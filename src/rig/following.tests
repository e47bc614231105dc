// The sections are: starting and ending, picking someone up, keeping up with the actor, ignoring
// passers-by, and `cross none`. Each has its examples first, and then its drawn scenes.
import ../helpers { ask, calibrated_rig, marked_rig, outcome, pass, preset_rig, status, tell }

// Returns a rig that's following an actor at 3 m, with a delay of 500 ms, as a take begins.
fn following_rig() -> Rig {
  var rig = marked_rig()
  tell(edit rig, ["actor 3000", "follow 500"])
  pass(edit rig, 1000)
  tell(edit rig, ["take"])
  rig
}

// Returns the preset rig a second after it began to follow an actor at 2,450 mm.
fn following_at_door() -> Rig {
  var rig = preset_rig()
  tell(edit rig, ["actor 2450", "follow 500"])
  pass(edit rig, 1000)
  rig
}

type Brief = Int where 0 <= it < 500    // shorter than those rigs' delay
type Pace = Int where 1 <= it <= 10     // millimeters in a millisecond
type Nudge = Int where -12 <= it <= 12  // on both sides of the 10 mm that count as one person
type Entrance = Int where 500 <= it <= 20_000

// Starting and ending

test "starting to follow halts a pull, and the ring waits there for someone to follow" {
  var rig = marked_rig()
  tell(edit rig, ["pull door 1000"])
  pass(edit rig, 500)
  tell(edit rig, ["follow 500"])
  pass(edit rig, 1000)
  expect status(edit rig, "focus.position focus.state") == "3750 ready"
}

test "starting to follow on an empty stage doesn't turn the ring, and nor does a mark" {
  var rig = calibrated_rig()
  tell(edit rig, ["move focus 5900"])
  pass(edit rig, 700)
  position = each(102, 3000, 6000)
  tell(edit rig, ["mark hills inf", "move focus {position}"])
  pass(edit rig, 700)
  for order in ["follow 500", "unmark hills", "mark here"] {
    tell(edit rig, [order])
    pass(edit rig, 700)
    expect status(edit rig, "focus.position") == "{position}"
  }
}

test "a sharp actor stays sharp if following starts while they're hidden" {
  var rig = calibrated_rig("focal=100 close=300")
  tell(edit rig, ["move focus 105"])
  pass(edit rig, 700)
  tell(edit rig, ["actor 307", "cross 200 400", "follow 500"])
  pass(edit rig, 400)
  expect status(edit rig, "focus soft_ms") == "307 0"
}

test "starting to follow, or changing the delay, while someone crosses doesn't focus on them" {
  var rig = following_rig()
  tell(edit rig, [each("stop", "status"), "cross 1000 700"])
  pass(edit rig, 300)
  tell(edit rig, ["follow 800"])
  pass(edit rig, 1000)
  expect status(edit rig, "subject soft_ms") == "3000 0"
}

test "a shorter delay counts the time that a passer-by has already been there" {
  var rig = following_at_door()
  tell(edit rig, ["cross 800 400"])
  pass(edit rig, 300)
  tell(edit rig, ["follow 200"])
  for (wait, subject) in [(0, "2450"), (1, "800"), (99, "800"), (1, "2450")] {
    pass(edit rig, wait)
    expect status(edit rig, "subject") == subject
  }
}

test "focus holds on an empty stage, and any other order for focus ends following" {
  var rig = following_rig()
  tell(edit rig, ["actor none"])
  pass(edit rig, 1000)
  expect rig.subject() == 3000
  tell(edit rig, [
    each("stop", "pull cup", "pull cup door 900", "move focus 5", "calibrate", "mount"),
  ])
  expect rig.subject() is none
}

// Picking someone up

test "an actor who has been in view for the delay is picked up as soon as following starts" {
  var rig = marked_rig()
  tell(edit rig, ["actor 900"])
  pass(edit rig, 500)
  tell(edit rig, ["follow 500"])
  pass(edit rig, 1)
  expect rig.subject() == 900
}

test "an actor who stands farther off waits too, and their time in view before follow counts" {
  var rig = preset_rig()
  tell(edit rig, ["actor 5000"])
  pass(edit rig, 200)
  tell(edit rig, ["follow 500"])
  pass(edit rig, 299)
  expect status(edit rig, "subject focus.position") == "2457 4500"
  pass(edit rig, 1)
  expect status(edit rig, "subject") == "5000"
}

test "an actor who stopped just before follow waits out the rest of the delay" {
  var rig = preset_rig()
  tell(edit rig, ["actor 4000", "actor 5000 1000"])
  pass(edit rig, 1200)
  tell(edit rig, ["follow 500"])
  pass(edit rig, 298)
  expect status(edit rig, "subject focus.position") == "2457 4500"
  pass(edit rig, 1)
  expect status(edit rig, "subject") == "5000"
}

test "an actor who enters walking is picked up as soon as they're seen to move" {
  var rig = preset_rig()
  tell(edit rig, ["follow 500"])
  pass(edit rig, 1000)
  tell(edit rig, ["actor 900", "actor 1900 1000"])
  pass(edit rig, 1)
  expect status(edit rig, "subject") == "2457"
  pass(edit rig, 1)
  expect status(edit rig, "subject") == "902"
}

test "each passer-by restarts the wait for an actor who's standing and hasn't been picked up" {
  var rig = preset_rig()
  tell(edit rig, ["follow 500", "actor {each(1500, 5000)}"])
  for _ in 0..3 {
    pass(edit rig, 499)
    tell(edit rig, ["cross 800 1"])
    pass(edit rig, 1)
  }

  pass(edit rig, 499)
  expect rig.subject() == 2457
  pass(edit rig, 1)
  expect rig.subject() == rig.stage.actor()
}

test "someone in the background doesn't take a preset focus, so the actor enters sharp" {
  var rig = preset_rig()
  tell(edit rig, ["follow 500", "cross 8000 300"])
  pass(edit rig, 1000)
  expect status(edit rig, "subject focus.position") == "2457 4500"
  tell(edit rig, ["actor 2450"])
  pass(edit rig, 1000)
  expect status(edit rig, "subject focus.position soft_ms") == "2450 4497 0"
}

test "someone in the background of an empty shot is picked up only after the whole delay" {
  var rig = preset_rig()
  tell(edit rig, ["follow 500", "cross 8000 499"])
  pass(edit rig, 1000)
  expect status(edit rig, "subject focus.position") == "2457 4500"
  tell(edit rig, ["cross 8000 500"])
  pass(edit rig, 499)
  expect status(edit rig, "subject") == "2457"
  pass(edit rig, 1)
  expect status(edit rig, "subject") == "8000"
}

test "someone who's crossing as following starts doesn't take focus, even once they're uncovered" {
  var rig = preset_rig()
  tell(edit rig, ["cross 8000 400"])
  pass(edit rig, 100)
  tell(edit rig, ["follow 500", "cross 800 100"])
  pass(edit rig, 1000)
  expect status(edit rig, "subject focus.position") == "2457 4500"
}

test "starting to follow doesn't take focus to a brief passer-by whom the actor walked past" {
  var rig = preset_rig()
  tell(edit rig, ["actor 700"])
  pass(edit rig, 3000)
  tell(edit rig, ["cross 800 2500", "actor 2450 1500"])
  pass(edit rig, 1600)
  tell(edit rig, ["take", "follow 3000"])
  pass(edit rig, 400)
  expect status(edit rig, "range subject focus.position") == "800 2457 4500"
  pass(edit rig, 3499)
  expect status(edit rig, "subject") == "2457"
  pass(edit rig, 1)
  expect status(edit rig, "subject") == "2450"
  pass(edit rig, 500)
  expect status(edit rig, "focus.position soft_ms") == "4497 0"
}

test "once the actor has left, a passer-by doesn't take focus, even in the same millisecond" {
  var rig = following_rig()
  position = rig.motor(:focus).gear.position
  tell(edit rig, ["actor none"])
  pass(edit rig, each(0, 1, 1000))
  tell(edit rig, ["cross {each(8000, 3005, 3000, 2995)} 499"])
  pass(edit rig, 1000)
  expect status(edit rig, "subject focus.position") == "3000 {position}"
}

type Delay = Int where 0 <= it <= 40
type Stride = Int where -10 <= it <= 10  // millimeters in a millisecond

test "wherever the actor enters, they're picked up just when they move or the delay is up" (
  entrance: Entrance,
  delay: Delay,
  stands_for: Delay,
  stride: Stride,
) {
  var rig = preset_rig()
  tell(edit rig, ["follow {delay}", "actor {entrance}"])
  for ms in 1..=45 {
    rig.tick()
    has_moved = stride != 0 and ms > stands_for + 1
    if has_moved or ms >= delay {
      expect rig.subject() == rig.stage.actor()
    } else {
      expect rig.subject() == 2457 and rig.motor(:focus).gear.position == 4500
    }

    if ms == stands_for + 1 { tell(edit rig, ["actor {entrance + 44 * stride} 44"]) }
  }
}

type FocusPosition = Int where 0 <= it <= 5900

// Someone who's at or just beside the subject is the likeliest to be taken for it.
type Spot = by_subject(Nudge) | at(Distance)

fn Spot.distance(self, rig: Rig) -> Int {
  match self {
    :by_subject(nudge) => (rig.subject() else panic("it's following")) + nudge
    :at(distance) => distance
  }
}

type EmptyStageStep = extra(Spot, time: Brief) | follow_again | follow_afresh | quiet(Brief)
type EmptyStageSteps = List<EmptyStageStep> where it.size <= 12

test "once the stage has been empty, brief passers-by move neither the subject nor the ring" (
  preset: FocusPosition,
  has_actor_left: Bool,
  steps: EmptyStageSteps,
) {
  var rig = preset_rig()
  tell(edit rig, ["move focus {preset}"])
  pass(edit rig, 500)
  tell(edit rig, ["follow 500"])
  if has_actor_left {
    tell(edit rig, ["actor {rig.setting().focus}"])
    pass(edit rig, 600)
    tell(edit rig, ["actor none"])
  }

  position = rig.motor(:focus).gear.position
  for step in steps + [:quiet(499)] {
    match step {
      :extra(spot, time) =>
        expect outcome(edit rig, "cross {spot.distance(rig)} {time}") is "ok" | "occupied"
      :follow_again => tell(edit rig, ["follow 500"])
      :follow_afresh => tell(edit rig, ["stop", "follow 500"])
      :quiet(time) => for _ in 0..time {
        before = rig.subject()
        rig.tick()
        expect rig.subject() == before and rig.motor(:focus).gear.position == position
      }
    }
  }
}

type Within = Int where 100 <= it <= 130

// The actor walks toward someone who starts to cross in their way, and may get past them.
data Meeting { is_farther: Bool, gap: Within, pace: Pace, time: Brief, lasts: Brief }
type Meetings = List<Meeting> where 1 <= it.size <= 4

// Plays the meetings with focus waiting on `door`, and returns the rig and each reading so far.
fn after_meetings(meetings: Meetings) -> (Rig, List<Int>) {
  var rig = preset_rig(), readings = List.filled(600, 6000)
  tell(edit rig, ["actor 6000"])
  pass(edit rig, 600)
  for Meeting { is_farther, gap, pace, time, lasts } in meetings {
    actor = rig.stage.actor() else panic("they're on stage")
    way = if is_farther { 1 } else { -1 }
    tell(edit rig, ["actor {actor + way * 200} {200.ceil_div(pace)}"])
    expect outcome(edit rig, "cross {actor + way * gap} {time}") is "ok" | "occupied"
    for _ in 0..lasts {
      rig.tick()
      readings.push(rig.stage.range() else panic("the actor is on stage"))
    }
  }

  (rig, readings)
}

test "wherever the actor has walked, starting to follow takes focus only to them" (all: Meetings) {
  var rig = after_meetings(all).0
  actor = rig.stage.actor() else panic("they're on stage")
  tell(edit rig, ["actor {actor}", "follow 500"])
  for _ in 0..1000 {
    rig.tick()
    is_waiting = rig.subject() == 2457 and rig.motor(:focus).gear.position == 4500
    expect is_waiting or rig.subject() == actor
  }

  expect rig.subject() == actor
}

test "time in view before follow counts from when the reading last changed" (
  all: Meetings,
  delay: Brief,
) {
  (rehearsed, earlier) = after_meetings(all)
  var rig = rehearsed, readings = earlier
  tell(edit rig, ["follow {delay}"])
  loop {
    rig.tick()
    reading = rig.stage.range() else panic("the actor is on stage")
    has_moved = 1 <= (reading - readings[readings.size - 1]).abs() <= 10
    readings.push(reading)
    if has_moved or readings.last_items(delay).all(each => each == reading) {
      expect rig.subject() == reading
      return
    }

    expect rig.subject() == 2457
  }
}

// Keeping up with the actor

test "an actor who walks to and fro stays sharp, despite the slack" {
  var rig = following_rig()
  for walk in ["actor 1000 2000", "actor 8000 3000", "actor 900 4000", "actor 1500 1000"] {
    tell(edit rig, [walk])
    pass(edit rig, 4000)
  }

  expect status(edit rig, "subject soft_ms focus.stalls") == "1500 0 2"
}

test "an actor who walks on behind a passer-by is sharp again just after" {
  var rig = following_rig()
  tell(edit rig, ["actor {each(1500, 4500)} 1500", "cross 1000 400"])
  pass(edit rig, 430)
  expect status(edit rig, "soft soft_moments") == "no 1"
}

test "an actor who walks out in front of a passer-by is followed at once" {
  var rig = following_rig()
  tell(edit rig, ["actor 1500 1500"])
  pass(edit rig, 300)
  tell(edit rig, ["cross 2600 450"])
  pass(edit rig, 99)
  tell(edit rig, [each("status", "follow 600")])
  pass(edit rig, 1)
  expect status(edit rig, "actor range subject") == "2600 2600 2700"
  for _ in 0..500 {
    rig.tick()
    expect rig.subject() == rig.stage.actor()
  }
}

test "something that comes at 11 m/s is picked up only once it has stood for the delay" {
  var rig = following_rig()
  tell(edit rig, ["actor 800 200"])
  pass(edit rig, 200 + 498)
  expect rig.subject() == 3000
  pass(edit rig, 1)
  expect rig.subject() == 800
}

test "an actor who comes too close goes soft, and the motor rests at its stop" {
  var rig = following_rig()
  tell(edit rig, ["actor 200 3000"])
  pass(edit rig, 4000)
  expect status(edit rig, "soft focus focus.position focus.stalls") == "yes 500 0 2"
}

test "with too few marks, follow turns focus off a sharp actor, and a mark there cures it" {
  var rig = preset_rig()
  tell(edit rig, ["move focus 3000", "actor 1142"])
  pass(edit rig, 700)
  expect status(edit rig, "focus soft") == "1142 no"
  var marked = copy rig
  tell(edit rig, ["follow 500"])
  tell(edit marked, ["mark here", "follow 500"])
  pass(edit rig, 700)
  pass(edit marked, 700)
  expect status(edit rig, "focus soft") == "1184 yes"
  expect status(edit marked, "focus soft") == "1142 no"
}

test "a change to the marks turns the ring only once the actor is back in view" {
  var rig = following_at_door()
  tell(edit rig, ["cross 800 400"])
  pass(edit rig, 100)
  tell(edit rig, ["unmark door"])
  pass(edit rig, 300)
  expect status(edit rig, "range focus.position") == "800 4497"
  pass(edit rig, 600)
  expect status(edit rig, "focus.position subject soft") == "4696 2450 yes"
}

test "focus is moving while it follows a walking actor, and takes a mark once they've stopped" {
  var rig = following_rig()
  tell(edit rig, ["actor 1500 1000"])
  pass(edit rig, 800)
  expect status(edit rig, "focus.state") == "moving"
  expect outcome(edit rig, "mark spot 1500") == "moving"
  pass(edit rig, 400)
  expect status(edit rig, "focus.state") == "ready"
  tell(edit rig, ["mark spot 1500"])
}

test "following counts as moving until the ring has been still for 100 ms, or it's stopped" {
  var rig = following_rig()
  position = rig.motor(:focus).gear.position
  tell(edit rig, ["actor 3005"])
  pass(edit rig, 1)
  expect rig.motor(:focus).gear.position != position
  for _ in 0..100 {
    expect status(edit rig, "focus.state iris.state eta") == "moving ready 0"
    rig.tick()
  }

  expect status(edit rig, "focus.state") == "ready"
  tell(edit rig, ["actor 9000 6000"])
  pass(edit rig, 10)
  for _ in 0..5000 {
    rig.tick()
    expect rig.is_moving(:focus)
  }

  tell(edit rig, ["stop", "mark here"])
}

// Ignoring passers-by

test "an obstruction 1 ms short of the delay doesn't move the ring, and one that lasts it does" {
  var rig = following_rig()
  position = rig.motor(:focus).gear.position
  tell(edit rig, ["cross 1000 499"])
  for _ in 0..1000 {
    rig.tick()
    expect rig.motor(:focus).gear.position == position
  }

  tell(edit rig, ["cross 1000 500"])
  pass(edit rig, 500)
  expect rig.subject() == 1000
  pass(edit rig, 100)
  expect rig.subject() == 3000 and rig.motor(:focus).gear.position == position
}

test "someone who crosses for no time is gone before the follower's next reading" {
  var rig = preset_rig()
  tell(edit rig, ["actor 2450", "follow 0"])
  pass(edit rig, 100)
  tell(edit rig, ["cross 800 0"])
  expect status(edit rig, "range") == "800"
  expect outcome(edit rig, "cross 850 10") == "occupied"
  pass(edit rig, 1)
  expect status(edit rig, "range subject") == "2450 2450"
  tell(edit rig, ["cross 850 10"])
}

test "nobody can cross right beside the actor, and those who just clear them don't take focus" {
  var rig = preset_rig()
  tell(edit rig, ["pull cup"])
  pass(edit rig, 700)
  tell(edit rig, ["actor 711", "follow 500"])
  pass(edit rig, 1000)
  for distance in [702, 612, 810] {
    expect outcome(edit rig, "cross {distance} 400") == "occupied"
  }

  tell(edit rig, ["cross 611 400", "cross 811 400"])
  for _ in 0..1000 {
    rig.tick()
    expect status(edit rig, "focus.position soft_ms") == "1500 0"
  }
}

// The actor has to make way for each, and be put back. The first of them then can't be told from
// the actor taking a step.
test "a crowd can't draw focus toward the camera 10 mm at a time" {
  var rig = following_rig()
  for i in 1..=100 {
    tell(edit rig, ["actor 9000", "cross {3000 - 10 * i} 2", "actor 3000"])
    pass(edit rig, 1)
    tell(edit rig, ["cross 600 2"])
    pass(edit rig, 2)
    expect rig.subject() == 2990
  }

  pass(edit rig, 1)
  expect status(edit rig, "subject soft_ms") == "3000 0"
}

test "when the actor walks behind a passer-by, focus waits where the two met" {
  var rig = following_rig()
  tell(edit rig, ["actor 4000 1000", "cross 3200 499"])
  pass(edit rig, 499)
  expect status(edit rig, "actor range subject") == "3499 3200 3200"
  pass(edit rig, 1)
  expect rig.subject() == 3500
}

test "a passer-by who's behind the actor when the actor leaves is taken at once" {
  var rig = following_rig()
  tell(edit rig, ["cross 8000 300", "actor none"])
  pass(edit rig, 1)
  expect rig.subject() == 8000
}

type Near = Int where -120 <= it <= 120
data Crossing { from_actor: Near?, time: Brief, then_waits: Brief }
type Crossings = List<Crossing> where it.size <= 12

// A passer-by who isn't near the actor is well in front, and hides them.
test "while a followed actor stands still, brief passers-by don't turn the ring, however near" (
  actor: Entrance,
  crossings: Crossings,
) {
  var rig = preset_rig()
  tell(edit rig, ["actor {actor}", "follow 500"])
  pass(edit rig, 1000)
  position = rig.motor(:focus).gear.position
  for Crossing { from_actor, time, then_waits } in crossings {
    distance = actor + (from_actor else -400)
    expect outcome(edit rig, "cross {distance} {time}") is "ok" | "occupied"
    for _ in 0..=then_waits {
      rig.tick()
      expect rig.subject() == actor and rig.motor(:focus).gear.position == position
    }
  }
}

type Lane = Int where 1 <= it <= 9
type Upstage = Int where 1000 <= it <= 4000

// Everyone crosses in front of wherever the actor walks.
type ForegroundStep = walks(to: Upstage, time: Brief) | crosses(Lane, time: Brief) | passes(Brief)

// The subject may lag behind the actor, but nothing here gives it a reason to be anywhere else.
test "however the actor moves, brief passers-by never become the subject" (
  steps: List<ForegroundStep>,
) {
  var rig = following_rig()
  for step in steps {
    match step {
      :walks(to, time) => tell(edit rig, ["actor {to} {time}"])
      :crosses(lane, time) =>
        expect outcome(edit rig, "cross {100 * lane} {time}") is "ok" | "occupied"
      :passes(time) => for _ in 0..time {
        before = rig.subject()
        rig.tick()
        expect rig.subject() == before or rig.subject() == rig.stage.actor()
      }
    }
  }
}

type Stretch = Int where -400 <= it <= 400

// Each is measured from where the actor is, so that they often walk into or out from behind
// someone.
data Beat { walks: Stretch, pace: Pace, crosses: Stretch, crosses_for: Brief, lasts: Brief }
type Scene = List<Beat> where it.size <= 12

test "when their paths meet, passers-by don't take focus, and a walking actor does" (scene: Scene) {
  var rig = marked_rig(), actor = 6000, last_seen = 6000, was_in_view = true
  tell(edit rig, ["actor {actor}", "follow 500"])
  pass(edit rig, 600)
  for beat in scene {
    tell(edit rig, ["actor {actor + beat.walks} {beat.walks.abs().ceil_div(beat.pace)}"])
    crossing = "cross {actor + beat.crosses} {beat.crosses_for}"
    expect outcome(edit rig, crossing) is "ok" | "occupied"
    for _ in 0..beat.lasts {
      before = rig.subject() else panic("it's following")
      ring = rig.motor(:focus).gear.position
      rig.tick()
      subject = rig.subject() else panic("it's following")
      actor = rig.stage.actor() else panic("they're on stage")
      is_in_view = rig.stage.range() == actor
      if was_in_view and is_in_view and actor != last_seen { expect subject == actor }
      if is_in_view { last_seen = actor }
      was_in_view = is_in_view

      expect (subject - actor).abs() <= (before - actor).abs() or (subject - last_seen).abs() <= 10
      if ring == rig.scale.position_for(subject) { expect rig.motor(:focus).gear.position == ring }
    }
  }
}

// cross none

test "cross none takes every passer-by off, and focus goes back to the actor" {
  var rig = following_at_door()
  tell(edit rig, ["cross 800 400000", "cross 5000 400000"])
  pass(edit rig, 1000)
  expect status(edit rig, "subject") == "800"
  tell(edit rig, ["cross none"])
  expect status(edit rig, "range soft_ms") == "2450 500"
  pass(edit rig, 1)
  expect status(edit rig, "subject") == "2450"
  pass(edit rig, 999)
  expect status(edit rig, "focus.position soft_ms") == "4497 755"
  tell(edit rig, ["cross 5000 10", "cross none", "cross none"])
  expect outcome(edit rig, "cross none 400") == "bad_distance"
}

test "whoever crosses just after cross none is new, and an emptied stage has nobody to follow" {
  var rig = following_at_door()
  tell(edit rig, ["cross 800 400"])
  pass(edit rig, 300)
  tell(edit rig, ["cross none", "cross 800 400"])
  pass(edit rig, 300)
  expect status(edit rig, "range subject") == "800 2450"
  pass(edit rig, 900)
  expect status(edit rig, "focus.position soft_ms") == "4497 0"

  tell(edit rig, ["actor none", "cross 800 5000"])
  pass(edit rig, 1000)
  expect status(edit rig, "subject") == "800"
  tell(edit rig, ["cross none", "cross 8000 300"])
  pass(edit rig, 1000)
  expect status(edit rig, "subject focus.position") == "800 1970"
}

test "changing the lens just after cross none doesn't make a newcomer the last passer-by" {
  var rig = preset_rig()
  tell(edit rig, ["actor 2450", "cross 800 400000"])
  pass(edit rig, 5000)
  tell(edit rig, ["cross none", "cross 800 2900", "mount focal=100", "calibrate"])
  pass(edit rig, 2000)
  tell(edit rig, ["follow 3000"])
  waiting_at = rig.subject()
  pass(edit rig, 900)
  expect rig.stage.range() == 800 and rig.subject() == waiting_at
}

// The places are few and the times short, so that people often meet, or just miss each other.
table Place | at: Int {
  front     | 800
  by_front  | 805
  middle    | 900
  by_middle | 910
  back      | 2450
}

type ShortTime = Int where 0 <= it <= 12

type CrowdedStep =
  | crosses(Place, time: ShortTime)
  | lingers(Place)
  | stands(Place)
  | walks(Place, time: ShortTime)
  | strolls(Place)
  | exits
  | follow(delay: ShortTime)
  | stop

type CrowdedSteps = List<(CrowdedStep, ShortTime)> where it.size <= 12

// No crossing lasts longer than `longest`.
fn CrowdedStep.line(self, longest: Int = 400_000) -> Text {
  match self {
    :crosses(place, time) => "cross {place.at} {min(time, longest)}"
    :lingers(place) => "cross {place.at} {longest}"
    :stands(place) => "actor {place.at}"
    :walks(place, time) => "actor {place.at} {time}"
    :strolls(place) => "actor {place.at} 200"
    :exits => "actor none"
    :follow(delay) => "follow {delay}"
    :stop => "stop"
  }
}

fn play(edit rig: Rig, steps: CrowdedSteps) {
  for (step, pause) in steps {
    _ = ask(edit rig, step.line())
    pass(edit rig, pause)
  }
}

test "after cross none, nobody is crossing until the next cross, and nothing else has changed" (
  earlier: CrowdedSteps,
  later: CrowdedSteps,
) {
  var rig = preset_rig()
  play(edit rig, earlier)
  kept = [ask(edit rig, "marks"), ask(edit rig, "moments")]
  expect kept[0].starts_with("{ask(edit rig, "cross none")} marks=")
  expect [ask(edit rig, "marks"), ask(edit rig, "moments")] == kept
  for (step, pause) in later {
    expect rig.stage.passers.is_empty() and rig.stage.range() == rig.stage.actor()
    if step is :crosses(_, _) | :lingers(_) { return }
    play(edit rig, [(step, pause)])
  }
}

test "crossings that cross none cuts short end just as if their time had been up" (
  earlier: CrowdedSteps,
  later: CrowdedSteps,
) {
  var cut_short = preset_rig(), timed = preset_rig()
  play(edit cut_short, earlier)
  for (step, pause) in earlier {
    _ = ask(edit timed, step.line(longest: cut_short.time - timed.time))
    pass(edit timed, pause)
  }

  tell(edit cut_short, ["cross none"])
  for (step, pause) in later {
    for _ in 0..=pause {
      cut_short.tick()
      timed.tick()
      expect ask(edit cut_short, "status") == ask(edit timed, "status")
    }

    expect ask(edit cut_short, step.line()) == ask(edit timed, step.line())
  }
}

test "whoever crosses after cross none waits out the whole delay, whoever was there before" (
  earlier: CrowdedSteps,
  nudge: Nudge,
  delay: ShortTime,
) {
  var rig = preset_rig()
  play(edit rig, earlier)
  distance = (rig.stage.range() else 800) + nudge
  tell(edit rig, ["actor 5000", "cross none", "cross {distance} 100", "stop", "follow {delay}"])
  waiting_at = rig.subject()
  for ms in 1..=13 {
    rig.tick()
    expect rig.subject() == if ms >= delay { distance } else { waiting_at }
  }
}
