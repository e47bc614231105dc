import ./helpers { ask, outcome, pass, preset_rig, status, tell }
import ./rig { Rig }

test "the actor walks at a steady pace, and can turn back partway" {
  var rig = Rig()
  expect outcome(edit rig, "actor 2000 1000") == "no_actor"
  tell(edit rig, ["actor 4000", "actor 2000 1000"])
  pass(edit rig, 250)
  expect status(edit rig, "actor range") == "3500 3500"
  tell(edit rig, ["actor 4500 100"])
  pass(edit rig, 50)
  expect status(edit rig, "actor") == "4000"
  pass(edit rig, 500)
  expect status(edit rig, "actor") == "4500"
  tell(edit rig, ["actor none"])
  expect status(edit rig, "actor range") == "none none"
}

test "the rangefinder reads the nearest person, for just as long as they're crossing" {
  var rig = Rig()
  tell(edit rig, ["actor 4000", "cross 2000 4", "cross 1000 2", "cross 5000 9"])
  for expected in ["1000", "1000", "2000", "2000", "4000"] {
    pass(edit rig, 1)
    expect status(edit rig, "range") == expected
  }
}

test "two people can't cross in the same place, and a crowd has a limit" {
  var rig = Rig()
  tell(edit rig, ["cross 2000 100"])
  expect outcome(edit rig, "cross {each(1901, 2000, 2099)} 100") == "occupied"
  for i in 1..max_passers { tell(edit rig, ["cross {2000 + i * body_depth} 100"]) }
  expect outcome(edit rig, "cross 1000 100") == "too_many_people"
}

test "nobody can cross where the actor is now, even if they're hidden and not followed" {
  var rig = Rig()
  tell(edit rig, ["actor 4000", "actor 2000 1000", "cross 1000 900"])
  pass(edit rig, 500)
  expect outcome(edit rig, "cross {each(2901, 3000, 3099)} 100") == "occupied"
  tell(edit rig, ["cross 2900 100", "cross 3100 100", "cross 4000 100", "cross 2000 100"])
}

test "the actor may be placed or walk where someone is crossing" {
  var rig = Rig()
  tell(edit rig, ["cross 2000 900", "cross 3000 900", "actor 2000", "actor 3000 100"])
  pass(edit rig, 100)
  expect status(edit rig, "actor") == "3000"
}

test "a full stage is the refusal to give first" {
  var rig = Rig()
  tell(edit rig, ["actor 1000"])
  for i in 0..max_passers { tell(edit rig, ["cross {2000 + i * body_depth} 100"]) }
  expect outcome(edit rig, "cross {each(1000, 2000)} 100") == "too_many_people"
}

// The places are few and the times short, so that people often meet, or just miss each other.
table Place | at: Int {
  front     | 800
  by_front  | 805
  middle    | 900
  by_middle | 910
  back      | 2450
}

type Moment = Int where 0 <= it <= 12

type Event =
  | crosses(Place, time: Moment)
  | lingers(Place)
  | stands(Place)
  | walks(Place, time: Moment)
  | strolls(Place)
  | exits
  | follow(delay: Moment)
  | stop

type Events = List<(Event, Moment)> where it.size <= 12

// No crossing lasts longer than `longest`.
fn Event.line(self, longest: Int = 400_000) -> Text {
  match self {
    :crosses(place, time) => "cross {place.at} {min(time, longest)}"
    :lingers(place) => "cross {place.at} {longest}"
    :stands(place) => "actor {place.at}"
    :walks(place, time) => "actor {place.at} {time}"
    :strolls(place) => "actor {place.at} 200"
    :exits => "actor none"
    :follow(delay) => "follow {delay}"
    :stop => "stop"
  }
}

fn play(edit rig: Rig, events: Events) {
  for (event, pause) in events {
    _ = ask(edit rig, event.line())
    pass(edit rig, pause)
  }
}

test "after cross none, nobody is crossing until the next cross, and nothing else has changed" (
  earlier: Events,
  later: Events,
) {
  var rig = preset_rig()
  play(edit rig, earlier)
  kept = [ask(edit rig, "marks"), ask(edit rig, "moments")]
  expect kept[0].starts_with("{ask(edit rig, "cross none")} marks=")
  expect [ask(edit rig, "marks"), ask(edit rig, "moments")] == kept
  for step in later {
    expect rig.stage.passers.is_empty() and rig.stage.range() == rig.stage.actor()
    if step.0 is :crosses(_, _) | :lingers(_) { return }
    play(edit rig, [step])
  }
}

test "crossings that cross none cuts short end just as if their time had been up" (
  earlier: Events,
  later: Events,
) {
  var cut_short = preset_rig(), timed = preset_rig()
  play(edit cut_short, earlier)
  for (event, pause) in earlier {
    _ = ask(edit timed, event.line(longest: cut_short.time - timed.time))
    pass(edit timed, pause)
  }

  tell(edit cut_short, ["cross none"])
  for (event, pause) in later {
    for _ in 0..=pause {
      cut_short.tick()
      timed.tick()
      expect ask(edit cut_short, "status") == ask(edit timed, "status")
    }

    expect ask(edit cut_short, event.line()) == ask(edit timed, event.line())
  }
}

type Nudge = Int where -12 <= it <= 12

test "whoever crosses after cross none waits out the whole delay, whoever was there before" (
  earlier: Events,
  nudge: Nudge,
  delay: Moment,
) {
  var rig = preset_rig()
  play(edit rig, earlier)
  distance = (rig.stage.range() else 800) + nudge
  tell(edit rig, ["actor 5000", "cross none", "cross {distance} 100", "stop", "follow {delay}"])
  waiting_at = rig.subject()
  for ms in 1..=13 {
    rig.tick()
    expect rig.subject() == if ms >= delay { distance } else { waiting_at }
  }
}

test "changing the lens just after cross none doesn't make a newcomer the last passer-by" {
  var rig = preset_rig()
  tell(edit rig, ["actor 2450", "cross 800 400000"])
  pass(edit rig, 5000)
  tell(edit rig, ["cross none", "cross 800 2900", "mount focal=100", "calibrate"])
  pass(edit rig, 2000)
  tell(edit rig, ["follow 3000"])
  waiting_at = rig.subject()
  pass(edit rig, 900)
  expect rig.stage.range() == 800 and rig.subject() == waiting_at
}
