// What the tests of the rig's parts share. Each rule's own tests are in rig/.
import ./helpers { calibrated_rig, outcome, pass }
import ./ramp { Curve }

type Few = Int where 0 <= it <= 3
type Small = Int where 0 <= it <= 200

// One command of a drawn session.
type Order =
  | mount(travel: Small, slack: Small)
  | calibrate(Ring)
  | move(Ring, position: Small, time: Small, Curve)
  | mark(Few, Distance?)
  | pull(Few)
  | pull_between(Few, Distance, time: Small, Curve)
  | follow(delay: Small)
  | actor(Distance, time: Small?)
  | cross(Distance, time: Small)
  | clear
  | stop

fn Order.line(self) -> Text {
  match self {
    :mount(travel, slack) => "mount travel={travel} slack={slack}"
    :calibrate(ring) => "calibrate {ring.name}"
    :move(ring, position, time, curve) => "move {ring.name} {position} {time} {word(curve)}"
    :mark(name, distance) => "mark m{name} {optional(distance)}"
    :pull(name) => "pull m{name}"
    :pull_between(name, distance, time, curve) => "pull m{name} {distance} {time} {word(curve)}"
    :follow(delay) => "follow {delay}"
    :actor(distance, time) => "actor {distance} {optional(time)}"
    :cross(distance, time) => "cross {distance} {time}"
    :clear => "cross none"
    :stop => "stop"
  }
}

fn word(curve: Curve) -> Str {
  if curve is :eased { "ease" } else { "" }
}

fn optional(value: Int?) -> Text { value.map(n => "{n}") else "" }

// Its lens is small enough for a session's orders to reach both stops.
fn session_rig() -> Rig { calibrated_rig("travel=150 slack=25", wait: 100) }

test "in any session, a refusal changes nothing" (orders: List<(Order, Small)>) {
  var rig = session_rig()
  for (order, pause) in orders {
    before = copy rig
    if outcome(edit rig, order.line()) != "ok" { expect rig == before }
    pass(edit rig, pause)
  }
}
