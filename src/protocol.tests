import ./helpers { outcome, pass, tell }
import ./lens { Lens, Ring }
import ./optics { Distance }

type Few = Int where 0 <= it <= 3
type Short = Int where 0 <= it <= 200

type Order =
  | mount(travel: Short, slack: Short)
  | calibrate(Ring)
  | move(Ring, position: Short, time: Short)
  | mark(Few, Distance?)
  | pull(Few)
  | pull_between(Few, Distance, time: Short)
  | follow(delay: Short)
  | actor(Distance, time: Short?)
  | cross(Distance, time: Short)
  | stop

fn Order.line(self) -> Text {
  match self {
    :mount(travel, slack) => "mount travel={travel} slack={slack}"
    :calibrate(ring) => "calibrate {ring.name}"
    :move(ring, position, time) => "move {ring.name} {position} {time}"
    :mark(name, distance) => "mark m{name} {optional(distance)}"
    :pull(name) => "pull m{name}"
    :pull_between(name, distance, time) => "pull m{name} {distance} {time}"
    :follow(delay) => "follow {delay}"
    :actor(distance, time) => "actor {distance} {optional(time)}"
    :cross(distance, time) => "cross {distance} {time}"
    :stop => "stop"
  }
}

fn optional(value: Int?) -> Text { value.map(n => "{n}") else "" }

test "in any session, a refusal changes nothing and a calibrated motor never stalls" (
  orders: List<(Order, Short)>,
) {
  var rig = Rig()
  tell(edit rig, ["mount travel=150 slack=25", "calibrate"])
  pass(edit rig, 100)
  for (order, pause) in orders {
    before = copy rig
    if outcome(edit rig, order.line()) != "ok" { expect rig == before }

    ordered = copy rig
    pass(edit rig, pause)
    for ring in Ring.all {
      if ordered.motor(ring).reckoning() is none { continue }
      expect rig.motor(ring).gear.stalls == ordered.motor(ring).gear.stalls
    }
  }
}

// The lens's curves use floats, so their range is checked at run time and not proved.
test "any lens that can be mounted has a setting all along its travel" (lens: Lens, steps: Short) {
  if not lens.is_possible() { return }
  low = lens.setting(0, 0, 0)
  high = lens.setting(lens.travel, lens.travel, lens.travel)
  expect (low.focus, low.focal_length, low.aperture)
    == (lens.close_focus, lens.shortest, lens.widest)
  expect (high.focus, high.focal_length, high.aperture) == (1_000_000, lens.longest, lens.narrowest)

  position = lens.travel * steps / 200
  expect low.focus <= lens.setting(position, position, position).focus
}

test "any datagram gets one line or nothing" (start: Few, rest: List<u8>) {
  var rig = Rig(), history = Senders<Int>()
  datagram = concat([["", "1 ", "mount focal=", "pull "][start], rest])
  if answer(edit rig, edit history, 1, datagram) is some(text) {
    expect text.ends_with("\n") and text.count("\n") == 1
  }
}
