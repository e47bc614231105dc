// A motor and its controller. The controller learns about its gear only from the load on each
// step. It's just the claims that look at the gear itself.
import ./gear { Direction, Gear }
import ./lens { Steps }
import ./ramp { Curve, Millis, Ramp, keeps_to, share_done }

pub const steps_per_ms = 10

// What a calibrated motor believes. From then on it counts its steps, and doesn't feel its way.
pub data Reckoning { travel: Steps, slack: Steps, position: Steps, play: Steps }

// The motor's latest move. `length` is how far the ring had to go when it began.
pub data Move {
  goal: Steps,
  length: Steps,
  ramp: Ramp,
  curve: Curve,
  is_going_home: Bool = false,  // It's the last part of a calibration.
}

// `home` is where the ring was when calibration began, and where it's put back.
pub type State =
  | uncalibrated
  | finding_low_stop(home: Steps)
  | finding_high_stop(home: Steps, slack: Steps, travel: Steps)
  | calibrated(Reckoning, Move)

pub type Motor { pub readonly gear: Gear, pub readonly state: State = :uncalibrated }
  // What the controller has measured and counted is true of the hardware.
  claim is_true_of(@state, @gear)

  // There's always time enough for what's left of a move, slack included.
  claim if @state is :calibrated(known, move) {
    at_top_speed(move.length, move.curve) <= steps_per_ms * move.ramp.duration
      and known.steps_to(move.goal) <= steps_per_ms * move.ramp.time_left
  }

  // The ring is really on its goal when the time is up, from either direction, and not before.
  claim if @state is :calibrated(_, move) {
    (@gear.position == move.goal) == (move.ramp.time_left == 0 or move.length == 0)
  }

  // It's never ahead of its curve.
  claim if @state is :calibrated(_, move) { (move.goal - @gear.position).abs() >= move.way_left() }

  // A calibrated motor never drives against an end stop.
  claim every method {
    if old @state is :calibrated(_, _) { @gear.stalls == old @gear.stalls }
  }

spec fn is_true_of(state: State, gear: Gear) -> Bool {
  match state {
    :uncalibrated => true
    :finding_low_stop(home) => home + gear.position <= gear.travel
    :finding_high_stop(home, slack, travel) => home <= gear.travel
      and slack == gear.play
      and travel == gear.position
      and (travel == 0 or slack == gear.slack)
    :calibrated(known, move) => known.travel == gear.travel
      and known.slack == gear.slack
      and known.position == gear.position
      and known.play == gear.play
      and move.goal <= gear.travel
  }
}

// Whether this move is just starting, and has only the time that it needs at full speed.
pub spec fn Move.is_hurried(self, gear: Gear) -> Bool {
  @curve is :even
    and @length == (@goal - gear.position).abs()
    and @ramp.time_left == @ramp.duration
    and @ramp.duration == gear.steps_to(@goal).ceil_div(10)
}

// How far from its goal the move's curve has the ring by now.
spec fn Move.way_left(self) -> Int {
  @length - share_done(@length, @curve, @ramp.elapsed(), @ramp.duration)
}

// Whether a move has come on by one millisecond since `before`. The ring has then gone as far as 10
// steps allow, slack first, but not beyond its curve. If it was on its curve, it still is.
pub spec fn Motor.has_followed_curve(self, before: Motor) -> Bool {
  :calibrated(_, was) = before.state else return true
  @state is :calibrated(_, now)
    and now.goal == was.goal
    and now.length == was.length
    and now.curve == was.curve
    and now.ramp.duration == was.ramp.duration
    and now.ramp.time_left == max(was.ramp.time_left - 1, 0)
    and @gear.steps_to(now.goal) == max(before.gear.steps_to(now.goal) - 10, now.way_left())
    and (before.gear.steps_to(now.goal) != was.way_left()
      or @gear.steps_to(now.goal) == now.way_left())
}

// How many steps are left until a calibration has touched both stops.
pub spec fn Motor.steps_to_calibrate(self) -> Int {
  match @state {
    :finding_low_stop(_) => @gear.play + @gear.position + 1 + @gear.slack + @gear.travel + 1
    :finding_high_stop(_, _, _) => @gear.slack - @gear.play + @gear.travel - @gear.position + 1
    :uncalibrated | :calibrated(_, _) => 0
  }
}

// Whether a calibration has come on by this many steps since `before`, or has finished in them.
pub spec fn Motor.has_searched(self, steps: Int, before: Motor) -> Bool {
  @steps_to_calibrate() == max(before.steps_to_calibrate() - steps, 0)
    and (@state is :uncalibrated) == (before.state is :uncalibrated)
}

// Where a calibration will leave the ring, whether it's under way or is ordered now.
pub spec fn Motor.home(self) -> Int {
  match @state {
    :finding_low_stop(turned) => @gear.position + turned
    :finding_high_stop(home, _, _) => home
    :calibrated(_, move) if move.is_going_home and move.ramp.time_left > 0 => move.goal
    :uncalibrated | :calibrated(_, _) => @gear.position
  }
}

pub fn Motor.new(gear: Gear) -> Motor { Motor { gear } }

// Returns none unless the motor is calibrated.
pub fn Motor.reckoning(self) -> Reckoning? {
  if @state is :calibrated(known, _) { known } else { none }
}

pub fn Motor.is_moving(self) -> Bool {
  match @state {
    :uncalibrated => false
    :finding_low_stop(_) | :finding_high_stop(_, _, _) => true
    :calibrated(_, move) => move.ramp.time_left > 0
  }
}

// Whether it's looking for the end stops, or is putting the ring back afterward.
pub fn Motor.is_calibrating(self) -> Bool {
  if @state is :calibrated(_, move) { move.is_going_home and @is_moving() } else { @is_moving() }
}

// Starts to look for the end stops, and forgets any earlier calibration. One that's under way just
// carries on, since only it knows where the ring belongs.
pub fn Motor.calibrate(edit self) {
  if not @is_calibrating() { @state = :finding_low_stop(0) }
}

// Starts a move in place of any other. If `duration` is too short, it goes as fast as its curve
// allows.
pub fn Motor.move_to(edit self, goal: Steps, duration: Millis = 0, curve: Curve = :even) {
  proved require @state is :calibrated(known, _) and goal <= known.travel
  claim @state is :calibrated(_, move) and move.goal == goal and move.curve == curve
  claim if old @state is :calibrated(known, _)
      and duration >= known.least_time(known.position, goal, curve) {
    @state is :calibrated(_, move) and move.ramp.time_left == duration
  }

  claim if duration == 0 and curve is :even {
    @state is :calibrated(_, move) and move.is_hurried(@gear)
  }

  :calibrated(known, _) = @state else never
  @state = :calibrated(known, known.plan(goal, duration, curve))
}

// Halts the motor where it is. A calibration that hasn't finished is abandoned.
pub fn Motor.stop(edit self) {
  @state = match @state {
    :calibrated(known, _) => :calibrated(known, known.plan(known.position, 0, :even))
    :uncalibrated | :finding_low_stop(_) | :finding_high_stop(_, _, _) => :uncalibrated
  }
}

// Lets one millisecond pass.
pub fn Motor.tick(edit self) {
  claim @has_followed_curve(old self)
  claim @has_searched(10, old self)
  claim if (old self).is_calibrating() { @home() == (old self).home() }
  claim if old @state is :uncalibrated { self == old self }
  claim if not (old self).is_moving() { @gear == old @gear }
  claim if old @state is :calibrated(_, was) { @gear.has_kept_course(was.goal, old @gear) }

  // A hurried move makes headway at once, so one that's renewed each millisecond gets there too.
  claim if old @state is :calibrated(_, was) and was.is_hurried(old @gear) {
    @gear.has_closed_on(was.goal, old @gear)
  }

  match @state {
    :uncalibrated => {}
    :finding_low_stop(_) | :finding_high_stop(_, _, _) => for step in 0..steps_per_ms {
      invariant @has_searched(step, old self) and @home() == (old self).home()

      @feel_for_stops()
    }
    :calibrated(known, move) => @state = drive(edit @gear, known, move)
  }
}

fn Motor.feel_for_stops(edit self) {
  claim @has_searched(1, old self)
  claim @home() == (old self).home()

  match @state {
    :finding_low_stop(home) => match @gear.step(:down) {
      :free => {}
      :turning => @state = :finding_low_stop(home + 1)
      :stalled => @state = :finding_high_stop(home, 0, 0)
    }

    // Coming off the low stop, the gear crosses all of its slack, and then all of the travel.
    :finding_high_stop(home, slack, travel) => match @gear.step(:up) {
      :free => @state = :finding_high_stop(home, slack + 1, travel)
      :turning => @state = :finding_high_stop(home, slack, travel + 1)
      :stalled => {
        known = Reckoning { travel, slack, position: travel, play: slack }
        @state = :calibrated(known, Move { ..known.plan(home, 0, :even), is_going_home: true })
      }
    }
    :uncalibrated | :calibrated(_, _) => {}
  }
}

// Runs one millisecond of a move. The ramp holds back only the ring's own steps, so the slack is
// taken up first, at full speed, and a slow pull doesn't begin with a pause.
fn drive(edit gear: Gear, take known: Reckoning, take move: Move) -> State {
  proved require move.goal <= known.travel
  proved require at_top_speed(move.length, move.curve) <= steps_per_ms * move.ramp.duration

  if move.ramp.time_left > 0 {
    proof keeps_to(steps_per_ms, move.length, move.curve, move.ramp.elapsed(), move.ramp.duration)
  }

  move.ramp.tick()
  held_back = move.ramp.share_left(u32(move.length), move.curve)
  for _ in 0..steps_per_ms {
    if known.steps_to(move.goal) <= held_back { break }
    direction: Direction = if known.position < move.goal { :up } else { :down }
    _ = gear.step(direction)
    known.count_step(direction)
  }

  :calibrated(known, move)
}

fn Reckoning.count_step(edit self, direction: Direction) {
  proved require if direction is :up { @position < @travel } else { @position > 0 }

  match direction {
    :up => if @play < @slack { @play += 1 } else { @position += 1 }
    :down => if @play > 0 { @play -= 1 } else { @position -= 1 }
  }
}

// How many steps the motor has to take to put the ring on `goal`, counting the slack in its way.
fn Reckoning.steps_to(self, goal: Steps) -> Int {
  if goal > @position { return goal - @position + @slack - @play }
  if goal < @position { @position - goal + @play } else { 0 }
}

fn Reckoning.plan(self, goal: Steps, duration: Millis, curve: Curve) -> Move {
  length = (goal - @position).abs()
  needed = max(@steps_to(goal), at_top_speed(length, curve)).ceil_div(steps_per_ms)
  Move { goal, length, ramp: Ramp(max(duration, needed)), curve }
}

// How far a ring would go if it kept the top speed of a move for all of its time.
fn at_top_speed(length: Steps, curve: Curve) -> Int {
  match curve {
    :even => length
    :eased => 2 * length
  }
}

// The shortest time in which a move can be promised. It allows for all of the slack, so that a
// pull that works in rehearsal also works when the motor last turned the other way. And the motor
// has to keep up with the steepest part of the curve, or it might fall behind and end late.
pub fn Reckoning.least_time(self, from: Steps, to: Steps, curve: Curve) -> Int {
  length = (to - from).abs()
  if length == 0 { return 0 }
  max(length + @slack, at_top_speed(length, curve)).ceil_div(steps_per_ms)
}
