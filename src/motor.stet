// A motor and its controller. The controller learns about its gear only from the load on each
// step. It's just the claims that look at the gear itself.
import ./gear { Direction, Gear }
import ./lens { Steps }

pub const steps_per_ms = 10

// What a calibrated motor believes. From then on it counts its steps, and doesn't feel its way.
pub data Reckoning { travel: Steps, slack: Steps, position: Steps, play: Steps }

// `home` is where the ring was when calibration began, and where it's put back.
pub type State =
  | uncalibrated
  | finding_low_stop(home: Steps)
  | finding_high_stop(home: Steps, slack: Steps, travel: Steps)
  | calibrated(Reckoning, goal: Steps)

pub type Motor { pub readonly gear: Gear, pub readonly state: State = :uncalibrated }
  // What the controller has measured and counted is true of the hardware.
  claim is_true_of(@state, @gear)

  // A calibrated motor never drives against an end stop.
  claim every method {
    if old @state is :calibrated(_, _) { @gear.stalls == old @gear.stalls }
  }

spec fn is_true_of(state: State, gear: Gear) -> Bool {
  match state {
    :uncalibrated => true
    :finding_low_stop(home) => home + gear.position <= gear.travel
    :finding_high_stop(home, slack, travel) => home <= gear.travel
      and slack == gear.play
      and travel == gear.position
      and (travel == 0 or slack == gear.slack)
    :calibrated(known, goal) => known.travel == gear.travel
      and known.slack == gear.slack
      and known.position == gear.position
      and known.play == gear.play
      and goal <= gear.travel
  }
}

pub fn Motor.new(gear: Gear) -> Motor { Motor { gear } }

// Starts to look for the end stops, and forgets any earlier calibration.
pub fn Motor.calibrate(edit self) { @state = :finding_low_stop(0) }

// Lets one millisecond pass.
pub fn Motor.tick(edit self) {
  for _ in 0..steps_per_ms { @step() }
}

fn Motor.step(edit self) {
  match @state {
    :uncalibrated => {}
    :finding_low_stop(home) => match @gear.step(:down) {
      :free => {}
      :turning => @state = :finding_low_stop(home + 1)
      :stalled => @state = :finding_high_stop(home, 0, 0)
    }

    // Coming off the low stop, the gear crosses all of its slack, and then all of the travel.
    :finding_high_stop(home, slack, travel) => @state = match @gear.step(:up) {
      :free => :finding_high_stop(home, slack + 1, travel)
      :turning => :finding_high_stop(home, slack, travel + 1)
      :stalled => :calibrated(Reckoning { travel, slack, position: travel, play: slack }, home)
    }
    :calibrated(known, goal) => {
      if known.position == goal { return }
      direction: Direction = if known.position < goal { :up } else { :down }
      _ = @gear.step(direction)
      @state = :calibrated(known.after_step(direction), goal)
    }
  }
}

fn Reckoning.after_step(self, direction: Direction) -> Reckoning {
  proved require if direction is :up { @position < @travel } else { @position > 0 }

  match direction {
    :up if @play < @slack => Reckoning { ..self, play: @play + 1 }
    :down if @play > 0 => Reckoning { ..self, play: @play - 1 }
    :up => Reckoning { ..self, position: @position + 1 }
    :down => Reckoning { ..self, position: @position - 1 }
  }
}
