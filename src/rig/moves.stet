// Turning any ring to a position, and stopping it.
part of rig

// Turns a ring to a position. With no timing, it goes as fast as it can.
pub fn Rig.move(edit self, ring: Ring, position: Int, timing: Timing?) fails Refusal {
  claim if fails { identical(self, old self) }
  claim succeeds
    == ((old self).is_calibrated(ring)
      and 0 <= position <= @lens.travel
      and is_long_enough(timing, @lens, (old self).motor(ring).gear.position, position))

  claim if succeeds { is_setting_out(@motor(ring), position, timing) }
  claim if succeeds and ring is :focus { @plan is :nothing }
  claim @changed_only(ring, old self)

  known = @reckoning(ring)
  if not (0 <= position <= known.travel) { fail :past_stop }
  check_time(known, known.position, position, timing)
  if ring is :focus { @plan = :nothing }
  @motors[Int(ring)].move_to(position, timing?.duration else 0, timing?.curve else :even)
}

fn check_time(known: Reckoning, from: Steps, to: Steps, timing: Timing?) fails Refusal {
  Timing { duration, curve } = timing else return
  if duration < known.least_time(from, to, curve) { fail :too_fast }
}

pub fn Rig.stop(edit self) {
  claim every ring: Ring {
    @is_halted(ring) and @motor(ring).gear == (old self).motor(ring).gear
  }

  @plan = :nothing
  for edit each in @motors { each.stop() }
}

// Whether a ring could turn that far in the time, at 10 steps a millisecond and with all the slack.
// An eased one reaches twice its average speed, and that has to be within the 10 too.
spec fn is_long_enough(timing: Timing?, lens: Lens, from: Int, to: Int) -> Bool {
  Timing { duration, curve } = timing else return true
  way = (to - from).abs()
  way == 0 or (10 * duration >= way + lens.slack and (curve is :even or 10 * duration >= 2 * way))
}

// Whether a motor will get to `position` after just that time, or with none, as soon as it can.
pub spec fn is_heading_for(driven: Motor, position: Int, duration: Millis?) -> Bool {
  driven.state is :calibrated(_, move)
    and move.goal == position
    and move.ramp.time_left == (duration else driven.gear.steps_to(position).ceil_div(10))
}

// Whether it's also at the very start of its curve, which is even unless the timing says otherwise.
pub spec fn is_setting_out(driven: Motor, position: Int, timing: Timing?) -> Bool {
  is_heading_for(driven, position, timing?.duration)
    and driven.state is :calibrated(_, move)
    and move.curve == (timing?.curve else :even)
    and move.length == (position - driven.gear.position).abs()
    and move.ramp.elapsed() == 0
}

// Whether a ring's motor has nothing left to do, and nothing is about to give it more.
pub spec fn Rig.is_halted(self, ring: Ring) -> Bool {
  not @motor(ring).is_moving() and (ring != :focus or @plan is :nothing)
}

// What Rig.tick claims of each millisecond.

// Left alone, a move keeps its goal, its time and its curve. So does the hurry to the start of a
// pull.
spec fn moves_keep_to_their_curves(before: Rig, after: Rig) -> Bool {
  every ring: Ring {
    if ring != :focus
        or before.plan is :nothing
        or (before.plan is :then_pull(_, _) and before.motor(ring).is_moving()) {
      after.motor(ring).has_followed_curve(before.motor(ring))
    }
  }
}

// Whatever its curve, no ring turns back from where it's being sent, or goes past it.
spec fn rings_never_turn_back(before: Rig, after: Rig) -> Bool {
  every ring: Ring {
    if before.is_calibrated(ring) {
      after.motor(ring).state is :calibrated(_, move)
        and after.motor(ring).gear.has_kept_course(move.goal, before.motor(ring).gear)
    }
  }
}
