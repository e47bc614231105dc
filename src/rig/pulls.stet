// Pulling focus to a mark or a distance, in one leg or two.
part of rig

// Pulls focus from wherever it is now.
pub fn Rig.pull(edit self, to: Target, timing: Timing?) fails Refusal {
  claim if fails { identical(self, old self) }
  claim succeeds
    == ((old self).is_calibrated(:focus)
      and @scale.locate(to) returns end
      and is_long_enough(timing, @lens, (old self).motor(:focus).gear.position, end))

  claim if succeeds {
    @plan is :nothing and is_setting_out(@motor(:focus), @scale.locate(to), timing)
  }

  claim @changed_only(:focus, old self)

  _ = @reckoning(:focus)  // This is the refusal to give first, since it's why marks are missing.
  @move(:focus, @scale.locate(to), timing)
}

// Goes to `from` as fast as it can, and only then starts the timed pull.
pub fn Rig.pull_between(edit self, from: Target, to: Target, timing: Timing) fails Refusal {
  claim if fails { identical(self, old self) }
  claim succeeds
    == ((old self).is_calibrated(:focus)
      and @scale.locate(from) returns first
      and @scale.locate(to) returns last
      and is_long_enough(timing, @lens, first, last))

  claim if succeeds {
    is_setting_out(@motor(:focus), @scale.locate(from), none)
      and @plan == :then_pull(@scale.locate(to), timing)
  }

  claim @changed_only(:focus, old self)

  known = @reckoning(:focus)
  start = @scale.locate(from)
  end = @scale.locate(to)
  check_time(known, start, end, timing)
  @move(:focus, start, none)
  @plan = :then_pull(end, timing)
}

// How many milliseconds are left of the focus motor's move or pull.
pub fn Rig.focus_eta(self) -> Int {
  claim if @destination() is some(end) and result == 0 { @motor(:focus).gear.position == end }

  :calibrated(_, move) = @motor(:focus).state else return 0
  move.ramp.time_left + if @plan is :then_pull(_, timing) { timing.duration } else { 0 }
}

// Where focus will come to rest, unless it's following or uncalibrated.
spec fn Rig.destination(self) -> Steps? {
  :calibrated(_, move) = @motor(:focus).state else return none
  match @plan {
    :nothing => move.goal
    :then_pull(to, _) => to
    :follow(_) => none
  }
}

// What Rig.tick claims of each millisecond.

// It takes an order to begin a second leg, or following.
spec fn no_plan_begins_by_itself(before: Rig, after: Rig) -> Bool {
  if before.plan is :nothing { after.plan is :nothing }
}

// A pull keeps its destination and counts down to it, with no millisecond lost or gained between
// its legs.
spec fn pulls_count_down(before: Rig, after: Rig) -> Bool {
  if before.destination() is some(end) {
    after.destination() == end and after.focus_eta() == max(before.focus_eta() - 1, 0)
  }
}

// The second leg starts with the ring at the end of the first, and with all of its set time left.
spec fn second_leg_starts_on_time(before: Rig, after: Rig) -> Bool {
  if before.plan is :then_pull(_, timing) and before.motor(:focus).state is :calibrated(_, first) {
    if before.focus_eta() == timing.duration {
      before.motor(:focus).gear.position == first.goal and after.plan is :nothing
    } else {
      after.plan == before.plan
    }
  }
}

// The second leg has the curve that was asked for, over all of its way and its time.
spec fn second_leg_has_its_curve(before: Rig, after: Rig) -> Bool {
  if before.plan is :then_pull(to, timing) and after.plan is :nothing {
    after.motor(:focus).state is :calibrated(_, leg)
      and leg.curve == timing.curve
      and leg.length == (to - before.motor(:focus).gear.position).abs()
      and leg.ramp.duration == timing.duration
  }
}

// On the last leg, the ring doesn't arrive early.
spec fn pulls_never_arrive_early(before: Rig, after: Rig) -> Bool {
  if before.destination() is some(end) and after.plan is :nothing and after.focus_eta() > 0 {
    after.motor(:focus).gear.position != end or before.motor(:focus).gear.position == end
  }
}
