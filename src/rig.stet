// The whole simulation. It uses no clock or network, and moves on one millisecond at a time.
// Each part in rig/ has one job's commands and claims.
import ./follower { Follower }
import ./gear { Gear }
import ./lens { Lens, Ring, Steps }
import ./motor { Motor, Reckoning }
import ./optics { Distance, Setting, infinity }
import ./ramp { Millis, Timing }
import ./rangefinder { Rangefinder, Sighting }
import ./refusal { Refusal }
import ./scale { Point, Scale, Target }
import ./soft_log { SoftLog }
import ./stage { Stage }

part rig/calibration, rig/moves, rig/pulls, rig/marks, rig/scene, rig/following, rig/softness

// What the focus motor is to do, beyond finishing its move.
type Plan =
  | nothing
  | then_pull(to: Steps, Timing)  // It's on its way to the start of a pull.
  | follow(Follower)

pub type Rig {
  pub readonly time: Int = 0,  // milliseconds since the start
  pub readonly lens: Lens,
  pub readonly scale: Scale,
  motors: [Motor; 3],  // in the order of Ring
  plan: Plan = :nothing,
  settling_left: Millis = 0,  // how much longer the focus ring has to rest, since it last turned
  pub readonly stage: Stage = Stage(),
  rangefinder: Rangefinder = Rangefinder(),
  pub readonly soft_log: SoftLog = SoftLog(),
}
  // Every motor is geared to the lens that's mounted now.
  claim every each in @motors {
    each.gear.travel == @lens.travel and each.gear.slack == @lens.slack
  }

  claim @scale.travel == @lens.travel and @scale.close_focus == @lens.close_focus

  // A pull that's waiting to start is still possible in its time.
  claim if @plan is :then_pull(to, timing) {
    @motors[Int(Ring.focus)].state is :calibrated(known, move)
      and to <= known.travel
      and timing.duration >= known.least_time(move.goal, to, timing.curve)
  }

  claim if @plan is :follow(_) { @motors[Int(Ring.focus)].state is :calibrated(_, _) }

  // A passer-by seems to have been in view for longer than they have only if the readings ran on
  // to them from the actor.
  claim if @rangefinder.sighting is some(seen) and not @rangefinder.was_cleared {
    @rangefinder.last_seen == seen.distance or any passer in @stage.passers {
      passer.distance == seen.distance
        and (seen.seen_for <= passer.crossing.elapsed()
          or is_beside(@rangefinder.last_seen, seen.distance))
    }
  }

  // On an empty stage there's nobody to follow, and nobody to take the next person for.
  claim if @stage.range() is none { not @has_someone() and @rangefinder == Rangefinder() }

  // A calibrated motor never drives against an end stop.
  claim every method except [mount] {
    every ring: Ring {
      if (old self).is_calibrated(ring) {
        @motor(ring).gear.stalls == (old self).motor(ring).gear.stalls
      }
    }
  }

  // The only way to change the lens is the one that cancels the calibration.
  claim every method except [mount] { @lens == old @lens }

  claim every method except [mount, tick] { @settling_left == old @settling_left }

  // An uncalibrated motor stays so, and stays still, until it's told to calibrate.
  claim every method except [mount, calibrate] {
    every ring: Ring {
      if (old self).motor(ring).state is :uncalibrated { @motor(ring) == (old self).motor(ring) }
    }
  }

  // A ring that's halted doesn't turn until the motors get an order.
  claim every method except [mount, calibrate, move, pull, pull_between, follow] {
    every ring: Ring {
      if (old self).is_halted(ring) {
        @is_halted(ring) and @motor(ring).gear == (old self).motor(ring).gear
      }
    }
  }

  // Only an order for the motors disturbs a move, a pull or following.
  claim every method except [
    mount,
    calibrate,
    move,
    pull,
    pull_between,
    follow,
    stop,
    tick,
    steer_focus,
    place_actor,
    clear_passers,
  ] { @motors == old @motors and @plan == old @plan }

  // Nothing else shifts a mark, drops a soft moment, or feeds the follower a reading.
  claim every method except [mount, mark, unmark] { identical(@scale, old @scale) }
  claim every method except [tick, start_take] { @soft_log == old @soft_log }
  claim every method except [tick] { @time == old @time }
  claim every method except [tick, place_actor, clear_passers] { @rangefinder == old @rangefinder }

  // Once nobody is crossing, it takes a `cross` to change that.
  claim every method except [cross] {
    if (old @stage).passers.is_empty() { @stage.passers.is_empty() }
  }

  // A passer-by is only given someone else's time if they begin just where the last reading was.
  claim every method except [cross] {
    if (old self).times_passers_fairly() { @times_passers_fairly() }
  }

  // Once focus has the actor, no command lets a passer-by in where they'd be taken for them.
  claim every method except [tick, steer_focus] {
    if (old self).has_actor() and @has_someone() and @stage.actor() == (old @stage).actor() {
      @has_actor()
    }
  }

// Whether the motors other than this one have been left to carry on as they were.
spec fn Rig.changed_only(self, changed: Ring, before: Rig) -> Bool {
  (changed == :focus or @plan == before.plan)
    and every ring: Ring { ring == changed or @motor(ring) == before.motor(ring) }
}

// Whether a ring has had no order since `before`. A follower may have lost its subject.
pub spec fn Rig.has_same_orders(self, ring: Ring, before: Rig) -> Bool {
  @motor(ring) == before.motor(ring) and (ring != :focus or @plan.orders() == before.plan.orders())
}

spec fn Plan.orders(self) -> Plan {
  if self is :follow(follower) {
    :follow(Follower { ..follower, has_someone: false })
  } else {
    self
  }
}

pub fn Rig.new() -> Rig { fresh(Lens {}) }

fn fresh(mounted: Lens) -> Rig {
  Rig {
    lens: mounted,
    scale: Scale(mounted.close_focus, mounted.travel),
    motors: motors_for(mounted),
  }
}

fn motors_for(mounted: Lens) -> [Motor; 3] {
  [motor_for(mounted, :focus), motor_for(mounted, :iris), motor_for(mounted, :zoom)]
}

fn motor_for(mounted: Lens, ring: Ring) -> Motor {
  Motor(Gear(mounted.travel, mounted.slack, mounted.resting_position(ring)))
}

pub fn Rig.motor(self, ring: Ring) -> Motor { @motors[Int(ring)] }

// Changes the lens, even if it's for one just like it.
pub fn Rig.mount(edit self, mounted: Lens) {
  claim @lens == mounted and @scale.marks.is_empty()
  claim every ring: Ring { @motor(ring).state is :uncalibrated }

  self = Rig {
    ..fresh(mounted),
    time: @time,
    stage: @stage,
    rangefinder: @rangefinder,
    soft_log: @soft_log,
  }
}

// Lets one millisecond pass. Each claim's wording is in the part that its heading names.
pub fn Rig.tick(edit self) {
  claim @time == old @time + 1

  // Calibration
  claim calibrations_finish(old self, self)
  claim calibrations_put_rings_back(old self, self)

  // Moves
  claim moves_keep_to_their_curves(old self, self)
  claim rings_never_turn_back(old self, self)

  // Pulls
  claim no_plan_begins_by_itself(old self, self)
  claim pulls_count_down(old self, self)
  claim second_leg_starts_on_time(old self, self)
  claim second_leg_has_its_curve(old self, self)
  claim pulls_never_arrive_early(old self, self)

  // Marks
  claim turning_focus_is_not_still(old self, self)
  claim focus_settles_in_100_ms(old self, self)

  // The scene
  claim @rangefinder.sighting?.distance == @stage.range()
  claim newcomers_start_afresh(old self, self)
  claim last_seen_keeps_up(old self, self)

  // Following: picking someone up
  claim only_an_empty_stage_leaves_nobody(old self, self)
  claim subject_waits_for_someone(old self, self)
  claim brief_passers_never_precede_the_actor(old self, self)
  claim brief_passers_are_not_picked_up(old self, self)

  // Following: keeping up with the actor
  claim actor_in_view_is_followed(old self, self)
  claim actor_stays_within_reach(old self, self)
  claim ring_closes_on_the_subject(old self, self)
  claim ring_waits_for_the_subject(old self, self)

  // Following: ignoring passers-by
  claim brief_passers_never_draw_focus_away(old self, self)
  claim following_the_actor_secures_them(self)
  claim standing_actor_keeps_focus(old self, self)
  claim returning_actor_keeps_focus(old self, self)

  // Softness
  claim soft_time_is_counted(old self, self)

  @time += 1
  @stage.tick()
  forget_if_empty(@stage, edit @rangefinder, edit @plan)
  @rangefinder.take_reading(@stage)
  @steer_focus()
  before = @motor(:focus).gear.position
  for edit each in @motors { each.tick() }
  has_turned = @motor(:focus).gear.position != before
  @settling_left = if has_turned { settling_ms } else { max(@settling_left - 1, 0) }
  if @is_soft() { @soft_log.record(@time) }
}

fn Rig.steer_focus(edit self) {
  claim if old @plan is :then_pull(to, timing) {
    if (old self).motor(:focus).is_moving() {
      @plan == old @plan and @motor(:focus) == (old self).motor(:focus)
    } else {
      @plan is :nothing and is_setting_out(@motor(:focus), to, timing)
    }
  }

  claim @changed_only(:focus, old self) and @motor(:focus).gear == (old self).motor(:focus).gear
  claim if old @plan is :follow(was) { @plan == :follow(after_seeing(was, @rangefinder.sighting)) }
  claim if @plan is :follow(follower) {
    if follower.has_someone and @rangefinder.sighting?.distance == follower.subject {
      @motor(:focus).state is :calibrated(_, move)
        and move.goal == @scale.position_for(follower.subject)
        and move.is_hurried(@motor(:focus).gear)
    } else {
      @motor(:focus) == (old self).motor(:focus)
    }
  }

  match @plan {
    :nothing => {}
    :then_pull(to, timing) => if not @motor(:focus).is_moving() {
      @plan = :nothing
      @motors[Int(Ring.focus)].move_to(to, timing.duration, timing.curve)
    }
    :follow(follower) => if @rangefinder.sighting is some(seen) {
      var next = follower
      next.see(seen)
      @plan = :follow(next)

      // Only a reading of someone who's followed turns the ring. Before the first one, the subject
      // is just an estimate, whose position may not be quite where the ring is.
      if next.has_someone and seen.distance == next.subject {
        @motors[Int(Ring.focus)].move_to(@scale.position_for(next.subject))
      }
    }
  }
}
