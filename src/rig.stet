// The whole simulation. It uses no clock or network, and moves on one millisecond at a time.
import ./follower { Follower }
import ./gear { Gear }
import ./lens { Lens, Ring, Steps }
import ./motor { Motor, Reckoning }
import ./optics { Distance, Setting, infinity }
import ./ramp { Millis, Timing }
import ./rangefinder { Rangefinder, Sighting }
import ./refusal { Refusal }
import ./scale { Point, Scale, Target }
import ./soft_log { SoftLog }
import ./stage { Stage }

part rig/calibration, rig/moves, rig/pulls, rig/marks

// What the focus motor is to do, beyond finishing its move.
type Plan =
  | nothing
  | then_pull(to: Steps, Timing)  // It's on its way to the start of a pull.
  | follow(Follower)

pub type Rig {
  pub readonly time: Int = 0,  // milliseconds since the start
  pub readonly lens: Lens,
  pub readonly scale: Scale,
  motors: [Motor; 3],  // in the order of Ring
  plan: Plan = :nothing,
  settling_left: Millis = 0,  // how much longer the focus ring has to rest, since it last turned
  pub readonly stage: Stage = Stage(),
  rangefinder: Rangefinder = Rangefinder(),
  pub readonly soft_log: SoftLog = SoftLog(),
}
  // Every motor is geared to the lens that's mounted now.
  claim every each in @motors {
    each.gear.travel == @lens.travel and each.gear.slack == @lens.slack
  }

  claim @scale.travel == @lens.travel and @scale.close_focus == @lens.close_focus

  // A pull that's waiting to start is still possible in its time.
  claim if @plan is :then_pull(to, timing) {
    @motors[Int(Ring.focus)].state is :calibrated(known, move)
      and to <= known.travel
      and timing.duration >= known.least_time(move.goal, to, timing.curve)
  }

  claim if @plan is :follow(_) { @motors[Int(Ring.focus)].state is :calibrated(_, _) }

  // A passer-by seems to have been in view for longer than they have only if the readings ran on
  // to them from the actor.
  claim if @rangefinder.sighting is some(seen) and not @rangefinder.was_cleared {
    @rangefinder.last_seen == seen.distance or any passer in @stage.passers {
      passer.distance == seen.distance
        and (seen.seen_for <= passer.crossing.elapsed()
          or is_beside(@rangefinder.last_seen, seen.distance))
    }
  }

  // On an empty stage there's nobody to follow, and nobody to take the next person for.
  claim if @stage.range() is none { not @has_someone() and @rangefinder == Rangefinder() }

  // A calibrated motor never drives against an end stop.
  claim every method except [mount] {
    every ring: Ring {
      if (old self).is_calibrated(ring) {
        @motor(ring).gear.stalls == (old self).motor(ring).gear.stalls
      }
    }
  }

  // The only way to change the lens is the one that cancels the calibration.
  claim every method except [mount] { @lens == old @lens }

  claim every method except [mount, tick] { @settling_left == old @settling_left }

  // An uncalibrated motor stays so, and stays still, until it's told to calibrate.
  claim every method except [mount, calibrate] {
    every ring: Ring {
      if (old self).motor(ring).state is :uncalibrated { @motor(ring) == (old self).motor(ring) }
    }
  }

  // A ring that's halted doesn't turn until the motors get an order.
  claim every method except [mount, calibrate, move, pull, pull_between, follow] {
    every ring: Ring {
      if (old self).is_halted(ring) {
        @is_halted(ring) and @motor(ring).gear == (old self).motor(ring).gear
      }
    }
  }

  // Only an order for the motors disturbs a move, a pull or following.
  claim every method except [
    mount,
    calibrate,
    move,
    pull,
    pull_between,
    follow,
    stop,
    tick,
    steer_focus,
    place_actor,
    clear_passers,
  ] { @motors == old @motors and @plan == old @plan }

  // Nothing else shifts a mark, drops a soft moment, or feeds the follower a reading.
  claim every method except [mount, mark, unmark] { identical(@scale, old @scale) }
  claim every method except [tick, start_take] { @soft_log == old @soft_log }
  claim every method except [tick] { @time == old @time }
  claim every method except [tick, place_actor, clear_passers] { @rangefinder == old @rangefinder }

  // Once nobody is crossing, it takes a `cross` to change that.
  claim every method except [cross] {
    if (old @stage).passers.is_empty() { @stage.passers.is_empty() }
  }

  // A passer-by is only given someone else's time if they begin just where the last reading was.
  claim every method except [cross] {
    if (old self).times_passers_fairly() { @times_passers_fairly() }
  }

  // Once focus has the actor, no command lets a passer-by in where they'd be taken for them.
  claim every method except [tick, steer_focus] {
    if (old self).has_actor() and @has_someone() and @stage.actor() == (old @stage).actor() {
      @has_actor()
    }
  }

// Whether the motors other than this one have been left to carry on as they were.
spec fn Rig.changed_only(self, changed: Ring, before: Rig) -> Bool {
  (changed == :focus or @plan == before.plan)
    and every ring: Ring { ring == changed or @motor(ring) == before.motor(ring) }
}

// Whether a ring has had no order since `before`. A follower may have lost its subject.
pub spec fn Rig.has_same_orders(self, ring: Ring, before: Rig) -> Bool {
  @motor(ring) == before.motor(ring) and (ring != :focus or @plan.orders() == before.plan.orders())
}

spec fn Plan.orders(self) -> Plan {
  if self is :follow(follower) {
    :follow(Follower { ..follower, has_someone: false })
  } else {
    self
  }
}

// Whether two places are within the 10 mm that the actor could cover between two readings.
spec fn is_beside(a: Distance?, b: Distance?) -> Bool {
  a is some(first) and b is some(second) and (first - second).abs() <= 10
}

// Whether the time that would count toward picking a passer-by up is all their own.
spec fn Rig.times_passers_fairly(self) -> Bool {
  @rangefinder.was_cleared or every passer in @stage.passers {
    if @rangefinder.sighting is some(seen) and seen.distance == passer.distance {
      seen.still_for <= passer.crossing.elapsed()
    }
  }
}

pub fn Rig.new() -> Rig { fresh(Lens {}) }

fn fresh(mounted: Lens) -> Rig {
  Rig {
    lens: mounted,
    scale: Scale(mounted.close_focus, mounted.travel),
    motors: motors_for(mounted),
  }
}

fn motors_for(mounted: Lens) -> [Motor; 3] {
  [motor_for(mounted, :focus), motor_for(mounted, :iris), motor_for(mounted, :zoom)]
}

fn motor_for(mounted: Lens, ring: Ring) -> Motor {
  Motor(Gear(mounted.travel, mounted.slack, mounted.resting_position(ring)))
}

pub fn Rig.motor(self, ring: Ring) -> Motor { @motors[Int(ring)] }

// Changes the lens, even if it's for one just like it.
pub fn Rig.mount(edit self, mounted: Lens) {
  claim @lens == mounted and @scale.marks.is_empty()
  claim every ring: Ring { @motor(ring).state is :uncalibrated }

  self = Rig {
    ..fresh(mounted),
    time: @time,
    stage: @stage,
    rangefinder: @rangefinder,
    soft_log: @soft_log,
  }
}

// Follows the rangefinder until focus gets another order. It starts from where focus is, and not
// from the next reading, which may be someone who is crossing just now.
pub fn Rig.follow(edit self, delay: Millis) fails Refusal {
  claim succeeds == (old self).is_calibrated(:focus)
  claim if fails { identical(self, old self) }
  claim if succeeds {
    @plan is :follow(now)
      and now.delay == delay
      and if old @plan is :follow(was) {
        now == Follower { ..was, delay }
      } else {
        not now.has_someone
      }
  }

  // The ring waits just where it is for someone to follow, unless it's following already.
  claim if old @plan is :follow(_) {
    @motor(:focus) == (old self).motor(:focus)
  } else {
    fails or is_heading_for(@motor(:focus), (old self).motor(:focus).gear.position, 0)
  }

  claim @changed_only(:focus, old self)

  if @plan is :follow(follower) {
    @plan = :follow(Follower { ..follower, delay })
  } else {
    @plan = :follow(Follower(@estimated_focus() else fail :uncalibrated, delay))
    @motors[Int(Ring.focus)].stop()
  }
}

// The distance that focus is following, if it is.
pub fn Rig.subject(self) -> Distance? {
  if @plan is :follow(follower) { follower.subject } else { none }
}

spec fn Rig.has_someone(self) -> Bool { @plan is :follow(follower) and follower.has_someone }

// Whether the actor is being followed just where they are, with nobody close enough in front to be
// taken for them.
spec fn Rig.has_actor(self) -> Bool {
  @has_someone()
    and @stage.actor() is some(actor)
    and @subject() == actor
    and @rangefinder.last_seen == actor
    and every passer in @stage.passers { passer.distance >= actor or passer.distance < actor - 10 }
}

// Whether nothing has been disturbed, except that emptying the stage leaves nobody to follow.
spec fn Rig.has_only_restaged(self, before: Rig) -> Bool {
  @motors == before.motors
    and if @stage.range() is not none {
      @plan == before.plan
        and @rangefinder.sighting == before.rangefinder.sighting
        and @rangefinder.last_seen == before.rangefinder.last_seen
    } else if before.plan is :follow(was) {
      @plan == :follow(Follower { ..was, has_someone: false })
    } else {
      @plan == before.plan
    }
}

pub fn Rig.place_actor(edit self, distance: Distance?) {
  claim @has_only_restaged(old self)
  claim if @stage.range() is not none { @rangefinder == old @rangefinder }

  @stage.place_actor(distance)
  forget_if_empty(@stage, edit @rangefinder, edit @plan)
}

// An empty stage leaves nobody to follow, and nobody to take the next person for. A command that
// empties it can't leave this to the next tick, since someone may have begun to cross by then.
fn forget_if_empty(stage: Stage, edit rangefinder: Rangefinder, edit plan: Plan) {
  if not stage.is_empty() { return }
  rangefinder = Rangefinder()
  if edit plan is :follow(follower) { follower.wait_for_someone() }
}

pub fn Rig.walk_actor(edit self, to: Distance, duration: Millis) fails Refusal {
  @stage.walk_actor(to, duration)
}

pub fn Rig.cross(edit self, distance: Distance, duration: Millis) fails Refusal {
  claim if (old self).times_passers_fairly() and @rangefinder.sighting?.distance != distance {
    @times_passers_fairly()
  }

  @stage.cross(distance, duration)
}

// Takes every passer-by off at once.
pub fn Rig.clear_passers(edit self) {
  claim @stage.passers.is_empty() and @stage.actor() == (old @stage).actor()
  claim @has_only_restaged(old self) and @awaits_a_newcomer()

  @stage.clear_passers()
  @rangefinder.note_clearing()
  forget_if_empty(@stage, edit @rangefinder, edit @plan)
}

// Whether a passer-by in the next reading can't be anyone who has been read before.
spec fn Rig.awaits_a_newcomer(self) -> Bool {
  @rangefinder.was_cleared or @rangefinder.sighting is none
}

// Lets one millisecond pass.
pub fn Rig.tick(edit self) {
  claim @time == old @time + 1

  // Calibration
  claim calibrations_finish(old self, self)
  claim calibrations_put_rings_back(old self, self)

  // Moves
  claim moves_keep_to_their_curves(old self, self)
  claim rings_never_turn_back(old self, self)

  // Pulls
  claim no_plan_begins_by_itself(old self, self)
  claim pulls_count_down(old self, self)
  claim second_leg_starts_on_time(old self, self)
  claim second_leg_has_its_curve(old self, self)
  claim pulls_never_arrive_early(old self, self)

  // Marks
  claim turning_focus_is_not_still(old self, self)
  claim focus_settles_in_100_ms(old self, self)

  // However the actor moves, a brief obstruction never draws focus away from them. The subject
  // stays put, or moves back toward the actor, or goes to where the actor was last seen.
  claim if old @plan is :follow(was) and is_only_briefly_blocked(@stage, was.delay) {
    @subject() is some(now)
      and (now == was.subject
        or was.subject < now <= (@stage.actor() else infinity)
        or is_beside(@rangefinder.last_seen, now))
  }

  // Focus has the actor once it follows a reading of them, and while they stand still, no brief
  // passer-by takes it, at any distance.
  claim if @has_someone() and @subject() == @stage.actor() and @stage.range() == @stage.actor() {
    @has_actor()
  }

  claim if (old self).has_actor()
      and old @plan is :follow(was)
      and is_only_briefly_blocked(@stage, was.delay)
      and @stage.actor() == was.subject {
    @has_actor()
  }

  // The subject holds for an actor who went away unseen and is back in the same place too, unless
  // that's within 10 mm behind a passer-by.
  claim if old @plan is :follow(was)
      and is_only_briefly_blocked(@stage, was.delay)
      and @stage.actor() == was.subject
      and old @rangefinder.last_seen == was.subject
      and (@stage.range() == was.subject or not is_beside(@stage.range(), was.subject)) {
    @subject() == was.subject and @rangefinder.last_seen == was.subject
  }

  // With nobody to follow, the subject stays as it was.
  claim if not @has_someone() { @subject() == (old self).subject() }

  // Once the stage has been empty, no brief passer-by is picked up before the actor is seen.
  claim if old @plan is :follow(was)
      and not was.has_someone
      and @rangefinder.last_seen is none
      and is_only_briefly_blocked(@stage, was.delay) {
    not @has_someone()
  }

  // Wherever the actor has walked, a brief passer-by isn't picked up unless they've taken someone's
  // place in this very millisecond.
  claim if (old self).times_passers_fairly()
      and old @plan is :follow(was)
      and not was.has_someone
      and @stage.range() != @stage.actor()
      and is_only_briefly_blocked(@stage, was.delay)
      and @stage.range() is some(reading)
      and not has_stepped(old @rangefinder.sighting, reading) {
    not @has_someone()
  }

  // Whoever crosses after `cross none` is someone new, wherever the last reading was.
  claim if (old self).awaits_a_newcomer() and @is_reading_a_passer() {
    @rangefinder.sighting is some(seen)
      and seen.seen_for == 1
      and seen.still_for == 1
      and not seen.has_moved
  }

  // While the subject is in view, the ring closes on their position, and then stays put.
  claim if @has_someone() and @subject() is some(subject) and @stage.range() == subject {
    @motor(:focus).state is :calibrated(_, move)
      and move.goal == @scale.position_for(subject)
      and @motor(:focus).gear.has_closed_on(move.goal, (old self).motor(:focus).gear)
  }

  // With nobody to follow, or the subject hidden, nothing gives the ring anywhere new to go.
  claim if @subject() is some(subject)
      and (not @has_someone() or @stage.range() != subject)
      and (old self).motor(:focus).state is :calibrated(_, was) {
    is_heading_for(@motor(:focus), was.goal, max(was.ramp.time_left - 1, 0))
  }

  // While someone is being followed, an actor in view is followed at once if they're no nearer than
  // the subject, or if they've just been seen to move and are within the follower's reach. With
  // nobody to follow, it's enough that they move. Just after `cross none`, one who's exactly where
  // a passer-by is can't be seen to move, since that passer-by is someone new.
  claim if old @plan is :follow(was) and @stage.actor() is some(actor) and @stage.range() == actor {
    if (was.has_someone and actor >= was.subject)
        or (has_stepped(old @rangefinder.sighting, actor)
          and not (old @rangefinder.was_cleared and @is_reading_a_passer())
          and (not was.has_someone or actor >= was.reach - 10)) {
      @has_someone() and @subject() == actor
    }
  }

  // Only an empty stage leaves nobody to follow.
  claim if (old self).has_someone() and @stage.range() is not none { @has_someone() }

  // Once they've been followed, an actor who keeps to 10 m/s never leaves that reach.
  claim if old @plan is :follow(was) {
    @plan is :follow(now)
      and now.delay == was.delay
      and if @stage.actor() is some(actor) and actor >= was.reach - 10 { actor >= now.reach }
  }

  claim @rangefinder.last_seen
    == if @stage.range() == @stage.actor() { @stage.actor() } else { old @rangefinder.last_seen }
  claim @rangefinder.sighting?.distance == @stage.range()

  // Every millisecond that ends with the actor soft is counted, and no other.
  claim @soft_log.total_ms == old @soft_log.total_ms + if @is_soft() { 1 } else { 0 }

  @time += 1
  @stage.tick()
  forget_if_empty(@stage, edit @rangefinder, edit @plan)
  @rangefinder.take_reading(@stage)
  @steer_focus()
  before = @motor(:focus).gear.position
  for edit each in @motors { each.tick() }
  has_turned = @motor(:focus).gear.position != before
  @settling_left = if has_turned { settling_ms } else { max(@settling_left - 1, 0) }
  if @is_soft() { @soft_log.record(@time) }
}

spec fn has_stepped(last: Sighting?, to: Distance) -> Bool {
  last?.distance != to and is_beside(last?.distance, to)
}

spec fn Rig.is_reading_a_passer(self) -> Bool {
  any passer in @stage.passers { @stage.range() == passer.distance }
}

// Whether any passer-by whom the rangefinder is reading has been there for less than the delay.
spec fn is_only_briefly_blocked(stage: Stage, delay: Millis) -> Bool {
  every passer in stage.passers {
    if stage.range() == passer.distance { passer.crossing.elapsed() < delay }
  }
}

spec fn after_seeing(follower: Follower, sighting: Sighting?) -> Follower {
  var next = follower
  if sighting is some(seen) { next.see(seen) }
  next
}

fn Rig.steer_focus(edit self) {
  claim if old @plan is :then_pull(to, timing) {
    if (old self).motor(:focus).is_moving() {
      @plan == old @plan and @motor(:focus) == (old self).motor(:focus)
    } else {
      @plan is :nothing and is_setting_out(@motor(:focus), to, timing)
    }
  }

  claim @changed_only(:focus, old self) and @motor(:focus).gear == (old self).motor(:focus).gear
  claim if old @plan is :follow(was) { @plan == :follow(after_seeing(was, @rangefinder.sighting)) }
  claim if @plan is :follow(follower) {
    if follower.has_someone and @rangefinder.sighting?.distance == follower.subject {
      @motor(:focus).state is :calibrated(_, move)
        and move.goal == @scale.position_for(follower.subject)
        and move.is_hurried(@motor(:focus).gear)
    } else {
      @motor(:focus) == (old self).motor(:focus)
    }
  }

  match @plan {
    :nothing => {}
    :then_pull(to, timing) => if not @motor(:focus).is_moving() {
      @plan = :nothing
      @motors[Int(Ring.focus)].move_to(to, timing.duration, timing.curve)
    }
    :follow(follower) => if @rangefinder.sighting is some(seen) {
      var next = follower
      next.see(seen)
      @plan = :follow(next)

      // Only a reading of someone who's followed turns the ring. Before the first one, the subject
      // is just an estimate, whose position may not be quite where the ring is.
      if next.has_someone and seen.distance == next.subject {
        @motors[Int(Ring.focus)].move_to(@scale.position_for(next.subject))
      }
    }
  }
}

// How the lens is really set, whatever the motors believe.
pub fn Rig.setting(self) -> Setting {
  @lens.setting(
    @motor(:focus).gear.position,
    @motor(:iris).gear.position,
    @motor(:zoom).gear.position,
  )
}

// Whether the actor is outside the depth of field, even if someone is hiding them.
pub fn Rig.is_soft(self) -> Bool {
  claim result == (@stage.actor() is some(actor) and not @setting().is_sharp(actor))

  @stage.actor() is some(distance) and not @setting().depth_of_field().has(distance)
}

pub fn Rig.start_take(edit self) { @soft_log = SoftLog() }
