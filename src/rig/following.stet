// Following the rangefinder.
part of rig

// Follows the rangefinder until focus gets another order. It starts from where focus is, and not
// from the next reading, which may be someone who is crossing just now.
pub fn Rig.follow(edit self, delay: Millis) fails Refusal {
  claim succeeds == (old self).is_calibrated(:focus)
  claim if fails { identical(self, old self) }
  claim if succeeds {
    @plan is :follow(now)
      and now.delay == delay
      and if old @plan is :follow(was) {
        now == Follower { ..was, delay }
      } else {
        not now.has_someone
      }
  }

  // The ring waits just where it is for someone to follow, unless it's following already.
  claim if old @plan is :follow(_) {
    @motor(:focus) == (old self).motor(:focus)
  } else {
    fails or is_heading_for(@motor(:focus), (old self).motor(:focus).gear.position, 0)
  }

  claim @changed_only(:focus, old self)

  if @plan is :follow(follower) {
    @plan = :follow(Follower { ..follower, delay })
  } else {
    @plan = :follow(Follower(@estimated_focus() else fail :uncalibrated, delay))
    @motors[Int(Ring.focus)].stop()
  }
}

// The distance that focus is following, if it is.
pub fn Rig.subject(self) -> Distance? {
  if @plan is :follow(follower) { follower.subject } else { none }
}

spec fn Rig.has_someone(self) -> Bool { @plan is :follow(follower) and follower.has_someone }

// Whether the actor is being followed just where they are, with nobody close enough in front to be
// taken for them.
spec fn Rig.has_actor(self) -> Bool {
  @has_someone()
    and @stage.actor() is some(actor)
    and @subject() == actor
    and @rangefinder.last_seen == actor
    and every passer in @stage.passers { passer.distance >= actor or passer.distance < actor - 10 }
}

// Whether two places are within the 10 mm that the actor could cover between two readings.
spec fn is_beside(a: Distance?, b: Distance?) -> Bool {
  a is some(first) and b is some(second) and (first - second).abs() <= 10
}

spec fn has_stepped(last: Sighting?, to: Distance) -> Bool {
  last?.distance != to and is_beside(last?.distance, to)
}

// Whether any passer-by whom the rangefinder is reading has been there for less than the delay.
spec fn is_only_briefly_blocked(stage: Stage, delay: Millis) -> Bool {
  every passer in stage.passers {
    if stage.range() == passer.distance { passer.crossing.elapsed() < delay }
  }
}

spec fn after_seeing(follower: Follower, sighting: Sighting?) -> Follower {
  var next = follower
  if sighting is some(seen) { next.see(seen) }
  next
}

// What Rig.tick claims about picking someone up.

// Only an empty stage leaves nobody to follow.
spec fn only_an_empty_stage_leaves_nobody(before: Rig, after: Rig) -> Bool {
  if before.has_someone() and after.stage.range() is not none { after.has_someone() }
}

// With nobody to follow, the subject stays as it was.
spec fn subject_waits_for_someone(before: Rig, after: Rig) -> Bool {
  if not after.has_someone() { after.subject() == before.subject() }
}

// Once the stage has been empty, no brief passer-by is picked up before the actor is seen.
spec fn brief_passers_never_precede_the_actor(before: Rig, after: Rig) -> Bool {
  if before.plan is :follow(was)
      and not was.has_someone
      and after.rangefinder.last_seen is none
      and is_only_briefly_blocked(after.stage, was.delay) {
    not after.has_someone()
  }
}

// Wherever the actor has walked, a brief passer-by isn't picked up unless they've taken someone's
// place in this very millisecond.
spec fn brief_passers_are_not_picked_up(before: Rig, after: Rig) -> Bool {
  if before.times_passers_fairly()
      and before.plan is :follow(was)
      and not was.has_someone
      and after.stage.range() != after.stage.actor()
      and is_only_briefly_blocked(after.stage, was.delay)
      and after.stage.range() is some(reading)
      and not has_stepped(before.rangefinder.sighting, reading) {
    not after.has_someone()
  }
}

// What it claims about keeping up with the actor.

// While someone is being followed, an actor in view is followed at once if they're no nearer than
// the subject, or if they've just been seen to move and are within the follower's reach. With
// nobody to follow, it's enough that they move. Just after `cross none`, one who's exactly where
// a passer-by is can't be seen to move, since that passer-by is someone new.
spec fn actor_in_view_is_followed(before: Rig, after: Rig) -> Bool {
  if before.plan is :follow(was)
      and after.stage.actor() is some(actor)
      and after.stage.range() == actor {
    if (was.has_someone and actor >= was.subject)
        or (has_stepped(before.rangefinder.sighting, actor)
          and not (before.rangefinder.was_cleared and after.is_reading_a_passer())
          and (not was.has_someone or actor >= was.reach - 10)) {
      after.has_someone() and after.subject() == actor
    }
  }
}

// Once they've been followed, an actor who keeps to 10 m/s never leaves the follower's reach.
spec fn actor_stays_within_reach(before: Rig, after: Rig) -> Bool {
  if before.plan is :follow(was) {
    after.plan is :follow(now)
      and now.delay == was.delay
      and if after.stage.actor() is some(actor) and actor >= was.reach - 10 { actor >= now.reach }
  }
}

// While the subject is in view, the ring closes on their position, and then stays put.
spec fn ring_closes_on_the_subject(before: Rig, after: Rig) -> Bool {
  if after.has_someone() and after.subject() is some(subject) and after.stage.range() == subject {
    after.motor(:focus).state is :calibrated(_, move)
      and move.goal == after.scale.position_for(subject)
      and after.motor(:focus).gear.has_closed_on(move.goal, before.motor(:focus).gear)
  }
}

// With nobody to follow, or the subject hidden, nothing gives the ring anywhere new to go.
spec fn ring_waits_for_the_subject(before: Rig, after: Rig) -> Bool {
  if after.subject() is some(subject)
      and (not after.has_someone() or after.stage.range() != subject)
      and before.motor(:focus).state is :calibrated(_, was) {
    is_heading_for(after.motor(:focus), was.goal, max(was.ramp.time_left - 1, 0))
  }
}

// What it claims about passers-by, once someone is being followed.

// However the actor moves, a brief obstruction never draws focus away from them. The subject
// stays put, or moves back toward the actor, or goes to where the actor was last seen.
spec fn brief_passers_never_draw_focus_away(before: Rig, after: Rig) -> Bool {
  if before.plan is :follow(was) and is_only_briefly_blocked(after.stage, was.delay) {
    after.subject() is some(now)
      and (now == was.subject
        or was.subject < now <= (after.stage.actor() else infinity)
        or is_beside(after.rangefinder.last_seen, now))
  }
}

// Focus has the actor once it follows a reading of them.
spec fn following_the_actor_secures_them(after: Rig) -> Bool {
  if after.has_someone()
      and after.subject() == after.stage.actor()
      and after.stage.range() == after.stage.actor() {
    after.has_actor()
  }
}

// While they then stand still, no brief passer-by takes it, at any distance.
spec fn standing_actor_keeps_focus(before: Rig, after: Rig) -> Bool {
  if before.has_actor()
      and before.plan is :follow(was)
      and is_only_briefly_blocked(after.stage, was.delay)
      and after.stage.actor() == was.subject {
    after.has_actor()
  }
}

// The subject holds for an actor who went away unseen and is back in the same place too, unless
// that's within 10 mm behind a passer-by.
spec fn returning_actor_keeps_focus(before: Rig, after: Rig) -> Bool {
  if before.plan is :follow(was)
      and is_only_briefly_blocked(after.stage, was.delay)
      and after.stage.actor() == was.subject
      and before.rangefinder.last_seen == was.subject
      and (after.stage.range() == was.subject or not is_beside(after.stage.range(), was.subject)) {
    after.subject() == was.subject and after.rangefinder.last_seen == was.subject
  }
}
