// Changing who's on stage, and what the rangefinder makes of it.
part of rig

pub fn Rig.place_actor(edit self, distance: Distance?) {
  claim @has_only_restaged(old self)
  claim if @stage.range() is not none { @rangefinder == old @rangefinder }

  @stage.place_actor(distance)
  forget_if_empty(@stage, edit @rangefinder, edit @plan)
}

pub fn Rig.walk_actor(edit self, to: Distance, duration: Millis) fails Refusal {
  @stage.walk_actor(to, duration)
}

pub fn Rig.cross(edit self, distance: Distance, duration: Millis) fails Refusal {
  claim if (old self).times_passers_fairly() and @rangefinder.sighting?.distance != distance {
    @times_passers_fairly()
  }

  @stage.cross(distance, duration)
}

// Takes every passer-by off at once.
pub fn Rig.clear_passers(edit self) {
  claim @stage.passers.is_empty() and @stage.actor() == (old @stage).actor()
  claim @has_only_restaged(old self) and @awaits_a_newcomer()

  @stage.clear_passers()
  @rangefinder.note_clearing()
  forget_if_empty(@stage, edit @rangefinder, edit @plan)
}

// An empty stage leaves nobody to follow, and nobody to take the next person for. A command that
// empties it can't leave this to the next tick, since someone may have begun to cross by then.
fn forget_if_empty(stage: Stage, edit rangefinder: Rangefinder, edit plan: Plan) {
  if not stage.is_empty() { return }
  rangefinder = Rangefinder()
  if edit plan is :follow(follower) { follower.wait_for_someone() }
}

// Whether nothing has been disturbed, except that emptying the stage leaves nobody to follow.
spec fn Rig.has_only_restaged(self, before: Rig) -> Bool {
  @motors == before.motors
    and if @stage.range() is not none {
      @plan == before.plan
        and @rangefinder.sighting == before.rangefinder.sighting
        and @rangefinder.last_seen == before.rangefinder.last_seen
    } else if before.plan is :follow(was) {
      @plan == :follow(Follower { ..was, has_someone: false })
    } else {
      @plan == before.plan
    }
}

// Whether a passer-by in the next reading can't be anyone who has been read before.
spec fn Rig.awaits_a_newcomer(self) -> Bool {
  @rangefinder.was_cleared or @rangefinder.sighting is none
}

spec fn Rig.is_reading_a_passer(self) -> Bool {
  any passer in @stage.passers { @stage.range() == passer.distance }
}

// Whether the time that would count toward picking a passer-by up is all their own.
spec fn Rig.times_passers_fairly(self) -> Bool {
  @rangefinder.was_cleared or every passer in @stage.passers {
    if @rangefinder.sighting is some(seen) and seen.distance == passer.distance {
      seen.still_for <= passer.crossing.elapsed()
    }
  }
}

// What Rig.tick claims of each millisecond.

// Whoever crosses after `cross none` is someone new, wherever the last reading was.
spec fn newcomers_start_afresh(before: Rig, after: Rig) -> Bool {
  if before.awaits_a_newcomer() and after.is_reading_a_passer() {
    after.rangefinder.sighting is some(seen)
      and seen.seen_for == 1
      and seen.still_for == 1
      and not seen.has_moved
  }
}

// `last_seen` changes just when the actor is in view, or the stage is empty.
spec fn last_seen_keeps_up(before: Rig, after: Rig) -> Bool {
  after.rangefinder.last_seen
    == if after.stage.range() == after.stage.actor() {
      after.stage.actor()
    } else {
      before.rangefinder.last_seen
    }
}
