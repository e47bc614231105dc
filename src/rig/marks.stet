// Taking marks, and telling when focus is still enough for one.
part of rig

// A ring that follows a slow walk rests between its steps, so it's only called still after this
// long.
const settling_ms = 100

// Names the focus ring's position. With no distance from a tape measure, it reads the barrel.
pub fn Rig.mark(edit self, name: Str, measured: Distance?) fails Refusal {
  spec here = Point {
    position: (old self).motor(:focus).gear.position,
    distance: measured else (old self).setting().focus,
  }

  claim succeeds
    == ((old self).is_calibrated(:focus)
      and not (old self).is_moving(:focus)
      and (old @scale).has_room_for(name, here))

  claim if succeeds { @scale.marks.get(name) == here } else { identical(self, old self) }
  claim @scale.keeps_marks_of(old @scale, name)

  known = @reckoning(:focus)
  if @is_moving(:focus) { fail :moving }
  @scale.record(name, Point { position: known.position, distance: measured else @setting().focus })
}

pub fn Rig.unmark(edit self, name: Str) fails Refusal {
  claim @scale.keeps_marks_of(old @scale, name)

  @scale.erase(name)
}

// Where the controller believes that focus is. It has no idea until the motor is calibrated.
pub fn Rig.estimated_focus(self) -> Distance? {
  @scale.distance_at((try @motor(:focus).reckoning()).position)
}

// Focus can count as moving while its motor is still for a moment: between the two legs of a pull,
// or between the steps that follow a walk.
pub fn Rig.is_moving(self, ring: Ring) -> Bool {
  claim if ring is :focus and @is_calibrated(ring) {
    result == (@focus_eta() > 0 or (@plan is :follow(_) and @settling_left > 0))
  }

  if @motor(ring).is_moving() { return true }
  ring is :focus and match @plan {
    :nothing => false
    :then_pull(_, timing) => timing.duration > 0
    :follow(_) => @settling_left > 0
  }
}

// What Rig.tick claims of each millisecond.

// Whatever is turning the ring, focus isn't called still unless that turn was its last.
spec fn turning_focus_is_not_still(before: Rig, after: Rig) -> Bool {
  if after.motor(:focus).gear.position != before.motor(:focus).gear.position {
    after.is_moving(:focus) or after.destination() == after.motor(:focus).gear.position
  }
}

// The ring has settled once it has rested for 100 ms.
spec fn focus_settles_in_100_ms(before: Rig, after: Rig) -> Bool {
  if after.motor(:focus).gear.position == before.motor(:focus).gear.position {
    after.settling_left == max(before.settling_left - 1, 0)
  } else {
    after.settling_left == 100
  }
}
