// The commands that a scene is made of, which do the same whether they're sent or cued.
import ./lens { Ring }
import ./optics { Distance }
import ./ramp { Millis, Timing }
import ./refusal { Refusal }
import ./rig { Rig }
import ./scale { Target }

pub type Playable =
  | move(Ring, position: Int, Timing?)
  | pull(to: Target, Timing?)
  | pull_between(from: Target, to: Target, Timing)
  | follow(delay: Millis)
  | place_actor(Distance?)
  | walk_actor(to: Distance, duration: Millis)
  | cross(Distance, duration: Millis)
  | clear_passers
  | new_take

// The ring that it orders, if any.
pub fn Playable.ring(self) -> Ring? {
  claim every ring: Ring {
    (result == ring)
      == if self is :move(moved, _, _) {
        moved == ring
      } else {
        ring is :focus and self is :pull(_, _) | :pull_between(_, _, _) | :follow(_)
      }
  }

  match self {
    :move(ring, _, _) => ring
    :pull(_, _) | :pull_between(_, _, _) | :follow(_) => :focus
    :place_actor(_) | :walk_actor(_, _) | :cross(_, _) | :clear_passers | :new_take => none
  }
}

pub fn Playable.play(self, edit rig: Rig) fails Refusal {
  claim if fails { identical(rig, old rig) }
  claim rig.time == old rig.time
  claim every ring: Ring { @ring() == ring or rig.has_same_orders(ring, old rig) }

  // After `cross none`, nobody is crossing until the next `cross`.
  claim if self is :clear_passers { succeeds and rig.stage.passers.is_empty() }
  claim if (old rig).stage.passers.is_empty() and self is not :cross(_, _) {
    rig.stage.passers.is_empty()
  }

  match self {
    :move(ring, position, timing) => rig.move(ring, position, timing)
    :pull(to, timing) => rig.pull(to, timing)
    :pull_between(from, to, timing) => rig.pull_between(from, to, timing)
    :follow(delay) => rig.follow(delay)
    :place_actor(distance) => rig.place_actor(distance)
    :walk_actor(to, duration) => rig.walk_actor(to, duration)
    :cross(distance, duration) => rig.cross(distance, duration)
    :clear_passers => rig.clear_passers()
    :new_take => rig.start_take()
  }
}
