// What's really in front of the camera: one actor, and any people who are crossing the shot.
import ./optics { Distance }
import ./ramp { Millis, Ramp }
import ./refusal { Refusal }

const max_passers = 1000

// Nobody can begin to cross nearer than this many millimeters to another passer-by or the actor.
const body_depth = 100

type Walk { from: Distance, to: Distance, ramp: Ramp }

// Someone who walks across the shot, and so keeps their distance from the camera.
pub data Passer { distance: Distance, crossing: Ramp }

pub type Stage { walk: Walk? = none, pub readonly passers: List<Passer> = [] }
  // Two passers-by are never close enough to be taken for one person who moves.
  claim every a in @passers {
    every b in @passers { a == b or (a.distance - b.distance).abs() >= body_depth }
  }

pub fn Stage.new() -> Stage { Stage {} }

// Returns none if the actor is off stage.
pub fn Stage.actor(self) -> Distance? {
  Walk { from, to, ramp } = try @walk
  left = ramp.share_left(u32((to - from).abs()))
  if from < to { to - left } else { to + left }
}

pub fn Stage.is_empty(self) -> Bool {
  claim result == (@range() is none)

  @walk is none and @passers.is_empty()
}

// What the rangefinder reads, which is whoever is nearest. It reads nothing on an empty stage.
pub fn Stage.range(self) -> Distance? {
  claim if @actor() is some(actor) { result is some(reading) and reading <= actor }
  claim every passer in @passers { result is some(reading) and reading <= passer.distance }
  claim result == @actor() or any passer in @passers { result == passer.distance }

  var nearest = @actor()
  for passer in @passers { nearest = min(nearest else passer.distance, passer.distance) }
  nearest
}

// Stands the actor at a distance, or takes them off stage.
pub fn Stage.place_actor(edit self, distance: Distance?) {
  @walk = distance.map(at => Walk { from: at, to: at, ramp: Ramp(0) })
}

pub fn Stage.walk_actor(edit self, to: Distance, duration: Millis) fails Refusal {
  @walk = Walk { from: @actor() else fail :no_actor, to, ramp: Ramp(duration) }
}

pub fn Stage.cross(edit self, distance: Distance, duration: Millis) fails Refusal {
  claim succeeds == ((old @passers).size < 1000 and (old self).is_clear_at(distance))
  claim if succeeds {
    @passers == old @passers + [Passer { distance, crossing: Ramp(duration) }]
  }

  if @passers.size >= max_passers { fail :too_many_people }
  if @passers.any(passer => (passer.distance - distance).abs() < body_depth) { fail :occupied }
  if @actor() is some(actor) and (actor - distance).abs() < body_depth { fail :occupied }
  @passers.push(Passer { distance, crossing: Ramp(duration) })
}

pub fn Stage.clear_passers(edit self) { @passers.clear() }

// Whether everyone on stage is at least 100 mm from this distance.
spec fn Stage.is_clear_at(self, distance: Distance) -> Bool {
  (if @actor() is some(actor) { (actor - distance).abs() >= 100 } else { true })
    and every passer in @passers { (passer.distance - distance).abs() >= 100 }
}

// Lets one millisecond pass. Someone who crosses for n ms is there after each of the next n ticks.
pub fn Stage.tick(edit self) {
  claim every now in @passers {
    any was in old @passers {
      now.distance == was.distance and now.crossing.elapsed() == was.crossing.elapsed() + 1
    }
  }

  if edit @walk is some(walk) { walk.ramp.tick() }
  @passers.retain(passer => passer.crossing.time_left > 0)
  for edit passer in @passers { passer.crossing.tick() }
}
