// The simulated rangefinder, and all that it remembers from one reading to the next.
import ./optics { Distance }
import ./stage { Stage }

// A reading that changes by more millimeters than this is someone else. It's 10 m/s, a sprint.
pub const max_stride = 10

// One person, for as long as the readings have been following them without a jump.
pub data Sighting {
  distance: Distance,
  seen_for: Int = 1,
  still_for: Int = 1,           // how many readings in a row have been just this distance
  was_uncovered: Bool = false,  // They appeared when someone nearer got out of the way.
  has_moved: Bool = false,      // The latest reading differs from the one before.
} where 1 <= still_for <= seen_for

// Returns who the next reading is of, going by its distance alone.
pub fn Sighting.next(self, reading: Distance) -> Sighting {
  if (reading - @distance).abs() > max_stride { return @someone_else(reading) }

  var same = Sighting { ..self, distance: reading, has_moved: reading != @distance }
  same.seen_for += 1
  same.still_for = if same.has_moved { 1 } else { @still_for + 1 }
  same
}

fn Sighting.someone_else(self, reading: Distance) -> Sighting {
  Sighting { distance: reading, was_uncovered: reading > @distance }
}

pub type Rangefinder {
  pub readonly sighting: Sighting? = none,  // who it sees, whether or not focus is following them
  pub readonly was_cleared: Bool = false,   // The passers-by were taken off after that reading.

  // Where the actor was when it last read them. It's for the claims, and the controller mustn't
  // look. A ProofOnly would see to that, but then tests couldn't compare two rigs.
  pub readonly last_seen: Distance? = none,
}

// Starts with nothing remembered.
pub fn Rangefinder.new() -> Rangefinder { Rangefinder {} }

// Takes note of a `cross none`. A passer-by in the next reading is then someone new, even if the
// reading hasn't jumped. That's all that it's ever told of who is who.
pub fn Rangefinder.note_clearing(edit self) { @was_cleared = true }

// Reads whoever is nearest, if there's anyone on stage.
pub fn Rangefinder.take_reading(edit self, stage: Stage) {
  reading = stage.range() else return
  if reading == stage.actor() { @last_seen = reading }
  is_newcomer = @was_cleared and stage.passers.any(passer => passer.distance == reading)
  @was_cleared = false
  @sighting = match @sighting {
    none => Sighting { distance: reading }
    some(last) => if is_newcomer { last.someone_else(reading) } else { last.next(reading) }
  }
}
