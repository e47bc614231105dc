// Decides which rangefinder readings are the actor. It gets one each millisecond, and isn't told
// who is who.
import ./optics { Distance }
import ./ramp { Millis }

// A reading that changes by more millimeters than this is someone else. It's 10 m/s, a sprint.
const max_stride = 10

// One person, for as long as the readings have been following them without a jump.
pub data Sighting {
  distance: Distance,
  seen_for: Int = 1,
  was_uncovered: Bool = false,  // They appeared when someone nearer got out of the way.
  is_approaching: Bool = false,
}

pub fn next_sighting(previous: Sighting?, reading: Distance) -> Sighting {
  last = previous else return Sighting { distance: reading }
  if (reading - last.distance).abs() > max_stride {
    return Sighting { distance: reading, was_uncovered: reading > last.distance }
  }

  var same = Sighting { ..last, distance: reading, is_approaching: reading < last.distance }
  same.seen_for += 1
  same
}

// `subject` is the distance to focus on.
pub data Follower { subject: Distance, delay: Millis }

pub fn Follower.see(edit self, sighting: Sighting) {
  // An actor in plain view is followed at once, and so is anyone who has stayed for the delay.
  claim if sighting.distance >= old @subject - 10 or sighting.seen_for >= @delay {
    @subject == sighting.distance
  }

  if @is_subject(sighting) { @subject = sighting.distance }
}

fn Follower.is_subject(self, sighting: Sighting) -> Bool {
  // Only something nearer can be in the way.
  if sighting.distance >= @subject - max_stride { return true }

  // An actor who walked toward the camera while hidden reappears nearer, just as a second passer-by
  // would. But people who cross keep their distance, so this one needn't wait out the delay.
  if sighting.was_uncovered and sighting.is_approaching { return true }

  sighting.seen_for >= @delay
}

// A stretch of time in which one passer-by is the nearest person.
pub data Obstruction { distance: Distance, duration: Millis }

// The rule about obstructions, which is here to be proved and is never called. However many people
// hide the actor one after another, focus stays put if each is there for less than the delay.
pub fn focus_holds(actor: Sighting, delay: Millis, crowd: [Obstruction]) -> Bool {
  proved require every person in crowd {
    0 < person.duration < delay and person.distance < actor.distance - 10
  }

  proved require every i in 1..crowd.size { (crowd[i].distance - crowd[i - 1].distance).abs() > 10 }
  claim result

  var follower = Follower { subject: actor.distance, delay }, sighting = actor
  for person in crowd {
    invariant follower == Follower { subject: actor.distance, delay }

    for elapsed in 0..person.duration {
      invariant if elapsed == 0 {
        (sighting.distance - person.distance).abs() > 10
      } else {
        sighting.distance == person.distance and sighting.seen_for == elapsed
      }

      sighting = next_sighting(sighting, person.distance)
      follower.see(sighting)
      if follower.subject != actor.distance { return false }
    }
  }

  true
}
