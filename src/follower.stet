// Decides which rangefinder readings are the actor. It gets one each millisecond, and isn't told
// who is who.
import ./optics { Distance }
import ./ramp { Millis }

// A reading that changes by more millimeters than this is someone else. It's 10 m/s, a sprint.
const max_stride = 10

// One person, for as long as the readings have been following them without a jump.
pub data Sighting {
  distance: Distance,
  seen_for: Int = 1,
  still_for: Int = 1,           // how many readings in a row have been just this distance
  was_uncovered: Bool = false,  // They appeared when someone nearer got out of the way.
  has_moved: Bool = false,      // The latest reading differs from the one before.
} where 1 <= still_for <= seen_for

// With `is_new`, the reading is of someone else even if it hasn't jumped.
pub fn next_sighting(previous: Sighting?, reading: Distance, is_new: Bool = false) -> Sighting {
  last = previous else return Sighting { distance: reading }
  if is_new or (reading - last.distance).abs() > max_stride {
    return Sighting { distance: reading, was_uncovered: reading > last.distance }
  }

  var same = Sighting { ..last, distance: reading, has_moved: reading != last.distance }
  same.seen_for += 1
  same.still_for = if same.has_moved { 1 } else { last.still_for + 1 }
  same
}

pub data Follower {
  subject: Distance,  // the distance to focus on
  reach: Distance,    // the nearest that the subject could have got to, since they were last seen
  delay: Millis,

  // Until someone is picked up, `subject` is only where focus was left.
  has_someone: Bool = false,
} where reach <= subject

// Starts with nobody to follow.
pub fn Follower.new(subject: Distance, delay: Millis) -> Follower {
  Follower { subject, reach: subject, delay }
}

pub fn Follower.see(edit self, sighting: Sighting) {
  // With nobody to follow, it waits for someone to move or stand for the delay, nearer or farther.
  claim @has_someone == (old @has_someone or sighting.has_moved or sighting.still_for >= @delay)
  claim if not old @has_someone {
    @subject == if @has_someone { sighting.distance } else { old @subject }
  }

  // From then on, anyone who's no nearer is followed at once, and so is anyone who has stayed for
  // the delay.
  claim if old @has_someone and (sighting.distance >= old @subject or sighting.seen_for >= @delay) {
    @subject == sighting.distance
  }

  // A subject in plain view is followed toward the camera too, at up to 10 m/s.
  claim if sighting.has_moved and sighting.distance >= old @subject - 10 {
    @subject == sighting.distance
  }

  @reach = max(@reach - max_stride, 1)
  if @is_subject(sighting) {
    self = Follower { ..Follower(sighting.distance, @delay), has_someone: true }
  }
}

fn Follower.is_subject(self, sighting: Sighting) -> Bool {
  // With nobody to follow, a distance says nothing about who this is. Nor does the time before they
  // stood still, when the readings may have been of an actor who has since walked behind them.
  if not @has_someone { return sighting.has_moved or sighting.still_for >= @delay }

  // Only something nearer can be in the way. Any leeway here would let a crowd draw focus toward
  // the camera, a little for each person.
  if sighting.distance >= @subject { return true }

  // An actor who walked toward the camera while hidden reappears nearer, just as a second passer-by
  // would. But people who cross keep their distance, so one who moves needn't wait out the delay.
  // That is, unless they stepped in front where the actor couldn't be, and are crossing at a slant.
  if sighting.has_moved and (sighting.was_uncovered or sighting.distance >= @reach) { return true }

  sighting.seen_for >= @delay
}
